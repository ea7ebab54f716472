part of best_move

// The list has the best first, and says truly whether anyone loses out.
proof fn the_first_harmless_is_best(
  best: Int?,
  suggestions: [Suggestion],
  meeting: Meeting,
  people: [Person],
  meetings: [Meeting],
  length: FocusLength,
) {
  require best == suggestions.find_where(it => it.restores > 0 and it.losers.is_empty())
  require every i in 1..suggestions.size { suggestions[i - 1].restores >= suggestions[i].restores }
  require if is_one_of(meeting, meetings) {
    every it in suggestions { is_weighed_truly(it, meeting, people, meetings, length) }
  }

  claim every it in suggestions {
    if it.losers.is_empty() {
      it.restores <= if best is some(at) { suggestions[at].restores } else { 0 }
    }
  }

  claim every it in suggestions {
    if is_one_of(meeting, meetings) and is_harmless(meeting, it.times, people, meetings, length) {
      it.losers.is_empty()
    }
  }
}
