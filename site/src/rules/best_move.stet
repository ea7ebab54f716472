// The moves that the page may make for someone, without their choosing a time.
import ./calendar { Meeting, Person, is_one_of }
import ./day { FocusLength }
import ./effect { with_move }
import ./split { focus_of, loses_out }
import ./suggest { Suggestion, gain_to, is_open, is_weighed_truly, suggest }
import ./times { Times }

part proofs/best_move

pub data Move { name: Text, suggestion: Suggestion }

pub spec fn is_harmless(
  meeting: Meeting,
  times: Times,
  people: [Person],
  meetings: [Meeting],
  length: Int,
) -> Bool {
  is_open(meeting, times, people, meetings) and every person in people {
    not loses_out(person, meetings, with_move(meetings, meeting, times), length)
  }
}

pub spec fn total_gain(
  meeting: Meeting,
  times: Times,
  people: [Person],
  meetings: [Meeting],
  length: Int,
) -> Int {
  people.sum(person => gain_to(person, meeting, times, meetings, length))
}

// A meeting's best time, among those that restore something and where nobody loses out.
pub fn best_move_of(
  meeting: Meeting,
  people: [Person],
  meetings: [Meeting],
  length: FocusLength,
) -> Move? {
  claim if result is some(move) {
    move.name == meeting.name
      and move.suggestion.restores > 0
      and move.suggestion.losers.is_empty()
      and is_open(meeting, move.suggestion.times, people, meetings)
  }

  // Nobody loses out, and between them they have as much more focus time as it says.
  claim if is_one_of(meeting, meetings) and result is some(move) {
    after = with_move(meetings, meeting, move.suggestion.times)
    every person in people { not loses_out(person, meetings, after, length) }
      and move.suggestion.restores == people.sum(
        person => focus_of(person, after, length) - focus_of(person, meetings, length)
      )
  }

  // No such time restores more, and there's only no move if no such time restores anything.
  claim every times: Times {
    if is_one_of(meeting, meetings) and is_harmless(meeting, times, people, meetings, length) {
      total_gain(meeting, times, people, meetings, length) <= (result?.suggestion.restores else 0)
    }
  }

  suggestions = suggest(meeting, people, meetings, length)
  best = suggestions.find_where(it => it.restores > 0 and it.losers.is_empty())
  proof the_first_harmless_is_best(best, suggestions, meeting, people, meetings, length)
  suggestion = suggestions[try best]
  Move { name: meeting.name, suggestion }
}

// The move that restores the most. A tie goes to the one that's listed first.
pub fn choose_move(moves: [Move]) -> Move? { moves.max_by(move => move.suggestion.restores) }

// The chosen one of the candidates' best moves.
pub fn best_move_among(
  candidates: [Meeting],
  people: [Person],
  meetings: [Meeting],
  length: FocusLength,
) -> Move? {
  proved require every meeting in candidates { is_one_of(meeting, meetings) }
  claim if result is some(move) {
    move.suggestion.restores > 0 and any meeting in candidates {
      meeting.name == move.name
        and is_harmless(meeting, move.suggestion.times, people, meetings, length)
        and move.suggestion.restores
          == total_gain(meeting, move.suggestion.times, people, meetings, length)
    }
  }

  claim every meeting in candidates {
    every times: Times {
      if is_harmless(meeting, times, people, meetings, length) {
        total_gain(meeting, times, people, meetings, length) <= (result?.suggestion.restores else 0)
      }
    }
  }

  choose_move(candidates.filter_map(meeting => best_move_of(meeting, people, meetings, length)))
}
