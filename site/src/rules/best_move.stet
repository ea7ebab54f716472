// The moves that the page may make for someone, without their choosing a time.
import ./calendar { Meeting, Person }
import ./day { FocusLength }
import ./suggest { Suggestion, fits, suggest }

pub data Move { name: Text, suggestion: Suggestion }

// A meeting's best time, among those that restore something and take focus time from nobody.
pub fn best_move_of(
  meeting: Meeting,
  people: [Person],
  meetings: [Meeting],
  length: FocusLength,
) -> Move? {
  claim if result is some(move) {
    move.name == meeting.name
      and move.suggestion.restores > 0
      and move.suggestion.losers == 0
      and fits(meeting, move.suggestion.times, people, meetings)
  }

  suggestions = suggest(meeting, people, meetings, length)
  suggestion = try suggestions.first_where(it => it.restores > 0 and it.losers == 0)
  Move { name: meeting.name, suggestion }
}
