// The moves that the page may make for someone, without their choosing a time.
import ./calendar { Meeting, Person }
import ./day { FocusLength }
import ./suggest { Suggestion, suggest }

pub data Move { name: Text, suggestion: Suggestion }

// A meeting's best time, among those that restore something and take focus time from nobody.
pub fn best_move_of(
  meeting: Meeting,
  people: [Person],
  meetings: [Meeting],
  length: FocusLength,
) -> Move? {
  suggestions = suggest(meeting, people, meetings, length)
  suggestion = try suggestions.first_where(it => it.restores > 0 and it.losers == 0)
  Move { name: meeting.name, suggestion }
}
