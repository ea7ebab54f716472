// Who attends a meeting once some people are excused. They're known by their names, since their ids
// change when the calendars' lines are reordered.
import ./calendar { Meeting, Person }

// The meeting without the people of these names. Somebody has to attend, so if they're all the
// people that it has, nobody is excused.
pub fn without(meeting: Meeting, names: [Text], people: [Person]) -> Meeting {
  if names.is_empty() { return meeting }
  left = meeting.attendees.filter(id => not people.any(it => it.id == id and names.has(it.name)))
  if left.is_empty() { meeting } else { Meeting { ..meeting, attendees: left } }
}
