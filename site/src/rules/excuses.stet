// Who attends a meeting once some people are excused. They're known by their names, since their ids
// change when the calendars' lines are reordered.
import ./calendar { Meeting, Person, all_but }
import ./day { FocusLength }
import ./split { split_person }
import ./times { whole_week }

// The meeting without the people of these names. Somebody has to attend, so if they're all the
// people that it has, nobody is excused.
pub fn without(meeting: Meeting, names: [Text], people: [Person]) -> Meeting {
  if names.is_empty() { return meeting }
  left = meeting.attendees.filter(id => not people.any(it => it.id == id and names.has(it.name)))
  if left.is_empty() { meeting } else { Meeting { ..meeting, attendees: left } }
}

pub fn can_excuse(person: Person, meeting: Meeting) -> Bool {
  person.attends(meeting) and meeting.attendees.any(id => id != person.id)
}

// The minutes of focus time over the four weeks that someone would gain by not attending.
pub fn gain_if_excused(
  person: Person,
  meeting: Meeting,
  meetings: [Meeting],
  length: FocusLength,
) -> Int {
  split_person(person, all_but(meetings, meeting.name), whole_week, length).focus
    - split_person(person, meetings, whole_week, length).focus
}
