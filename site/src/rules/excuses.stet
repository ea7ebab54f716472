// Who attends a meeting once some people are excused. They're known by their names, since their ids
// change when the calendars' lines are reordered.
import ./calendar { Meeting, Person, all_but }
import ./day { FocusLength }
import ./split { focus_of, split_person }
import ./times { Day, Times, slots_a_day, whole_week }

// The meeting without the people of these names. Somebody has to attend, so if they're all the
// people that it has, nobody is excused.
pub fn without(meeting: Meeting, names: [Text], people: [Person]) -> Meeting {
  spec leaves_someone = any id in meeting.attendees { not is_called(id, names, people) }
  claim result == Meeting { ..meeting, attendees: result.attendees }
  claim every id: Int {
    result.attendees.has(id)
      == (meeting.attendees.has(id) and not (leaves_someone and is_called(id, names, people)))
  }

  claim result.attendees.is_empty() == meeting.attendees.is_empty()

  if names.is_empty() { return meeting }
  left = meeting.attendees.filter(id => not people.any(it => it.id == id and names.has(it.name)))
  if left.is_empty() { meeting } else { Meeting { ..meeting, attendees: left } }
}

pub spec fn is_called(id: Int, names: [Text], people: [Person]) -> Bool {
  any person in people { person.id == id and names.has(person.name) }
}

// One of the meeting's attendees is at work for some part of some occurrence of these times.
pub spec fn has_someone_there(meeting: Meeting, times: Times, people: [Person]) -> Bool {
  any person in people { person.attends(meeting) and works_during(person, times) }
}

pub spec fn works_during(person: Person, times: Times) -> Bool {
  any day: Day {
    any slot in 0..slots_a_day { times.covers(day, slot) and person.works(day, slot) }
  }
}

pub fn can_excuse(person: Person, meeting: Meeting) -> Bool {
  person.attends(meeting) and meeting.attendees.any(id => id != person.id)
}

// The minutes of focus time over the four weeks that someone would gain by not attending.
pub fn gain_if_excused(
  person: Person,
  meeting: Meeting,
  meetings: [Meeting],
  length: FocusLength,
) -> Int {
  claim result
    == focus_of(person, all_but(meetings, meeting.name), length)
      - focus_of(person, meetings, length)

  split_person(person, all_but(meetings, meeting.name), whole_week, length).focus
    - split_person(person, meetings, whole_week, length).focus
}
