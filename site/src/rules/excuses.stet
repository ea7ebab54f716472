// Who attends a meeting once some people are excused. They're known by their names, since their ids
// change when the calendars' lines are reordered.
import ./calendar { Meeting, Person, all_but }
import ./day { FocusLength }
import ./split { focus_of, split_person }
import ./times { Day, Times, slots_a_day, whole_week }

// The meeting without the people of these names, or as it is if that wouldn't leave enough. It has
// to be at its own times, since one that's been moved may go back.
pub fn without_excused(meeting: Meeting, names: [Text], people: [Person]) -> Meeting {
  claim result == Meeting { ..meeting, attendees: result.attendees }
  claim every id: Int {
    result.attendees.has(id)
      == (meeting.attendees.has(id)
        and not (leaves_enough(meeting, names, people) and has_name_in(id, names, people)))
  }

  claim result.attendees.is_empty() == meeting.attendees.is_empty()
  claim has_someone_there(result, meeting.times, people)
    == has_someone_there(meeting, meeting.times, people)

  if names.is_empty() { return meeting }
  left = meeting.attendees.filter(id => not people.any(it => it.id == id and names.has(it.name)))
  thinned = Meeting { ..meeting, attendees: left }
  is_enough = not left.is_empty()
    and (is_anyone_at_work(thinned, people) or not is_anyone_at_work(meeting, people))
  if is_enough { thinned } else { meeting }
}

// Somebody has to be left. If any attendee is at work during the meeting, one of those has to be.
pub spec fn leaves_enough(meeting: Meeting, names: [Text], people: [Person]) -> Bool {
  opaque

  (any id in meeting.attendees { not has_name_in(id, names, people) })
    and if has_someone_there(meeting, meeting.times, people) {
      any person in people {
        person.attends(meeting)
          and not has_name_in(person.id, names, people)
          and works_during(person, meeting.times)
      }
    }
}

pub spec fn has_name_in(id: Int, names: [Text], people: [Person]) -> Bool {
  any person in people { person.id == id and names.has(person.name) }
}

// One of the meeting's attendees is at work for some part of some occurrence of these times.
pub spec fn has_someone_there(meeting: Meeting, times: Times, people: [Person]) -> Bool {
  opaque

  any person in people { person.attends(meeting) and works_during(person, times) }
}

pub spec fn works_during(person: Person, times: Times) -> Bool {
  opaque

  any day: Day {
    any slot in 0..slots_a_day { times.covers(day, slot) and person.works(day, slot) }
  }
}

fn is_anyone_at_work(meeting: Meeting, people: [Person]) -> Bool {
  claim result == has_someone_there(meeting, meeting.times, people)

  people.any(it => it.attends(meeting) and it.hours.any(hours => hours.overlaps(meeting.times)))
}

// `meeting` is at its own times, with those who now attend it.
pub fn can_excuse(person: Person, meeting: Meeting, people: [Person]) -> Bool {
  person.attends(meeting) and not person.attends(without_excused(meeting, [person.name], people))
}

// The minutes of focus time over the four weeks that someone would gain by not attending.
pub fn gain_if_excused(
  person: Person,
  meeting: Meeting,
  meetings: [Meeting],
  length: FocusLength,
) -> Int {
  claim result
    == focus_of(person, all_but(meetings, meeting.name), length)
      - focus_of(person, meetings, length)

  split_person(person, all_but(meetings, meeting.name), whole_week, length).focus
    - split_person(person, meetings, whole_week, length).focus
}
