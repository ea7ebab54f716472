// Excusing people from meetings. They're known by their names, since their ids change when the
// calendars' lines are reordered.
//
// A *saved excuse* is just a name in the plan. Someone is only *excused* if it has an effect, which
// it doesn't if they aren't invited, or if the meeting's saved excuses wouldn't leave enough
// people.
import ./calendar { Calendar, Meeting, Person, all_but, are_numbered, have_own_names }
import ./day { FocusLength, divide_day, is_focus }
import ./plan { Plan, changes_only }
import ./split { focus_of, same_bookings_same_focus, split_person }
import ./times { Day, Times, every_day, slots_a_day, whole_week }

part proofs/excuses

pub fn has_saved_excuse(plan: Plan, meeting: Str, person: Str) -> Bool {
  plan.saved_excuses.get(meeting) is some(names) and names.has(person)
}

// The names of those who are invited to a meeting and don't attend it, in the calendars' order.
pub fn excused_from(plan: Plan, original: Meeting, people: [Person]) -> List<Text> {
  claim every name: Text {
    result.has(name) == any person in people {
      person.name == name
        and person.attends(original)
        and not person.attends(plan.as_attended(original, people))
    }
  }

  claim if are_numbered(people) {
    every name in result { has_saved_excuse(plan, original.name, name) }
  }

  attended = plan.as_attended(original, people)
  people.filter(it => it.attends(original) and not it.attends(attended)).map(it => it.name)
}

// The meeting without the people of these names, or as it is if that wouldn't leave enough. It
// can't be a planned one, since a move may go back, and then its time in the calendars is what
// counts.
pub fn without_excused(meeting: Meeting, names: [Text], people: [Person]) -> Meeting {
  claim result == Meeting { ..meeting, attendees: result.attendees }
  claim every id: Int {
    result.attendees.has(id)
      == (meeting.attendees.has(id)
        and not (leaves_enough(meeting, names, people) and has_name_in(id, names, people)))
  }

  claim result.attendees.is_empty() == meeting.attendees.is_empty()
  claim has_someone_there(result, meeting.times, people)
    == has_someone_there(meeting, meeting.times, people)

  if names.is_empty() { return meeting }
  left = meeting.attendees.filter(id => not people.any(it => it.id == id and names.has(it.name)))
  thinned = Meeting { ..meeting, attendees: left }
  is_enough = not left.is_empty()
    and (is_anyone_at_work(thinned, people) or not is_anyone_at_work(meeting, people))
  if is_enough { thinned } else { meeting }
}

// Somebody has to be left. If any attendee is at work during the meeting, one of those has to be.
spec fn leaves_enough(meeting: Meeting, names: [Text], people: [Person]) -> Bool {
  opaque

  (any id in meeting.attendees { not has_name_in(id, names, people) })
    and if has_someone_there(meeting, meeting.times, people) {
      any person in people {
        person.attends(meeting)
          and not has_name_in(person.id, names, people)
          and works_during(person, meeting.times)
      }
    }
}

spec fn has_name_in(id: Int, names: [Text], people: [Person]) -> Bool {
  any person in people { person.id == id and names.has(person.name) }
}

// One of the meeting's attendees is at work for some part of some occurrence of these times.
pub spec fn has_someone_there(meeting: Meeting, times: Times, people: [Person]) -> Bool {
  opaque

  any person in people { person.attends(meeting) and works_during(person, times) }
}

spec fn works_during(person: Person, times: Times) -> Bool {
  opaque

  any day: Day {
    any slot in 0..slots_a_day { times.covers(day, slot) and person.works(day, slot) }
  }
}

fn is_anyone_at_work(meeting: Meeting, people: [Person]) -> Bool {
  claim result == has_someone_there(meeting, meeting.times, people)

  people.any(it => it.attends(meeting) and it.hours.any(hours => hours.overlaps(meeting.times)))
}

pub fn can_excuse(person: Person, attended: Meeting, people: [Person]) -> Bool {
  person.attends(attended) and not person.attends(without_excused(attended, [person.name], people))
}

// The minutes of focus time over the four weeks that someone would gain by not attending the
// meeting of this name.
pub fn gain_if_excused(person: Person, name: Str, planned: [Meeting], length: FocusLength) -> Int {
  claim result
    == focus_of(person, all_but(planned, name), length) - focus_of(person, planned, length)

  split_person(person, all_but(planned, name), whole_week, length).focus
    - split_person(person, planned, whole_week, length).focus
}

// Someone can be excused just if the meeting is held, and can do without them. It may be fixed.
// From this, `an_excuse_keeps_its_promise` shows that they gain what `gain_if_excused` said.
pub spec fn excuses_as_promised(
  name: Str,
  person_name: Str,
  before: Plan,
  after: Plan,
  calendar: Calendar,
  is_taken: Bool,
) -> Bool {
  is_allowed = any original in calendar.meetings {
    any person in calendar.people {
      original.name == name
        and person.name == person_name
        and before.times_for(original) is not none
        and attends_with_enough_others(
          person,
          original,
          before.as_attended(original, calendar.people),
          calendar.people,
        )
    }
  }

  is_taken == is_allowed
    and if is_taken {
      only_sets_attendance(name, person_name, false, before, after, calendar)
    } else {
      identical(after, before)
    }
}

pub fn excuse(edit plan: Plan, name: Str, person_name: Str, calendar: Calendar) -> Bool {
  claim excuses_as_promised(name, person_name, old plan, plan, calendar, result)

  original = calendar.meetings.first_where(it => it.name == name) else return false
  person = calendar.people.first_where(it => it.name == person_name) else return false
  if plan.times_for(original) is none { return false }
  proof can_excuse_just_as_promised(person, original, plan, calendar)
  if not can_excuse(person, plan.as_attended(original, calendar.people), calendar.people) {
    return false
  }

  names = excused_from(plan, original, calendar.people) + [person.name]
  plan.save_excuses(name, names)
  proof one_more_is_excused(person, original, names, old plan, plan, calendar)
  true
}

// They attend with somebody else. If anyone who's invited is at work at its time in the calendars,
// then another attendee is. `can_excuse` is proved against this, so neither may call the other.
spec fn attends_with_enough_others(
  person: Person,
  original: Meeting,
  attended: Meeting,
  people: [Person],
) -> Bool {
  person.attends(attended)
    and (any id in attended.attendees { id != person.id })
    and if has_someone_there(original, original.times, people) {
      any other in people {
        other.id != person.id and other.attends(attended) and works_during(other, original.times)
      }
    }
}

// Someone can be invited back just if they're excused.
pub spec fn invites_as_promised(
  name: Str,
  person_name: Str,
  before: Plan,
  after: Plan,
  calendar: Calendar,
  is_taken: Bool,
) -> Bool {
  is_excused = any original in calendar.meetings {
    any person in calendar.people {
      original.name == name
        and person.name == person_name
        and person.attends(original)
        and not person.attends(before.as_attended(original, calendar.people))
    }
  }

  is_taken == is_excused
    and if is_taken {
      only_sets_attendance(name, person_name, true, before, after, calendar)
    } else {
      identical(after, before)
    }
}

pub fn invite_back(edit plan: Plan, name: Str, person_name: Str, calendar: Calendar) -> Bool {
  claim invites_as_promised(name, person_name, old plan, plan, calendar, result)

  original = calendar.meetings.first_where(it => it.name == name) else return false
  excused = excused_from(plan, original, calendar.people)
  if not excused.has(person_name) { return false }
  plan.save_excuses(name, excused.filter(other => other != person_name))
  proof one_fewer_is_excused(person_name, original, old plan, plan, calendar)
  true
}

// The plans differ just in whether the person of this name attends the meeting of this name.
pub spec fn only_sets_attendance(
  name: Str,
  person_name: Str,
  attends: Bool,
  before: Plan,
  after: Plan,
  calendar: Calendar,
) -> Bool {
  identical(after.changes, before.changes)
    and changes_only(name, before, after)
    and every original in calendar.meetings {
      every person in calendar.people {
        person.attends(after.as_attended(original, calendar.people))
          == if original.name == name and person.name == person_name {
            attends
          } else {
            person.attends(before.as_attended(original, calendar.people))
          }
      }
    }
}

// Keeps just the saved excuses that have an effect on one of these meetings.
pub fn keep_excuses_from(edit plan: Plan, originals: [Meeting], people: [Person]) {
  claim identical(plan.changes, (old plan).changes)
  claim every name: Text {
    every person: Text {
      if have_own_names(originals) {
        has_saved_excuse(plan, name, person) == any original in originals {
          original.name == name
            and (old plan).saved_excuses.has(name)
            and excused_from(old plan, original, people).has(person)
        }
      }
    }
  }

  var kept = Map<Text, List<Text>>()
  meeting_names = plan.saved_excuses.keys()
  for at, name in meeting_names {
    invariant every other: Text {
      every person: Text {
        if have_own_names(originals) {
          (kept.get(other) is some(names) and names.has(person))
            == (meeting_names[..at].has(other) and any original in originals {
              original.name == other and excused_from(old plan, original, people).has(person)
            })
        }
      }
    }

    original = originals.first_where(it => it.name == name) else continue
    names = excused_from(plan, original, people)
    if not names.is_empty() { kept[name] = names }
  }

  plan.saved_excuses = kept
}

// Some people who had a saved excuse from a meeting.
pub data Excuse { meeting: Text, people: List<Text> }

// The saved excuses that one plan has, and a later one doesn't.
pub fn lost_excuses(earlier: Plan, later: Plan) -> List<Excuse> {
  claim every name: Text {
    every person: Text {
      lists_excuse(name, person, result)
        == (has_saved_excuse(earlier, name, person) and not has_saved_excuse(later, name, person))
    }
  }

  earlier.saved_excuses
    .map((meeting, names) => Excuse {
      meeting,
      people: names.filter(name => not has_saved_excuse(later, meeting, name)),
    })
    .filter(lost => not lost.people.is_empty())
}

pub spec fn lists_excuse(meeting: Str, person: Str, excuses: [Excuse]) -> Bool {
  any it in excuses { it.meeting == meeting and it.people.has(person) }
}
