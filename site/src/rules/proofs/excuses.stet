part of excuses

proof fn can_excuse_just_as_promised(
  person: Person,
  original: Meeting,
  plan: Plan,
  calendar: Calendar,
) {
  spec attended = plan.as_attended(original, calendar.people)

  require calendar.people.has(person)

  claim can_excuse(person, attended, calendar.people)
    == attends_with_enough_others(person, original, attended, calendar.people)

  prove has_someone_there(attended, original.times, calendar.people)
    == has_someone_there(original, original.times, calendar.people)
  prove every it in calendar.people {
    has_name_in(it.id, [person.name], calendar.people) == (it.id == person.id)
  }
}

// Adding a name to those who are excused takes just that person out of the meeting.
proof fn one_more_is_excused(
  person: Person,
  original: Meeting,
  names: [Text],
  before: Plan,
  after: Plan,
  calendar: Calendar,
) {
  spec attended = before.as_attended(original, calendar.people)

  require calendar.people.has(person)
    and attends_with_enough_others(person, original, attended, calendar.people)
  require after.saved_excuses.get(original.name) == names
  require every name: Text {
    names.has(name)
      == (name == person.name or excused_from(before, original, calendar.people).has(name))
  }

  claim every it in calendar.people {
    it.attends(after.as_attended(original, calendar.people))
      == (it.id != person.id and it.attends(attended))
  }

  prove every it in calendar.people {
    names.has(it.name)
      == (it.id == person.id or (it.attends(original) and not it.attends(attended)))
  }

  // Whoever else attends is left, so one who's at work is.
  prove every id in attended.attendees {
    id == person.id or (original.attendees.has(id) and not has_name_in(id, names, calendar.people))
  }

  // So all these excuses have their effect.
  prove leaves_enough(original, names, calendar.people)
}

// Taking a name from those who are excused brings just that person back.
proof fn one_fewer_is_excused(
  person_name: Str,
  original: Meeting,
  before: Plan,
  after: Plan,
  calendar: Calendar,
) {
  spec attended = before.as_attended(original, calendar.people)
  spec names = after.saved_excuses.get(original.name) else []

  require any it in calendar.people {
    it.name == person_name and it.attends(original) and not it.attends(attended)
  }

  require every it in calendar.people {
    names.has(it.name)
      == (it.name != person_name and it.attends(original) and not it.attends(attended))
  }

  claim every it in calendar.people {
    it.attends(after.as_attended(original, calendar.people))
      == (it.name == person_name or it.attends(attended))
  }

  prove leaves_enough(original, names, calendar.people)
}

// Someone who's excused gains just what was shown for them, which is never a loss, and everyone
// else's days are divided as they were.
pub proof fn an_excuse_keeps_its_promise(
  before: Plan,
  after: Plan,
  calendar: Calendar,
  meeting: Meeting,
  person: Person,
  length: FocusLength,
) {
  spec was = before.apply(calendar.people, calendar.meetings)
  spec now = after.apply(calendar.people, calendar.meetings)

  require was.has(meeting) and calendar.people.has(person)
  require only_sets_attendance(meeting.name, person.name, false, before, after, calendar)

  claim focus_of(person, now, length) - focus_of(person, was, length)
    == gain_if_excused(person, meeting.name, was, length)
  claim focus_of(person, now, length) >= focus_of(person, was, length)
  claim every other in calendar.people {
    every day: Day {
      other.id == person.id
        or divide_day(other, now, day, length) == divide_day(other, was, day, length)
    }
  }

  same_bookings_same_focus(person, now, all_but(was, meeting.name), length)
  prove every day in every_day {
    every slot in 0..slots_a_day {
      if is_focus(person, was, day, slot, length) { is_focus(person, now, day, slot, length) }
    }
  }

  prove every other in calendar.people {
    every day: Day {
      every slot in 0..slots_a_day {
        other.id == person.id or other.is_booked(now, day, slot) == other.is_booked(was, day, slot)
      }
    }
  }
}
