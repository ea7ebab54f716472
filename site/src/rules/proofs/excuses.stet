part of excuses

// Someone who's excused gains just what was shown for them, which is never a loss, and everyone
// else's days are divided as they were.
pub proof fn an_excuse_keeps_its_promise(
  before: Plan,
  after: Plan,
  calendar: Calendar,
  meeting: Meeting,
  person: Person,
  length: FocusLength,
) {
  spec was = before.apply(calendar.people, calendar.meetings)
  spec now = after.apply(calendar.people, calendar.meetings)

  require was.has(meeting) and calendar.people.has(person)
  require only_sets_attendance(meeting.name, person.name, false, before, after, calendar)

  claim focus_of(person, now, length) - focus_of(person, was, length)
    == gain_if_excused(person, meeting.name, was, length)
  claim focus_of(person, now, length) >= focus_of(person, was, length)
  claim every other in calendar.people {
    every day: Day {
      other.id == person.id
        or divide_day(other, now, day, length) == divide_day(other, was, day, length)
    }
  }

  same_bookings_same_focus(person, now, all_but(was, meeting.name), length)
  prove every day in every_day {
    every slot in 0..slots_a_day {
      if is_focus(person, was, day, slot, length) { is_focus(person, now, day, slot, length) }
    }
  }

  prove every other in calendar.people {
    every day: Day {
      every slot in 0..slots_a_day {
        other.id == person.id or other.is_booked(now, day, slot) == other.is_booked(was, day, slot)
      }
    }
  }
}
