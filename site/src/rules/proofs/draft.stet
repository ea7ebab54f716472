part of draft

// Recording a harmless move in a plan does just what was worked out for it.
proof fn a_harmless_move(
  meeting: Meeting,
  times: Times,
  before: Plan,
  after: Plan,
  calendar: Calendar,
  length: Int,
) {
  spec was = before.apply(calendar.people, calendar.meetings)
  spec now = after.apply(calendar.people, calendar.meetings)

  require is_possible(before, calendar) and was.has(meeting)
  require is_harmless(meeting, times, calendar.people, was, length)
  require changes_only(meeting.name, before, after)
    and identical(after.saved_excuses, before.saved_excuses)
    and after.changes.get(meeting.name) == some(Change.moved(times))

  claim is_possible(after, calendar) and harms_nobody(before, after, calendar, length)
  claim focus_with(after, calendar, length) - focus_with(before, calendar, length)
    == total_gain(meeting, times, calendar.people, was, length)

  prove every it in calendar.meetings {
    after.as_attended(it, calendar.people) == before.as_attended(it, calendar.people)
  }

  prove every it in now { it.name == meeting.name or was.has(it) }
  a_free_change_spoils_nothing(meeting.name, before, after, calendar)
  spec moved = with_move(was, meeting, times)
  prove every it in now { moved.has(it) }
  prove every it in moved { now.has(it) }
  prove every person in calendar.people {
    focus_of(person, now, length) == focus_of(person, moved, length)
      and afternoons_of(person, now) == afternoons_of(person, moved)
  } by {
    same_bookings_same_focus(person, now, moved, length)
  }
}

// The order in which a plan's changes were made makes no difference to anyone.
pub proof fn equal_plans_are_alike(
  one: Plan,
  other: Plan,
  after: Plan,
  calendar: Calendar,
  length: Int,
) {
  require one == other
    and only_adds_moves(one, after)
    and harms_nobody(one, after, calendar, length)
  claim only_adds_moves(other, after) and harms_nobody(other, after, calendar, length)

  spec these = one.apply(calendar.people, calendar.meetings)
  spec those = other.apply(calendar.people, calendar.meetings)
  prove every name: Text { one.changes.get(name) == other.changes.get(name) }
  prove every person in calendar.people {
    focus_of(person, these, length) == focus_of(person, those, length)
      and afternoons_of(person, these) == afternoons_of(person, those)
  } by {
    same_bookings_same_focus(person, these, those, length)
  }
}
