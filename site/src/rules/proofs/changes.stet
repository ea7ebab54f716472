part of changes

// Times that suited everyone before a move still do after it, since nothing else has changed.
proof fn a_move_still_fits(
  original: Meeting,
  times: Times,
  before: Plan,
  after: Plan,
  calendar: Calendar,
) {
  spec attended = before.as_attended(original, calendar.people)
  spec was = before.apply(calendar.people, calendar.meetings)
  spec now = after.apply(calendar.people, calendar.meetings)

  require changes_only(original.name, before, after)
    and identical(after.saved_excuses, before.saved_excuses)
  require suits_everyone(attended, times, calendar.people, was)

  claim suits_everyone(after.as_attended(original, calendar.people), times, calendar.people, now)

  prove every it in now { it.name == original.name or was.has(it) }
}

// A move that's been taken gives each person just what its suggestion counted for them, whatever
// else is in the plan.
pub proof fn a_move_keeps_its_promise(
  before: Plan,
  after: Plan,
  calendar: Calendar,
  meeting: Meeting,
  times: Times,
  person: Person,
  length: Int,
) {
  spec was = before.apply(calendar.people, calendar.meetings)
  spec now = after.apply(calendar.people, calendar.meetings)

  require was.has(meeting)
  require changes_only(meeting.name, before, after)
    and identical(after.saved_excuses, before.saved_excuses)
    and is_moved(meeting.name, times, after, calendar)

  claim focus_of(person, now, length) - focus_of(person, was, length)
    == gain_to(person, meeting, times, was, length)
  claim afternoons_of(person, now) == afternoons_of(person, with_move(was, meeting, times))

  same_bookings_same_focus(person, now, with_move(was, meeting, times), length)
}
