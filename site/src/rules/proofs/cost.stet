part of cost

// A meeting does nothing to a day that it isn't on, or to someone who doesn't attend it.
proof fn nothing_is_lost(
  meeting: Meeting,
  person: Person,
  meetings: [Meeting],
  others: [Meeting],
  day: Day,
  region: Times,
  length: FocusLength,
) {
  require not (meeting.times.falls_on(day) and person.attends(meeting))
  claim if is_rest(others, meeting, meetings) {
    stretches_broken(person, meetings, others, day, region, length) == 0
      and scraps_made(person, meetings, others, day, region, length) == 0
  }

  if not is_rest(others, meeting, meetings) { return }
  prove every slot in 0..slots_a_day {
    is_free(person, meetings, day, slot) == is_free(person, others, day, slot)
  }
}

spec fn shows_focus(
  uses: [Use],
  person: Person,
  meetings: [Meeting],
  day: Day,
  length: Int,
) -> Bool {
  uses.size == slots_a_day and every slot, use in uses {
    (use == :focus) == is_focus(person, meetings, day, slot, length)
  }
}

// The runs of focus time in a divided day are the long stretches of that person's free time.
proof fn runs_are_stretches(
  start: Int,
  with_it: [Use],
  without_it: [Use],
  person: Person,
  meetings: [Meeting],
  others: [Meeting],
  day: Day,
  region: Times,
  length: FocusLength,
) {
  require shows_focus(with_it, person, meetings, day, length)
    and shows_focus(without_it, person, others, day, length)
  require region.falls_on(day) and 0 <= start < slots_a_day
  claim loses_run_from(start, with_it, without_it, region.span)
    == is_broken_from(start, person, meetings, others, day, region, length)

  prove every end in start + 1..=slots_a_day {
    is_run(without_it, start, end) == is_long_stretch(person, others, day, start, end, length)
  }
}
