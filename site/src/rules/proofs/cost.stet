part of cost

proof fn nothing_is_lost(
  meeting: Meeting,
  person: Person,
  meetings: [Meeting],
  others: [Meeting],
  day: Day,
  region: Times,
  length: FocusLength,
) {
  require not (meeting.times.falls_on(day) and person.attends(meeting))
  claim if is_rest(others, meeting, meetings) {
    stretches_broken(person, meetings, others, day, region, length) == 0
      and scraps_made(person, meetings, others, day, region, length) == 0
  }

  if not is_rest(others, meeting, meetings) { return }
  prove every slot in 0..slots_a_day {
    is_free(person, meetings, day, slot) == is_free(person, others, day, slot)
  }

  prove every slot in 0..slots_a_day {
    is_focus(person, meetings, day, slot, length) == is_focus(person, others, day, slot, length)
  }

  prove every start in 0..slots_a_day {
    not is_broken_from(start, person, meetings, others, day, region, length)
  }
}

spec fn shows_focus(
  uses: [Use],
  person: Person,
  meetings: [Meeting],
  day: Day,
  length: Int,
) -> Bool {
  uses.size == slots_a_day and every slot, use in uses {
    (use == :focus) == is_focus(person, meetings, day, slot, length)
  }
}

proof fn a_run_is_a_stretch(
  uses: [Use],
  person: Person,
  meetings: [Meeting],
  day: Day,
  start: Int,
  end: Int,
  length: FocusLength,
) {
  require shows_focus(uses, person, meetings, day, length) and 0 <= start < end <= slots_a_day
  claim is_run(uses, start, end) == is_long_stretch(person, meetings, day, start, end, length)

  if is_run(uses, start, end) {
    prove every slot in start..end { is_free(person, meetings, day, slot) }
    prove is_focus(person, meetings, day, start, length)
    prove end - start >= length
    if start > 0 and is_free(person, meetings, day, start - 1) {
      free_time_is_focus(person, meetings, day, start - 1, end, start - 1, length)
    }

    if end < slots_a_day and is_free(person, meetings, day, end) {
      free_time_is_focus(person, meetings, day, start, end + 1, end, length)
    }
  } else if is_long_stretch(person, meetings, day, start, end, length) {
    prove every slot in start..end { uses[slot] == :focus } by {
      free_time_is_focus(person, meetings, day, start, end, slot, length)
    }
  }
}

proof fn runs_are_stretches(
  start: Int,
  with_it: [Use],
  without_it: [Use],
  person: Person,
  meetings: [Meeting],
  others: [Meeting],
  day: Day,
  region: Times,
  length: FocusLength,
) {
  require shows_focus(with_it, person, meetings, day, length)
    and shows_focus(without_it, person, others, day, length)
  require region.falls_on(day) and 0 <= start < slots_a_day
  claim loses_run_from(start, with_it, without_it, region.span)
    == is_broken_from(start, person, meetings, others, day, region, length)

  prove every end in start + 1..=slots_a_day {
    is_run(without_it, start, end) == is_long_stretch(person, others, day, start, end, length)
  } by {
    a_run_is_a_stretch(without_it, person, others, day, start, end, length)
  }

  prove every end in start + 1..=slots_a_day {
    (start < region.span.end and region.span.start < end)
      == any slot in start..end { region.covers(day, slot) }
  } by {
    prove if start < region.span.end and region.span.start < end {
      region.covers(day, max(start, region.span.start))
    }
  }
}
