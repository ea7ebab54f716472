part of cost

// A meeting does nothing to a day that it isn't on, or to someone who doesn't attend it.
proof fn nothing_is_lost(
  meeting: Meeting,
  person: Person,
  meetings: [Meeting],
  others: [Meeting],
  day: Day,
  region: Times,
  length: FocusLength,
) {
  require not (meeting.times.falls_on(day) and person.attends(meeting))
  claim if is_rest(others, meeting, meetings) {
    stretches_broken(person, meetings, others, day, region, length) == 0
      and scraps_made(person, meetings, others, day, region, length) == 0
  }

  if not is_rest(others, meeting, meetings) { return }
  prove every slot in 0..slots_a_day {
    is_free(person, meetings, day, slot) == is_free(person, others, day, slot)
  }
}

proof fn nothing_is_ever_lost(
  meeting: Meeting,
  person: Person,
  meetings: [Meeting],
  others: [Meeting],
  region: Times,
  length: FocusLength,
) {
  require not person.attends(meeting)
  claim every day in every_day {
    if is_rest(others, meeting, meetings) {
      stretches_broken(person, meetings, others, day, region, length) == 0
        and scraps_made(person, meetings, others, day, region, length) == 0
    }
  } by {
    nothing_is_lost(meeting, person, meetings, others, day, region, length)
  }
}

spec fn shows_focus(
  uses: [Use],
  person: Person,
  meetings: [Meeting],
  day: Day,
  length: Int,
) -> Bool {
  uses.size == slots_a_day and every slot, use in uses {
    (use == :focus) == is_focus(person, meetings, day, slot, length)
  }
}

// The runs of focus time in a divided day are the long stretches of that person's free time.
proof fn runs_are_stretches(
  start: Int,
  with_it: [Use],
  without_it: [Use],
  person: Person,
  meetings: [Meeting],
  others: [Meeting],
  day: Day,
  region: Times,
  length: FocusLength,
) {
  require shows_focus(with_it, person, meetings, day, length)
    and shows_focus(without_it, person, others, day, length)
  require region.falls_on(day) and 0 <= start < slots_a_day
  claim loses_run_from(start, with_it, without_it, region.span)
    == is_broken_from(start, person, meetings, others, day, region, length)

  prove every end in start + 1..=slots_a_day {
    is_run(without_it, start, end) == is_long_stretch(person, others, day, start, end, length)
  }
}

proof fn all_runs_are_stretches(
  comparison: Comparison,
  person: Person,
  meetings: [Meeting],
  others: [Meeting],
  region: Times,
  length: FocusLength,
) {
  spec with_it = comparison.with_it
  spec without_it = comparison.without_it
  spec day = comparison.day

  require shows_focus(with_it, person, meetings, day, length)
    and shows_focus(without_it, person, others, day, length)
    and region.falls_on(day)

  claim every start in 0..slots_a_day {
    loses_run_from(start, with_it, without_it, region.span)
      == is_broken_from(start, person, meetings, others, day, region, length)
  } by {
    runs_are_stretches(start, with_it, without_it, person, meetings, others, day, region, length)
  }
}

// A run can only begin where a piece does, and then it is that piece.
proof fn a_piece_is_one_run(
  at: Int,
  with_it: [Use],
  without_it: [Use],
  all: [Piece],
  within: Span,
) {
  spec span = all[at].span
  spec is_broken = all[at].use == :focus
    and span.overlaps(within)
    and not with_it[span.start..span.end].has(:focus)

  require with_it.size == slots_a_day and without_it.size == slots_a_day
  require all == pieces(without_it) and 0 <= at < all.size

  claim range_list(0, span.end).count(start => loses_run_from(start, with_it, without_it, within))
    == range_list(0, span.start).count(start => loses_run_from(start, with_it, without_it, within))
      + Int(is_broken)

  prove is_run(without_it, span.start, span.end) == (all[at].use == :focus)
  prove every end in 0..=slots_a_day {
    if is_run(without_it, span.start, end) { end == span.end }
  }

  prove every start in span.start + 1..span.end {
    not loses_run_from(start, with_it, without_it, within)
  }

  prove every end in span.start + 1..=span.end {
    range_list(0, end).count(start => loses_run_from(start, with_it, without_it, within))
      == range_list(0, span.start)
          .count(start => loses_run_from(start, with_it, without_it, within))
        + Int(is_broken)
  }
}

proof fn all_but_leaves_the_rest(others: [Meeting], meeting: Meeting, meetings: [Meeting]) {
  require identical(others, all_but(meetings, meeting.name))
  claim if is_one_of(meeting, meetings) {
    identical(others, meetings.filter(other => other != meeting))
      and is_rest(others, meeting, meetings)
  }
}
