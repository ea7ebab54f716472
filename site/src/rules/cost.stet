// Charges a meeting by comparing each day that it's on with the same day without it.
import ./calendar { Meeting, Person, all_but, have_own_names, is_one_of }
import ./damage { is_broken_from, is_long_stretch, minutes_taken, scraps_made, stretches_broken }
import ./day { FocusLength, Use, divide_day, is_focus, is_free }
import ./pieces { Piece, pieces }
import ./times { Day, Span, Times, every_day, slot_minutes, slots_a_day }

part proofs/cost

// A meeting's cost over the four weeks.
// - `broken` counts the long stretches that it leaves no focus time in.
// - `occupied` is the working minutes that it takes, even those that another meeting takes too.
// - `scraps` is the minutes round it that would be focus time without it, and are scraps with it.
pub data Cost { broken: Int = 0, occupied: Int = 0, scraps: Int = 0 }

pub fn Cost.minutes(self) -> Int { @occupied + @scraps }

fn Cost.plus(self, other: Cost) -> Cost {
  Cost {
    broken: @broken + other.broken,
    occupied: @occupied + other.occupied,
    scraps: @scraps + other.scraps,
  }
}

pub data Charge { meeting: Meeting, cost: Cost }

// One attendee's day, with a meeting and without it.
pub data Comparison { person: Int, day: Day, with_it: List<Use>, without_it: List<Use> }

fn compare_day(
  person: Person,
  meetings: [Meeting],
  others: [Meeting],
  day: Day,
  length: FocusLength,
) -> Comparison {
  with_it = divide_day(person, meetings, day, length)
  without_it = divide_day(person, others, day, length)
  Comparison { person: person.id, day, with_it, without_it }
}

// Every day that the meeting is on, for each of `people` who attends it.
pub fn compare_days(
  meeting: Meeting,
  people: [Person],
  meetings: [Meeting],
  length: FocusLength,
) -> List<Comparison> {
  others = all_but(meetings, meeting.name)
  days = every_day.filter(day => meeting.times.falls_on(day))
  people
    .filter(person => person.attends(meeting))
    .flat_map(person => days.map(day => compare_day(person, meetings, others, day, length)))
}

// An unbroken run of focus time, from its first slot to its last.
spec fn is_run(uses: [Use], start: Int, end: Int) -> Bool {
  0 <= start < end <= uses.size
    and every slot in start..end { uses[slot] == :focus }
    and (start == 0 or uses[start - 1] != :focus)
    and (end == uses.size or uses[end] != :focus)
}

spec fn loses_run_from(start: Int, with_it: [Use], without_it: [Use], within: Span) -> Bool {
  any end in start + 1..=with_it.size {
    is_run(without_it, start, end)
      and start < within.end
      and within.start < end
      and every slot in start..end { with_it[slot] != :focus }
  }
}

fn count_broken(with_it: [Use], without_it: [Use], within: Span) -> Int {
  require with_it.size == slots_a_day and without_it.size == slots_a_day
  claim result
    == range_list(0, slots_a_day).count(start => loses_run_from(start, with_it, without_it, within))

  all = pieces(without_it)
  var broken = 0
  for at, piece in all {
    spec done = if at == 0 { 0 } else { all[at - 1].span.end }

    invariant broken
      == range_list(0, done).count(start => loses_run_from(start, with_it, without_it, within))

    is_broken = piece.use == :focus
      and piece.span.overlaps(within)
      and not with_it[piece.span.start..piece.span.end].has(:focus)
    proof a_piece_is_one_run(at, with_it, without_it, all, within)
    if is_broken { broken += 1 }
  }

  broken
}

// The cost that falls within one span of the day. A broken stretch counts if any of it does.
pub fn Comparison.cost(self, meeting: Meeting, within: Span) -> Cost {
  require @with_it.size == slots_a_day and @without_it.size == slots_a_day
  claim result.broken == range_list(0, slots_a_day)
    .count(start => loses_run_from(start, @with_it, @without_it, within))
  claim result.occupied
    == slot_minutes * range_list(0, slots_a_day).count(
      slot => within.has(slot) and @with_it[slot] == :meeting and meeting.times.span.has(slot)
    )
  claim result.scraps
    == slot_minutes * range_list(0, slots_a_day)
      .count(slot => within.has(slot) and @with_it[slot] == :scrap and @without_it[slot] == :focus)

  var cost = Cost { broken: count_broken(@with_it, @without_it, within) }
  for slot in 0..slots_a_day {
    if not within.has(slot) { continue }
    if @with_it[slot] == :meeting and meeting.times.span.has(slot) { cost.occupied += slot_minutes }
    if @with_it[slot] == :scrap and @without_it[slot] == :focus { cost.scraps += slot_minutes }
  }

  cost
}

// `others` is what's left of `meetings` once this one of them is taken out.
spec fn is_rest(others: [Meeting], meeting: Meeting, meetings: [Meeting]) -> Bool {
  meetings.has(meeting)
    and every other in others { meetings.has(other) }
    and every other in meetings { other == meeting or others.has(other) }
}

fn cost_on_day(
  meeting: Meeting,
  person: Person,
  meetings: [Meeting],
  others: [Meeting],
  day: Day,
  region: Times,
  length: FocusLength,
) -> Cost {
  spec has_the_rest = is_rest(others, meeting, meetings)
  claim if has_the_rest {
    result.broken == stretches_broken(person, meetings, others, day, region, length)
  }

  claim if has_the_rest {
    result.occupied == minutes_taken(meeting, person, day, region)
  }

  claim if has_the_rest {
    result.scraps == scraps_made(person, meetings, others, day, region, length)
  }

  if not (region.falls_on(day) and meeting.times.falls_on(day) and person.attends(meeting)) {
    if region.falls_on(day) {
      proof nothing_is_lost(meeting, person, meetings, others, day, region, length)
    }

    return Cost {}
  }

  comparison = compare_day(person, meetings, others, day, length)
  proof all_runs_are_stretches(comparison, person, meetings, others, region, length)
  comparison.cost(meeting, region.span)
}

// What a meeting costs these people within a region, even if it's held outside it.
pub fn cost_of(
  meeting: Meeting,
  people: [Person],
  meetings: [Meeting],
  region: Times,
  length: FocusLength,
) -> Cost {
  claim if is_one_of(meeting, meetings) {
    is_true_cost(result, meeting, people, meetings, region, length)
  }

  others = all_but(meetings, meeting.name)
  proof all_but_leaves_the_rest(others, meeting, meetings)
  var total = Cost {}
  for person in people {
    total = total.plus(cost_to(person, meeting, meetings, others, region, length))
  }

  total
}

fn cost_to(
  person: Person,
  meeting: Meeting,
  meetings: [Meeting],
  others: [Meeting],
  region: Times,
  length: FocusLength,
) -> Cost {
  spec has_the_rest = is_rest(others, meeting, meetings)
  claim if has_the_rest {
    result.broken
      == every_day.sum(day => stretches_broken(person, meetings, others, day, region, length))
  }

  claim if has_the_rest {
    result.occupied == every_day.sum(day => minutes_taken(meeting, person, day, region))
  }

  claim if has_the_rest {
    result.scraps
      == every_day.sum(day => scraps_made(person, meetings, others, day, region, length))
  }

  // Most people don't attend most meetings, so it pays to skip their days all at once.
  if not person.attends(meeting) {
    proof nothing_is_ever_lost(meeting, person, meetings, others, region, length)
    return Cost {}
  }

  var total = Cost {}
  for day in every_day {
    total = total.plus(cost_on_day(meeting, person, meetings, others, day, region, length))
  }

  total
}

// Each figure is added up over all these people and all twenty days, with none skipped.
spec fn is_true_cost(
  cost: Cost,
  meeting: Meeting,
  people: [Person],
  meetings: [Meeting],
  region: Times,
  length: Int,
) -> Bool {
  others = meetings.filter(other => other != meeting)
  cost.broken == people.sum(
    person => every_day.sum(day => stretches_broken(person, meetings, others, day, region, length))
  )
    and cost.occupied
      == people.sum(person => every_day.sum(day => minutes_taken(meeting, person, day, region)))
    and cost.scraps == people.sum(
      person => every_day.sum(day => scraps_made(person, meetings, others, day, region, length))
    )
}

spec fn costs_no_less(a: Cost, b: Cost) -> Bool {
  a.broken > b.broken or (a.broken == b.broken and a.occupied + a.scraps >= b.occupied + b.scraps)
}

// The meetings that cost these people anything in the region. Those that break the most stretches
// come first, and a tie goes to the one that costs more time.
pub fn rank(
  people: [Person],
  meetings: [Meeting],
  region: Times,
  length: FocusLength,
) -> List<Charge> {
  claim every i in 1..result.size { costs_no_less(result[i - 1].cost, result[i].cost) }
  claim is_permutation(
    result,
    meetings
      .map(meeting => Charge { meeting, cost: cost_of(meeting, people, meetings, region, length) })
      .filter(charge => charge.cost != Cost {}),
  )

  claim if have_own_names(meetings) {
    every charge in result {
      is_true_cost(charge.cost, charge.meeting, people, meetings, region, length)
    }
  }

  // A meeting is left out exactly when it costs these people nothing.
  claim if have_own_names(meetings) {
    every meeting in meetings {
      is_true_cost(Cost {}, meeting, people, meetings, region, length)
        != any charge in result { charge.meeting == meeting }
    }
  }

  meetings
    .map(meeting => Charge { meeting, cost: cost_of(meeting, people, meetings, region, length) })
    .filter(charge => charge.cost != Cost {})
    .sorted_by(charge => (-charge.cost.broken, -charge.cost.minutes()))
}
