// Divides one person's day into meetings, scraps and focus time. Every figure and drawing on the
// page is made from these days.
import ./calendar { Meeting, Person }
import ./times { Day, slots_a_day }

part proofs/day

pub type Use = off | meeting | scrap | focus

// The fewest free slots in a row that count as focus time.
pub type FocusLength = Int where 1 <= it <= slots_a_day

pub spec fn is_free(person: Person, meetings: [Meeting], day: Day, slot: Int) -> Bool {
  person.works(day, slot) and not person.is_booked(meetings, day, slot)
}

// Whether a slot lies among `length` free slots in a row.
pub spec fn is_focus(
  person: Person,
  meetings: [Meeting],
  day: Day,
  slot: Int,
  length: Int,
) -> Bool {
  any start in 0..=slots_a_day - length {
    start <= slot < start + length
      and every other in start..start + length { is_free(person, meetings, day, other) }
  }
}

// What each slot of the day is used for. A meeting outside the person's hours counts for nothing.
pub fn divide_day(person: Person, meetings: [Meeting], day: Day, length: FocusLength) -> List<Use> {
  claim result.size == slots_a_day
  claim every slot, use in result { (use == :off) == not person.works(day, slot) }
  claim every slot, use in result {
    (use == :meeting) == (person.works(day, slot) and person.is_booked(meetings, day, slot))
  }

  claim every slot, use in result {
    (use == :focus) == is_focus(person, meetings, day, slot, length)
  }

  var uses = lay_out(person, meetings, day)
  mark_focus(edit uses, length)
  uses
}

// The day with all its free time marked as scraps.
pub fn lay_out(person: Person, meetings: [Meeting], day: Day) -> List<Use> {
  claim result.size == slots_a_day
  claim every slot, use in result { (use == :off) == not person.works(day, slot) }
  claim every slot, use in result { (use == :scrap) == is_free(person, meetings, day, slot) }
  claim every use in result { use != :focus }

  var uses = List.filled(slots_a_day, Use.off)
  for times in person.hours {
    if times.falls_on(day) { uses[times.span.start..times.span.end].fill(:scrap) }
  }

  for meeting in meetings {
    if not (meeting.times.falls_on(day) and person.attends(meeting)) { continue }
    for slot in meeting.times.span.start..meeting.times.span.end {
      if uses[slot] == :scrap { uses[slot] = :meeting }
    }
  }

  uses
}

spec fn all_scraps(uses: [Use], start: Int, end: Int) -> Bool {
  every slot in start..end { uses[slot] == :scrap }
}

// Whether a slot lies among `length` scraps in a row, all of which come before `end`.
spec fn is_in_run(uses: [Use], slot: Int, length: Int, end: Int) -> Bool {
  any start in 0..=end - length {
    start <= slot < start + length and all_scraps(uses, start, start + length)
  }
}

// Turns every `length` scraps in a row into focus time.
fn mark_focus(edit uses: List<Use>, length: FocusLength) {
  claim uses.size == old uses.size
  claim every slot, use in uses {
    use == if is_in_run(old uses, slot, length, uses.size) { Use.focus } else { (old uses)[slot] }
  }

  spec before = uses
  var run = 0
  for at in 0..uses.size {
    invariant uses.size == before.size and 0 <= run <= at and all_scraps(before, at - run, at)
    invariant run == at or before[at - run - 1] != :scrap
    invariant every slot, use in uses {
      use == if is_in_run(before, slot, length, at) { Use.focus } else { before[slot] }
    }

    run = if uses[at] == :scrap { run + 1 } else { 0 }
    if run >= length { uses[at + 1 - length..at + 1].fill(:focus) }
  }
}
