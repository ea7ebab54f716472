// Adds up working time. A `region` is the part of the four weeks to count.
import ./calendar { Meeting, Person }
import ./day { FocusLength, Use, divide_day, is_focus, lay_out }
import ./times {
  Day, Times, Week, afternoon, daily, every_day, every_week, slot_minutes, slots_a_day, week_count,
  week_of, whole_week,
}

part proofs/split

// Working time, in minutes.
pub data Split { meetings: Int = 0, scraps: Int = 0, focus: Int = 0 }

pub fn Split.total(self) -> Int { @meetings + @scraps + @focus }

fn Split.plus(self, other: Split) -> Split {
  Split {
    meetings: @meetings + other.meetings,
    scraps: @scraps + other.scraps,
    focus: @focus + other.focus,
  }
}

// These three count each slot once, however many meetings or hours cover it.
spec fn working_minutes(person: Person, day: Day, region: Times) -> Int {
  slot_minutes
    * range_list(0, slots_a_day).count(slot => region.covers(day, slot) and person.works(day, slot))
}

spec fn booked_minutes(person: Person, meetings: [Meeting], day: Day, region: Times) -> Int {
  slot_minutes * range_list(0, slots_a_day).count(
    slot => region.covers(day, slot)
      and person.works(day, slot)
      and person.is_booked(meetings, day, slot)
  )
}

pub spec fn focus_minutes(
  person: Person,
  meetings: [Meeting],
  day: Day,
  region: Times,
  length: Int,
) -> Int {
  slot_minutes * range_list(0, slots_a_day)
    .count(slot => region.covers(day, slot) and is_focus(person, meetings, day, slot, length))
}

// All of someone's focus time in the four weeks.
pub spec fn focus_of(person: Person, meetings: [Meeting], length: Int) -> Int {
  every_day.sum(day => focus_minutes(person, meetings, day, whole_week, length))
}

// All of someone's clear afternoons in the four weeks.
pub spec fn afternoons_of(person: Person, meetings: [Meeting]) -> Int {
  every_day.count(day => is_clear_afternoon(person, meetings, day))
}

// With the meetings `after`, someone has less focus time or fewer clear afternoons than `before`.
pub spec fn loses_out(person: Person, before: [Meeting], after: [Meeting], length: Int) -> Bool {
  focus_of(person, after, length) < focus_of(person, before, length)
    or afternoons_of(person, after) < afternoons_of(person, before)
}

fn split_day(
  person: Person,
  meetings: [Meeting],
  day: Day,
  region: Times,
  length: FocusLength,
) -> Split {
  claim result.total() == working_minutes(person, day, region)
  claim result.meetings == booked_minutes(person, meetings, day, region)
  claim result.focus == focus_minutes(person, meetings, day, region, length)
  claim result.scraps >= 0

  var split = Split {}
  if not region.falls_on(day) { return split }
  uses = divide_day(person, meetings, day, length)
  for slot in 0..slots_a_day {
    invariant split.total()
      == slot_minutes
        * range_list(0, slot).count(past => region.covers(day, past) and person.works(day, past))

    if not region.span.has(slot) { continue }
    match uses[slot] {
      :meeting => split.meetings += slot_minutes
      :scrap => split.scraps += slot_minutes
      :focus => split.focus += slot_minutes
      :off => {}
    }
  }

  split
}

// One person's time over the four weeks.
pub fn split_person(
  person: Person,
  meetings: [Meeting],
  region: Times,
  length: FocusLength,
) -> Split {
  claim result.total() == every_day.sum(day => working_minutes(person, day, region))
  claim result.meetings == every_day.sum(day => booked_minutes(person, meetings, day, region))
  claim result.focus == every_day.sum(day => focus_minutes(person, meetings, day, region, length))
  claim result.meetings >= 0 and result.scraps >= 0 and result.focus >= 0

  var split = Split {}
  for day in every_day {
    split = split.plus(split_day(person, meetings, day, region, length))
  }

  split
}

// Several people's time over the four weeks, added together.
pub fn split_people(
  people: [Person],
  meetings: [Meeting],
  region: Times,
  length: FocusLength,
) -> Split {
  claim result.total()
    == people.sum(person => split_person(person, meetings, region, length).total())
  claim result.meetings
    == people.sum(person => split_person(person, meetings, region, length).meetings)
  claim result.focus == people.sum(person => split_person(person, meetings, region, length).focus)

  var split = Split {}
  for person in people {
    split = split.plus(split_person(person, meetings, region, length))
  }

  split
}

// The average week of one of `head_count` people, to the minute. Rounding each part by itself could
// lose or gain a minute, so this rounds the running totals, and takes the parts from those.
pub fn Split.weekly(self, head_count: Int) -> Split {
  require head_count > 0
  claim result.total() == weekly(@total(), head_count)
  claim result.focus == weekly(@focus, head_count)
  claim (result.scraps * week_count * head_count - @scraps).abs() < week_count * head_count
  claim (result.meetings * week_count * head_count - @meetings).abs() < week_count * head_count
  claim if @meetings >= 0 and @scraps >= 0 and @focus >= 0 {
    result.meetings >= 0 and result.scraps >= 0 and result.focus >= 0
  }

  focus = weekly(@focus, head_count)
  free = weekly(@focus + @scraps, head_count)
  Split { meetings: weekly(@total(), head_count) - free, scraps: free - focus, focus }
}

// Turns a total for the four weeks into the nearest whole number for one week, and one person.
pub fn weekly(total: Int, head_count: Int = 1) -> Int {
  require head_count > 0
  claim (result * week_count * head_count - total).abs() * 2 <= week_count * head_count

  shares = week_count * head_count
  (total + shares / 2).floor_div(shares)
}

// The same for a gain or a loss.
pub fn weekly_change(total: Int) -> Int {
  claim (result * week_count - total).abs() * 2 <= week_count

  if total < 0 { -weekly(-total) } else { weekly(total) }
}

// An afternoon is clear if it has no meeting, and at least two hours of work.
spec fn is_clear_afternoon(person: Person, meetings: [Meeting], day: Day) -> Bool {
  booked_minutes(person, meetings, day, daily(afternoon)) == 0
    and working_minutes(person, day, daily(afternoon)) >= 2 * 60
}

const clear_afternoon_minutes = 2 * 60

// `uses` is a whole day. It makes no difference which of its free time is marked as focus time.
fn has_clear_afternoon(uses: [Use]) -> Bool {
  require uses.size == slots_a_day
  spec slots = range_list(0, slots_a_day)
  claim result
    == (slots.count(slot => afternoon.has(slot) and uses[slot] == :meeting) == 0
      and slot_minutes * slots.count(slot => afternoon.has(slot) and uses[slot] != :off)
        >= clear_afternoon_minutes)

  var worked = 0, booked = 0
  for slot in 0..slots_a_day {
    if not afternoon.has(slot) { continue }
    if uses[slot] != :off { worked += slot_minutes }
    if uses[slot] == :meeting { booked += slot_minutes }
  }

  booked == 0 and worked >= clear_afternoon_minutes
}

pub fn clear_afternoons(
  person: Person,
  meetings: [Meeting],
  weeks: List<Week> = every_week,
) -> Int {
  claim result
    == every_day.count(day => weeks.has(day / 5) and is_clear_afternoon(person, meetings, day))

  proof every_afternoon_is_as_laid_out(person, meetings)
  every_day.count(
    day => weeks.has(week_of(day)) and has_clear_afternoon(lay_out(person, meetings, day))
  )
}

// What nobody should lose: minutes of focus time, and clear afternoons.
pub data Worth { focus: Int, afternoons: Int }

pub spec fn is_worth_of_day(
  worth: Worth,
  person: Person,
  meetings: [Meeting],
  day: Day,
  length: Int,
) -> Bool {
  worth.focus == focus_minutes(person, meetings, day, whole_week, length)
    and worth.afternoons == Int(is_clear_afternoon(person, meetings, day))
}

pub fn worth_of_day(person: Person, meetings: [Meeting], day: Day, length: FocusLength) -> Worth {
  claim is_worth_of_day(result, person, meetings, day, length)

  uses = divide_day(person, meetings, day, length)
  Worth {
    focus: slot_minutes * uses.count(use => use == :focus),
    afternoons: Int(has_clear_afternoon(uses)),
  }
}
