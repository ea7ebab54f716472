// Time on a calendar that repeats every four working weeks. A day runs from 08:00 to 18:00, in
// quarter hours that are called slots.
import json { Json }

part proofs/times

pub const slot_minutes = 15
pub const slots_an_hour = 4
pub const slots_a_day = 40
pub const first_hour = 8
pub const days_a_week = 5
pub const week_count = 4
pub const day_count = 20

pub type Slot = Int where 0 <= it < slots_a_day

// Monday is 0.
pub type Weekday = Int where 0 <= it < days_a_week
pub type Week = Int where 0 <= it < week_count

// A day's place in the four weeks, so 7 is the second Wednesday.
pub type Day = Int where 0 <= it < day_count

pub const weekday_names: List<Text> = ["Monday", "Tuesday", "Wednesday", "Thursday", "Friday"]

pub const every_week: List<Week> = [0, 1, 2, 3]
pub const every_weekday: List<Weekday> = [0, 1, 2, 3, 4]
pub const every_day: List<Day> = List.filled_by(day_count, day => Day(day))

pub fn day_of(week: Week, weekday: Weekday) -> Day {
  claim week_of(result) == week and weekday_of(result) == weekday

  week * days_a_week + weekday
}

pub fn week_of(day: Day) -> Week { day / days_a_week }
pub fn weekday_of(day: Day) -> Weekday { day % days_a_week }

// Part of a day. The slot at `end` is the first that's outside it.
pub data Span is Json { start: Int, end: Int } where 0 <= start < end <= slots_a_day

pub fn Span.size(self) -> Int { @end - @start }
pub fn Span.has(self, slot: Int) -> Bool { @start <= slot < @end }

pub fn Span.overlaps(self, other: Span) -> Bool {
  claim result == any slot in 0..slots_a_day { @has(slot) and other.has(slot) }

  @start < other.end and other.start < @end
}

// A span that recurs, such as 14:00 to 15:00 on Tuesdays in weeks 1 and 3.
pub data Times is Json { weeks: List<Week>, weekdays: List<Weekday>, span: Span }
  where not weeks.is_empty() and not weekdays.is_empty()

const one_pm = 20

pub const all_day = Span { start: 0, end: slots_a_day }
pub const morning = Span { start: 0, end: one_pm }
pub const afternoon = Span { start: one_pm, end: slots_a_day }

pub const whole_week = daily(all_day)

pub fn daily(span: Span) -> Times { Times { weeks: every_week, weekdays: every_weekday, span } }

pub fn Times.falls_on(self, day: Day) -> Bool {
  @weekdays.has(weekday_of(day)) and @weeks.has(week_of(day))
}

pub fn Times.covers(self, day: Day, slot: Int) -> Bool { @span.has(slot) and @falls_on(day) }

pub spec fn share_time(one: Times, other: Times) -> Bool {
  any day: Day {
    any slot in 0..slots_a_day { one.covers(day, slot) and other.covers(day, slot) }
  }
}

pub fn Times.overlaps(self, other: Times) -> Bool {
  claim result == share_time(self, other)

  if not @span.overlaps(other.span) { return false }
  for day in 0..day_count {
    if @falls_on(day) and other.falls_on(day) { return true }
  }

  false
}
