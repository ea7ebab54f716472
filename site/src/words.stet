// Puts times and figures into words.
import ./rules/day { Use }
import ./rules/effect { Effect }
import ./rules/split { weekly, weekly_change }
import ./rules/times {
  Span, Times, Weekday, first_hour, slot_minutes, slots_an_hour, week_count, weekday_names,
}

pub fn duration(minutes: Int) -> Text {
  (hours, rest) = (minutes / 60, minutes % 60)
  if rest == 0 { return "{hours}h" }
  if hours == 0 { "{rest}m" } else { "{hours}h {rest}m" }
}

pub fn signed_duration(minutes: Int) -> Text {
  if minutes == 0 { return "±0h" }
  if minutes > 0 { "+{duration(minutes)}" } else { "−{duration(-minutes)}" }
}

// These three take a total for the four weeks, and give it for one.
pub fn weekly_duration(minutes: Int) -> Text { duration(weekly(minutes)) }
pub fn weekly_gain(minutes: Int) -> Text { signed_duration(weekly_change(minutes)) }

pub fn weekly_count(count: Int) -> Text {
  (whole, quarters) = (count / week_count, count % week_count)
  fraction = ["", "¼", "½", "¾"][quarters]
  if whole == 0 and quarters > 0 { fraction } else { "{whole}{fraction}" }
}

pub fn head_count(count: Int) -> Text { count.with_noun("person", "people") }

pub fn meeting_count(count: Int) -> Text { count.with_noun("meeting", "meetings") }

pub fn letter(place: Int) -> Text { "{Char(u8(65 + place))}" }

pub fn clock(slot: Int) -> Text {
  "{(first_hour + slot / slots_an_hour).zero_pad(2)}:{(slot % slots_an_hour * slot_minutes).zero_pad(2)}"
}

pub fn short_day(weekday: Weekday) -> Text { weekday_names[weekday].first_bytes(3) }

fn days(weekdays: [Weekday]) -> Text {
  (first, last) = (weekdays[0], weekdays[weekdays.size - 1])
  is_run = weekdays.size > 1 and last - first + 1 == weekdays.size
  if is_run { return "{short_day(first)}–{short_day(last)}" }
  weekdays.map(weekday => short_day(weekday)).join(", ")
}

pub fn hours(span: Span) -> Text { "{clock(span.start)}–{clock(span.end)}" }

pub fn when(times: Times) -> Text { "{days(times.weekdays)} {hours(times.span)}" }

// The weeks are only named if the meeting skips some.
pub fn schedule(times: Times) -> Text {
  numbers = times.weeks.map(week => "{week + 1}")
  if numbers.size == week_count { return when(times) }
  "{when(times)}, {if numbers.size == 1 { "week" } else { "weeks" }} {listed(numbers)}"
}

pub fn schedules(parts: [Times]) -> Text { parts.map(times => schedule(times)).join("; ") }

pub fn listed(items: [Text]) -> Text {
  last = items.last() else return ""
  if items.size == 1 { last } else { "{items[..items.size - 1].join(", ")} and {last}" }
}

// A sentence for each set of people who would lose the same.
pub fn losses(losers: [Effect]) -> List<Text> {
  var names = Map<Text, List<Text>>()
  for loser in losers { names.get_or_insert(loss(loser), []).push(loser.name) }
  names.map(
    (lost, whose) => "{listed(whose)} would {if whose.size > 1 { "each " } else { "" }}lose {lost}."
  )
}

fn loss(effect: Effect) -> Text {
  var parts = List<Text>()
  if effect.focus < 0 {
    parts.push("{weekly_duration(-effect.focus)} of focus time a week")
  }

  if effect.afternoons < 0 {
    parts.push(
      "{(-effect.afternoons).with_noun("clear afternoon", "clear afternoons")} in the four weeks"
    )
  }

  listed(parts)
}

pub table use_name(use: Use) -> Str {
  :meeting => "Meetings"
  :scrap   => "Scraps"
  :focus   => "Focus time"
  :off     => "Not working"
}
