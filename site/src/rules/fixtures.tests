// Short ways to write calendars in tests.
import random
import ./calendar { Calendar, Leeway, Meeting, Person }
import ./plan { Change, Plan }
import ./times { Span, Times, Week, Weekday, every_week, every_weekday }

// Takes times as they're spoken, so `span(930, 1400)` is 09:30 to 14:00.
pub fn span(from: Int, to: Int) -> Span { Span { start: slot_at(from), end: slot_at(to) } }

pub fn slot_at(time: Int) -> Int { (time / 100 - 8) * 4 + time % 100 / 15 }

pub fn on(weekdays: List<Weekday>, from: Int, to: Int, weeks: List<Week> = every_week) -> Times {
  Times { weeks, weekdays, span: span(from, to) }
}

pub fn person(id: Int, hours: List<Times>) -> Person {
  Person { id, name: "Person {id}", team: "Team", role: "Role", hours }
}

// Someone who works 09:00 to 17:00 every day, with lunch from 12:00 to 13:00.
pub fn full_timer(id: Int) -> Person {
  person(id, [on(every_weekday, 900, 1200), on(every_weekday, 1300, 1700)])
}

pub fn meeting(name: Str, times: Times, attendees: List<Int>) -> Meeting {
  Meeting { name, times, attendees }
}

pub fn removing(names: [Text]) -> Plan {
  Plan { changes: Map.of(names, name => (name, Change.removed)) }
}

pub fn excusing(name: Str, names: List<Text>) -> Plan {
  var plan = Plan {}
  plan.saved_excuses[name] = names
  plan
}

// A small, crowded calendar. Its meetings overlap and spill outside people's uneven hours.
pub fn random_calendar(seed: u32) -> Calendar {
  var rng = random.new(seed), calendar = Calendar()
  for id in 0..3 {
    hours = List.filled_by(1 + rng.below(3), _ => random_times(edit rng, 40, 9))
    calendar.add_person(person(id, hours))
  }

  for number in 0..1 + rng.below(6) {
    attendees = [0, 1, 2].filter(_ => rng.below(3) > 0)
    calendar.add_meeting(meeting("Meeting {number}", random_times(edit rng, 6, 3), attendees))
  }

  calendar
}

// A random calendar that can be written out, since it leaves out the meetings with no attendees.
pub fn writable_calendar(seed: u32) -> Calendar {
  drawn = random_calendar(seed)
  var calendar = Calendar()
  for it in drawn.people { calendar.add_person(it) }
  for it in drawn.meetings {
    if not it.attendees.is_empty() { calendar.add_meeting(it) }
  }

  calendar
}

// The same calendar, with some of its meetings fixed or given windows, and some time protected.
pub fn with_random_rules(plain: Calendar, seed: u32) -> Calendar {
  var rng = random.new(seed), calendar = Calendar()
  for it in plain.people {
    protected = List.filled_by(rng.below(3), _ => random_times(edit rng, 12, 3))
    calendar.add_person(Person { ..it, protected })
  }

  for it in plain.meetings {
    leeway: Leeway = match rng.below(5) {
      0 => :fixed
      1 | 2 => :within(List.filled_by(1 + rng.below(3), _ => random_times(edit rng, 30, 8)))
      else => :free
    }

    calendar.add_meeting(Meeting { ..it, leeway })
  }

  calendar
}

// Each week and weekday is likely to be included, by `tenths`.
fn random_times(edit rng: random.Rng, longest: Int, tenths: Int) -> Times {
  (week, weekday) = (rng.below(4), rng.below(5))
  size = 1 + max(rng.below(longest), rng.below(longest))
  start = rng.below(41 - size)
  Times {
    weeks: every_week.filter(it => it == week or rng.below(10) < tenths),
    weekdays: every_weekday.filter(it => it == weekday or rng.below(10) < tenths),
    span: Span { start, end: start + size },
  }
}

// A calendar as someone would type it. A meeting that has no attendees can't be written.
pub fn written(people: [Person], meetings: [Meeting]) -> Text {
  var text = ""
  for it in people {
    text.add("person {it.name} | {it.team} | {it.role} | {written_hours(it.hours)}\n")
  }

  for it in meetings {
    names = it.attendees.map(id => people[id].name).join(", ")
    rule: Text = match it.leeway {
      :free => ""
      :fixed => " | fixed"
      :within(window) => " | within {written_hours(window)}"
    }

    text.add("meeting {it.name} | {written_times(it.times)} | {names}{rule}\n")
  }

  for it in people {
    if not it.protected.is_empty() {
      text.add("protect {written_hours(it.protected)} | {it.name}\n")
    }
  }

  text
}

fn written_hours(hours: [Times]) -> Text { hours.map(times => written_times(times)).join("; ") }

fn written_times(times: Times) -> Text {
  days = times.weekdays.map(weekday => ["Mon", "Tue", "Wed", "Thu", "Fri"][weekday]).join(" ")
  clocks =
    [times.span.start, times.span.end].map(slot => "{8 + slot / 4}:{(slot % 4 * 15).zero_pad(2)}")
  weeks = times.weeks.map(week => "{week + 1}").join(" ")
  "{days} {clocks.join("-")}{if times.weeks.size < 4 { " weeks {weeks}" } else { "" }}"
}
