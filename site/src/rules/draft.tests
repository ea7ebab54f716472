import ../helpers { office_with, small_office, tied_moves }
import ../words
import ./fixtures { excusing, on, random_calendar, with_random_rules }
import ./model
import ./plan { Change }
import ./reader { read_calendar }
import ./suggest { suggest }
import ./times { every_weekday, whole_week }

fn finished(take draft: Draft, chosen: [Person], region: Times = whole_week) -> Draft {
  loop { draft = draft.extended(chosen, region) else return draft }
}

// The plan's moves in order, and then what the new ones restore in a week.
fn drafted(text: Str, start: Plan = Plan {}, limit: MoveLimit = 8) -> List<Text> {
  calendar = read_calendar(text)
  draft = finished(Draft(calendar, start, 8, limit), calendar.people)
  moves = draft.plan.changes.map((name, change) => match change {
    :moved(times) => "{name} {words.when(times)}"
    :removed => "{name} removed"
  })

  moves + [words.weekly_gain(draft.restores)]
}

test "it makes one best move after another, up to its limit" {
  expect drafted(small_office) == [
    "Check-in Mon 11:30–12:00", "Demo Mon 11:00–11:30", "Supplier call Mon 11:00–11:30",
    "Crit Thu 13:00–13:30", "+14h 30m",
  ]

  expect drafted(small_office, limit: 2)
    == ["Check-in Mon 11:30–12:00", "Demo Mon 11:00–11:30", "+12h"]
}

test "it passes over a meeting that has a change, though that has a better time" {
  expect drafted(small_office, start: Plan.of("Check-in", :moved(on([1], 1300, 1330)))) == [
    "Check-in Tue 13:00–13:30", "Demo Mon 11:30–12:00", "Supplier call Mon 11:00–11:30",
    "Crit Mon 11:00–11:30", "+7h",
  ]
}

test "it may move a meeting that people are excused from, and they stay excused" {
  calendar = read_calendar(small_office)
  start = excusing("Check-in", ["Ann"])
  expect drafted(small_office, start: start) == [
    "Check-in Mon 11:30–12:00", "Demo Mon 11:00–11:30", "Supplier call Mon 11:00–11:30",
    "Crit Thu 13:00–13:30", "+10h 30m",
  ]

  expect finished(Draft(calendar, start, 8, 8), calendar.people).plan.saved_excuses
    == start.saved_excuses
}

test "it leaves a fixed meeting where it is" {
  expect drafted(office_with("Check-in", "fixed"))
    == ["Demo Tue 15:30–16:00", "Supplier call Mon 11:00–11:30", "Crit Tue 14:00–14:30", "+7h"]
}

test "a tie goes to the meeting that's ranked higher, wherever it's written" {
  expect drafted(tied_moves, limit: 1) == ["Long Wed 09:00–09:30", "+2h"]
}

// Looks at every time of every meeting. The list of times has its own tests against the model.
fn plain_best(draft: Draft, chosen: [Person], region: Times) -> (Text, Times)? {
  (people, now) =
    (draft.calendar.people, draft.plan.apply(draft.calendar.people, draft.calendar.meetings))
  var best: (Text, Times)? = none, most = 0
  for (name, _, _, _) in model.ranking(chosen, now, region, 15 * draft.length) {
    if draft.plan.changes.has(name) { continue }
    meeting = now.first_where(it => it.name == name) else panic("it's ranked")
    for it in suggest(meeting, people, now, draft.length) {
      if it.losers.is_empty() and it.restores > most {
        (best, most) = ((name, it.times), it.restores)
      }
    }
  }

  best
}

test "each move is the best, and wherever it's stopped nobody has lost a minute or an afternoon" (
  seed: u32,
) {
  calendar = with_random_rules(random_calendar(seed), seed)
  (people, length) = (calendar.people, [6, 8, 12][Int(seed % 3)])
  chosen = people[Int(seed / 3 % 2)..]
  region = if seed / 6 % 2 == 0 { whole_week } else { on(every_weekday, 1300, 1800) }
  var draft = Draft(calendar, Plan.of("Meeting 2", :removed), length, 120)
  before = draft.plan.apply(calendar.people, calendar.meetings)
  while plain_best(draft, chosen, region) is some((name, times)) {
    var expected = copy draft.plan
    expected.changes[name] = Change.moved(times)
    draft = draft.extended(chosen, region) else panic("there's a move to make")
    expect draft.plan == expected

    after = draft.plan.apply(calendar.people, calendar.meetings)
    expect draft.restores == model.gain(people, before, after, 15 * length)
    for person in people {
      expect model.gain([person], before, after, 15 * length) >= 0
      expect model.clear_afternoons(person, after) >= model.clear_afternoons(person, before)
    }
  }

  expect draft.extended(chosen, region) is none
}
