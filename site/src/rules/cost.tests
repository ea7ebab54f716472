import ./fixtures { full_timer, meeting, on, random_calendar }
import ./model
import ./times { daily, every_weekday, morning, whole_week }

const pair = [full_timer(0), full_timer(1)]

fn ranked(people: [Person], meetings: [Meeting], region: Times) -> List<(Text, Cost)> {
  rank(people, meetings, region, 8).map(charge => (charge.meeting.name, charge.cost))
}

test "a short meeting in the middle of an afternoon outranks a long one at its end" {
  meetings = [
    meeting("Workshop", on([0], 1500, 1700), [0, 1]),
    meeting("Check-in", on([1], 1445, 1515), [0]),
  ]

  expect ranked(pair, meetings, whole_week) == [
    ("Check-in", Cost { broken: 4, occupied: 4 * 30, scraps: 4 * 210 }),
    ("Workshop", Cost { occupied: 2 * 4 * 120 }),
  ]

  expect ranked([full_timer(1)], meetings, whole_week) == [("Workshop", Cost { occupied: 4 * 120 })]
  expect ranked(pair, meetings, daily(morning)) == []
}

test "a meeting is charged in a region that it spoils from outside" {
  meetings = [meeting("Check-in", on([1], 1445, 1515), [0])]
  expect ranked(pair, meetings, on(every_weekday, 1600, 1800))
    == [("Check-in", Cost { broken: 4, scraps: 4 * 60 })]
}

test "a meeting that leaves a long stretch is charged for its scraps, but breaks nothing" {
  meetings = [meeting("Sync", on([0], 1400, 1430), [0])]
  expect ranked(pair, meetings, whole_week) == [("Sync", Cost { occupied: 4 * 30, scraps: 4 * 60 })]
}

test "two meetings at the same time hide each other's damage" {
  meetings = [meeting("A", on([1], 1445, 1515), [0]), meeting("B", on([1], 1445, 1515), [0])]
  expect ranked(pair, meetings, whole_week)
    == [("A", Cost { occupied: 4 * 30 }), ("B", Cost { occupied: 4 * 30 })]
}

test "a cost matches a count of every minute" (seed: u32, region: Times, size: u8) {
  calendar = random_calendar(seed)
  (people, meetings) = (calendar.people, calendar.meetings)
  length = 1 + Int(size) % 16
  for each_region in [region, whole_week] {
    cost = cost_of(meetings[0], people[..1], meetings, each_region, length)
    expect (cost.broken, cost.occupied, cost.scraps)
      == model.cost(meetings[0], people[0], meetings, each_region, length * 15)
  }
}

test "the whole ranking matches a count of everyone's minutes" (
  seed: u32,
  region: Times,
  is_brushed: Bool,
  size: u8,
) {
  calendar = random_calendar(seed)
  (people, meetings) = (calendar.people, calendar.meetings)
  (within, length) = (if is_brushed { region } else { whole_week }, 1 + Int(size) % 16)
  expected = model.ranking(people, meetings, within, length * 15)
  expect rank(people, meetings, within, length)
      .map(it => (it.meeting.name, it.cost.broken, it.cost.occupied, it.cost.scraps))
    == expected
}

test "a meeting can break two stretches in a day, and a brush counts only the one that it touches" {
  meetings = [meeting("Long lunch", on([0], 1030, 1530), [0])]
  expect ranked(pair, meetings, whole_week)
    == [("Long lunch", Cost { broken: 8, occupied: 4 * 240, scraps: 4 * 180 })]
  expect ranked(pair, meetings, on([0], 1145, 1300))
    == [("Long lunch", Cost { broken: 4, occupied: 4 * 15 })]
  expect ranked(pair, meetings, on([0], 1200, 1300)) == []
}
