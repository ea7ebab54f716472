import ./changes { put_back }
import ./fixtures { excusing, full_timer, meeting, on, random_calendar, removing }
import ./model

const alone = [full_timer(0)]

test "two removals can restore more than their sum" {
  meetings = [meeting("A", on([0], 1415, 1445), [0]), meeting("B", on([0], 1515, 1545), [0])]

  // Each frees two and a quarter hours, which isn't enough when three are needed.
  expect removing(["A"]).restores(alone, meetings, 12) == 0
  expect removing(["B"]).restores(alone, meetings, 12) == 0
  expect removing(["A", "B"]).restores(alone, meetings, 12) == 4 * 240
}

test "two removals can restore less than their sum" {
  meetings = [meeting("A", on([0], 1400, 1415), [0]), meeting("B", on([0], 1545, 1600), [0])]
  expect removing(["A"]).restores(alone, meetings, 8) == 4 * 165
  expect removing(["B"]).restores(alone, meetings, 8) == 4 * 165
  expect removing(["A", "B"]).restores(alone, meetings, 8) == 4 * 240
}

test "a meeting has one change at most, and none once it's back where it began" {
  sync = meeting("Sync", on([0], 1400, 1500), [0])
  var plan = Plan.of("Sync", :removed)
  plan.set(sync, :moved(on([1], 900, 1000)))
  expect plan.apply(alone, [sync]) == [meeting("Sync", on([1], 900, 1000), [0])]
  plan.set(sync, :moved(sync.times))
  expect plan == Plan {}
}

test "removing several meetings matches a calendar that never had them" (seed: u32, picks: u8) {
  calendar = random_calendar(seed)
  var removed = List<Text>(), kept = List<Meeting>()
  for i, each_meeting in calendar.meetings {
    if (picks >> i) & 1 == 1 { removed.push(each_meeting.name) } else { kept.push(each_meeting) }
  }

  worker = calendar.people[0]
  before = model.split(worker, calendar.meetings, whole_week, 120).2
  after = model.split(worker, kept, whole_week, 120).2
  expect removing(removed).restores([worker], calendar.meetings, 8) == after - before
}

const three = [full_timer(0), full_timer(1), full_timer(2)]

test "people stay excused wherever their meeting moves, until it's removed or put back" {
  sync = meeting("Sync", on([0], 1400, 1500), [0, 1, 2])
  crit = meeting("Crit", on([2], 1400, 1500), [0, 1])
  var plan = excusing("Sync", ["Person 1"])
  plan.set(sync, :moved(on([1], 900, 1000)))
  expect plan.apply(three, [sync, crit]) == [meeting("Sync", on([1], 900, 1000), [0, 2]), crit]
  plan.set(sync, :moved(sync.times))
  expect plan == excusing("Sync", ["Person 1"])

  var removed = copy plan
  removed.set(sync, :removed)
  put_back(edit plan, "Sync")
  expect removed == Plan.of("Sync", :removed) and plan == Plan {}
}

test "a plan that excuses all of a meeting's people, or none of them, leaves it as it is" {
  sync = meeting("Sync", on([0], 1400, 1500), [0, 1])
  expect excusing("Sync", ["Person 0", "Person 1"]).apply(three, [sync]) == [sync]
  expect excusing("Sync", ["Person 2", "Unknown"]).apply(three, [sync]) == [sync]
}
