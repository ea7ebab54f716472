import random
import ./calendar { Leeway }
import ./fixtures { full_timer, meeting, on }
import ./model
import ./times { Week }

// Each meeting is moved onto another's time, so clashes are common and run in chains.
test "the moves that go back are those that a count of every minute sends back" (seed: u32) {
  (has_rules, has_excused) = (each(false, true), each(false, true))
  var rng = random.new(seed), calendar = Calendar()
  for id in 0..2 { calendar.add_person(full_timer(id)) }
  if has_rules {
    calendar.protect(rng.below(2), [on([0], 945, 1015, weeks: [Week(rng.below(4))])])
  }

  // The last is at lunch.
  starts = [900, 930, 1000, 1030, 1100, 1130, 1200]
  for at in 0..6 {
    weeks: List<Week> = match rng.below(4) {
      0 => [0, 2]
      1 => [1, 3]
      else => [0, 1, 2, 3]
    }

    attendees: List<Int> = match rng.below(4) {
      0 => [0]
      1 => [1]
      else => [0, 1]
    }

    leeway: Leeway = match if has_rules { rng.below(5) } else { -1 } {
      0 => :fixed
      1 => :within([on([0], 900, 1045), on([0], 1100, 1115, weeks: [0, 2])])
      else => :free
    }

    times = on([0], starts[at], starts[at] + 15, weeks: weeks)
    calendar.add_meeting(Meeting { ..meeting("Meeting {at}", times, attendees), leeway })
  }

  // The model is given calendars that never invited the people who are excused.
  var plan = Plan {}, attended = List<Meeting>()
  for it in calendar.meetings {
    if has_excused and it.attendees.size == 2 and rng.below(2) == 0 {
      id = rng.below(2)
      plan.save_excuses(it.name, ["Person {id}"])
      attended.push(Meeting { ..it, attendees: [1 - id] })
    } else {
      attended.push(it)
    }
  }

  var planned = List<Meeting?>()
  for it in attended {
    start = starts[rng.below(starts.size)]
    times = on([0], start, start + 15, weeks: it.times.weeks)
    is_removed = rng.below(5) == 0
    plan.set(it, if is_removed { :removed } else { :moved(times) })
    planned.push(if is_removed { none } else { Meeting { ..it, times } })
  }

  // A meeting that was removed comes back with everyone.
  own = List.filled_by(6, at => if planned[at] is none {
    calendar.meetings[at]
  } else {
    attended[at]
  })

  expected = model.settled(calendar.people, own, planned)
  sent_back = settle(edit plan, calendar)
  expect plan.apply(calendar.people, calendar.meetings) == expected.filter_map(it => it)
  expect sent_back.map(it => it.attended.name).sorted()
    == [0, 1, 2, 3, 4, 5].filter(at => expected[at] != planned[at]).map(at => "Meeting {at}")
}
