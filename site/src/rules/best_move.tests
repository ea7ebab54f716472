import ./effect { Effect }
import ./fixtures { full_timer, meeting, on, person }

const sync = meeting("Sync", on([0], 1000, 1030), [0, 1, 2])

// On Tuesday, Sync would give the first two people their Monday back, and take half an hour from
// the third. On Wednesday, it would also take half an hour from each of the first two.
test "a smaller gain is chosen over a larger one that someone pays for" {
  people = [
    person(0, [on([0], 900, 1200), on([1], 900, 930), on([2], 900, 1130)]),
    person(1, [on([0], 900, 1200), on([1], 900, 930), on([2], 900, 1130)]),
    person(2, [on([0], 1000, 1030), on([1], 900, 1130), on([2], 900, 930)]),
  ]

  loser = Effect { name: "Person 2", focus: -4 * 30, afternoons: 0 }
  expect suggest(sync, people, [sync], 8)[0]
    == Suggestion { times: on([1], 900, 930), restores: 4 * (2 * 180 - 30), losers: [loser] }
  expect best_move_of(sync, people, [sync], 8)?.suggestion
    == Suggestion { times: on([2], 900, 930), restores: 4 * 2 * (180 - 30), losers: [] }
}

test "a meeting isn't moved for no gain" {
  first_thing = meeting("Sync", on([0], 900, 930), [0])
  expect best_move_of(first_thing, [full_timer(0)], [first_thing], 8) is none
}

test "a clear afternoon can be traded for another, but not given up" {
  worker = person(0, [on([0, 1], 1300, 1700), on([2], 900, 1130)])
  in_afternoon = meeting("Sync", on([0], 1430, 1500), [0])
  only_tuesday = Meeting { ..in_afternoon, leeway: :within([on([1], 1300, 1330)]) }
  expect best_move_of(only_tuesday, [worker], [only_tuesday], 8)?.suggestion.times
    == on([1], 1300, 1330)

  in_morning = Meeting { ..only_tuesday, times: on([2], 1000, 1030) }
  expect suggest(in_morning, [worker], [in_morning], 8)[0].restores > 0
  expect best_move_of(in_morning, [worker], [in_morning], 8) is none
}
