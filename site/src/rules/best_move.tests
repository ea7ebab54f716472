import ./fixtures { full_timer, meeting, on, person }

const sync = meeting("Sync", on([0], 1000, 1030), [0, 1, 2])

// On Tuesday, Sync would give the first two people their Monday back, and take half an hour from
// the third. On Wednesday, it would also take half an hour from each of the first two.
test "a smaller gain is chosen over a larger one that someone pays for" {
  people = [
    person(0, [on([0], 900, 1200), on([1], 900, 930), on([2], 900, 1130)]),
    person(1, [on([0], 900, 1200), on([1], 900, 930), on([2], 900, 1130)]),
    person(2, [on([0], 1000, 1030), on([1], 900, 1130), on([2], 900, 930)]),
  ]

  expect suggest(sync, people, [sync], 8)[0]
    == Suggestion { times: on([1], 900, 930), restores: 4 * (2 * 180 - 30), losers: 1 }
  expect best_move_of(sync, people, [sync], 8)?.suggestion
    == Suggestion { times: on([2], 900, 930), restores: 4 * 2 * (180 - 30), losers: 0 }
}

test "a meeting isn't moved for no gain" {
  first_thing = meeting("Sync", on([0], 900, 930), [0])
  expect best_move_of(first_thing, [full_timer(0)], [first_thing], 8) is none
}
