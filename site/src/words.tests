import ./rules/fixtures { on }

test "durations and counts" {
  expect [0, 45, 60, 605].map(minutes => duration(minutes)) == ["0h", "45m", "1h", "10h 5m"]
  expect [-300, 0, 15].map(minutes => weekly_gain(minutes)) == ["−1h 15m", "±0h", "+4m"]
  expect [0, 1, 6, 11, 12].map(count => weekly_count(count)) == ["0", "¼", "1½", "2¾", "3"]
}

test "moving a meeting back loses just what moving it gained" {
  expect [13530, -13530].map(minutes => weekly_gain(minutes)) == ["+56h 23m", "−56h 23m"]
}

test "days, hours and weeks" {
  expect when(on([2], 800, 1800)) == "Wed 08:00–18:00"
  expect when(on([0, 1, 2, 3], 915, 930)) == "Mon–Thu 09:15–09:30"
  expect when(on([1, 3], 1345, 1400)) == "Tue, Thu 13:45–14:00"
  expect schedule(on([0], 900, 1000)) == "Mon 09:00–10:00"
  expect schedule(on([0], 900, 1000, weeks: [3])) == "Mon 09:00–10:00, week 4"
  expect schedule(on([0], 900, 1000, weeks: [0, 1, 3])) == "Mon 09:00–10:00, weeks 1, 2 and 4"
}

test "those who lose the same share a sentence, which leaves out what they gain" {
  expect losses([
    Effect { name: "Ann", focus: -120, afternoons: 4 },
    Effect { name: "Bo", focus: -15, afternoons: -1 },
    Effect { name: "Cy", focus: -120, afternoons: 0 },
    Effect { name: "Di", focus: 300, afternoons: -2 },
  ])
    == [
      "Ann and Cy would each lose 30m of focus time a week.",
      "Bo would lose 4m of focus time a week and 1 clear afternoon in the four weeks.",
      "Di would lose 2 clear afternoons in the four weeks.",
    ]
}
