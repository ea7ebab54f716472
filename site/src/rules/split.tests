import ./fixtures { full_timer, meeting, on, person, random_calendar }
import ./model
import ./times { whole_week }

test "overlapping meetings are counted once" {
  meetings = [meeting("A", on([0], 1400, 1500), [0]), meeting("B", on([0], 1430, 1530), [0])]

  // Each Monday has 90 minutes of meetings, with scraps of 60 before them and 90 after.
  expect split_person(full_timer(0), meetings, whole_week, 8)
    == Split { meetings: 4 * 90, scraps: 4 * 150, focus: 4 * (35 * 60 - 240) }
}

test "a stretch is judged by its whole length, even if the region only has a part of it" {
  expect split_person(full_timer(0), [], on([1], 1100, 1330), 8) == Split { focus: 4 * 90 }
}

test "an average week's parts add up, where rounding each one wouldn't" {
  expect Split { meetings: 30, scraps: 30, focus: 60 }.weekly(1)
    == Split { meetings: 7, scraps: 8, focus: 15 }
}

test "an afternoon is clear if it has two hours of work and no meeting from 13:00" {
  meetings = [
    meeting("Ends at one", on([0], 1130, 1300), [0]),
    meeting("Last thing", on([1], 1645, 1700), [0]),
    meeting("Fortnightly", on([2], 1300, 1315, weeks: [0, 2]), [0]),
  ]

  expect clear_afternoons(full_timer(0), meetings) == 20 - 4 - 2
  expect clear_afternoons(person(0, [on([0], 900, 1445), on([3], 900, 1500)]), []) == 4
}

test "the split matches a count of every minute" (seed: u32, region: Times, length: FocusLength) {
  calendar = random_calendar(seed)
  worker = calendar.people[0]
  split = split_person(worker, calendar.meetings, region, length)
  expect (split.meetings, split.scraps, split.focus)
    == model.split(worker, calendar.meetings, region, length * 15)
}
