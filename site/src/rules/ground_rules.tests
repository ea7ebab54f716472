import ./cost { rank }
import ./fixtures {
  full_timer, meeting, on, random_calendar, with_random_rules, writable_calendar, written,
}
import ./model
import ./reader { read_calendar }
import ./split { clear_afternoons, split_person }
import ./suggest { suggest }
import ./times { whole_week }

const sync = meeting("Sync", on([0], 900, 1000, weeks: [0, 2]), [0])

test "every occurrence has to lie wholly inside the window, whose parts may join up" {
  window = [on([1], 900, 930), on([1], 930, 1015), on([2], 900, 1700, weeks: [0, 1])].list()
  bound = Meeting { ..sync, leeway: :within(window) }
  expect suggest(bound, [full_timer(0)], [bound], 8).map(it => it.times)
    == [on([1], 900, 1000, weeks: [0, 2]), on([1], 915, 1015, weeks: [0, 2])]
}

test "protected time only binds its own people, in its own weeks, and may be touched" {
  kept = on([1], 1000, 1015, weeks: [2])
  people = [
    Person { ..full_timer(0), protected: [kept, on([3], 800, 1800, weeks: [1, 3])] },
    Person { ..full_timer(1), protected: [on([0, 1, 2, 3, 4], 800, 1800)] },
  ]

  for (weekday, start, is_allowed) in [
    (1, 900, true), (1, 915, false), (1, 1000, false), (1, 1015, true), (3, 1000, true),
  ] {
    expect breach_of(sync, on([weekday], start, start + 100, weeks: [0, 2]), people)
      == if is_allowed { none } else { some(Breach.protected(people[0], kept)) }
  }
}

test "ground rules take away just the times that break them, by a count of every minute" (
  seed: u32,
) {
  plain = random_calendar(seed)
  ruled = with_random_rules(plain, seed)
  for at, bound in ruled.meetings {
    expect suggest(bound, ruled.people, ruled.meetings, 8)
      == suggest(plain.meetings[at], plain.people, plain.meetings, 8)
        .filter(it => model.is_allowed(Meeting { ..bound, times: it.times }, ruled.people))
  }
}

test "writing ground rules in the calendars changes no figure" (seed: u32) {
  plain = writable_calendar(seed)
  figures = [plain, with_random_rules(plain, seed)].map(given => {
    calendar = read_calendar(written(given.people, given.meetings))
    (people, meetings) = (calendar.people, calendar.meetings)
    (
      people.map(it => (split_person(it, meetings, whole_week, 8), clear_afternoons(it, meetings))),
      rank(people, meetings, whole_week, 8).map(it => (it.meeting.name, it.cost)),
    )
  })

  expect figures[0] == figures[1]
}
