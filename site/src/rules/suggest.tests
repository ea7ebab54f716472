import ./fixtures { full_timer, meeting, on, person, random_calendar }
import ./model
import ./times { every_day, whole_week }

fn times_for(moving: Meeting, people: [Person], others: List<Meeting> = []) -> List<Times> {
  suggest(moving, people, others + [moving], 8).map(suggestion => suggestion.times)
}

test "a day off in one week rules that day out, unless the meeting skips that week" {
  worker = person(0, [on([0], 900, 1000), on([4], 900, 1000, weeks: [0, 1, 2])])
  expect times_for(meeting("Weekly", on([0], 900, 1000), [0]), [worker]) == []
  expect times_for(meeting("Fortnightly", on([0], 900, 1000, weeks: [0, 2]), [0]), [worker])
    == [on([4], 900, 1000, weeks: [0, 2])]
}

test "a clash on one occurrence, for one attendee, rules a time out" {
  people = [full_timer(0), person(1, [on([0], 900, 1100)])]
  sync = meeting("Sync", on([0], 900, 1000), [0, 1])
  monthly = meeting("Monthly", on([0], 1030, 1100, weeks: [3]), [0])
  expect times_for(sync, people, others: [monthly]) == [on([0], 915, 1015), on([0], 930, 1030)]
}

test "a meeting on several days keeps them, and needs a time that suits them all" {
  worker = person(0, [on([0], 900, 1000), on([1], 915, 1100), on([2], 900, 1700)])
  expect times_for(meeting("Stand-up", on([0, 1], 930, 1000), [0]), [worker])
    == [on([0, 1], 915, 945)]
}

test "the best time comes first, and a time that hurts someone says so" {
  people = [full_timer(0), person(1, [on([0], 1300, 1700), on([1], 900, 1100)])]
  sync = meeting("Sync", on([0], 1400, 1430), [0, 1])
  found = suggest(sync, people, [sync], 8)
  expect found[0] == Suggestion { times: on([0], 1300, 1330), restores: 2 * 4 * 60, losers: [] }

  // This saves the first person's hour of scraps. It costs the second 120 minutes, for 90 back.
  loser = Effect { name: "Person 1", focus: -4 * 30, afternoons: 4 }
  expect found.has(Suggestion {
    times: on([1], 900, 930),
    restores: 4 * (60 - 30),
    losers: [loser],
  })
}

test "a shortlist leaves out times that overlap a better one" {
  times = [
    on([0], 900, 1000),
    on([0], 945, 1045),
    on([1], 900, 1000),
    on([0], 1000, 1100),
    on([2], 900, 1000),
  ]
  suggestions = times.map(each_times => Suggestion { times: each_times, restores: 0, losers: [] })
  expect shortlist(suggestions, 3).map(it => it.times) == [times[0], times[2], times[3]]
}

test "a suggestion is checked against every minute of the four weeks" (
  seed: u32,
  pick: u8,
  size: u8,
) {
  calendar = random_calendar(seed)
  (people, meetings) = (calendar.people, calendar.meetings)
  for length in [8, 1 + Int(size) % 16] {
    for moving in meetings {
      found = suggest(moving, people, meetings, length)
      if found.is_empty() { continue }
      suggestion = found[Int(pick) % found.size]
      moved = Meeting { ..moving, times: suggestion.times }
      others = meetings.filter(other => other != moving)

      var effects = List<Effect>()
      for worker in people {
        after = model.split(worker, others + [moved], whole_week, length * 15)
        focus = after.2 - model.split(worker, meetings, whole_week, length * 15).2
        afternoons = model.clear_afternoons(worker, others + [moved])
          - model.clear_afternoons(worker, meetings)
        effects.push(Effect { name: worker.name, focus, afternoons })

        // Every minute of the moved meeting is working time that no other meeting had.
        held = moved.times.span.size() * 15 * every_day.count(day => moved.times.falls_on(day))
        added = after.0 - model.split(worker, others, whole_week, length * 15).0
        expect added == if moved.attendees.has(worker.id) { held } else { 0 }
      }

      expect suggestion.restores == effects.sum(it => it.focus)
        and suggestion.losers == effects.filter(it => it.focus < 0 or it.afternoons < 0)
    }
  }
}
