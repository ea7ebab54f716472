// Finds the other times at which a meeting could be held, and what each would restore.
import ./calendar { Meeting, Person, all_but }
import ./day { FocusLength }
import ./plan { Plan }
import ./times { Day, Span, Times, Weekday, day_count, every_weekday, slots_a_day }

// A time for a meeting, with the minutes of focus time that its attendees would gain between them
// over the four weeks, and the number of them who would have less than now.
pub data Suggestion { times: Times, restores: Int, losers: Int }

// On every occurrence, every attendee is at work and has no other meeting.
spec fn suits_everyone(
  meeting: Meeting,
  times: Times,
  people: [Person],
  meetings: [Meeting],
) -> Bool {
  every person in people {
    every day: Day {
      every slot in 0..slots_a_day {
        if person.attends(meeting) and times.covers(day, slot) {
          person.works(day, slot) and every other in meetings {
            other.name == meeting.name
              or not (person.attends(other) and other.times.covers(day, slot))
          }
        }
      }
    }
  }
}

pub fn fits(meeting: Meeting, times: Times, people: [Person], meetings: [Meeting]) -> Bool {
  claim result == suits_everyone(meeting, times, people, meetings)

  others = all_but(meetings, meeting.name)
  people.all(person => not person.attends(meeting) or can_come(person, times, others))
}

fn can_come(person: Person, times: Times, others: [Meeting]) -> Bool {
  for day in 0..day_count {
    if not times.falls_on(day) { continue }
    for slot in times.span.start..times.span.end {
      if not person.works(day, slot) or person.is_booked(others, day, slot) { return false }
    }
  }

  true
}

// A moved meeting keeps its length and its weeks. It can change its day unless it has several.
spec fn is_move_of(now: Times, moved: Times) -> Bool {
  moved != now
    and moved.weeks == now.weeks
    and moved.span.end - moved.span.start == now.span.end - now.span.start
    and if now.weekdays.size == 1 {
      moved.weekdays.size == 1
    } else {
      moved.weekdays == now.weekdays
    }
}

// Every time that a meeting could move to, if nobody's calendar were in the way.
fn possible_moves(now: Times) -> List<Times> {
  claim every moved in result { is_move_of(now, moved) }
  claim every moved: Times {
    if is_move_of(now, moved) { result.has(moved) }
  }

  choices: List<List<Weekday>> = if now.weekdays.size == 1 {
    every_weekday.map(weekday => [weekday])
  } else {
    [now.weekdays]
  }

  size = now.span.size()
  var moves = List<Times>()
  for at, weekdays in choices {
    for start in 0..=slots_a_day - size {
      invariant every moved: Times {
        is_done = choices[..at].has(moved.weekdays)
          or (moved.weekdays == weekdays and moved.span.start < start)
        if is_move_of(now, moved) and is_done { moves.has(moved) }
      }

      moved = Times { weeks: now.weeks, weekdays, span: Span { start, end: start + size } }
      if moved != now { moves.push(moved) }
    }
  }

  moves
}

fn weigh(
  meeting: Meeting,
  times: Times,
  people: [Person],
  meetings: [Meeting],
  length: FocusLength,
) -> Suggestion {
  claim result.times == times

  plan = Plan.of(meeting.name, :moved(times))
  gains = people.filter(person => person.attends(meeting)).map(person => {
    // Other people's meetings make no difference, and are most of a large calendar.
    plan.restores([person], meetings.filter(other => person.attends(other)), length)
  })

  Suggestion { times, restores: gains.sum(), losers: gains.count(gain => gain < 0) }
}

// All the other times when everyone is free, with those that restore the most first. A tie goes to
// the one that hurts fewer people, and then to the one that's nearer to the meeting's time now.
pub fn suggest(
  meeting: Meeting,
  people: [Person],
  meetings: [Meeting],
  length: FocusLength,
) -> List<Suggestion> {
  claim every suggestion in result {
    is_move_of(meeting.times, suggestion.times)
      and suits_everyone(meeting, suggestion.times, people, meetings)
  }

  claim every times: Times {
    if is_move_of(meeting.times, times) and suits_everyone(meeting, times, people, meetings) {
      any suggestion in result { suggestion.times == times }
    }
  }

  claim every i in 1..result.size { result[i - 1].restores >= result[i].restores }

  possible_moves(meeting.times)
    .filter(times => fits(meeting, times, people, meetings))
    .map(times => weigh(meeting, times, people, meetings, length))
    .sorted_by(it => (-it.restores, it.losers, distance(meeting.times, it.times)))
}

fn distance(from: Times, to: Times) -> Int {
  (to.weekdays[0] - from.weekdays[0]).abs() * slots_a_day + (to.span.start - from.span.start).abs()
}

// The first few suggestions that don't overlap, so that they aren't all variations of one.
pub fn shortlist(suggestions: [Suggestion], size: Int) -> List<Suggestion> {
  claim every suggestion in result { suggestions.has(suggestion) }

  var chosen = List<Suggestion>()
  for suggestion in suggestions {
    if chosen.size >= size { break }
    times = suggestion.times
    if chosen.any(
      other => other.times.weekdays == times.weekdays and other.times.span.overlaps(times.span)
    ) {
      continue
    }

    chosen.push(suggestion)
  }

  chosen
}
