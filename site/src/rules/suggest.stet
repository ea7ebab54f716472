// Finds the other times at which a meeting could be held, and what each would restore.
import ./calendar { Meeting, Person, is_one_of }
import ./day { FocusLength, is_free }
import ./effect { Effect, effects_on, is_effect_on, with_move }
import ./ground_rules { breach_of, keeps_rules }
import ./split { focus_of, loses_out }
import ./times { Day, Span, Times, Weekday, day_count, every_weekday, slots_a_day }

// A time for a meeting, with the minutes of focus time that its attendees would gain between them
// over the four weeks, and what it would do to each of them who would lose out.
pub data Suggestion { times: Times, restores: Int, losers: List<Effect> }

// On every occurrence, every attendee is at work and has no other meeting.
pub spec fn suits_everyone(
  meeting: Meeting,
  times: Times,
  people: [Person],
  meetings: [Meeting],
) -> Bool {
  every person in people {
    every day: Day {
      every slot in 0..slots_a_day {
        if person.attends(meeting) and times.covers(day, slot) {
          person.works(day, slot) and every other in meetings {
            other.name == meeting.name
              or not (person.attends(other) and other.times.covers(day, slot))
          }
        }
      }
    }
  }
}

pub fn fits(meeting: Meeting, times: Times, people: [Person], meetings: [Meeting]) -> Bool {
  claim result == suits_everyone(meeting, times, people, meetings)

  others =
    meetings.filter(other => other.times.span.overlaps(times.span) and other.name != meeting.name)
  people.all(person => not person.attends(meeting) or can_come(person, times, others))
}

pub fn can_come(person: Person, times: Times, others: [Meeting]) -> Bool {
  claim result == every day in 0..day_count {
    every slot in times.span.start..times.span.end {
      if times.falls_on(day) { is_free(person, others, day, slot) }
    }
  }

  for day in 0..day_count {
    if not times.falls_on(day) { continue }
    for slot in times.span.start..times.span.end {
      if not person.works(day, slot) or person.is_booked(others, day, slot) { return false }
    }
  }

  true
}

// A moved meeting keeps its length and its weeks. It can change its day unless it has several.
pub spec fn is_move_of(now: Times, moved: Times) -> Bool {
  moved != now
    and moved.weeks == now.weeks
    and moved.span.end - moved.span.start == now.span.end - now.span.start
    and if now.weekdays.size == 1 {
      moved.weekdays.size == 1
    } else {
      moved.weekdays == now.weekdays
    }
}

// Every time that a meeting could move to, if nobody's calendar were in the way.
fn possible_moves(now: Times) -> List<Times> {
  claim every moved in result { is_move_of(now, moved) }
  claim every moved: Times {
    if is_move_of(now, moved) { result.has(moved) }
  }

  choices: List<List<Weekday>> = if now.weekdays.size == 1 {
    every_weekday.map(weekday => [weekday])
  } else {
    [now.weekdays]
  }

  size = now.span.size()
  var moves = List<Times>()
  for at, weekdays in choices {
    for start in 0..=slots_a_day - size {
      invariant every moved: Times {
        is_done = choices[..at].has(moved.weekdays)
          or (moved.weekdays == weekdays and moved.span.start < start)
        if is_move_of(now, moved) and is_done { moves.has(moved) }
      }

      moved = Times { weeks: now.weeks, weekdays, span: Span { start, end: start + size } }
      if moved != now { moves.push(moved) }
    }
  }

  moves
}

// The times that a meeting's ground rules would let it move to, if everyone were always free.
fn allowed_moves(meeting: Meeting, people: [Person]) -> List<Times> {
  claim every moved: Times {
    result.has(moved) == (is_move_of(meeting.times, moved) and keeps_rules(meeting, moved, people))
  }

  possible_moves(meeting.times).filter(times => breach_of(meeting, times, people) is none)
}

// The meeting may be moved to these times: they keep its ground rules, and everyone is free.
pub spec fn is_open(meeting: Meeting, times: Times, people: [Person], meetings: [Meeting]) -> Bool {
  is_move_of(meeting.times, times)
    and keeps_rules(meeting, times, people)
    and suits_everyone(meeting, times, people, meetings)
}

// Whether `suggest` would offer these times.
pub fn can_move(meeting: Meeting, times: Times, people: [Person], meetings: [Meeting]) -> Bool {
  claim result == is_open(meeting, times, people, meetings)

  allowed_moves(meeting, people).has(times) and fits(meeting, times, people, meetings)
}

// The focus time that someone would have after the move, less what they have now.
pub spec fn gain_to(
  person: Person,
  meeting: Meeting,
  times: Times,
  meetings: [Meeting],
  length: Int,
) -> Int {
  focus_of(person, with_move(meetings, meeting, times), length) - focus_of(person, meetings, length)
}

// Its figures are for everyone, though the code only looks at those who attend. It names just those
// who lose out, with what each would lose.
pub spec fn is_weighed_truly(
  suggestion: Suggestion,
  meeting: Meeting,
  people: [Person],
  meetings: [Meeting],
  length: Int,
) -> Bool {
  after = with_move(meetings, meeting, suggestion.times)
  losers = people.filter(person => loses_out(person, meetings, after, length))
  suggestion.restores
      == people.sum(person => gain_to(person, meeting, suggestion.times, meetings, length))
    and suggestion.losers.size == losers.size
    and every at, person in losers {
      is_effect_on(suggestion.losers[at], person, meetings, after, length)
    }
}

fn weigh(
  meeting: Meeting,
  options: [Times],
  people: [Person],
  meetings: [Meeting],
  length: FocusLength,
) -> List<Suggestion> {
  claim result.size == options.size and every at, times in options { result[at].times == times }
  claim if is_one_of(meeting, meetings) {
    every suggestion in result {
      is_weighed_truly(suggestion, meeting, people, meetings, length)
    }
  }

  // There's a row for each person, and a column for each option.
  rows = people.map(person => effects_on(person, meeting, options, meetings, length))
  var suggestions = List<Suggestion>()
  for at, times in options {
    var suggestion = Suggestion { times, restores: 0, losers: [] }
    for row in rows {
      effect = row[at]
      suggestion.restores += effect.focus
      if effect.focus < 0 or effect.afternoons < 0 { suggestion.losers.push(effect) }
    }

    suggestions.push(suggestion)
  }

  suggestions
}

// All the other times that keep the ground rules and when everyone is free, with those that restore
// the most first. A tie goes to the one that hurts fewer people, and then to the one that's nearer
// to the meeting's time now.
pub fn suggest(
  meeting: Meeting,
  people: [Person],
  meetings: [Meeting],
  length: FocusLength,
) -> List<Suggestion> {
  claim every suggestion in result { is_open(meeting, suggestion.times, people, meetings) }
  claim every times: Times {
    if is_open(meeting, times, people, meetings) {
      any suggestion in result { suggestion.times == times }
    }
  }

  claim every i in 1..result.size { result[i - 1].restores >= result[i].restores }
  claim every i in 1..result.size {
    result[i - 1].restores > result[i].restores
      or result[i - 1].losers.size <= result[i].losers.size
  }

  claim if is_one_of(meeting, meetings) {
    every suggestion in result {
      is_weighed_truly(suggestion, meeting, people, meetings, length)
    }
  }

  options = allowed_moves(meeting, people).filter(times => fits(meeting, times, people, meetings))
  weigh(meeting, options, people, meetings, length)
    .sorted_by(it => (-it.restores, it.losers.size, distance(meeting.times, it.times)))
}

// Why a meeting may have no other time: its ground rules allow none whoever is free, or none of
// those when everyone is, or there's no time when everyone is free.
pub type Shortage = none_allowed | free_times_barred | none_free

// This is only meaningful when there's nothing to suggest.
pub fn shortage(meeting: Meeting, people: [Person], meetings: [Meeting]) -> Shortage {
  spec has_moves = any times: Times { is_move_of(meeting.times, times) }
  spec has_allowed = any times: Times {
    is_move_of(meeting.times, times) and keeps_rules(meeting, times, people)
  }

  spec has_free = any times: Times {
    is_move_of(meeting.times, times) and suits_everyone(meeting, times, people, meetings)
  }

  claim (result == :none_allowed) == (has_moves and not has_allowed)
  claim (result == :free_times_barred) == (has_allowed and has_free)

  moves = possible_moves(meeting.times)
  if not moves.is_empty() and allowed_moves(meeting, people).is_empty() { return :none_allowed }
  if moves.any(times => fits(meeting, times, people, meetings)) {
    :free_times_barred
  } else {
    :none_free
  }
}

fn distance(from: Times, to: Times) -> Int {
  (to.weekdays[0] - from.weekdays[0]).abs() * slots_a_day + (to.span.start - from.span.start).abs()
}

spec fn is_variation(one: Times, other: Times) -> Bool {
  one.weekdays == other.weekdays
    and any slot in 0..slots_a_day { one.span.has(slot) and other.span.has(slot) }
}

// The first few suggestions that don't overlap, so that they aren't all variations of one.
pub fn shortlist(suggestions: [Suggestion], size: Int) -> List<Suggestion> {
  claim every suggestion in result { suggestions.has(suggestion) }
  claim result.size <= max(size, 0)
  claim if size > 0 { result.first() == suggestions.first() }
  claim every i in 1..result.size {
    every earlier in 0..i { not is_variation(result[earlier].times, result[i].times) }
  }

  // While there's room, a time is only left out for one like it.
  claim every suggestion in suggestions {
    result.size >= size or any kept in result { is_variation(kept.times, suggestion.times) }
  }

  // If the best come first, no time is passed over for a worse one, unless one like it is as good.
  claim if every i in 1..suggestions.size {
    suggestions[i - 1].restores >= suggestions[i].restores
  } {
    every suggestion in suggestions {
      (every kept in result { kept.restores >= suggestion.restores }) or any kept in result {
        is_variation(kept.times, suggestion.times) and kept.restores >= suggestion.restores
      }
    }
  }

  var chosen = List<Suggestion>()
  for suggestion in suggestions {
    if chosen.size >= size { break }
    times = suggestion.times
    if chosen.any(
      other => other.times.weekdays == times.weekdays and other.times.span.overlaps(times.span)
    ) {
      continue
    }

    chosen.push(suggestion)
  }

  chosen
}
