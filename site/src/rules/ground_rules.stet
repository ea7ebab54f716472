// Where the calendars let a meeting be moved to, whoever is free.
import ./calendar { Meeting, Person }
import ./times { Day, Span, Times, day_count, share_time, slots_a_day }

// The rule that a change would break.
pub type Breach = fixed | outside(window: List<Times>) | protected(person: Person, times: Times)

// The meeting isn't fixed, and every moment of these times is in its window, if it has one, and in
// no attendee's protected time.
pub spec fn keeps_rules(meeting: Meeting, times: Times, people: [Person]) -> Bool {
  meeting.leeway != :fixed
    and if meeting.leeway is :within(window) { is_inside(times, window) }
    and every person in people {
      every kept in person.protected { not (person.attends(meeting) and share_time(times, kept)) }
    }
}

spec fn is_inside(times: Times, window: [Times]) -> Bool {
  every day: Day {
    every slot in 0..slots_a_day {
      if times.covers(day, slot) {
        any part in window { part.covers(day, slot) }
      }
    }
  }
}

// The calendars have this rule, and moving the meeting to these times would break it.
pub spec fn is_breached(breach: Breach, meeting: Meeting, times: Times, people: [Person]) -> Bool {
  match breach {
    :fixed => meeting.leeway == :fixed
    :outside(window) => meeting.leeway == :within(window) and not is_inside(times, window)
    :protected(person, kept) => people.has(person)
      and person.attends(meeting)
      and person.protected.has(kept)
      and share_time(times, kept)
  }
}

// One rule that moving a meeting to these times would break, if there is any.
pub fn breach_of(meeting: Meeting, times: Times, people: [Person]) -> Breach? {
  claim (result is none) == keeps_rules(meeting, times, people)
  claim if result is some(breach) { is_breached(breach, meeting, times, people) }

  match meeting.leeway {
    :fixed => return Breach.fixed
    :within(window) if not lies_inside(times, window) => return Breach.outside(window)
    else => {}
  }

  for person in people {
    if not person.attends(meeting) { continue }
    if person.protected.first_where(it => times.overlaps(it)) is some(kept) {
      return Breach.protected(person, kept)
    }
  }

  none
}

fn lies_inside(times: Times, window: [Times]) -> Bool {
  claim result == is_inside(times, window)

  for day in 0..day_count {
    if not times.falls_on(day) { continue }
    for slot in times.span.start..times.span.end {
      if not window.any(part => part.covers(day, slot)) { return false }
    }
  }

  true
}

// The unbroken runs of someone's protected time on one day, in order.
pub fn protected_spans(person: Person, day: Day) -> List<Span> {
  claim every slot in 0..slots_a_day {
    (any run in result { run.has(slot) }) == any kept in person.protected { kept.covers(day, slot) }
  }

  spans = person.protected
    .filter(times => times.falls_on(day))
    .map(times => times.span)
    .sorted_by(span => span.start)
  var runs = List<Span>()
  for at, span in spans {
    invariant every slot in 0..slots_a_day {
      (any run in runs { run.has(slot) }) == any done in spans[..at] { done.has(slot) }
    }

    invariant every run in runs {
      every later in spans[at..] { run.start <= later.start }
    }

    if edit runs.last() is some(run) and span.start <= run.end {
      run.end = max(run.end, span.end)
    } else {
      runs.push(span)
    }
  }

  runs
}
