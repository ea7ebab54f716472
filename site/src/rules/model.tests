// A slow, plain version of the rules for tests to compare with. It works a minute at a time, and
// shares no code with them.
import ./calendar { Meeting, Person }
import ./times { Span, Times }

// Minutes count from 08:00.
pub fn includes(times: Times, day: Int, minute: Int) -> Bool {
  times.span.start * 15 <= minute < times.span.end * 15
    and times.weeks.any(week => times.weekdays.any(weekday => week * 5 + weekday == day))
}

pub fn is_working(person: Person, day: Int, minute: Int) -> Bool {
  person.hours.any(times => includes(times, day, minute))
}

pub fn is_invited(person: Person, meetings: [Meeting], day: Int, minute: Int) -> Bool {
  meetings.any(meeting => meeting.attendees.has(person.id) and includes(meeting.times, day, minute))
}

// The first minute of each unbroken stretch of free working time, and the minute after its last.
pub fn gaps(person: Person, meetings: [Meeting], day: Int) -> List<(Int, Int)> {
  var found = List<(Int, Int)>(), start = 0
  for minute in 0..=600 {
    if is_working(person, day, minute) and not is_invited(person, meetings, day, minute) {
      continue
    }

    if minute > start { found.push((start, minute)) }
    start = minute + 1
  }

  found
}

pub fn minutes_inside(gap: (Int, Int), day: Int, region: Times) -> Int {
  var count = 0
  for minute in gap.0..gap.1 {
    if includes(region, day, minute) { count += 1 }
  }

  count
}

// The minutes in meetings, in scraps and in focus time.
pub fn split(
  person: Person,
  meetings: [Meeting],
  region: Times,
  focus_minutes: Int,
) -> (Int, Int, Int) {
  var booked = 0, scraps = 0, focus = 0
  for day in 0..20 {
    for minute in 0..600 {
      is_counted = includes(region, day, minute) and is_working(person, day, minute)
      if is_counted and is_invited(person, meetings, day, minute) { booked += 1 }
    }

    for gap in gaps(person, meetings, day) {
      minutes = minutes_inside(gap, day, region)
      if gap.1 - gap.0 >= focus_minutes { focus += minutes } else { scraps += minutes }
    }
  }

  (booked, scraps, focus)
}

// The stretches that a meeting breaks for one person, the minutes that it takes, and the minutes of
// scraps that it makes.
pub fn cost(
  meeting: Meeting,
  person: Person,
  meetings: [Meeting],
  region: Times,
  focus_minutes: Int,
) -> (Int, Int, Int) {
  others = meetings.filter(other => other != meeting)
  var broken = 0, scraps = 0
  for day in 0..20 {
    gaps_now = gaps(person, meetings, day)
    for stretch in gaps(person, others, day) {
      if stretch.1 - stretch.0 < focus_minutes { continue }
      remains = gaps_now.filter(gap => stretch.0 <= gap.0 and gap.1 <= stretch.1)
      short = remains.filter(gap => gap.1 - gap.0 < focus_minutes)
      scraps += short.sum(gap => minutes_inside(gap, day, region))
      if short == remains and minutes_inside(stretch, day, region) > 0 { broken += 1 }
    }
  }

  (broken, split(person, [meeting], region, focus_minutes).0, scraps)
}

// Each meeting that costs these people anything, worst first, with its three figures.
pub fn ranking(
  people: [Person],
  meetings: [Meeting],
  region: Times,
  focus_minutes: Int,
) -> List<(Text, Int, Int, Int)> {
  meetings
    .map(meeting => {
      costs = people.map(person => cost(meeting, person, meetings, region, focus_minutes))
      (meeting.name, costs.sum(it => it.0), costs.sum(it => it.1), costs.sum(it => it.2))
    })
    .filter(((_, broken, taken, scraps)) => broken + taken + scraps > 0)
    .sorted_by(((_, broken, taken, scraps)) => (-broken, -taken - scraps))
}

// The focus time that these people have with one list of meetings, beyond what they had with
// another.
pub fn gain(people: [Person], before: [Meeting], after: [Meeting], focus_minutes: Int) -> Int {
  always = Times {
    weeks: [0, 1, 2, 3],
    weekdays: [0, 1, 2, 3, 4],
    span: Span { start: 0, end: 40 },
  }

  people.sum(
    person => split(person, after, always, focus_minutes).2
      - split(person, before, always, focus_minutes).2
  )
}

// The days with two hours of work from 13:00, and no meeting in any of it.
pub fn clear_afternoons(person: Person, meetings: [Meeting]) -> Int {
  var clear = 0
  for day in 0..20 {
    var worked = 0, booked = 0
    for minute in 300..600 {
      if not is_working(person, day, minute) { continue }
      worked += 1
      if is_invited(person, meetings, day, minute) { booked += 1 }
    }

    if worked >= 120 and booked == 0 { clear += 1 }
  }

  clear
}

fn can_go(person: Person, meeting: Meeting, others: [Meeting]) -> Bool {
  for day in 0..20 {
    for minute in 0..600 {
      if not is_invited(person, [meeting], day, minute) { continue }
      if not is_working(person, day, minute) or is_invited(person, others, day, minute) {
        return false
      }
    }
  }

  true
}

// Whether just these people would be enough for a meeting that's as the calendars have it.
pub fn are_enough(left: [Person], meeting: Meeting, people: [Person]) -> Bool {
  var present = List<Person>()
  for day in 0..20 {
    for minute in meeting.times.span.start * 15..meeting.times.span.end * 15 {
      present.append(
        people.filter(it => is_invited(it, [meeting], day, minute) and is_working(it, day, minute))
      )
    }
  }

  left.any(person => present.is_empty() or present.has(person))
}

// Whether the ground rules let a meeting be moved to where it is.
pub fn is_allowed(meeting: Meeting, people: [Person]) -> Bool {
  if meeting.leeway == :fixed { return false }
  protected = people.filter(it => meeting.attendees.has(it.id)).flat_map(it => it.protected)
  for day in 0..20 {
    for minute in meeting.times.span.start * 15..meeting.times.span.end * 15 {
      if not includes(meeting.times, day, minute) { continue }
      if protected.any(times => includes(times, day, minute)) { return false }
      if meeting.leeway is :within(window) and not window.any(it => includes(it, day, minute)) {
        return false
      }
    }
  }

  true
}

// `planned` has each of the original meetings in its place, or none if it's removed. All those that
// don't fit or that break a ground rule go back together, until there are none.
pub fn settled(people: [Person], original: [Meeting], planned: List<Meeting?>) -> List<Meeting?> {
  held = planned.filter_map(meeting => meeting)
  var next = copy planned
  for at, entry in planned {
    if original[at].leeway == :fixed { next[at] = original[at] }
    meeting = entry else continue
    if meeting == original[at] { continue }
    others = held.filter(other => other != meeting)
    if not (is_allowed(meeting, people) and people.all(person => can_go(person, meeting, others))) {
      next[at] = original[at]
    }
  }

  if next == planned { next } else { settled(people, original, next) }
}
