// The code and its claims both use `falls_on`, `covers`, `works`, `attends` and `is_booked`, so a
// slip in one of those would change them together. This says again what each has to mean, by the
// clock and from the fields alone. Keep it free of their helpers and constants.
import ./calendar { Meeting, Person }
import ./times {
  Day, Slot, Span, Times, afternoon, all_day, first_hour, morning, slot_minutes, slots_a_day,
  slots_an_hour,
}

// Minutes count from midnight.
spec fn minute_of(slot: Int) -> Int { 8 * 60 + 15 * slot }

spec fn recurs_on(times: Times, day: Int) -> Bool {
  any week in times.weeks {
    any weekday in times.weekdays { day == 5 * week + weekday }
  }
}

spec fn is_under_way(times: Times, day: Int, minute: Int) -> Bool {
  recurs_on(times, day) and minute_of(times.span.start) <= minute < minute_of(times.span.end)
}

spec fn is_invited(person: Person, meeting: Meeting) -> Bool {
  any id in meeting.attendees { id == person.id }
}

// What's said of a slot is true of each of its fifteen minutes.
pub proof fn slots_follow_the_clock(
  times: Times,
  person: Person,
  meetings: [Meeting],
  day: Day,
  slot: Slot,
  minute: Int,
) {
  require minute_of(slot) <= minute < minute_of(slot) + 15
  claim times.falls_on(day) == recurs_on(times, day)
  claim times.covers(day, slot) == is_under_way(times, day, minute)
  claim person.works(day, slot) == any hours in person.hours { is_under_way(hours, day, minute) }
  claim every meeting in meetings { person.attends(meeting) == is_invited(person, meeting) }
  claim person.is_booked(meetings, day, slot) == any meeting in meetings {
    is_invited(person, meeting) and is_under_way(meeting.times, day, minute)
  }
}

// The day is 08:00 to 18:00, and its morning ends at 13:00.
pub proof fn constants_follow_the_clock(slot: Int) {
  claim first_hour * 60 + slot * slot_minutes == minute_of(slot) and slots_an_hour == 4
  claim minute_of(slots_a_day) == 18 * 60
  claim all_day.has(slot) == (8 * 60 <= minute_of(slot) < 18 * 60)
  claim morning.has(slot) == (8 * 60 <= minute_of(slot) < 13 * 60)
  claim afternoon.has(slot) == (13 * 60 <= minute_of(slot) < 18 * 60)
}

// Nobody is kept for longer than a meeting lasts, and one may begin as another ends.
pub proof fn a_span_takes_just_its_length(span: Span, next: Span) {
  claim range_list(0, slots_a_day).count(slot => span.has(slot)) == span.size()
  claim if next.start == span.end { not span.overlaps(next) and not next.overlaps(span) }

  prove every end in 0..=slots_a_day {
    range_list(0, end).count(slot => span.has(slot)) == min(end, span.end) - min(end, span.start)
  }
}
