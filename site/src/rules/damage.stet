// What a meeting's cost means, for one person's day. cost.stet is proved against this, so it speaks
// only of who is free when, and shares none of that code. `others` is the rest of the meetings.
import ./calendar { Meeting, Person, have_own_names }
import ./day { FocusLength, divide_day, free_time_is_focus, is_focus, is_free }
import ./split { focus_minutes }
import ./times { Day, Times, slot_minutes, slots_a_day }

part proofs/damage

// Free time that's long enough for focus, with something in the way at each end.
pub spec fn is_long_stretch(
  person: Person,
  meetings: [Meeting],
  day: Day,
  start: Int,
  end: Int,
  length: Int,
) -> Bool {
  end - start >= length
    and every slot in start..end { is_free(person, meetings, day, slot) }
    and (start == 0 or not is_free(person, meetings, day, start - 1))
    and (end == slots_a_day or not is_free(person, meetings, day, end))
}

// Without the meeting, a long stretch would begin at `start` and reach into the region. With it,
// none of that stretch is focus time.
pub spec fn is_broken_from(
  start: Int,
  person: Person,
  meetings: [Meeting],
  others: [Meeting],
  day: Day,
  region: Times,
  length: Int,
) -> Bool {
  0 <= start and any end in start + 1..=slots_a_day {
    is_long_stretch(person, others, day, start, end, length)
      and any slot in start..end { region.covers(day, slot) }
      and every slot in start..end { not is_focus(person, meetings, day, slot, length) }
  }
}

pub spec fn stretches_broken(
  person: Person,
  meetings: [Meeting],
  others: [Meeting],
  day: Day,
  region: Times,
  length: Int,
) -> Int {
  range_list(0, slots_a_day)
    .count(start => is_broken_from(start, person, meetings, others, day, region, length))
}

// The working minutes that the meeting takes, whatever else is on.
pub spec fn minutes_taken(meeting: Meeting, person: Person, day: Day, region: Times) -> Int {
  slot_minutes * range_list(0, slots_a_day).count(
    slot => region.covers(day, slot)
      and person.works(day, slot)
      and person.attends(meeting)
      and meeting.times.covers(day, slot)
  )
}

// The minutes that are still free with the meeting, but are only focus time without it.
pub spec fn scraps_made(
  person: Person,
  meetings: [Meeting],
  others: [Meeting],
  day: Day,
  region: Times,
  length: Int,
) -> Int {
  slot_minutes * range_list(0, slots_a_day).count(
    slot => region.covers(day, slot)
      and is_free(person, meetings, day, slot)
      and not is_focus(person, meetings, day, slot, length)
      and is_focus(person, others, day, slot, length)
  )
}
