part of day

// Every slot of enough free time in a row is focus time.
pub proof fn free_time_is_focus(
  person: Person,
  meetings: [Meeting],
  day: Day,
  start: Int,
  end: Int,
  slot: Int,
  length: FocusLength,
) {
  require 0 <= start <= slot < end <= slots_a_day and end - start >= length
  require every other in start..end { is_free(person, meetings, day, other) }
  claim is_focus(person, meetings, day, slot, length)
}
