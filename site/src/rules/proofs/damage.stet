part of damage

// A meeting isn't blamed for focus time that nobody would get back without it, and none that
// someone would get back goes uncharged.
pub proof fn charges_are_fair(
  meeting: Meeting,
  person: Person,
  meetings: [Meeting],
  day: Day,
  region: Times,
  length: FocusLength,
) {
  spec others = meetings.filter(other => other != meeting)
  spec lost = focus_minutes(person, others, day, region, length)
    - focus_minutes(person, meetings, day, region, length)
  spec scraps = scraps_made(person, meetings, others, day, region, length)
  claim scraps <= lost <= scraps + minutes_taken(meeting, person, day, region)
  claim if stretches_broken(person, meetings, others, day, region, length) > 0 { lost > 0 }

  prove every slot in 0..slots_a_day {
    if is_focus(person, meetings, day, slot, length) { is_focus(person, others, day, slot, length) }
  }

  prove every slot in 0..slots_a_day {
    if is_focus(person, others, day, slot, length) and not is_free(person, meetings, day, slot) {
      person.works(day, slot) and person.attends(meeting) and meeting.times.covers(day, slot)
    }
  }

  // The first slot of a broken stretch that's in the region is one that has been lost.
  slots = range_list(0, slots_a_day)
  if slots.first_where(
    start => is_broken_from(start, person, meetings, others, day, region, length)
  ) is some(start) {
    slot = max(start, region.span.start)
    prove every end in start + 1..=slots_a_day {
      if is_long_stretch(person, others, day, start, end, length) and slot < end {
        is_focus(person, others, day, slot, length)
      }
    } by {
      free_time_is_focus(person, others, day, start, end, slot, length)
    }

    // So that slot is focus time without the meeting, and isn't with it.
    prove region.covers(day, slot)
      and is_focus(person, others, day, slot, length)
      and not is_focus(person, meetings, day, slot, length)
    prove slots[slot] == slot
  }
}

spec fn differ_only_in_rules(these: [Meeting], those: [Meeting]) -> Bool {
  these.size == those.size
    and every at, meeting in these { those[at] == Meeting { ..meeting, leeway: those[at].leeway } }
}

// Whatever ground rules are added, changed or taken away, someone's day is divided as it was, and
// the meeting at `place` costs them the same.
pub proof fn ground_rules_change_no_figure(
  person: Person,
  ruled_person: Person,
  meetings: [Meeting],
  ruled: [Meeting],
  place: Int,
  day: Day,
  region: Times,
  length: FocusLength,
) {
  require ruled_person == Person { ..person, protected: ruled_person.protected }
  require differ_only_in_rules(meetings, ruled)
    and have_own_names(meetings)
    and 0 <= place < meetings.size

  spec others = meetings.filter(other => other != meetings[place])
  spec ruled_others = ruled.filter(other => other != ruled[place])
  claim divide_day(person, meetings, day, length) == divide_day(ruled_person, ruled, day, length)
  claim stretches_broken(person, meetings, others, day, region, length)
    == stretches_broken(ruled_person, ruled, ruled_others, day, region, length)
  claim minutes_taken(meetings[place], person, day, region)
    == minutes_taken(ruled[place], ruled_person, day, region)
  claim scraps_made(person, meetings, others, day, region, length)
    == scraps_made(ruled_person, ruled, ruled_others, day, region, length)

  prove every slot in 0..slots_a_day {
    is_free(person, meetings, day, slot) == is_free(ruled_person, ruled, day, slot)
      and is_free(person, others, day, slot) == is_free(ruled_person, ruled_others, day, slot)
  }

  prove every slot in 0..slots_a_day {
    is_focus(person, meetings, day, slot, length)
        == is_focus(ruled_person, ruled, day, slot, length)
      and is_focus(person, others, day, slot, length)
        == is_focus(ruled_person, ruled_others, day, slot, length)
  }

  prove every start in 0..slots_a_day {
    is_broken_from(start, person, meetings, others, day, region, length)
      == is_broken_from(start, ruled_person, ruled, ruled_others, day, region, length)
  }
}
