part of setbacks

// A clash takes two, so a meeting that's removed, or moved to where it fits, is in nobody's way.
pub proof fn a_free_change_spoils_nothing(
  name: Str,
  before: Plan,
  after: Plan,
  calendar: Calendar,
) {
  require is_possible(before, calendar) and changes_only(name, before, after)
  require every meeting in calendar.meetings {
    if meeting.name == name {
      match after.times_for(meeting) {
        none => meeting.leeway != :fixed
        some(times) => may_be_held(meeting, times, after, calendar)
      }
    }
  }

  claim is_possible(after, calendar)

  prove every other in after.apply(calendar.people, calendar.meetings) {
    other.name == name or before.apply(calendar.people, calendar.meetings).has(other)
  }

  spec now = after.apply(calendar.people, calendar.meetings)
  prove every it in now {
    it.name != name or suits_everyone(it, it.times, calendar.people, now)
  }

  prove every meeting in calendar.meetings {
    if meeting.name != name and after.changes.get(meeting.name) is some(:moved(times)) {
      suits_everyone(after.as_attended(meeting, calendar.people), times, calendar.people, now)
    }
  } by {
    if meeting.name != name and after.changes.get(meeting.name) is some(:moved(times)) {
      a_clash_takes_two(
        after.as_attended(meeting, calendar.people),
        times,
        calendar.people,
        before.apply(calendar.people, calendar.meetings),
        now,
      )
    }
  }
}

// A meeting goes on fitting while each of the others is as it was, or else fits.
proof fn a_clash_takes_two(
  meeting: Meeting,
  times: Times,
  people: [Person],
  was: [Meeting],
  now: [Meeting],
) {
  require suits_everyone(meeting, times, people, was) and now.has(Meeting { ..meeting, times })
  require every other in now {
    was.has(other) or suits_everyone(other, other.times, people, now)
  }

  claim suits_everyone(meeting, times, people, now)
}

// Someone who's excused is in nobody's way, and their hours and protected time no longer matter.
pub proof fn an_excuse_spoils_nothing(
  name: Str,
  person_name: Str,
  before: Plan,
  after: Plan,
  calendar: Calendar,
) {
  require is_possible(before, calendar)
    and only_sets_attendance(name, person_name, false, before, after, calendar)
  claim is_possible(after, calendar)

  prove every other in after.apply(calendar.people, calendar.meetings) {
    any earlier in before.apply(calendar.people, calendar.meetings) {
      earlier.name == other.name
        and earlier.times == other.times
        and every person in calendar.people { not person.attends(other) or person.attends(earlier) }
    }
  }

  prove every meeting in calendar.meetings {
    every person in calendar.people {
      not person.attends(after.as_attended(meeting, calendar.people))
        or person.attends(before.as_attended(meeting, calendar.people))
    }
  }
}

// Whatever is in the way now was there in the first place, or has been sent back since.
proof fn what_is_in_the_way(sent_back: [Misfit], before: Plan, after: Plan, calendar: Calendar) {
  require only_sends_back(sent_back, before, after) and have_cause(sent_back, before, calendar)
  claim every other in after.apply(calendar.people, calendar.meetings) {
    before.apply(calendar.people, calendar.meetings).has(other)
      or any earlier in sent_back { earlier.attended == other }
  }
}
