part of effect

spec fn are_true_so_far(
  effects: [Effect],
  person: Person,
  meeting: Meeting,
  options: [Times],
  meetings: [Meeting],
  length: Int,
) -> Bool {
  effects.size <= options.size
    and if is_one_of(meeting, meetings) {
      every at, effect in effects {
        is_effect_on(effect, person, meetings, with_move(meetings, meeting, options[at]), length)
      }
    }
}

// Moving a meeting does nothing to someone who doesn't attend it.
proof fn no_effect_on_others(
  person: Person,
  meeting: Meeting,
  options: [Times],
  meetings: [Meeting],
  length: FocusLength,
) {
  spec nothing = Effect { name: person.name, focus: 0, afternoons: 0 }

  require not person.attends(meeting)

  claim every times in options {
    is_effect_on(nothing, person, meetings, with_move(meetings, meeting, times), length)
  } by {
    same_bookings_same_focus(person, with_move(meetings, meeting, times), meetings, length)
  }
}

// An effect that's worked out from just someone's own meetings is true of the whole calendar.
proof fn only_own_meetings_count(
  effect: Effect,
  person: Person,
  meeting: Meeting,
  times: Times,
  rest: [Meeting],
  meetings: [Meeting],
  length: FocusLength,
) {
  spec moved = Meeting { ..meeting, times }

  require identical(
    rest,
    meetings.filter(other => other.name != meeting.name and person.attends(other)),
  )
  require rest.size < Size.max_items()
    and is_effect_on(effect, person, rest + [meeting], rest + [moved], length)

  claim if is_one_of(meeting, meetings) {
    is_effect_on(effect, person, meetings, with_move(meetings, meeting, times), length)
  } by {
    same_bookings_same_focus(person, rest + [meeting], meetings, length)
    same_bookings_same_focus(person, rest + [moved], with_move(meetings, meeting, times), length)
  }
}
