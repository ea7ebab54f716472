// What moving a meeting would do to one person. A search asks this of every attendee at every time,
// so only the days that the meeting would be on are worked out afresh.
import ./calendar { Meeting, Person, is_one_of }
import ./day { FocusLength }
import ./split {
  Worth, afternoons_of, focus_of, is_worth_of_day, same_bookings_same_day, same_bookings_same_focus,
  worth_of_day,
}
import ./times { Times, every_day }

part proofs/effect

// The minutes of focus time and the clear afternoons that someone would gain over the four weeks. A
// loss is negative.
pub data Effect { name: Text, focus: Int, afternoons: Int }

// The calendar with one meeting held at other times.
pub spec fn with_move(meetings: [Meeting], meeting: Meeting, times: Times) -> [Meeting] {
  meetings.map(other => if other == meeting { Meeting { ..meeting, times } } else { other })
}

pub spec fn is_effect_on(
  effect: Effect,
  person: Person,
  before: [Meeting],
  after: [Meeting],
  length: Int,
) -> Bool {
  effect.name == person.name
    and effect.focus == focus_of(person, after, length) - focus_of(person, before, length)
    and effect.afternoons == afternoons_of(person, after) - afternoons_of(person, before)
}

// The effect of each of the options, in order.
pub fn effects_on(
  person: Person,
  meeting: Meeting,
  options: [Times],
  meetings: [Meeting],
  length: FocusLength,
) -> List<Effect> {
  claim result.size == options.size
  claim if is_one_of(meeting, meetings) {
    every at, times in options {
      is_effect_on(result[at], person, meetings, with_move(meetings, meeting, times), length)
    }
  }

  if not person.attends(meeting) {
    proof no_effect_on_others(person, meeting, options, meetings, length)
    return List.filled(options.size, Effect { name: person.name, focus: 0, afternoons: 0 })
  }

  // Other people's meetings make no difference, and are most of a large calendar.
  rest = meetings.filter(other => other.name != meeting.name and person.attends(other))
  without_it = every_day.map(day => worth_of_day(person, rest, day, length))
  now = worth_with(meeting, person, rest, without_it, length)

  var effects = List<Effect>()
  for done, times in options {
    invariant effects.size == done
      and are_true_so_far(effects, person, meeting, options, meetings, length)

    moved = Meeting { ..copy meeting, times }
    then = worth_with(moved, person, rest, without_it, length)
    effect = Effect {
      name: person.name,
      focus: then.focus - now.focus,
      afternoons: then.afternoons - now.afternoons,
    }

    proof only_own_meetings_count(effect, person, meeting, times, rest, meetings, length)
    effects.push(effect)
  }

  effects
}

// The four weeks with one meeting added to the rest. `without_it` has each day's worth before that.
fn worth_with(
  meeting: Meeting,
  person: Person,
  rest: [Meeting],
  without_it: [Worth],
  length: FocusLength,
) -> Worth {
  proved require without_it.size == every_day.size
    and every day in every_day { is_worth_of_day(without_it[day], person, rest, day, length) }
  claim result.focus == focus_of(person, rest + [meeting], length)
  claim result.afternoons == afternoons_of(person, rest + [meeting])

  all = rest + [meeting]
  var total = Worth { focus: 0, afternoons: 0 }
  for day in every_day {
    worth = if meeting.times.falls_on(day) {
      worth_of_day(person, all, day, length)
    } else {
      without_it[day]
    }

    proof if not meeting.times.falls_on(day) {
      same_bookings_same_day(person, rest, all, day, length)
    }

    total.focus += worth.focus
    total.afternoons += worth.afternoons
  }

  total
}
