// A move that has stopped fitting leaves the plan, and so does a change that breaks a ground rule.
// Its meeting goes back to its own time.
import ./calendar { Calendar, Meeting, Person, all_but }
import ./excuses { only_sets_attendance }
import ./ground_rules { Breach, breach_of, is_breached, keeps_rules }
import ./plan { Change, Plan, changes_only }
import ./suggest { can_come, suits_everyone }
import ./times { Day, Times, slots_a_day }

part proofs/setbacks

// A meeting, and what's wrong with its change.
pub data Misfit { attended: Meeting, cause: Cause }

// `times` is where the meeting was moved to. `clash` is the meeting that someone is in then, or
// none if they aren't at work.
pub type Cause =
  | removed_though_fixed
  | barred(times: Times, breach: Breach)
  | kept_away(times: Times, person: Person, clash: Meeting?)

// No change breaks a ground rule, and everyone who attends a moved meeting is free for it.
pub spec fn is_possible(plan: Plan, calendar: Calendar) -> Bool {
  every original in calendar.meetings { not is_spoiled(original, plan, calendar) }
}

spec fn is_spoiled(original: Meeting, plan: Plan, calendar: Calendar) -> Bool {
  match plan.changes.get(original.name) {
    none => false
    some(:removed) => original.leeway == :fixed
    some(:moved(times)) => not may_be_held(original, times, plan, calendar)
  }
}

// These times keep the ground rules of those whom the plan leaves in the meeting, and they're free.
pub spec fn may_be_held(original: Meeting, times: Times, plan: Plan, calendar: Calendar) -> Bool {
  attended = plan.as_attended(original, calendar.people)
  keeps_rules(attended, times, calendar.people)
    and suits_everyone(
      attended,
      times,
      calendar.people,
      plan.apply(calendar.people, calendar.meetings),
    )
}

// The plan has this change, and what's said to be wrong with it is so.
spec fn is_true_of(misfit: Misfit, plan: Plan, calendar: Calendar) -> Bool {
  (any original in calendar.meetings {
    misfit.attended == plan.as_attended(original, calendar.people)
  })
    and plan.changes.get(misfit.attended.name) == some(change_in(misfit.cause))
    and holds(misfit.cause, misfit.attended, calendar.people)
}

spec fn change_in(cause: Cause) -> Change {
  match cause {
    :removed_though_fixed => :removed
    :barred(times, _) | :kept_away(times, _, _) => :moved(times)
  }
}

// If a move breaks a ground rule, that's the reason that's given.
spec fn holds(cause: Cause, attended: Meeting, people: [Person]) -> Bool {
  match cause {
    :removed_though_fixed => attended.leeway == :fixed
    :barred(times, breach) => is_breached(breach, attended, times, people)
    :kept_away(times, person, clash) => keeps_rules(attended, times, people)
      and people.has(person)
      and is_kept_away(person, attended, times, clash)
  }
}

spec fn is_kept_away(person: Person, attended: Meeting, times: Times, clash: Meeting?) -> Bool {
  person.attends(attended) and any day: Day {
    any slot in 0..slots_a_day {
      times.covers(day, slot) and match clash {
        none => not person.works(day, slot)
        some(other) =>
          other.name != attended.name and person.attends(other) and other.times.covers(day, slot)
      }
    }
  }
}

pub spec fn goes_back(name: Str, misfits: [Misfit]) -> Bool {
  any misfit in misfits { misfit.attended.name == name }
}

// The only changes to have gone are those that are named, and nothing else is different.
pub spec fn only_sends_back(misfits: [Misfit], before: Plan, after: Plan) -> Bool {
  identical(after.saved_excuses, before.saved_excuses) and every name: Text {
    after.changes.get(name)
      == if goes_back(name, misfits) { none } else { before.changes.get(name) }
  }
}

// Each change went for a true reason. If that's a clash, the other meeting is where the plan had
// it, or had already been sent back.
pub spec fn have_cause(misfits: [Misfit], plan: Plan, calendar: Calendar) -> Bool {
  every at, misfit in misfits {
    is_true_of(misfit, plan, calendar)
      and if misfit.cause is :kept_away(_, _, some(other)) {
        plan.apply(calendar.people, calendar.meetings).has(other)
          or any earlier in 0..at { misfits[earlier].attended == other }
      }
  }
}

spec fn names_all_spoiled(misfits: [Misfit], plan: Plan, calendar: Calendar) -> Bool {
  every original in calendar.meetings {
    if is_spoiled(original, plan, calendar) { goes_back(original.name, misfits) }
  }
}

// Sends back all the changes that don't fit or that break a ground rule, then all that this has
// spoiled, and so on.
pub fn settle(edit plan: Plan, calendar: Calendar) -> List<Misfit> {
  claim is_possible(plan, calendar)
  claim result.is_empty() == is_possible(old plan, calendar)
  claim if result.is_empty() { identical(plan, old plan) }
  claim only_sends_back(result, old plan, plan) and have_cause(result, old plan, calendar)

  // Of two moves that clash, neither is spared because the other has gone.
  claim names_all_spoiled(result, old plan, calendar)

  var sent_back = List<Misfit>()
  loop {
    // All that has happened so far is that changes have gone back, each for a true reason.
    invariant only_sends_back(sent_back, old plan, plan)
      and have_cause(sent_back, old plan, calendar)
    invariant (sent_back.is_empty() and identical(plan, old plan))
      or names_all_spoiled(sent_back, old plan, calendar)

    found = misfits(plan, calendar)
    if found.is_empty() { return sent_back }
    proof what_is_in_the_way(sent_back, old plan, plan, calendar)
    plan.changes.retain((name, _) => not found.any(misfit => misfit.attended.name == name))
    sent_back.append(found)
  }
}

fn misfits(plan: Plan, calendar: Calendar) -> List<Misfit> {
  claim names_all_spoiled(result, plan, calendar)
  claim every misfit in result {
    is_true_of(misfit, plan, calendar)
      and if misfit.cause is :kept_away(_, _, some(other)) {
        plan.apply(calendar.people, calendar.meetings).has(other)
      }
  }

  planned = plan.apply(calendar.people, calendar.meetings)
  var found = List<Misfit>()
  for original in calendar.meetings {
    attended = plan.as_attended(original, calendar.people)
    cause = match plan.changes.get(attended.name) {
      some(:moved(times)) => objection_to(attended, times, calendar.people, planned) else continue
      some(:removed) if attended.leeway == :fixed => Cause.removed_though_fixed
      else => continue
    }

    found.push(Misfit { attended, cause })
  }

  found
}

fn objection_to(attended: Meeting, times: Times, people: [Person], planned: [Meeting]) -> Cause? {
  claim (result is none)
    == (keeps_rules(attended, times, people) and suits_everyone(attended, times, people, planned))
  claim if result is some(cause) {
    change_in(cause) == :moved(times)
      and holds(cause, attended, people)
      and if cause is :kept_away(_, _, some(other)) { planned.has(other) }
  }

  if breach_of(attended, times, people) is some(breach) { return Cause.barred(times, breach) }
  others = all_but(planned, attended.name)
  person = try people.first_where(it => it.attends(attended) and not can_come(it, times, others))
  clash = if can_come(person, times, []) {
    others.first_where(other => not can_come(person, times, [other]))
  } else {
    none
  }

  Cause.kept_away(times, person, clash)
}
