// A move that has stopped fitting leaves the plan, and its meeting goes back to its own time.
import ./calendar { Calendar, Meeting, Person, all_but }
import ./plan { Change, Plan }
import ./suggest { can_come, suits_everyone }
import ./times { Day, Times, slots_a_day }

// A meeting as the calendars have it, the times that it was moved to, and someone who can't come
// then. `clash` is the meeting that they're in, or none if they aren't at work.
pub data Misfit { meeting: Meeting, times: Times, person: Person, clash: Meeting? }

// Everyone who attends a moved meeting is free for it.
pub spec fn is_possible(plan: Plan, calendar: Calendar) -> Bool {
  every meeting in calendar.meetings { not is_spoiled(meeting, plan, calendar) }
}

spec fn is_spoiled(meeting: Meeting, plan: Plan, calendar: Calendar) -> Bool {
  plan.changes.get(meeting.name) is some(:moved(times))
    and not suits_everyone(meeting, times, calendar.people, plan.apply(calendar.meetings))
}

// The plan has this move, and what's said to be wrong with it is so at some moment.
spec fn is_true_of(misfit: Misfit, plan: Plan, calendar: Calendar) -> Bool {
  calendar.meetings.has(misfit.meeting)
    and plan.changes.get(misfit.meeting.name) == some(Change.moved(misfit.times))
    and calendar.people.has(misfit.person)
    and is_kept_away(misfit)
}

spec fn is_kept_away(misfit: Misfit) -> Bool {
  misfit.person.attends(misfit.meeting) and any day: Day {
    any slot in 0..slots_a_day {
      misfit.times.covers(day, slot) and match misfit.clash {
        none => not misfit.person.works(day, slot)
        some(other) => other.name != misfit.meeting.name
          and misfit.person.attends(other)
          and other.times.covers(day, slot)
      }
    }
  }
}

pub spec fn is_named(name: Str, misfits: [Misfit]) -> Bool {
  any misfit in misfits { misfit.meeting.name == name }
}

// The only changes to have gone are moves that are named, and nothing else is different.
pub spec fn only_sends_back(misfits: [Misfit], before: Plan, after: Plan) -> Bool {
  every name: Text {
    after.changes.get(name) == if is_named(name, misfits) { none } else { before.changes.get(name) }
  }
}

// Each move went for a true reason. If that's a clash, the other meeting is where the plan had it,
// or had already been sent back.
pub spec fn have_cause(misfits: [Misfit], plan: Plan, calendar: Calendar) -> Bool {
  every at, misfit in misfits {
    is_true_of(misfit, plan, calendar)
      and if misfit.clash is some(other) {
        plan.apply(calendar.meetings).has(other)
          or any earlier in 0..at { misfits[earlier].meeting == other }
      }
  }
}

spec fn names_all_spoiled(misfits: [Misfit], plan: Plan, calendar: Calendar) -> Bool {
  every meeting in calendar.meetings {
    if is_spoiled(meeting, plan, calendar) { is_named(meeting.name, misfits) }
  }
}

// Sends back all the moves that don't fit, then all that this has spoiled, and so on.
pub fn settle(edit plan: Plan, calendar: Calendar) -> List<Misfit> {
  claim is_possible(plan, calendar)
  claim result.is_empty() == is_possible(old plan, calendar)
  claim only_sends_back(result, old plan, plan) and have_cause(result, old plan, calendar)

  // Of two moves that clash, neither is spared because the other has gone.
  claim names_all_spoiled(result, old plan, calendar)

  var sent_back = List<Misfit>()
  loop {
    invariant only_sends_back(sent_back, old plan, plan)
    invariant have_cause(sent_back, old plan, calendar)
    invariant (sent_back.is_empty() and identical(plan, old plan))
      or names_all_spoiled(sent_back, old plan, calendar)

    found = misfits(plan, calendar)
    if found.is_empty() { return sent_back }
    plan.changes.retain((name, _) => not found.any(misfit => misfit.meeting.name == name))
    sent_back.append(found)
  }
}

fn misfits(plan: Plan, calendar: Calendar) -> List<Misfit> {
  claim names_all_spoiled(result, plan, calendar)
  claim every misfit in result {
    is_true_of(misfit, plan, calendar)
      and if misfit.clash is some(other) { plan.apply(calendar.meetings).has(other) }
  }

  planned = plan.apply(calendar.meetings)
  var found = List<Misfit>()
  for meeting in calendar.meetings {
    some(:moved(times)) = plan.changes.get(meeting.name) else continue
    if misfit_of(meeting, times, calendar.people, planned) is some(misfit) { found.push(misfit) }
  }

  found
}

fn misfit_of(meeting: Meeting, times: Times, people: [Person], planned: [Meeting]) -> Misfit? {
  claim (result is none) == suits_everyone(meeting, times, people, planned)
  claim if result is some(misfit) {
    misfit.meeting == meeting
      and misfit.times == times
      and people.has(misfit.person)
      and is_kept_away(misfit)
      and if misfit.clash is some(other) { planned.has(other) }
  }

  others = all_but(planned, meeting.name)
  person = try people.first_where(it => it.attends(meeting) and not can_come(it, times, others))
  clash = if can_come(person, times, []) {
    others.first_where(other => not can_come(person, times, [other]))
  } else {
    none
  }

  Misfit { meeting, times, person, clash }
}
