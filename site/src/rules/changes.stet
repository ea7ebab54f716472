// The steps that move, remove or put back a meeting, or adopt a whole plan. Each comes after its
// promise, which says when it's taken, and what the plan is then.
import ./calendar { Calendar, Meeting, Person }
import ./draft { Draft, equal_plans_are_alike, harms_nobody, only_adds_moves }
import ./effect { with_move }
import ./plan { Change, Plan, changes_only }
import ./setbacks { may_be_held }
import ./split { afternoons_of, focus_of, same_bookings_same_focus }
import ./suggest { can_move, gain_to, is_open, suits_everyone }
import ./times { Times }

part proofs/changes

// A move is taken just if its times would be suggested, as the plan leaves things. From this,
// `a_move_keeps_its_promise` shows that it restores what its suggestion said.
pub spec fn moves_as_promised(
  name: Str,
  times: Times,
  before: Plan,
  after: Plan,
  calendar: Calendar,
  is_taken: Bool,
) -> Bool {
  is_taken == is_offered(name, times, before, calendar)
    and if is_taken { is_moved(name, times, after, calendar) } else { identical(after, before) }
    and changes_only(name, before, after)
    and identical(after.saved_excuses, before.saved_excuses)
}

pub fn move(edit plan: Plan, name: Str, times: Times, calendar: Calendar) -> Bool {
  claim moves_as_promised(name, times, old plan, plan, calendar, result)

  original = calendar.meetings.first_where(it => it.name == name) else return false
  planned = Meeting {
    ..plan.as_attended(original, calendar.people),
    times: plan.times_for(original) else return false,
  }

  if not can_move(planned, times, calendar.people, plan.apply(calendar.people, calendar.meetings)) {
    return false
  }

  plan.set(original, :moved(times))
  proof a_move_still_fits(original, times, old plan, plan, calendar)
  true
}

spec fn is_offered(name: Str, times: Times, plan: Plan, calendar: Calendar) -> Bool {
  planned = plan.apply(calendar.people, calendar.meetings)
  any meeting in planned {
    meeting.name == name and is_open(meeting, times, calendar.people, planned)
  }
}

spec fn is_moved(name: Str, times: Times, plan: Plan, calendar: Calendar) -> Bool {
  every original in calendar.meetings {
    if original.name == name {
      plan.times_for(original) == times and may_be_held(original, times, plan, calendar)
    }
  }
}

// Any meeting can be removed unless it's fixed. That replaces its move and its excuses.
pub spec fn removes_as_promised(
  name: Str,
  before: Plan,
  after: Plan,
  calendar: Calendar,
  is_taken: Bool,
) -> Bool {
  is_allowed = any original in calendar.meetings {
    original.name == name and original.leeway != :fixed
  }

  is_taken == is_allowed
    and changes_only(name, before, after)
    and if is_taken {
      after.changes.get(name) == some(Change.removed) and not after.saved_excuses.has(name)
    } else {
      identical(after, before)
    }
}

pub fn remove(edit plan: Plan, name: Str, calendar: Calendar) -> Bool {
  claim removes_as_promised(name, old plan, plan, calendar, result)

  original = calendar.meetings.first_where(it => it.name == name) else return false
  if original.leeway == :fixed { return false }
  plan.set(original, :removed)
  true
}

// A meeting that's put back has its own times and all its people.
pub spec fn puts_back_as_promised(name: Str, before: Plan, after: Plan) -> Bool {
  not after.changes.has(name)
    and not after.saved_excuses.has(name)
    and changes_only(name, before, after)
}

pub fn put_back(edit plan: Plan, name: Str) {
  claim puts_back_as_promised(name, old plan, plan)

  plan.changes.retain((other, _) => other != name)
  plan.save_excuses(name, [])
}

// A whole plan is adopted just if it moves something, from this plan and these calendars.
pub spec fn adopts_as_promised(
  draft: Draft,
  before: Plan,
  after: Plan,
  calendar: Calendar,
  is_taken: Bool,
) -> Bool {
  is_taken == (draft.moved > 0 and draft.calendar == calendar and draft.start == before)
    and if is_taken {
      identical(after, draft.plan)
        and only_adds_moves(before, after)
        and harms_nobody(before, after, calendar, draft.length)
    } else {
      identical(after, before)
    }
}

pub fn adopt(edit plan: Plan, draft: Draft, calendar: Calendar) -> Bool {
  claim adopts_as_promised(draft, old plan, plan, calendar, result)

  if draft.moved == 0 or draft.calendar != calendar or draft.start != plan { return false }
  proof equal_plans_are_alike(draft.start, plan, draft.plan, calendar, draft.length)
  plan = draft.plan
  true
}
