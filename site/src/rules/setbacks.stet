// What a step can do to the changes that were already in the plan, which the page has to tell of.
import ./calendar { Calendar }
import ./plan { Plan }
import ./steps { Workspace, calendar_from }
import ./suggest { fits, suits_everyone }

// The names of the meetings whose changes have gone, and of those whose moves have stopped fitting.
pub data Setbacks { dropped: List<Text>, spoiled: List<Text> }

// The plan has moved this meeting to times when someone who attends isn't free.
spec fn is_spoiled(name: Str, plan: Plan, calendar: Calendar) -> Bool {
  any meeting in calendar.meetings {
    meeting.name == name
      and plan.changes.get(name) is some(:moved(times))
      and not suits_everyone(meeting, times, calendar.people, plan.apply(calendar.meetings))
  }
}

// Everyone who attends a moved meeting is free for it.
pub spec fn is_possible(plan: Plan, calendar: Calendar) -> Bool {
  every meeting in calendar.meetings {
    if plan.changes.get(meeting.name) is some(:moved(times)) {
      suits_everyone(meeting, times, calendar.people, plan.apply(calendar.meetings))
    }
  }
}

pub fn spoiled_moves(plan: Plan, calendar: Calendar) -> List<Text> {
  claim every name: Text { result.has(name) == is_spoiled(name, plan, calendar) }

  planned = plan.apply(calendar.meetings)
  calendar.meetings
    .filter(meeting => {
      plan.changes.get(meeting.name) is some(:moved(times))
        and not fits(meeting, times, calendar.people, planned)
    })
    .map(meeting => meeting.name)
}

pub fn setbacks(before: Workspace, after: Workspace) -> Setbacks {
  // While the calendars stay the same, a change only goes because someone put it back.
  claim every name: Text {
    result.dropped.has(name)
      == (before.text != after.text
        and before.plan.changes.has(name)
        and not after.plan.changes.has(name))
  }

  claim every name: Text {
    result.spoiled.has(name)
      == (is_spoiled(name, after.plan, calendar_from(after.text))
        and not is_spoiled(name, before.plan, calendar_from(before.text)))
  }

  is_rewritten = before.text != after.text
  known = spoiled_moves(before.plan, calendar_from(before.text))
  Setbacks {
    dropped: before.plan.changes.keys()
      .filter(name => is_rewritten and not after.plan.changes.has(name)),
    spoiled: spoiled_moves(after.plan, calendar_from(after.text))
      .filter(name => not known.has(name)),
  }
}
