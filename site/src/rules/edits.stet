// The step that replaces the calendars, and what it keeps of the plan.
import ./calendar { Meeting, Person, are_numbered, have_own_names }
import ./excuses { excused_from, has_saved_excuse, keep_excuses_from }
import ./plan { Plan }
import ./reader { read_calendar }
import ./saved { Workspace }
import ./stand_in { changeable_meetings }

// An edit is refused just if its text can't be read, or the calendars aren't those that its author
// has `seen`.
pub spec fn rewrites_as_promised(
  seen: Str,
  text: Str,
  before: Workspace,
  after: Workspace,
  is_taken: Bool,
) -> Bool {
  if seen == before.calendar_text() and read_calendar(text) returns edited {
    earlier = changeable_meetings(before.calendar_text())
    is_taken
      and after.calendar_text() == text
      and carries_changes(before.plan, after.plan, earlier, edited.meetings)
      and carries_excuses(before.plan, after.plan, earlier, edited.meetings, edited.people)
  } else {
    not is_taken and identical(after, before)
  }
}

pub fn rewrite(edit workspace: Workspace, seen: Str, text: Str) -> Bool {
  claim rewrites_as_promised(seen, text, old workspace, workspace, result)

  if seen != workspace.calendar_text() { return false }
  edited = read_calendar(text) catch _ { return false }
  earlier = changeable_meetings(workspace.calendar_text())
  carry_over(edit workspace.plan, earlier, edited.meetings, edited.people)
  workspace.set_calendar_text(text)
  true
}

fn carry_over(edit plan: Plan, before: [Meeting], after: [Meeting], people: [Person]) {
  claim carries_changes(old plan, plan, before, after)
  claim if have_own_names(after) and are_numbered(people) {
    carries_excuses(old plan, plan, before, after, people)
  }

  kept = after.filter(now => before.any(was => was.name == now.name and was.times == now.times))
  plan.changes.retain((name, _) => kept.any(meeting => meeting.name == name))
  keep_excuses_from(edit plan, kept, people)
}

// A change is kept just if its meeting has the same times.
spec fn carries_changes(earlier: Plan, later: Plan, before: [Meeting], after: [Meeting]) -> Bool {
  every name: Text {
    later.changes.get(name)
      == if has_same_times(name, before, after) { earlier.changes.get(name) } else { none }
  }
}

// Someone is excused after an edit just if their meeting has the same times, and the earlier plan
// would excuse them from it as it now is.
spec fn carries_excuses(
  earlier: Plan,
  later: Plan,
  before: [Meeting],
  after: [Meeting],
  people: [Person],
) -> Bool {
  every name: Text {
    every person: Text {
      has_saved_excuse(later, name, person)
        == (has_same_times(name, before, after) and any meeting in after {
          meeting.name == name and excused_from(earlier, meeting, people).has(person)
        })
    }
  }
}

spec fn has_same_times(name: Str, before: [Meeting], after: [Meeting]) -> Bool {
  any was in before {
    any now in after {
      was.name == name and now.name == name and was.times == now.times
    }
  }
}
