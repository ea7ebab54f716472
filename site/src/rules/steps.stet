// Every step that can change what's saved. A step is judged against the workspace that it changes,
// which may be newer than the one that was drawn.
//
// This file has what all the steps share. Each one's own code and promise are together in
// changes.stet, excuses.stet or edits.stet, or for putting all back, in stand_in.stet.
import ./calendar { Calendar }
import ./changes {
  adopt, adopts_as_promised, move, moves_as_promised, put_back, puts_back_as_promised, remove,
  removes_as_promised,
}
import ./draft { Draft, harms_nobody, only_adds_moves }
import ./edits { rewrite, rewrites_as_promised }
import ./excuses {
  Excuse, excuse, excuses_as_promised, has_saved_excuse, invite_back, invites_as_promised,
  lists_excuse, lost_excuses,
}
import ./plan { Change, Plan }
import ./saved { Workspace }
import ./setbacks {
  Misfit, a_free_change_spoils_nothing, an_excuse_spoils_nothing, goes_back, have_cause,
  is_possible, only_sends_back, settle,
}
import ./stand_in {
  put_all_back, puts_all_back_as_promised, settle_before_edit, shown_calendar, stands_in,
}
import ./suggest { suits_everyone }
import ./times { Times }

part proofs/steps

// A rewrite has the calendars that its author means to replace, and then the new ones.
pub type Step =
  | move(name: Text, times: Times)
  | remove(name: Text)
  | excuse(name: Text, person: Text)
  | invite_back(name: Text, person: Text)
  | put_back(name: Text)
  | put_all_back
  | adopt(Draft)
  | rewrite(seen: Text, text: Text)

// What a step did to the plan that wasn't asked for, which the page has to tell of.
pub data Setbacks {
  // Saved changes that had stopped fitting, or broke a ground rule, before the step.
  stale: List<Misfit>,
  // Meetings that had a change, until an edit deleted, renamed or retimed them.
  dropped: List<Text>,
  // People who were excused, until an edit dropped that.
  dropped_excuses: List<Excuse>,
  // Changes that stopped fitting, or came to break a ground rule, because of the step.
  spoiled: List<Misfit>,
}

// Makes the change that's asked for, and sends back the changes that then don't fit or break a
// ground rule. Returns none if the step can't be taken.
pub fn take_step(edit workspace: Workspace, step: Step) -> Setbacks? {
  claim result is not none or identical(workspace, old workspace)

  // Whatever the step, the plan that it leaves can be carried out, and keeps the ground rules.
  claim if result is not none { is_possible(workspace.plan, calendar_of(workspace)) }

  // Whatever the step, no change is lost without a word, unless that's what was asked for.
  claim every name, change in (old workspace.plan).changes {
    if result is some(found) and not is_about(step, name) {
      workspace.plan.changes.get(name) == change
        or goes_back(name, found.stale)
        or found.dropped.has(name)
        or goes_back(name, found.spoiled)
    }
  }

  // Nor does anyone stop being excused without a word, unless it's their meeting that's changed.
  claim every name: Text {
    every person: Text {
      if result is some(found) and not sets_people(step, name) {
        lists_excuse(name, person, found.dropped_excuses)
          == (has_saved_excuse(old workspace.plan, name, person)
            and not has_saved_excuse(workspace.plan, name, person))
      }
    }
  }

  // Sending moves back is all that it adds to `make_change`, and is never a reason to refuse.
  spec asked = as_asked(old workspace, step)
  claim (result is none) == (asked is none)
  claim if result is some(found) and asked is some(changed) {
    workspace.text == changed.text and only_sends_back(found.spoiled, changed.plan, workspace.plan)
  }

  // A change only goes back if something was wrong with it before the step, or is after it.
  claim if result is some(found) and asked is some(changed) {
    have_cause(found.stale, old workspace.plan, calendar_of(old workspace))
      and have_cause(found.spoiled, changed.plan, calendar_of(workspace))
  }

  // Moving or removing a meeting spoils nothing, and nor does excusing someone, so each gives what
  // was promised.
  claim if result is some(found) and step is :move(_, _) | :remove(_) | :excuse(_, _) | :adopt(_) {
    found.spoiled.is_empty()
  }

  // A whole plan only adds moves to the plan that was shown, and nobody loses out by them.
  spec shown = as_shown(old workspace)
  claim if result is not none and step is :adopt(draft) {
    only_adds_moves(shown, workspace.plan)
      and harms_nobody(shown, workspace.plan, calendar_of(workspace), draft.length)
  }

  // Only an edit drops a change, and what's said to be dropped has gone.
  claim if result is some(found) {
    every name in found.dropped {
      step is :rewrite(_, _)
        and (old workspace.plan).changes.has(name)
        and not workspace.plan.changes.has(name)
    }
  }

  var next = copy workspace
  stale = settle_before(edit next, step)
  had_changes = next.plan.changes.keys()
  spec settled = next
  if not make_change(edit next, step) { return none }
  proof what_any_step_leaves(step, settled, next)

  is_edit = step is :rewrite(_, _)
  dropped = had_changes.filter(name => is_edit and not next.plan.changes.has(name))
  dropped_excuses = if is_edit { lost_excuses(workspace.plan, next.plan) } else { [] }
  proof no_change_is_lost(step, old workspace.plan, settled.plan, next.plan, stale, dropped)
  spoiled = settle(edit next.plan, calendar_of(next))
  workspace = next
  Setbacks { stale, dropped, dropped_excuses, spoiled }
}

// A saved move that doesn't fit is never shown, so a step mustn't bring it back to life.
fn settle_before(edit workspace: Workspace, step: Step) -> List<Misfit> {
  claim workspace.text == old workspace.text
  claim only_sends_back(result, old workspace.plan, workspace.plan)
    and have_cause(result, old workspace.plan, calendar_of(workspace))
  claim is_possible(workspace.plan, calendar_of(workspace))
    or (step is :rewrite(_, _) and stands_in(workspace.calendar_text()))

  text = workspace.calendar_text()
  if step is :rewrite(_, _) { return settle_before_edit(edit workspace.plan, text) }
  settle(edit workspace.plan, shown_calendar(text))
}

// Makes just the change that's asked for. Returns false if the step can't be taken.
fn make_change(edit workspace: Workspace, step: Step) -> Bool {
  claim is_as_promised(step, old workspace, workspace, result)
  claim result or identical(workspace, old workspace)

  // Whatever the step, a meeting only gets new times if all who attend are free for them.
  claim only_moves_to_free_times(old workspace.plan, workspace.plan, calendar_of(old workspace))

  // Whatever the step, calendars are only replaced by someone who knew of them.
  claim workspace.text == old workspace.text
    or (step is :rewrite(seen, _) and seen == (old workspace).calendar_text())

  calendar = calendar_of(workspace)
  match step {
    :move(name, times) => return move(edit workspace.plan, name, times, calendar)
    :remove(name) => return remove(edit workspace.plan, name, calendar)
    :excuse(name, person) => return excuse(edit workspace.plan, name, person, calendar)
    :invite_back(name, person) => return invite_back(edit workspace.plan, name, person, calendar)
    :put_back(name) => put_back(edit workspace.plan, name)
    :put_all_back => put_all_back(edit workspace.plan, workspace.calendar_text())
    :adopt(draft) => return adopt(edit workspace.plan, draft, calendar)
    :rewrite(seen, text) => return rewrite(edit workspace, seen, text)
  }

  true
}

fn calendar_of(workspace: Workspace) -> Calendar { shown_calendar(workspace.calendar_text()) }

spec fn is_as_promised(step: Step, before: Workspace, after: Workspace, is_taken: Bool) -> Bool {
  opaque

  (was, now, calendar) = (before.plan, after.plan, calendar_of(before))
  match step {
    :move(name, times) => moves_as_promised(name, times, was, now, calendar, is_taken)
    :remove(name) => removes_as_promised(name, was, now, calendar, is_taken)
    :excuse(name, person) => excuses_as_promised(name, person, was, now, calendar, is_taken)
    :invite_back(name, person) => invites_as_promised(name, person, was, now, calendar, is_taken)
    :put_back(name) => is_taken and puts_back_as_promised(name, was, now)
    :put_all_back => is_taken and puts_all_back_as_promised(was, now, before.calendar_text())
    :adopt(draft) => adopts_as_promised(draft, was, now, calendar, is_taken)
    :rewrite(seen, text) => rewrites_as_promised(seen, text, before, after, is_taken)
  }
}

spec fn only_moves_to_free_times(before: Plan, after: Plan, calendar: Calendar) -> Bool {
  every original in calendar.meetings {
    if after.changes.get(original.name) is some(:moved(times)) {
      before.changes.get(original.name) == some(Change.moved(times))
        or suits_everyone(
          after.as_attended(original, calendar.people),
          times,
          calendar.people,
          after.apply(calendar.people, calendar.meetings),
        )
    }
  }
}

spec fn is_about(step: Step, name: Str) -> Bool {
  step is :put_all_back or (step is :move(it, _) | :remove(it) | :put_back(it) and it == name)
}

spec fn sets_people(step: Step, name: Str) -> Bool {
  step is :put_all_back
    or (step is :remove(it) | :put_back(it) | :excuse(it, _) | :invite_back(it, _) and it == name)
}

spec fn as_shown(workspace: Workspace) -> Plan {
  var plan = workspace.plan
  _ = settle(edit plan, calendar_of(workspace))
  plan
}

spec fn as_asked(workspace: Workspace, step: Step) -> Workspace? {
  var changed = workspace
  _ = settle_before(edit changed, step)
  if make_change(edit changed, step) { changed } else { none }
}
