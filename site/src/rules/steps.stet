// Every step that can change what's saved. A step is judged against the workspace that it changes,
// which may be newer than the one that was drawn.
import ./calendar { Calendar, Meeting, Person }
import ./draft { Draft, equal_plans_are_alike, harms_nobody, only_adds_moves }
import ./effect { with_move }
import ./excuses {
  Excuse, excuse, excuses_as_promised, has_saved_excuse, invite_back, invites_as_promised,
  lists_excuse, lost_excuses,
}
import ./plan { Change, Plan, carries_excuses, changes_only, has_same_times }
import ./reader { read_calendar }
import ./saved { Workspace }
import ./setbacks {
  Misfit, a_free_change_spoils_nothing, an_excuse_spoils_nothing, have_cause, goes_back,
  is_possible, may_be_held, only_sends_back, settle,
}
import ./split { afternoons_of, focus_of, same_bookings_same_focus }
import ./stand_in {
  changeable_meetings, put_all_back, puts_all_back_as_promised, settle_before_edit, shown_calendar,
}
import ./suggest { can_move, gain_to, is_open, suits_everyone }
import ./times { Times }

// A rewrite has the calendars that its author means to replace, and then the new ones.
pub type Step =
  | move(name: Text, times: Times)
  | remove(name: Text)
  | excuse(name: Text, person: Text)
  | invite_back(name: Text, person: Text)
  | put_back(name: Text)
  | put_all_back
  | adopt(Draft)
  | rewrite(seen: Text, text: Text)

// What a step did to the plan that wasn't asked for, which the page has to tell of.
pub data Setbacks {
  // Saved changes that had stopped fitting, or broke a ground rule, before the step.
  stale: List<Misfit>,
  // Meetings that had a change, until an edit deleted, renamed or retimed them.
  dropped: List<Text>,
  // People who were excused, until an edit dropped that.
  dropped_excuses: List<Excuse>,
  // Changes that stopped fitting, or came to break a ground rule, because of the step.
  spoiled: List<Misfit>,
}

// Makes the change that's asked for, and sends back the changes that then don't fit or break a
// ground rule. Returns none if the step can't be taken.
pub fn take_step(edit workspace: Workspace, step: Step) -> Setbacks? {
  claim result is not none or identical(workspace, old workspace)

  // Whatever the step, the plan that it leaves can be carried out, and keeps the ground rules.
  claim if result is not none {
    is_possible(workspace.plan, shown_calendar(workspace.calendar_text()))
  }

  // Whatever the step, no change is lost without a word, unless that's what was asked for.
  claim every name, change in (old workspace.plan).changes {
    if result is some(found) and not is_about(step, name) {
      workspace.plan.changes.get(name) == change
        or goes_back(name, found.stale)
        or found.dropped.has(name)
        or goes_back(name, found.spoiled)
    }
  }

  // Nor does anyone stop being excused without a word, unless it's their meeting that's changed.
  claim every name: Text {
    every person: Text {
      if result is some(found) and not sets_people(step, name) {
        lists_excuse(name, person, found.dropped_excuses)
          == (has_saved_excuse(old workspace.plan, name, person)
            and not has_saved_excuse(workspace.plan, name, person))
      }
    }
  }

  // Sending moves back is all that it adds to `make_change`, and is never a reason to refuse.
  spec asked = as_asked(old workspace, step)
  claim (result is none) == (asked is none)
  claim if result is some(found) and asked is some(changed) {
    workspace.text == changed.text and only_sends_back(found.spoiled, changed.plan, workspace.plan)
  }

  // A change only goes back if something was wrong with it before the step, or is after it.
  claim if result is some(found) and asked is some(changed) {
    have_cause(found.stale, old workspace.plan, shown_calendar((old workspace).calendar_text()))
      and have_cause(found.spoiled, changed.plan, shown_calendar(workspace.calendar_text()))
  }

  // Moving or removing a meeting spoils nothing, and nor does excusing someone, so each gives what
  // was promised.
  claim if result is some(found) and step is :move(_, _) | :remove(_) | :excuse(_, _) | :adopt(_) {
    found.spoiled.is_empty()
  }

  // A whole plan only adds moves to the plan that was shown, and nobody loses out by them.
  spec shown = as_shown(old workspace)
  claim if result is not none and step is :adopt(draft) {
    only_adds_moves(shown, workspace.plan)
      and harms_nobody(
        shown,
        workspace.plan,
        shown_calendar(workspace.calendar_text()),
        draft.length,
      )
  }

  // Only an edit drops a change, and what's said to be dropped has gone.
  claim if result is some(found) {
    every name in found.dropped {
      step is :rewrite(_, _)
        and (old workspace.plan).changes.has(name)
        and not workspace.plan.changes.has(name)
    }
  }

  var next = copy workspace
  stale = settle_before(edit next, step)
  names = next.plan.changes.keys()
  spec before = next.plan
  prove if step is :adopt(_) { identical(before, shown) }
  if not make_change(edit next, step) { return none }
  prove if step is :move(_, _) | :remove(_) | :excuse(_, _) | :adopt(_) {
    is_possible(next.plan, shown_calendar(next.calendar_text()))
  } by {
    if step is :move(name, _) | :remove(name) {
      a_free_change_spoils_nothing(name, before, next.plan, shown_calendar(next.calendar_text()))
    }

    if step is :excuse(name, person) {
      an_excuse_spoils_nothing(
        name,
        person,
        before,
        next.plan,
        shown_calendar(next.calendar_text()),
      )
    }
  }

  prove every name, change in before.changes {
    is_about(step, name)
      or next.plan.changes.get(name) == change
      or (step is :rewrite(_, _) and not next.plan.changes.has(name))
  }

  dropped = names.filter(name => step is :rewrite(_, _) and not next.plan.changes.has(name))
  dropped_excuses = if step is :rewrite(_, _) {
    lost_excuses(workspace.plan, next.plan)
  } else {
    []
  }

  spec changed = next.plan
  spoiled = settle(edit next.plan, shown_calendar(next.calendar_text()))
  prove every name, change in (old workspace.plan).changes {
    is_about(step, name)
      or goes_back(name, stale)
      or dropped.has(name)
      or changed.changes.get(name) == change
  }

  workspace = next
  Setbacks { stale, dropped, dropped_excuses, spoiled }
}

// A saved move that doesn't fit is never shown, so a step mustn't bring it back to life.
fn settle_before(edit workspace: Workspace, step: Step) -> List<Misfit> {
  text = workspace.calendar_text()
  if step is :rewrite(_, _) { return settle_before_edit(edit workspace.plan, text) }
  settle(edit workspace.plan, shown_calendar(text))
}

spec fn is_about(step: Step, name: Str) -> Bool {
  step is :put_all_back or (step is :move(it, _) | :remove(it) | :put_back(it) and it == name)
}

spec fn sets_people(step: Step, name: Str) -> Bool {
  step is :put_all_back
    or (step is :remove(it) | :put_back(it) | :excuse(it, _) | :invite_back(it, _) and it == name)
}

spec fn as_shown(workspace: Workspace) -> Plan {
  var plan = workspace.plan
  _ = settle(edit plan, shown_calendar(workspace.calendar_text()))
  plan
}

spec fn as_asked(workspace: Workspace, step: Step) -> Workspace? {
  var changed = workspace
  _ = settle_before(edit changed, step)
  if make_change(edit changed, step) { changed } else { none }
}

// Returns false if the step can't be taken.
fn make_change(edit workspace: Workspace, step: Step) -> Bool {
  claim result or identical(workspace, old workspace)

  // Whatever the step, a meeting only gets new times if all who attend are free for them.
  spec calendar = shown_calendar((old workspace).calendar_text())
  claim every meeting in calendar.meetings {
    if workspace.plan.changes.get(meeting.name) is some(:moved(times)) {
      (old workspace.plan).changes.get(meeting.name) == some(Change.moved(times))
        or suits_everyone(
          workspace.plan.as_attended(meeting, calendar.people),
          times,
          calendar.people,
          workspace.plan.apply(calendar.people, calendar.meetings),
        )
    }
  }

  // Whatever the step, calendars are only replaced by someone who knew of them.
  claim workspace.calendar_text() == (old workspace).calendar_text()
    or (step is :rewrite(seen, _) and seen == (old workspace).calendar_text())

  // A step that names a meeting changes nothing else.
  claim if step is :move(name, _)
      | :remove(name)
      | :put_back(name)
      | :excuse(name, _)
      | :invite_back(name, _) {
    workspace.text == old workspace.text and changes_only(name, old workspace.plan, workspace.plan)
  }

  claim match step {
    :move(name, times) => result == is_offered(name, times, old workspace.plan, calendar)
      and if result { is_moved(name, times, workspace.plan, calendar) }
      and identical(workspace.plan.saved_excuses, (old workspace.plan).saved_excuses)
    :remove(name) => result
        == (any meeting in calendar.meetings { meeting.name == name and meeting.leeway != :fixed })
      and if result {
        workspace.plan.changes.get(name) == some(Change.removed)
          and not workspace.plan.saved_excuses.has(name)
      }
    :excuse(name, person) =>
      excuses_as_promised(name, person, old workspace.plan, workspace.plan, calendar, result)
    :invite_back(name, person) =>
      invites_as_promised(name, person, old workspace.plan, workspace.plan, calendar, result)
    :put_back(name) =>
      result and not workspace.plan.changes.has(name) and not workspace.plan.saved_excuses.has(name)
    :adopt(draft) => result
        == (draft.moved > 0 and draft.calendar == calendar and draft.start == old workspace.plan)
      and workspace.text == old workspace.text
      and if result {
        identical(workspace.plan, draft.plan)
          and only_adds_moves(old workspace.plan, workspace.plan)
          and harms_nobody(old workspace.plan, workspace.plan, calendar, draft.length)
      }
    :put_all_back => result
      and workspace.text == old workspace.text
      and puts_all_back_as_promised(old workspace.plan, workspace.plan, workspace.calendar_text())
    :rewrite(seen, text) => if seen == (old workspace).calendar_text()
        and read_calendar(text) returns after {
      result
        and workspace.calendar_text() == text
        and carries_excuses(
          old workspace.plan,
          workspace.plan,
          changeable_meetings((old workspace).calendar_text()),
          after.meetings,
          after.people,
        )
        and every name: Text {
          workspace.plan.changes.get(name)
            == if has_same_times(
              name,
              changeable_meetings((old workspace).calendar_text()),
              after.meetings,
            ) {
              (old workspace.plan).changes.get(name)
            } else {
              none
            }
        }
    }
  }

  // A rewrite is refused if its text can't be read, or it was made from other calendars.
  claim if step is :rewrite(seen, _) and seen != (old workspace).calendar_text() { not result }
  claim if step is :rewrite(_, text) and read_calendar(text) fails { not result }

  before = shown_calendar(workspace.calendar_text())
  match step {
    :move(name, times) => return move_meeting(edit workspace.plan, name, times, before)
    :remove(name) => {
      meeting = before.meetings.first_where(it => it.name == name) else return false
      if meeting.leeway == :fixed { return false }
      workspace.plan.set(meeting, :removed)
    }
    :excuse(name, person) => return excuse(edit workspace.plan, name, person, before)
    :invite_back(name, person) => return invite_back(edit workspace.plan, name, person, before)
    :put_back(name) => workspace.plan.put_back(name)
    :put_all_back => put_all_back(edit workspace.plan, workspace.calendar_text())
    :adopt(draft) => {
      if draft.moved == 0 or draft.calendar != before or draft.start != workspace.plan {
        return false
      }

      proof equal_plans_are_alike(draft.start, workspace.plan, draft.plan, before, draft.length)
      workspace.plan = draft.plan
    }
    :rewrite(seen, text) => {
      if seen != workspace.calendar_text() { return false }
      after = read_calendar(text) catch _ { return false }
      workspace.plan.carry_over(
        changeable_meetings(workspace.calendar_text()),
        after.meetings,
        after.people,
      )
      workspace.set_calendar_text(text)
    }
  }

  true
}

// The times are among those that would be suggested for the meeting, as the plan leaves things.
spec fn is_offered(name: Str, times: Times, plan: Plan, calendar: Calendar) -> Bool {
  planned = plan.apply(calendar.people, calendar.meetings)
  any meeting in planned {
    meeting.name == name and is_open(meeting, times, calendar.people, planned)
  }
}

spec fn is_moved(name: Str, times: Times, plan: Plan, calendar: Calendar) -> Bool {
  every meeting in calendar.meetings {
    if meeting.name == name {
      plan.times_for(meeting) == times and may_be_held(meeting, times, plan, calendar)
    }
  }
}

fn move_meeting(edit plan: Plan, name: Str, times: Times, calendar: Calendar) -> Bool {
  claim result == is_offered(name, times, old plan, calendar)
  claim if result { is_moved(name, times, plan, calendar) } else { identical(plan, old plan) }
  claim changes_only(name, old plan, plan)
    and identical(plan.saved_excuses, (old plan).saved_excuses)

  original = calendar.meetings.first_where(it => it.name == name) else return false
  now = Meeting {
    ..plan.as_attended(original, calendar.people),
    times: plan.times_for(original) else return false,
  }

  if not can_move(now, times, calendar.people, plan.apply(calendar.people, calendar.meetings)) {
    return false
  }

  plan.set(original, :moved(times))
  true
}

// A move that's been taken gives each person just what its suggestion counted for them, whatever
// else is in the plan.
pub proof fn a_move_keeps_its_promise(
  before: Plan,
  after: Plan,
  calendar: Calendar,
  meeting: Meeting,
  times: Times,
  person: Person,
  length: Int,
) {
  spec was = before.apply(calendar.people, calendar.meetings)
  spec now = after.apply(calendar.people, calendar.meetings)

  require was.has(meeting)
  require changes_only(meeting.name, before, after)
    and identical(after.saved_excuses, before.saved_excuses)
    and is_moved(meeting.name, times, after, calendar)

  claim focus_of(person, now, length) - focus_of(person, was, length)
    == gain_to(person, meeting, times, was, length)
  claim afternoons_of(person, now) == afternoons_of(person, with_move(was, meeting, times))

  same_bookings_same_focus(person, now, with_move(was, meeting, times), length)
}
