// The sample stands in for saved calendars that can't be read. Only text that reads is ever saved,
// but an earlier version of the page accepted more.
//
// The text stays saved meanwhile, and so does its plan, for when it's mended. So one plan then has
// changes to two sets of meetings: the sample's, which are shown, and the text's, which aren't. The
// functions here are all that the steps need to allow for that. Each takes the saved text, and is
// right whether or not it can be read.
import ../sample { sample_text }
import ./calendar { Calendar, Meeting, are_attended }
import ./plan { Plan }
import ./reader { first_mistake, read_calendar, skim_meetings }
import ./setbacks { Misfit, have_cause, is_possible, only_sends_back, settle }

pub fn stands_in(text: Str) -> Bool {
  claim result == (read_calendar(text) fails)

  first_mistake(text) is not none
}

pub fn shown_calendar(text: Str) -> Calendar {
  claim are_attended(result.meetings, result.people.size)

  read_calendar(text) catch _ {
    read_calendar(sample_text) catch _ { panic("the sample is tested") }
  }
}

// The meetings that a plan's changes may have been made to. If the sample and the text give one
// name different times, there's no telling which it was.
pub fn changeable_meetings(text: Str) -> List<Meeting> {
  claim if not stands_in(text) { result == shown_calendar(text).meetings }

  shown = shown_calendar(text).meetings
  if not stands_in(text) { return shown }
  both = shown + skim_meetings(text)
  both.filter(one => both.all(other => other.name != one.name or other.times == one.times))
}

// A change that only fails to fit the sample may fit the calendars that an edit mends.
pub fn settle_before_edit(edit plan: Plan, text: Str) -> List<Misfit> {
  claim only_sends_back(result, old plan, plan)
    and have_cause(result, old plan, shown_calendar(text))
  claim stands_in(text) or is_possible(plan, shown_calendar(text))

  if stands_in(text) { [] } else { settle(edit plan, shown_calendar(text)) }
}

// Putting all back takes every change that's shown. Nobody has asked to lose the others.
pub spec fn puts_all_back_as_promised(before: Plan, after: Plan, text: Str) -> Bool {
  if stands_in(text) {
    every name: Text {
      is_shown = shown_calendar(text).meetings.any(it => it.name == name)
      after.changes.get(name) == if is_shown { none } else { before.changes.get(name) }
    }
  } else {
    after.changes.is_empty() and after.saved_excuses.is_empty()
  }
}

pub fn put_all_back(edit plan: Plan, text: Str) {
  claim puts_all_back_as_promised(old plan, plan, text)

  if not stands_in(text) {
    plan = Plan {}
    return
  }

  sample = shown_calendar(text)
  thinned = sample.meetings.filter(it => plan.as_attended(it, sample.people) != it)
  plan.changes.retain((name, _) => not sample.meetings.any(it => it.name == name))
  plan.saved_excuses.retain((name, _) => not thinned.any(it => it.name == name))
}
