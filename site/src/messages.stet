// What the page says of a step, and of changes that have gone back.
import ./rules/setbacks { Cause, Misfit }
import ./rules/steps { Setbacks, Step }
import ./words { listed, meeting_count, schedule, schedules, weekly_gain, when }

// The page only offers steps that can be taken, so one that's refused was overtaken by another
// tab's.
pub const step_refused = "Something changed in another tab, so that wasn't done."

// Tells things in the order that they happened. A `remark` follows what was asked for.
pub fn step_taken(step: Step, found: Setbacks, remark: Text?) -> Text {
  dropped = found.dropped
    + found.dropped_excuses.map(it => "excusing {listed(it.people)} from {it.meeting}")

  var sentences = List<Text>()
  if not found.stale.is_empty() { sentences.push(stale_plan(found.stale)) }
  sentences.push(what_was_asked(step))
  if remark is some(sentence) { sentences.push(sentence) }
  if not dropped.is_empty() { sentences.push("Dropped from your plan: {listed(dropped)}.") }
  if not found.spoiled.is_empty() { sentences.push(sent_back(found.spoiled)) }
  sentences.join(" ")
}

fn what_was_asked(step: Step) -> Text {
  match step {
    :move(name, times) => "{name} moved to {when(times)}."
    :remove(name) => "{name} removed."
    :excuse(name, person) => "{person} excused from {name}."
    :invite_back(name, person) => "{person} invited back to {name}."
    :put_back(name) => "{name} put back."
    :put_all_back => "All the meetings are back where they began."
    :adopt(draft) =>
      "Moved {meeting_count(draft.moved)}, for {weekly_gain(draft.restores)} of focus time a week."
    :rewrite(_, _) => "The calendars have changed."
  }
}

pub fn stale_plan(stale: [Misfit]) -> Text {
  "Your saved plan no longer fitted. {sent_back(stale)}"
}

pub fn sent_back(misfits: [Misfit]) -> Text {
  misfits
    .map(
      it => "{it.attended.name} went back to {when(it.attended.times)}, because {obstacle(it.cause)}."
    )
    .join(" ")
}

fn obstacle(cause: Cause) -> Text {
  match cause {
    :removed_though_fixed | :barred(_, :fixed) => "it's fixed"
    :barred(times, :outside(window)) => "{when(times)} isn't within its window, {schedules(window)}"
    :barred(times, :protected(person, kept)) =>
      "{when(times)} runs into {person.name}'s protected time, {schedule(kept)}"
    :kept_away(times, person, none) => "{when(times)} doesn't fit {person.name}'s hours"
    :kept_away(times, person, some(other)) => "{person.name} has {other.name} during {when(times)}"
  }
}
