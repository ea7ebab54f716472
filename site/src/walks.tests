// Random walks, which mix presses and reloads with another tab's saves. Each checks one thing after
// whatever happens.
import test_tabs { BrowserTab, wait }
import ./helpers {
  figures, new_times, open_with, open_with_plan, other_tab_saves, plan_lines, saved_in,
}
import ./rules/fixtures { on }
import ./rules/plan { Change, Plan }
import ./words

with test_tabs

// Each walk has its own `Save`, from which it makes the other tab's calendars and plan.
type Happening<Save> = press(pick: u8) | reload | other_tab_saves(Save, is_heard: Bool)

// A press picks from those of the `labels` that can be pressed.
fn carry_out<Save>(
  tab: BrowserTab,
  happening: Happening<Save>,
  labels: [Text],
  work_for: fn(Save) -> (Text, Plan),
) {
  match happening {
    :press(pick) => {
      usable = labels.filter(label => tab.is_visible(label) and tab.is_enabled(label))
      tab.click(usable[Int(pick) % usable.size])
    }
    :reload => tab.reload()
    :other_tab_saves(save, is_heard) => {
      (calendars, plan) = work_for(save)
      other_tab_saves(tab, calendars, plan, is_heard: is_heard)
    }
  }
}

// Ann works for an hour a week, and has one quarter of it free.
const crowded: Text = """
  person Ann | Web | Dev | Mon 09:00-10:00
  meeting Sync | Mon 09:00-09:15 | Ann
  meeting Crit | Mon 09:15-09:30 | Ann
  meeting Demo | Mon 09:30-09:45 | Ann
  """

const names: List<Text> = ["Sync", "Crit", "Demo"]

// Each number removes a meeting, or puts it in one of the five quarter hours from 09:00.
type Choices = (u8, u8, u8)

fn plan_from(choices: Choices) -> Plan {
  var plan = Plan {}
  for i, choice in [choices.0 % 6, choices.1 % 6, choices.2 % 6] {
    (clocks, at) = ([900, 915, 930, 945, 1000, 1015], Int(choice))
    if at == i { continue }
    plan.changes[names[i]] = if at == 5 {
      Change.removed
    } else {
      :moved(on([0], clocks[at], clocks[at + 1]))
    }
  }

  plan
}

// A meeting that overlaps another, or is outside Ann's hours, would add nothing to her total.
fn can_go_to_all(tab: BrowserTab) -> Bool {
  removals = plan_lines(tab).count(line => line.starts_with("Removed"))
  figures(tab)[0] == words.duration(15 * (3 - removals))
}

type CrowdedWalk = List<Happening<Choices>> where it.size <= 6

test "whatever was saved, and whatever happens next, Ann can go to every meeting that's left" (
  saved: Choices,
  walk: CrowdedWalk,
) {
  labels = ["Remove", "Undo", "Redo", "Move to Mon 09:45–10:00", "Move to Mon 09:00–09:15"]
    + names.map(name => "Put back {name}")
  tab = open_with_plan(crowded, plan_from(saved))
  expect can_go_to_all(tab)
  for happening in walk {
    carry_out(tab, happening, labels, choices => (crowded, plan_from(choices)))
    expect can_go_to_all(tab)
  }
}

// Ann has room for focus once Sync is out of her morning. Each of these rules bars one way to that.
const roomy = """
  person Ann | Web | Dev | Mon 09:00-11:15; Tue 09:00-09:15
  meeting Sync | Mon 10:00-10:15 | Ann
  """

// What's added to Sync's line, and the lines in the plan that are then allowed.
table Rule | suffix: Str                            | allows: Str {
  free     | ""                                     | "Removed Mon Tue"
  fixed    | " | fixed"                             | ""
  window   | " | within Tue 09:00-10:00"            | "Removed Tue"
  protect  | "\nprotect Tue 9:00-9:15 week 3 | Ann" | "Removed Mon"
}

type Saved = nothing | removal | move_on_monday | move_to_tuesday

fn roomy_with(rule: Rule, saved: Saved) -> (Text, Plan) {
  plan = match saved {
    :nothing => Plan {}
    :removal => Plan.of("Sync", :removed)
    :move_on_monday => Plan.of("Sync", :moved(on([0], 900, 915)))
    :move_to_tuesday => Plan.of("Sync", :moved(on([1], 900, 915)))
  }

  ("{roomy}{rule.suffix}", plan)
}

type RuledWalk = List<Happening<(Rule, Saved)>> where it.size <= 5

test "whatever is saved and pressed, the plan that's shown keeps the ground rules" (
  first_rule: Rule,
  first_saved: Saved,
  walk: RuledWalk,
) {
  labels: List<Text> = [
    "Make a whole plan",
    "Remove",
    "Undo",
    "Redo",
    "Put back Sync",
    "Move to Tue 09:00–09:15",
  ]
  (calendars, plan) = roomy_with(first_rule, first_saved)
  tab = open_with_plan(calendars, plan)

  // What another tab has saved unheard is in force from this one's next step or reload.
  var shown = first_rule, newest = first_rule
  for happening in walk {
    carry_out(tab, happening, labels, ((rule, saved)) => roomy_with(rule, saved))
    if happening is :press(_) { wait(100ms) }
    if happening is :other_tab_saves((rule, _), _) { newest = rule }
    if happening is not :other_tab_saves(_, false) { shown = newest }
    for line in new_times(tab) { expect shown.allows.contains(line.cut(' ').0) }
  }
}

// The Bool says whether the storage is full during a press.
type FailingWalk = List<(Happening<()>, Bool)> where it.size <= 8

// This tab only ever changes Crit, and the other only ever changes the calendars.
test "whatever is pressed, and whichever saves fail, another tab's work stays saved" (
  walk: FailingWalk,
) {
  labels: List<Text> = ["Remove", "Put back Crit", "Undo", "Redo"]
  var theirs = "person Bo | Web | Dev | Mon 09:00-10:00\nmeeting Crit | Mon 09:00-10:00 | Bo"
  tab = open_with(theirs)
  for (happening, is_full) in walk {
    if happening is :other_tab_saves(_, _) { theirs.add("\n# Edited again.") }
    tab.set_storage_full(is_full and happening is :press(_))
    carry_out(tab, happening, labels, _ => (theirs, saved_in(tab).plan))
    expect saved_in(tab).text == theirs
  }
}
