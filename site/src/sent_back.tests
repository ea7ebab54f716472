// Changes that stop fitting or break a ground rule, as the page shows them. Those that an edit
// sends back are in edit_messages.tests.
import json
import test_tabs { BrowserTab, css, open_blank_tab, wait }
import ./helpers {
  changed, move_to, office_with, open_with, open_with_json, open_with_plan, other_tab_saves, remove,
  saved_in, small_office, total,
}
import ./rules/fixtures { on }
import ./rules/plan { Plan }

with test_tabs

const onto_demo = Plan.of("Check-in", :moved(on([3], 1530, 1600)))

const check_in_went_back =
  "Check-in went back to Tue 14:45–15:15, because Ann has Demo during Thu 15:30–16:00."

test "putting a meeting back sends back the move that took its time, as one step" {
  tab = open_with(small_office)
  remove(tab, "Demo")
  move_to(tab, "Check-in", "Thu 15:30–16:00")
  tab.click("Put back Demo")
  expect changed(tab) == [] and tab.is_visible("Tue 14:45–15:15 · 2 people")
  wait(1m)
  expect tab.is_visible("Demo put back. {check_in_went_back}")
  tab.click("Undo")
  expect changed(tab) == ["Demo", "Check-in"] and total(tab) == ["+8h"]
  tab.click("Redo")
  expect changed(tab) == []
}

test "Redo tells again of a move that it sends back, and Undo doesn't" {
  tab = open_with(small_office)
  remove(tab, "Demo")
  move_to(tab, "Check-in", "Thu 15:30–16:00")
  tab.click("Put back Demo")
  remove(tab, "Crit")
  for (label, tells) in [
    ("Undo", false), ("Undo", false), ("Undo", false), ("Redo", false), ("Redo", true),
    ("Redo", false),
  ] {
    tab.click(label)
    expect tab.is_visible("Demo put back. {check_in_went_back}") == tells
  }
}

test "a move that goes back takes with it the move that had taken its own time" {
  tab = open_with(small_office)
  remove(tab, "Demo")
  move_to(tab, "Check-in", "Thu 15:30–16:00")
  move_to(tab, "Crit", "Tue 14:45–15:15")
  move_to(tab, "Supplier call", "Wed 11:30–12:00")
  expect total(tab) == ["+7h 45m"]
  tab.click("Put back Demo")
  expect changed(tab) == ["Supplier call"] and total(tab) == ["+1h 15m"]
  expect tab.is_visible(
    "Demo put back. {check_in_went_back} Crit went back to Thu 14:00–14:30, because Bo has Check-in during Tue 14:45–15:15."
  )
}

// Demo is in the way too, but removing it wouldn't help.
test "a saved move that breaks its meeting's rule goes back, and the message names the rule" {
  (rule, reason) = each(
    ("fixed", "it's fixed"),
    (
      "within Thu 15:00-15:45; Fri 09:00-10:00 weeks 1 3",
      "Thu 15:30–16:00 isn't within its window, Thu 15:00–15:45; Fri 09:00–10:00, weeks 1 and 3",
    ),
  )

  tab = open_with_plan(office_with("Check-in", rule), onto_demo)
  expect changed(tab) == [] and saved_in(tab).plan == Plan {}
  expect tab.is_visible(
    "Your saved plan no longer fitted. Check-in went back to Tue 14:45–15:15, because {reason}."
  )
}

test "a plan that was saved before the sample had ground rules opens, less what breaks them" {
  tab = open_with_json(`{"plan":{"changes":{"Supplier review":"removed","Mentoring":"removed"}}}`)
  expect changed(tab) == ["Mentoring"]
  expect tab.has_text(
    css(".toasts"),
    "Supplier review went back to Fri 13:30–14:30, because it's fixed.",
  )
}

test "a meeting that another tab has fixed unheard isn't changed" {
  tab = open_with(small_office)
  tab.click("Check-in")
  other_tab_saves(tab, office_with("Check-in", "fixed"), Plan {}, is_heard: false)
  tab.click(each("Remove", "Move to Mon 11:30–12:00"))
  expect changed(tab) == []
  expect tab.is_visible("Something changed in another tab, so that wasn't done.")
}

test "a saved move that doesn't fit goes back as the page opens, and can't be undone" {
  tab = open_with_plan(small_office, onto_demo)
  expect changed(tab) == [] and tab.is_disabled("Undo")
  wait(1m)
  expect tab.is_visible("Your saved plan no longer fitted. {check_in_went_back}")
  tab.reload()
  expect saved_in(tab).plan == Plan {} and not tab.has_text(css("body"), "went back")
}

test "it goes back, and is told of, even if that can't be saved" {
  tab = open_with(small_office)
  other_tab_saves(tab, small_office, onto_demo, is_heard: false)
  tab.set_storage_full(true)
  tab.reload()
  expect changed(tab) == [] and tab.has_text(css(".toasts"), check_in_went_back)
}

test "each time that another tab saves a move that doesn't fit, it goes back and is told of" {
  tab = open_with(small_office)
  for name in ["Check-in", "Crit"] {
    other_tab_saves(tab, small_office, Plan.of(name, :moved(on([3], 1530, 1600))))
    expect saved_in(tab).plan == Plan {} and tab.has_text(css(".toasts"), "{name} went back")
  }
}

test "a step tells of a saved move that this tab hadn't heard of, and doesn't revive it" {
  tab = open_with(small_office)
  tab.click("Demo")
  other_tab_saves(tab, small_office, onto_demo, is_heard: false)
  tab.click("Remove")
  expect changed(tab) == ["Demo"]
  expect tab.is_visible("Your saved plan no longer fitted. {check_in_went_back} Demo removed.")
  tab.click("Undo")
  expect changed(tab) == [] and saved_in(tab).plan == Plan {}
}

test "however many moves go back, the message's buttons stay on a phone's screen" {
  var text = "person Ann | Web | Dev | Mon 09:00-10:00", plan = Plan {}
  for number in 0..30 {
    text.add("\nmeeting Sync {number} | Mon 09:00-09:15 | Ann")
    plan.changes["Sync {number}"] = :moved(on([1], 900, 915))
  }

  tab = open_with_plan(text, plan)
  tab.resize(360, 740)
  wait(1s)
  expect tab.has_text(css(".toast"), "Sync 29 went back")
  expect 0.0 < tab.bounding_box(css(".toast button")).y < 700.0
}
