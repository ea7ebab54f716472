import json
import test_tabs { BrowserTab, css, open_tab }
import ../helpers {
  changed, excuse, figures, gains_alone, move_to, open_with, open_with_json, open_with_plan,
  other_tab_saves, plan_lines, ranking, remove, saved_in, saved_json, small_office, total,
}
import ../rules/fixtures { excusing, on }

with test_tabs

test "a move restores what it promised, everywhere on the page, and is kept" {
  tab = open_with(small_office)
  tab.click("Check-in")
  tab.click("Move to Mon 11:30–12:00")
  expect total(tab) == ["+8h"]
  expect tab.is_visible("Tue 14:45–15:15 → Mon 11:30–12:00")
  expect figures(tab)[..3] == ["2h 55m", "2h 25m", "27h 20m"]
  expect tab.texts(css(".change")) == ["−2h 40m with your plan", "+2h 40m with your plan"]
  expect ranking(tab).last() == "Check-in: 0, 1h, 0h"
  tab.reload()
  expect total(tab) == ["+8h"]

  tab.click("Check-in")
  tab.click("Show all 115 times")
  tab.click("Move to Tue 14:45–15:15")
  expect changed(tab) == [] and tab.count(css(".change")) == 0
}

// Without Crit, Bo gains 2h 30m. Without Demo, Bo gains 2h 30m and Ann 1h 30m. Without both, Bo's
// afternoon is only four hours, and not five.
test "several removals are recalculated as a whole" {
  tab = open_with(small_office)
  tab.click("Demo")
  expect tab.texts(css(".removal .gain")) == ["+4h"]
  remove(tab, "Crit")
  expect tab.count(css(".plan .sum")) == 0
  tab.click("Demo")
  expect tab.texts(css(".removal .gain")) == ["+3h"]
  tab.click("Remove")
  expect total(tab) == ["+5h 30m"]
  expect gains_alone(tab) == ["+2h 30m alone", "+4h alone"]
  expect tab.has_text(css(".plan .sum"), "would seem to make +6h 30m.")
  tab.click("Put back Crit")
  expect total(tab) == ["+4h"]
}

test "a clash that the calendars themselves have stays, and is counted once" {
  tab = open_with(small_office.replace("Tue 14:45-15:15", "Thu 15:30-16:00"))
  remove(tab, "Demo")
  tab.click("Put back Demo")
  expect tab.is_visible("Demo put back.") and ranking(tab).size == 5
  expect figures(tab)[0] == "2h 35m"
}

test "a double click changes only one meeting" {
  tab = open_with(small_office)
  tab.double_click("Remove")
  expect changed(tab) == ["Planning"]
}

test "each change can be undone and redone, by the buttons, the toast or the keys" {
  tab = open_with(small_office)
  expect tab.is_disabled("Undo") and tab.is_disabled("Put all back")
  remove(tab, "Crit")
  remove(tab, "Demo")
  tab.click("Put all back")
  expect changed(tab) == []
  tab.click("Undo that")
  expect changed(tab) == ["Crit", "Demo"]
  tab.click("Undo")
  tab.press("ctrl+z")
  expect changed(tab) == [] and tab.is_disabled("Undo")
  tab.click("Redo")
  tab.press("ctrl+shift+z")
  expect changed(tab) == ["Crit", "Demo"] and not tab.is_visible("Undo that")
}

test "two tabs share a plan, and neither can undo the other's work" {
  first = open_with(small_office)
  second = open_tab("/")
  remove(first, "Crit")
  remove(second, "Demo")
  expect changed(first) == ["Crit", "Demo"] and changed(second) == ["Crit", "Demo"]
  expect first.is_disabled("Undo") and not first.is_visible("Undo that")
}

// Each of these spoils a move of Check-in to Monday at 11:30.
const spoilers: List<(Text, Plan)> = [
  (small_office, Plan.of("Demo", :moved(on([0], 1130, 1200)))),
  (small_office, Plan.of("Check-in", :removed)),
  (small_office.replace("14:45-15:15", "14:45-15:00"), Plan {}),
  (small_office.replace("Designer | Mon-Fri", "Designer | Tue-Fri"), Plan {}),
]

test "a move is refused if it has stopped making sense in another tab, even unheard" {
  (calendars, plan) = spoilers[each(0..4)]
  tab = open_with(small_office)
  tab.click("Check-in")
  other_tab_saves(tab, calendars, plan, is_heard: false)
  tab.click("Move to Mon 11:30–12:00")
  expect tab.is_visible("Something changed in another tab, so that wasn't done.")
  expect changed(tab) == plan.changes.keys() and tab.is_disabled("Undo")
  expect not tab.is_visible("Tue 14:45–15:15 → Mon 11:30–12:00")
}

test "a move that still fits is added to what another tab has saved unheard" {
  tab = open_with(small_office)
  tab.click("Check-in")
  other_tab_saves(tab, small_office, Plan.of("Demo", :removed), is_heard: false)
  tab.click("Move to Mon 11:30–12:00")
  expect changed(tab) == ["Demo", "Check-in"]
  expect tab.is_visible("Tue 14:45–15:15 → Mon 11:30–12:00")
}

test "Undo and Redo don't erase what another tab has saved unheard" {
  tab = open_with(small_office)
  remove(tab, "Crit")
  remove(tab, "Planning")
  tab.click("Undo")
  other_tab_saves(tab, small_office, Plan.of("Demo", :removed), is_heard: false)
  tab.click(each("Undo", "Redo"))
  expect changed(tab) == ["Demo"] and tab.is_disabled("Undo") and tab.is_disabled("Redo")
}

test "undoing a change keeps what another tab had saved unheard before it" {
  tab = open_with(small_office)
  remove(tab, "Planning")
  other_tab_saves(tab, small_office, Plan.of("Demo", :removed), is_heard: false)
  remove(tab, "Crit")
  expect changed(tab) == ["Demo", "Crit"]
  tab.click("Undo")
  expect changed(tab) == ["Demo"] and tab.is_disabled("Undo")
}

test "Undo and Redo don't erase what another tab has saved since a save of this one's failed" {
  (first, second) = (open_with(small_office), open_tab("/"))
  remove(first, "Crit")
  remove(first, "Planning")
  first.set_storage_full(true)
  first.click("Undo")
  first.set_storage_full(false)
  remove(second, "Demo")
  first.click(each("Undo", "Redo"))
  second.reload()
  expect changed(second) == ["Crit", "Planning", "Demo"]
}

test "with every meeting removed, all working time is focus time" {
  tab = open_with(small_office)
  for _ in 0..5 { tab.click("Remove") }
  expect figures(tab) == ["0h", "0h", "32h 40m", "3 of 3"] and ranking(tab) == []
}

test "a removal's gain counts the attendees who are out of view" {
  tab = open_with(small_office)
  tab.click("Developer")
  tab.click("Demo")
  expect tab.texts(css(".removal .gain")) == ["+4h"]
  tab.click("Remove")
  expect total(tab) == ["+4h"]
}

test "a meeting has one line, whose figure is for its move and its excused people together" {
  var plan = excusing("Planning", ["Cy", "Ann"])
  plan.saved_excuses["Check-in"] = ["Ann"]
  plan.changes["Check-in"] = :moved(on([1], 1300, 1330))
  tab = open_with_plan(small_office, plan)
  expect changed(tab) == ["Check-in", "Planning"] and total(tab) == ["+13h 30m"]
  expect gains_alone(tab) == ["+7h 30m alone", "+6h alone"]
  expect plan_lines(tab)
    == ["Tue 14:45–15:15 → Tue 13:00–13:30", "Excused: Ann", "Excused: Ann and Cy"]
  tab.click("Put back Check-in")
  expect changed(tab) == ["Planning"] and total(tab) == ["+6h"]
  tab.click("Put all back")
  expect saved_in(tab).plan == Plan {}
}

test "a saved plan that excuses all of a meeting's people, or a stranger, shows no change" {
  plan =
    each(excusing("Demo", ["Ann", "Bo"]), excusing("Demo", ["Cy"]), excusing("Unknown", ["Cy"]))
  tab = open_with_plan(small_office, plan)
  expect changed(tab) == [] and figures(tab) == ["2h 55m", "5h 5m", "24h 40m", "3 of 3"]
}

test "a plan is saved in just this form, and one that's written so by hand opens the same" {
  plan = `{"changes":{"Demo":"removed","Check-in":{"moved":{"weeks":[0,1,2,3],"weekdays":[1],"span":{"start":20,"end":22}}}},"excused":{"Planning":["Cy"]}}`
  saved = `{"text":` + json.encode(small_office) + `,"plan":` + plan + "}"
  is_by_hand = each(false, true)
  tab = if is_by_hand { open_with_json(saved) } else { open_with(small_office) }
  if not is_by_hand {
    excuse(tab, "Planning", "Cy")
    remove(tab, "Demo")
    move_to(tab, "Check-in", "Tue 13:00–13:30")
    tab.reload()
  }

  expect changed(tab) == ["Demo", "Check-in", "Planning"] and total(tab) == ["+14h"]
  expect gains_alone(tab) == ["+4h alone", "+7h alone", "+3h alone"]
  expect saved_json(tab) == saved
}
