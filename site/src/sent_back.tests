// Moves that stop fitting, as the page shows them.
import test_tabs { BrowserTab, css }
import ./helpers { changed, open_with, open_with_plan, remove, small_office, total, use_calendars }
import ./rules/fixtures { on }
import ./rules/plan { Plan }

with test_tabs

fn move_to(tab: BrowserTab, name: Str, time: Str) {
  tab.click(name)
  tab.click(css("#meeting .more"))
  tab.click("Move to {time}")
}

const onto_demo = Plan.of("Check-in", :moved(on([3], 1530, 1600)))

const check_in_went_back =
  "Check-in went back to Tue 14:45–15:15, because Ann has Demo during Thu 15:30–16:00."

test "putting a meeting back sends back the move that took its time, as one step" {
  tab = open_with(small_office)
  remove(tab, "Demo")
  move_to(tab, "Check-in", "Thu 15:30–16:00")
  tab.click("Put back Demo")
  expect changed(tab) == [] and tab.is_visible("Tue 14:45–15:15 · 2 people")
  expect tab.is_visible("Demo put back. {check_in_went_back}")
  tab.click("Undo")
  expect changed(tab) == ["Demo", "Check-in"] and total(tab) == ["+8h"]
  tab.click("Redo")
  expect changed(tab) == []
}

test "a move that goes back takes with it the move that had taken its own time" {
  tab = open_with(small_office)
  remove(tab, "Demo")
  move_to(tab, "Check-in", "Thu 15:30–16:00")
  move_to(tab, "Crit", "Tue 14:45–15:15")
  move_to(tab, "Supplier call", "Wed 11:30–12:00")
  expect total(tab) == ["+7h 45m"]
  tab.click("Put back Demo")
  expect changed(tab) == ["Supplier call"] and total(tab) == ["+1h 15m"]
  expect tab.is_visible(
    "Demo put back. {check_in_went_back} Crit went back to Thu 14:00–14:30, because Bo has Check-in during Tue 14:45–15:15."
  )
}

test "an edit that leaves a move outside someone's hours sends it back, and keeps a removal" {
  set_time_limit(120s)
  tab = open_with(small_office)
  move_to(tab, "Check-in", "Mon 11:30–12:00")
  remove(tab, "Crit")
  expect total(tab) == ["+10h 30m"]
  use_calendars(tab, small_office.replace("Designer | Mon-Fri", "Designer | Tue-Fri"))
  expect changed(tab) == ["Crit"] and total(tab) == ["+2h 30m"]
  expect tab.is_visible(
    "The calendars have changed. Check-in went back to Tue 14:45–15:15, because Mon 11:30–12:00 doesn't fit Bo's hours."
  )
  tab.click("Undo")
  expect changed(tab) == ["Check-in", "Crit"] and total(tab) == ["+10h 30m"]
}

test "two moves that an edit makes clash both go back" {
  set_time_limit(120s)
  tab = open_with(small_office)
  move_to(tab, "Crit", "Mon 11:30–12:00")
  move_to(tab, "Supplier call", "Mon 11:30–12:00")
  expect total(tab) == ["+4h"]
  use_calendars(tab, small_office.replace("14:30 | Bo", "14:30 | Bo, Cy"))
  expect changed(tab) == []
  expect tab.is_visible(
    "The calendars have changed. Supplier call went back to Wed 10:15–10:45, because Cy has Crit during Mon 11:30–12:00. Crit went back to Thu 14:00–14:30, because Cy has Supplier call during Mon 11:30–12:00."
  )
}

test "a saved move that doesn't fit goes back as the page opens, and can't be undone" {
  tab = open_with_plan(small_office, onto_demo)
  expect changed(tab) == [] and tab.is_disabled("Undo")
  expect tab.is_visible("Your saved plan no longer fitted. {check_in_went_back}")
}
