import test_tabs { BrowserTab, css, open_tab, wait }
import ../helpers {
  changed, figures, move_to, new_times, office_with, open_with, other_tab_saves, remove,
  small_office, total,
}
import ../rules/plan { Plan }

with test_tabs

const limit_field = "Most meetings to move"

const outdated =
  "The plan, the calendars or the focus length changed meanwhile, so nothing was moved."

const none_found = "Nothing was moved. Of these meetings, none that's still unchanged has a better time where nobody loses out."

fn make_plan(tab: BrowserTab) {
  tab.click("Make a whole plan")
  wait(2s)
}

// Starts a whole plan, and waits until it has found this many moves.
fn find_moves(tab: BrowserTab, count: Int) {
  tab.click("Make a whole plan")
  for _ in 0..100 {
    if tab.has_text(css(".progress"), "Found {count} of") { return }
    wait(2ms)
  }

  panic("it never said that it had found {count}")
}

test "a whole plan is one step, and says what it did and why it ended" {
  tab = open_with(small_office)
  expect tab.value(limit_field) == "8"
  make_plan(tab)
  expect changed(tab) == ["Check-in", "Demo", "Supplier call", "Crit"]
    and total(tab) == ["+14h 30m"]
  expect new_times(tab)
    == ["Mon 11:30–12:00", "Mon 11:00–11:30", "Mon 11:00–11:30, weeks 1 and 3", "Thu 13:00–13:30"]
  wait(1m)
  expect tab.is_visible(
    "Moved 4 meetings, for +14h 30m of focus time a week. No more could be found."
  )
  make_plan(tab)
  expect tab.is_visible(none_found) and not tab.is_visible("Stop")
  tab.click("Undo")
  expect changed(tab) == [] and tab.is_disabled("Undo")
  tab.click("Redo")
  tab.reload()
  expect total(tab) == ["+14h 30m"]
}

test "it ends at its limit" {
  tab = open_with(small_office)
  tab.type(limit_field, "2")
  make_plan(tab)
  expect changed(tab) == ["Check-in", "Demo"] and total(tab) == ["+12h"]
  expect tab.is_visible("Moved 2 meetings, for +12h of focus time a week. It reached the limit.")
}

test "the limit is from 1 to 120" {
  (typed, count) = each(("1", 1), ("120", 4), ("0", 0), ("121", 0), ("", 0), ("2.5", 0), ("x", 0))
  tab = open_with(small_office)
  tab.type(limit_field, typed)
  make_plan(tab)
  expect changed(tab).size == count
}

test "it keeps to the team, role and brush that were chosen when it began" {
  (label, names, gain) = each(
    ("Ops", "Supplier call", "+1h 30m"),
    ("Developer", "Check-in, Demo, Supplier call", "+13h 30m"),
    ("Tue", "Check-in", "+8h"),
  )

  tab = open_with(small_office)
  tab.click(label)
  tab.click("Make a whole plan")
  tab.click(label)
  wait(2s)
  expect changed(tab).join(", ") == names and total(tab) == [gain]
}

test "it leaves an earlier move alone, and its message and its Undo are for its own moves" {
  tab = open_with(small_office)
  move_to(tab, "Check-in", "Tue 13:00–13:30")
  make_plan(tab)
  expect new_times(tab)
    == ["Tue 13:00–13:30", "Mon 11:30–12:00", "Mon 11:00–11:30, weeks 1 and 3", "Mon 11:00–11:30"]
  expect total(tab) == ["+14h"]
  expect tab.is_visible("Moved 3 meetings, for +7h of focus time a week. No more could be found.")
  tab.click("Undo that")
  expect changed(tab) == ["Check-in"]
}

test "it doesn't take a clear afternoon for more focus time" {
  tab = open_with(office_with("Supplier call", "within Wed 13:00-17:00"))
  tab.click("Ops")
  make_plan(tab)
  expect changed(tab) == [] and tab.is_visible(none_found) and tab.is_disabled("Undo")
}

test "it shows its progress, and Stop keeps the moves found so far" {
  tab = open_with(small_office)
  find_moves(tab, 2)
  expect tab.is_visible("Found 2 of up to 8, for +12h") and changed(tab) == []
  tab.click("Make a whole plan")
  tab.click("Stop")
  wait(2s)
  expect changed(tab) == ["Check-in", "Demo"] and not tab.is_visible("Stop")
  expect tab.is_visible("Moved 2 meetings, for +12h of focus time a week. You stopped it.")
  tab.click("Undo")
  expect changed(tab) == [] and tab.is_disabled("Undo")
}

test "the keyboard can start a whole plan, stop it and undo it" {
  tab = open_with(small_office)
  tab.press_in(limit_field, "enter")
  wait(15ms)
  tab.press_in("Stop", "enter")
  expect changed(tab) == ["Check-in"] and tab.is_focused(css(".whole-plan"))
  tab.press("ctrl+z")
  expect changed(tab) == []
}

test "if it's stopped before it has found a move, there's no step" {
  tab = open_with(small_office)
  find_moves(tab, 0)
  tab.click("Stop")
  wait(2s)
  expect changed(tab) == [] and tab.is_disabled("Undo")
  expect tab.is_visible("Nothing was moved. You stopped it.")
}

test "nothing is moved if the plan or the focus length changes, even if it's changed back" {
  (change, change_back) = each(("Remove", "Undo"), ("3h", "2h"))
  tab = open_with(small_office)
  find_moves(tab, 1)
  tab.click(change)
  tab.click(change_back)
  wait(1m)
  expect changed(tab) == [] and tab.is_visible(outdated)
  tab.click("Start again")
  wait(2s)
  expect total(tab) == ["+14h 30m"] and not tab.is_visible(outdated)
}

test "nothing is moved if another tab changes the plan meanwhile" {
  (first, second) = (open_with(small_office), open_tab("/"))
  find_moves(first, 1)
  remove(second, "Crit")
  wait(1m)
  expect changed(first) == ["Crit"] and changed(second) == ["Crit"] and first.is_visible(outdated)
}

test "nothing is moved after a change that this tab hasn't heard of, even by Stop" {
  (text, plan) = each(
    ("{small_office}", Plan.of("Crit", :removed)),
    (office_with("Check-in", "fixed"), Plan {}),
    ("{small_office}\n# Only a comment is new.", Plan {}),
  )

  tab = open_with(small_office)
  find_moves(tab, 1)
  other_tab_saves(tab, text, plan, is_heard: false)
  if each(false, true) { tab.click("Stop") }
  wait(2s)
  expect changed(tab) == plan.changes.keys() and tab.is_visible(outdated)
}

test "of two tabs that make a whole plan at once, only the first to finish moves anything" {
  (first, second) = (open_with(small_office), open_tab("/"))
  second.type(limit_field, "2")
  first.click("Make a whole plan")
  make_plan(second)
  expect changed(first) == ["Check-in", "Demo"] and changed(second) == ["Check-in", "Demo"]
  expect first.is_visible(outdated) and not second.is_visible(outdated)
}

test "eight moves give everyone in the sample a clear afternoon" {
  tab = open_tab("/")
  make_plan(tab)
  expect changed(tab) == [
    "Directorate update", "Security briefing", "Show and tell", "Grants refinement",
    "Grants stand-up", "Passports risk review", "Operations check-in", "Architecture forum",
  ]

  expect new_times(tab) == [
    "Wed 12:00–12:30", "Tue 13:30–14:00, weeks 1 and 3", "Mon 13:45–14:45, weeks 2 and 4",
    "Wed 11:00–12:00", "Mon–Thu 10:00–10:15", "Thu 10:15–10:45", "Mon 12:00–12:30",
    "Tue 14:00–15:00",
  ]

  expect total(tab) == ["+184h 45m"] and figures(tab)[2..] == ["16h 50m", "18 of 18"]
}

test "with no limit to speak of, it makes 23 moves in the sample" {
  tab = open_tab("/")
  tab.type(limit_field, "120")
  make_plan(tab)
  expect changed(tab).size == 23 and total(tab) == ["+250h 45m"] and figures(tab)[3] == "18 of 18"
}
