import test_tabs { BrowserTab, css, wait }
import ../helpers {
  changed, figures, move_to, new_times, office_with, open_with, other_tab_saves, plan_lines,
  small_office, tied_moves, total,
}
import ../rules/plan { Plan }

with test_tabs

const no_move = "None of these meetings has a better time where nobody loses out."

fn search(tab: BrowserTab) {
  tab.click("Make the best move")
  wait(1s)
}

test "the best move is the one that restores most, and not that of the top meeting" {
  tab = open_with(small_office)
  search(tab)
  expect plan_lines(tab) == ["Tue 14:45–15:15 → Mon 11:30–12:00"]
}

test "only the ranked meetings are moved" {
  tab = open_with(small_office)
  tab.click("Wed")
  search(tab)
  expect changed(tab) == ["Supplier call"]
  search(tab)
  expect plan_lines(tab).size == 1 and tab.is_visible(no_move)
}

// Any Tuesday time would give Ann and Bo two hours each, and take Cy's only long stretch.
test "a gain at someone's expense isn't taken" {
  tab = open_with("""
    person Ann | Web | Dev | Mon 09:00-11:00; Tue 09:00-09:30
    person Bo | Web | Dev | Mon 09:00-11:00; Tue 09:00-09:30
    person Cy | Web | Dev | Mon 10:00-10:30; Tue 09:00-11:00
    meeting Sync | Mon 10:00-10:30 | Web
    """)
  expect tab.texts(css(".options .gain")) == ["+2h"] and tab.is_visible("Worse for 1 person")
  search(tab)
  expect plan_lines(tab) == [] and tab.is_visible(no_move)
}

test "a time that costs clear afternoons says whose, and is only taken by hand" {
  tab = open_with(office_with("Supplier call", "within Wed 13:00-17:00"))
  tab.click("Ops")
  tab.click("Supplier call")
  best = ".options li:first-child"
  expect tab.texts(css("{best} :is(.when, .gain)")) == ["Wed 13:00–13:30", "+1h 15m"]
  expect tab.texts(css("{best} .losers small"))
    == ["Cy would lose 2 clear afternoons in the four weeks."]
  search(tab)
  expect plan_lines(tab) == [] and tab.is_visible(no_move)
  tab.click("Move to Wed 13:00–13:30")
  expect total(tab) == ["+1h 15m"]
}

test "a search is dropped if the plan changes under it" {
  tab = open_with(small_office)
  tab.click("Make the best move")
  tab.click("Remove")
  wait(1s)
  expect plan_lines(tab) == ["Removed from Mon 09:00–11:00"]
  expect tab.is_visible("Something changed during the search, so nothing was moved.")
}

// Monday at 11:30 is still free without Planning, but is then the end of a long stretch.
test "a search is dropped if another tab has changed the plan unheard" {
  tab = open_with(small_office)
  other_tab_saves(tab, small_office, Plan.of("Planning", :removed), is_heard: false)
  search(tab)
  expect plan_lines(tab) == ["Removed from Mon 09:00–11:00"]
  expect tab.is_visible("Something changed during the search, so nothing was moved.")
}

test "nobody loses out, even if they're out of view" {
  tab = open_with("""
    person Ann | Web | Dev | Mon 09:00-11:00; Tue 09:00-09:30
    person Cy | Ops | Dev | Mon 10:00-10:30; Tue 09:00-11:00
    meeting Sync | Mon 10:00-10:30 | everyone
    """)
  tab.click("Web")
  search(tab)
  expect plan_lines(tab) == [] and tab.is_visible(no_move)
}

// Without Planning, Monday morning is a long stretch, and no longer the place for Check-in.
test "the best move takes the plan so far into account" {
  tab = open_with(small_office)
  tab.click("Remove")
  search(tab)
  expect plan_lines(tab) == ["Removed from Mon 09:00–11:00", "Tue 14:45–15:15 → Thu 16:00–16:30"]
}

test "the best move is for the chosen focus length, and is dropped if that changes" {
  tab = open_with("person Ann | Web | Dev | Mon 09:00-11:30\nmeeting Sync | Mon 09:45-10:15 | Ann")
  tab.click("Make the best move")
  tab.click("3h")
  wait(1s)
  expect tab.is_visible("Something changed during the search, so nothing was moved.")
  search(tab)
  expect plan_lines(tab) == [] and tab.is_visible(no_move)
  tab.click("2h")
  search(tab)
  expect plan_lines(tab) == ["Mon 09:45–10:15 → Mon 09:00–09:30"]
}

test "the best move may move a meeting again, where a whole plan passes it over" {
  tab = open_with(small_office)
  move_to(tab, "Check-in", "Tue 13:00–13:30")
  expect total(tab) == ["+7h"]
  tab.click("Tue")
  tab.click("Make a whole plan")
  wait(2s)
  expect tab.has_text(css(".toasts"), "Nothing was moved.")
  expect plan_lines(tab) == ["Tue 14:45–15:15 → Tue 13:00–13:30"] and total(tab) == ["+7h"]
  search(tab)
  expect plan_lines(tab) == ["Tue 14:45–15:15 → Mon 11:30–12:00"] and total(tab) == ["+8h"]
}

test "of two moves that restore the same, the one whose meeting is ranked higher is made" {
  tab = open_with(tied_moves)
  expect tab.texts(css(".ranking .name")) == ["Long", "Short"]
  tab.click("Short")
  expect tab.texts(css(".options .gain"))[0] == "+2h"
  search(tab)
  expect changed(tab) == ["Long"]
    and new_times(tab) == ["Wed 09:00–09:30"]
    and total(tab) == ["+2h"]
}

const just_two_hours = """
  person Di | Web | Dev | Mon 09:00-12:00 13:00-15:00
  meeting Sync | Mon 10:00-10:30 | Di | within Mon 13:00-13:30
  """

test "an afternoon of just two hours is clear, both in the summary and for the best move" {
  tab = open_with(just_two_hours)
  expect figures(tab)[3] == "1 of 1"
  expect tab.texts(css(".options :is(.when, .gain)")) == ["Mon 13:00–13:30", "+1h"]
  expect tab.texts(css(".options .losers small"))
    == ["Di would lose 4 clear afternoons in the four weeks."]
  search(tab)
  expect plan_lines(tab) == [] and tab.is_visible(no_move)
}

test "an afternoon that's a quarter of an hour shorter is clear for neither" {
  tab = open_with(just_two_hours.replace("15:00", "14:45"))
  expect figures(tab)[3] == "0 of 1"
  expect tab.texts(css(".options :is(.when, .gain)")) == ["Mon 13:00–13:30", "+3h"]
  expect tab.is_visible("Nobody loses out")
  search(tab)
  expect new_times(tab) == ["Mon 13:00–13:30"] and total(tab) == ["+3h"]
}
