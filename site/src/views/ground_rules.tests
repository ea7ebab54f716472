import test_tabs { BrowserTab, css }
import ../helpers {
  changed, figures, move_to, office_with, open_with, ranking, small_office, total,
}

with test_tabs

fn rules(tab: BrowserTab) -> List<Text> { tab.texts(css(".ground-rules li")) }

fn all_times(tab: BrowserTab) -> List<Text> {
  if tab.is_visible(css("#meeting .more")) { tab.click(css("#meeting .more")) }
  tab.texts(css(".options .when")).sorted()
}

const two_hours = office_with("Check-in", "within Tue 13:00-14:00; Fri 16:00-17:00")
const fridays: List<Text> = ["Fri 16:00–16:30", "Fri 16:15–16:45", "Fri 16:30–17:00"]

test "a fixed meeting is ranked as before and marked, and offers neither a move nor a removal" {
  tab = open_with(small_office)
  before = (ranking(tab), figures(tab))
  fixed = open_with(office_with("Check-in", "fixed"))
  expect (ranking(fixed), figures(fixed)) == before
  expect fixed.texts(css(".ranking .title:has(.badge) .name")) == ["Check-in"]
  expect fixed.texts(css(".ranking .badge")) == ["Fixed"]
  fixed.click("Check-in")
  expect rules(fixed) == ["Fixed: it can't be moved or removed."]
  expect fixed.texts(css("#meeting button")) == ["Excuse", "Excuse"]
  expect fixed.texts(css(".marker")) == ["Now"]
  fixed.click("Demo")
  expect rules(fixed) == [] and fixed.is_visible("Remove")
}

test "a meeting with a window is only offered the times inside it" {
  tab = open_with(two_hours)
  tab.click("Check-in")
  expect rules(tab) == ["Window: it can only move within Tue 13:00–14:00; Fri 16:00–17:00."]
  expect all_times(tab) == fridays + ["Tue 13:00–13:30", "Tue 13:15–13:45", "Tue 13:30–14:00"]
}

test "protected time isn't offered, and a meeting can be put back outside its window" {
  tab = open_with("{two_hours}\nprotect Tue 13:00-13:30 week 2 | Designer")
  tab.click("Check-in")
  expect rules(tab)[1..] == ["Protected: Tue 13:00–13:30, week 2, for Bo."]
  expect all_times(tab) == fridays + ["Tue 13:30–14:00"]
  tab.click("Move to Fri 16:30–17:00")
  expect total(tab) == ["+7h"]
  tab.click("Put back Check-in")
  expect changed(tab) == [] and tab.is_visible("Tue 14:45–15:15 · 2 people")
}

test "a meeting can be put back in protected time, and only its attendees' is given" {
  tab = open_with(
    "{small_office}\nprotect Tue 13:00-17:00 | Web, Ann\nprotect Mon 11:00-12:00 | Cy"
  )
  move_to(tab, "Check-in", "Mon 11:30–12:00")
  expect rules(tab) == ["Protected: Tue 13:00–17:00, for all who attend."]
  tab.click("Put back Check-in")
  expect changed(tab) == [] and tab.is_visible("Tue 14:45–15:15 · 2 people")
  tab.click("Planning")
  expect rules(tab)
    == ["Protected: Tue 13:00–17:00, for Ann and Bo.", "Protected: Mon 11:00–12:00, for Cy."]
}

test "an empty list blames the ground rules just when they're why it's empty" {
  may_open = "Moving or removing another meeting may open one up."
  no_room = "person Ann | Web | Dev | Mon 09:00-10:00\nmeeting Check-in | Mon 09:00-10:00 | Ann"
  (text, said) = each(
    (office_with("Check-in", "within Tue 13:00-13:15"), "Its ground rules leave no other time."),
    ("{small_office}\nprotect Mon-Fri 08:00-18:00 | Bo", "Its ground rules leave no other time."),
    (
      office_with("Check-in", "within Mon 09:00-11:00"),
      "Its ground rules leave none of the other times when everyone is free. {may_open}",
    ),
    (
      "{no_room} | within Mon 09:00-12:00",
      "No other time fits every attendee's hours and meetings on every occurrence. {may_open}",
    ),
    (
      "{no_room.replace("Mon", "Mon-Tue")} | within Mon 09:00-12:00",
      "Its ground rules leave no other time on Monday and Tuesday.",
    ),
  )

  tab = open_with(text)
  tab.click("Check-in")
  expect all_times(tab) == [] and tab.texts(css("#meeting .empty")) == [said]
}
