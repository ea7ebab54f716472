import test_tabs { BrowserTab, css }
import ../helpers { open_with, shares, small_office }

with test_tabs

fn title(tab: BrowserTab) -> List<Text> { tab.texts(css("#meeting h2")) }

fn options(tab: BrowserTab) -> List<Text> {
  (times, gains) = (tab.texts(css(".options .when")), tab.texts(css(".options .gain")))
  List.filled_by(times.size, i => "{times[i]} {gains[i]}")
}

test "the panel follows the worst meeting until one is chosen" {
  tab = open_with(small_office)
  expect title(tab) == ["Planning"]
  tab.click("Afternoons")
  expect title(tab) == ["Check-in"]
  tab.click("Demo")
  tab.click("Whole week")
  expect title(tab) == ["Demo"] and tab.is_visible("Thu 15:30–16:00 · 2 people")
  tab.click("Fri")
  expect title(tab) == [] and tab.has_text(css("#meeting"), "There's no meeting to look at.")
}

test "the hardest hit day is drawn with the meeting and without it" {
  tab = open_with(small_office)
  tab.click("Demo")
  expect tab.is_visible("Hardest hit: Bo, on Thursday of week 1")
  expect tab.texts(css(".worst-day .use-focus")) == ["3h", "3h", "2h 30m"]
  expect tab.count(css(".worst-day .use-meeting")) == 3
  tab.click("Developer")
  expect tab.is_visible("Hardest hit: Ann, on Thursday of week 1")
}

// Moving Check-in frees four hours each for Ann and Bo. It then costs them nothing in a scrap that
// they share, and half an hour each at the end of a long stretch.
test "the best times come first, with what each restores" {
  tab = open_with(small_office)
  tab.click("Check-in")
  expect options(tab) == [
    "Mon 11:30–12:00 +8h",
    "Mon 11:00–11:30 +8h",
    "Thu 16:00–16:30 +8h",
    "Thu 16:30–17:00 +8h",
    "Thu 15:00–15:30 +7h 30m",
  ]

  expect tab.texts(css(".marker")) == ["Now", "A", "B", "C", "D", "E"]
  marker = tab.attribute(css(".marker", text: "C"), "style") else ""
  expect marker.contains("left: 60%")
    and marker.contains("top: 80%")
    and marker.contains("height: 5%")
}

test "a time has to suit attendees who are out of view, and says whom it hurts" {
  tab = open_with(small_office)
  tab.click("Web")
  tab.click("Planning")

  // There are 9 starts on Monday afternoon, and 4 more that morning. Tuesday and Thursday have only
  // their 5 in the morning, Wednesday only its 9 in the afternoon, and Cy doesn't work on Friday.
  tab.click("Show all 32 times")
  expect options(tab).size == 32 and not options(tab).any(option => option.starts_with("Fri"))
  expect options(tab).first() == "Mon 13:00–15:00 +3h"
  tab.click(css(".options li:first-child summary"))
  expect tab.texts(css(".options li:first-child .losers small"))
    == ["Ann, Bo and Cy would each lose 4 clear afternoons in the four weeks."]
  expect tab.has_text(
    css(".options li:has([aria-label='Move to Mon 10:00–12:00'])"),
    "Nobody loses out",
  )
  expect options(tab).last() == "Wed 14:45–16:45 −3h"
  expect tab.has_text(css(".options li:last-child"), "Worse for 3 people")
  tab.click(css(".options li:last-child summary"))
  expect tab.texts(css(".options li:last-child .losers small")) == [
    "Ann, Bo and Cy would each lose 1h of focus time a week and 4 clear afternoons in the four weeks.",
  ]
}

test "a meeting with nowhere to go says so" {
  tab = open_with("person Ann | Web | Dev | Mon 09:00-10:00\nmeeting Sync | Mon 09:00-10:00 | Ann")
  expect options(tab) == [] and tab.has_text(css("#meeting"), "No other time fits")
}

test "a meeting with several days only says that no other time fits on those" {
  tab = open_with(
    "person Ann | Web | Dev | Mon-Fri 09:00-10:00\nmeeting Sync | Tue Thu 09:00-10:00 | Ann"
  )
  expect options(tab) == []
  expect tab.has_text(css("#meeting .empty"), "No other time fits on Tuesday and Thursday,")
}

test "whatever a meeting's days, the list names them just when it hasn't tried the others" {
  (picks, has_room) = (each(1..32), each(false, true))
  names = ["Monday", "Tuesday", "Wednesday", "Thursday", "Friday"]
  days = [0, 1, 2, 3, 4].filter(at => (picks >> at) & 1 == 1).map(at => names[at])
  written = days.map(day => day.first_bytes(3)).join(" ")
  tab = open_with("""
    person Ann | Web | Dev | {written} 09:00-{if has_room { "10:15" } else { "10:00" }}
    meeting Sync | {written} 09:00-10:00 | Ann
    """)
  expect options(tab).is_empty() == not has_room
  expect tab.has_text(css("#meeting .heading"), "It keeps its days") == (days.size > 1)
  for name in names {
    is_kept = days.size > 1 and days.has(name)
    expect tab.has_text(css("#meeting .heading"), name) == is_kept
    if not has_room { expect tab.has_text(css("#meeting .empty"), name) == is_kept }
  }
}

test "the hardest hit day is one that's brushed, and its pieces are to scale" {
  tab = open_with(
    "person Ann | Web | Dev | Mon-Tue 09:00-17:00\nmeeting Sync | Mon-Tue 10:00-10:30 | Ann"
  )
  tab.click("Tue")
  expect tab.is_visible("Hardest hit: Ann, on Tuesday of week 1")
  expect shares(tab, ".worst-day > :nth-child(3)") == [4, 4, 2, 26, 4]
  expect shares(tab, ".worst-day > :nth-child(5)") == [4, 32, 4]
}

test "what a time restores depends on the focus length" {
  tab = open_with(small_office)
  tab.click("Crit")
  expect tab.texts(css(".options .gain"))[0] == "+2h 30m"
  tab.click("3h")
  expect tab.texts(css(".options .gain"))[0] == "±0h"
}

// Demo hits Bo hardest only while Crit is on, and 2h 30m is enough for focus.
test "the hardest hit day follows the plan and the focus length" {
  tab = open_with(small_office)
  tab.click("Demo")
  tab.click("3h")
  expect tab.is_visible("Hardest hit: Ann, on Thursday of week 1")
  tab.click("2h")
  expect tab.is_visible("Hardest hit: Bo, on Thursday of week 1")
  tab.click("Crit")
  tab.click("Remove")
  tab.click("Demo")
  expect tab.is_visible("Hardest hit: Ann, on Thursday of week 1")
}

test "the hardest hit person is judged within the brushed hours" {
  tab = open_with("""
    person Ann | Web | Dev | Mon 09:00-12:00
    person Bo | Web | Dev | Mon 13:00-15:00
    meeting Lunch talk | Mon 11:30-13:30 | Web
    """)
  expect tab.is_visible("Hardest hit: Bo, on Monday of week 1")
  tab.click("Mornings")
  expect tab.is_visible("Hardest hit: Ann, on Monday of week 1")
}
