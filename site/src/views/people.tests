import test_tabs { BrowserTab, css, role, wait }
import ../helpers { open_with, small_office }

with test_tabs

fn sums(tab: BrowserTab, row: Int) -> List<Text> {
  tab.texts(css(".people tbody tr:nth-child({row}) .sum"))
}

fn strip_at(row: Int, weekday: Int) -> Text {
  ".people tbody tr:nth-child({row}) > :nth-child({weekday + 2}) .day-strip"
}

// What each piece of working time in one person's day says that it is.
fn day_pieces(tab: BrowserTab, row: Int, weekday: Int) -> List<Text> {
  strip = "{strip_at(row, weekday)} .piece"
  List
    .filled_by(tab.count(css(strip)), i => i + 1)
    .filter_map(place => tab.attribute(css("{strip}:nth-child({place})"), "data-tip"))
}

// The same for the marks of protected time, which follow the pieces.
fn marks(tab: BrowserTab, row: Int, weekday: Int) -> List<Text> {
  mark = "{strip_at(row, weekday)} .protected-time"
  List
    .filled_by(tab.count(css(mark)), i => i + 1)
    .filter_map(place => tab.attribute(css("{mark}:nth-last-child({place})"), "data-tip"))
    .reversed()
}

test "each person's week adds up to their working time" {
  tab = open_with(small_office)
  expect sums(tab, 1) == ["3h", "5h 30m", "26h 30m", "35h", "3"]
  expect sums(tab, 2) == ["3h 30m", "7h 30m", "24h", "35h", "3"]
  expect sums(tab, 3) == ["2h 30m", "3h 30m", "22h", "28h", "4"]
  tab.click("Week 2")
  tab.click("Ops")
  expect sums(tab, 1) == ["2h", "1h", "25h", "28h", "4"] and sums(tab, 2) == []
}

test "a strip is that person's day in that week, as the plan leaves it" {
  tab = open_with(small_office)
  expect day_pieces(tab, 3, 2) == [
    "09:00–10:15: a scrap of 1h 15m",
    "10:15–10:45: Supplier call",
    "10:45–12:00: a scrap of 1h 15m",
    "13:00–17:00: 4h of focus time",
  ]

  expect day_pieces(tab, 3, 4) == []
  tab.click("Week 4")
  expect day_pieces(tab, 3, 2)[0] == "09:00–12:00: 3h of focus time"

  tab.click("Check-in")
  tab.click("Move to Mon 11:00–11:30")
  expect day_pieces(tab, 1, 0)[0] == "09:00–11:30: Planning and Check-in"
  expect sums(tab, 1) == ["3h", "1h 30m", "30h 30m", "35h", "4"]
}

test "a strip follows the focus length" {
  tab = open_with(small_office)
  expect day_pieces(tab, 1, 3)[1] == "13:00–15:30: 2h 30m of focus time"
  tab.click("3h")
  expect day_pieces(tab, 1, 3)[1] == "13:00–15:30: a scrap of 2h 30m"
}

test "the keyboard can find out what's in someone's day" {
  tab = open_with(small_office)
  tab.press_in("Clear afternoons", "tab")
  wait(1s)
  expect tab.texts(role(:tooltip))
    == ["09:00–11:00: Planning; 11:00–12:00: a scrap of 1h; 13:00–17:00: 4h of focus time"]
}

test "protected time is marked for its own people and weeks, and is still working time" {
  tab = open_with("""
    {small_office}
    protect Mon 15:00-18:00 9:00-9:30 weeks 1 2 | Web
    protect Mon 13:00-15:00 13:30-14:00 week 1 | Ann
    """)
  expect marks(tab, 1, 0) == ["09:00–09:30: protected", "13:00–18:00: protected"]
  expect marks(tab, 2, 0) == ["09:00–09:30: protected", "15:00–18:00: protected"]
  expect marks(tab, 3, 0) == [] and marks(tab, 1, 1) == []
  expect sums(tab, 1) == ["3h", "5h 30m", "26h 30m", "35h", "3"]
  expect tab.attribute(css(strip_at(2, 0)), "aria-label")
    == "09:00–11:00: Planning; 11:00–12:00: a scrap of 1h; 13:00–17:00: 4h of focus time; 09:00–09:30: protected; 15:00–18:00: protected"
  style = tab.attribute(css("{strip_at(2, 0)} > :last-child"), "style") else ""
  expect style.contains("left: 70%") and style.contains("width: 30%")
  tab.click("Week 3")
  expect marks(tab, 1, 0) == []
}
