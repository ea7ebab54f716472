import test_tabs { BrowserTab, css, role, wait }
import ../helpers { open_with, small_office }

with test_tabs

fn sums(tab: BrowserTab, row: Int) -> List<Text> {
  tab.texts(css(".people tbody tr:nth-child({row}) .sum"))
}

// What each piece of working time in one person's day says that it is.
fn day_pieces(tab: BrowserTab, row: Int, weekday: Int) -> List<Text> {
  strip = ".people tbody tr:nth-child({row}) > :nth-child({weekday + 2}) .piece"
  List
    .filled_by(tab.count(css(strip)), i => i + 1)
    .filter_map(place => tab.attribute(css("{strip}:nth-child({place})"), "data-tip"))
}

test "each person's week adds up to their working time" {
  tab = open_with(small_office)
  expect sums(tab, 1) == ["3h", "5h 30m", "26h 30m", "35h", "3"]
  expect sums(tab, 2) == ["3h 30m", "7h 30m", "24h", "35h", "3"]
  expect sums(tab, 3) == ["2h 30m", "3h 30m", "22h", "28h", "4"]
  tab.click("Week 2")
  tab.click("Ops")
  expect sums(tab, 1) == ["2h", "1h", "25h", "28h", "4"] and sums(tab, 2) == []
}

test "a strip is that person's day in that week, as the plan leaves it" {
  tab = open_with(small_office)
  expect day_pieces(tab, 3, 2) == [
    "09:00–10:15: a scrap of 1h 15m",
    "10:15–10:45: Supplier call",
    "10:45–12:00: a scrap of 1h 15m",
    "13:00–17:00: 4h of focus time",
  ]

  expect day_pieces(tab, 3, 4) == []
  tab.click("Week 4")
  expect day_pieces(tab, 3, 2)[0] == "09:00–12:00: 3h of focus time"

  tab.click("Check-in")
  tab.click("Move to Mon 11:00–11:30")
  expect day_pieces(tab, 1, 0)[0] == "09:00–11:30: Planning and Check-in"
  expect sums(tab, 1) == ["3h", "1h 30m", "30h 30m", "35h", "4"]
}

test "a strip follows the focus length" {
  tab = open_with(small_office)
  expect day_pieces(tab, 1, 3)[1] == "13:00–15:30: 2h 30m of focus time"
  tab.click("3h")
  expect day_pieces(tab, 1, 3)[1] == "13:00–15:30: a scrap of 2h 30m"
}

test "the keyboard can find out what's in someone's day" {
  tab = open_with(small_office)
  tab.press_in("Clear afternoons", "tab")
  wait(1s)
  expect tab.texts(role(:tooltip))
    == ["09:00–11:00: Planning; 11:00–12:00: a scrap of 1h; 13:00–17:00: 4h of focus time"]
}
