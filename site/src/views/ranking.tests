import test_tabs { css }
import ../helpers { open_with, ranking, small_office }

with test_tabs

// Demo leaves Ann a long stretch before it, so it only breaks one of Bo's.
test "meetings are ranked by the stretches that they break, and then by their cost" {
  tab = open_with(small_office)
  expect ranking(tab) == [
    "Planning: 3, 6h, 3h",
    "Check-in: 2, 1h, 7h",
    "Demo: 1, 1h, 3h",
    "Crit: 1, 30m, 2h",
    "Supplier call: ½, 15m, 1h 15m",
  ]

  expect tab.texts(css(".title small"))[4] == "Wed 10:15–10:45, weeks 1 and 3"
  bar = css("tbody tr:has([aria-current=true]) .cost .use-scrap")
  expect (tab.attribute(bar, "style") else "").contains("33.3%")
  tab.click("Check-in")
  expect (tab.attribute(bar, "style") else "").contains("77.8%")
}

test "a team or a role reranks the meetings" {
  tab = open_with(small_office)
  tab.click("Ops")
  expect ranking(tab) == ["Planning: 1, 2h, 1h", "Supplier call: ½, 15m, 1h 15m"]
  tab.click("All teams")
  tab.click("Designer")
  expect ranking(tab)
    == ["Check-in: 1, 30m, 3h 30m", "Planning: 1, 2h, 1h", "Crit: 1, 30m, 2h", "Demo: 1, 30m, 2h"]
}

test "the brush reranks the meetings, and may leave none" {
  tab = open_with(small_office)
  tab.click("Thu")
  expect ranking(tab) == ["Demo: 1, 1h, 3h", "Crit: 1, 30m, 2h"]
  expect tab.is_visible("Weekly totals for 3 people, within Thu 08:00–18:00.")
  tab.click("Fri")
  expect ranking(tab) == []
    and tab.is_visible("No meeting costs these people anything in these hours.")
}

test "sorting by another column keeps each meeting's rank" {
  tab = open_with(small_office)
  tab.click("Scraps made")
  expect tab.texts(css(".ranking .rank")) == ["5", "4", "1", "3", "2"]
}

// Neither side of Demo is three hours long, and nor is what Bo would have without it or Crit.
test "the focus length reranks the meetings" {
  tab = open_with(small_office)
  tab.click("3h")
  expect ranking(tab)[2..]
    == ["Demo: 1, 1h, 3h 30m", "Supplier call: ½, 15m, 1h 15m", "Crit: 0, 30m, 0h"]
}
