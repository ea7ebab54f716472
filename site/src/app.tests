import test_tabs { css, open_tab, wait }
import ./helpers { figures, open_with, shares, small_office }

with test_tabs

test "the page opens on ten hours of meetings each, and no clear afternoon" {
  shown = figures(open_tab("/"))
  expect shown[0] == "10h" and shown[3] == "0 of 18"
}

// In a week, Ann has 180 minutes of meetings and 60 + 210 + 60 of scraps. Bo has 210 and
// 60 + 210 + 180, and Cy averages 135 and 60 + 75.
test "the summary is the average week of the chosen team and role" {
  tab = open_with(small_office)
  expect figures(tab) == ["2h 55m", "5h 5m", "24h 40m", "3 of 3"]
  expect tab.texts(css(".summary .caption")) == ["The average week of 3 people: 32h 40m of work"]
  tab.click("Web")
  expect figures(tab) == ["3h 15m", "6h 30m", "25h 15m", "2 of 2"]
  tab.click("Developer")
  expect figures(tab) == ["3h", "5h 30m", "26h 30m", "1 of 1"]
  tab.click("Ops")
  expect figures(tab) == ["2h 15m", "2h 15m", "23h 30m", "1 of 1"]
  expect tab.is_disabled("Designer")
  tab.click("Ops")
  tab.click("All roles")
  expect figures(tab) == ["2h 55m", "5h 5m", "24h 40m", "3 of 3"]
}

test "the focus length decides what's a scrap" {
  tab = open_with(small_office)
  tab.click("Designer")
  tab.click("1h 30m")
  expect figures(tab)[..3] == ["3h 30m", "4h", "27h 30m"]
}

test "saved calendars that can't be read give way to the sample" {
  expect figures(open_with("nonsense"))[3] == "0 of 18"
}

test "the page fits a phone, and choosing a meeting brings its times into view" {
  tab = open_with(small_office)
  tab.resize(360, 740)
  tab.click("Check-in")
  wait(1s)
  expect tab.bounding_box(css("#meeting h2")).y < 740.0
  tab.click("Remove")
  expect not tab.overflows_horizontally(css("html"))
}

test "nothing that someone does at random breaks the page" {
  set_time_limit(120s)
  tab = open_with(small_office)
  tab.run_random_steps(60)
}

test "the bars are drawn in proportion to their own people's time" {
  tab = open_with(small_office)
  expect shares(tab, ".summary .split-bar") == [175, 305, 1480]
  expect shares(tab, "[aria-label=Team] > :nth-child(3) .split-bar") == [4 * 135, 4 * 135, 4 * 1410]
}

test "a change that clears someone's afternoon counts them" {
  tab = open_with("person Ann | Web | Dev | Mon 09:00-17:00\nmeeting Sync | Mon 16:00-16:30 | Ann")
  expect figures(tab)[3] == "0 of 1"
  tab.click("Remove")
  expect figures(tab)[3] == "1 of 1"
}
