import test_tabs { BrowserTab, css }
import ../helpers { open_with, small_office }

with test_tabs

const map = ".heat-map"

fn brushed(tab: BrowserTab) -> Text { tab.texts(css(".brushed strong"))[0] }

// The middle of a quarter hour, in pixels from the map's corner.
fn place(tab: BrowserTab, weekday: Int, slot: Int) -> (F64, F64) {
  box = tab.bounding_box(css(map))
  ((F64(weekday) + 0.5) * box.width / 5.0, (F64(slot) + 0.5) * box.height / 40.0)
}

fn point(tab: BrowserTab, weekday: Int, slot: Int) {
  (x, y) = place(tab, weekday, slot)
  tab.point_at(css(map), x, y)
}

fn cell(weekday: Int, slot: Int) -> Text {
  css(".column:nth-child({weekday + 1}) .cell:nth-child({slot + 1})")
}

test "a cell shows the share of people and weeks that have each use" {
  tab = open_with(small_office)
  expect tab.attribute(cell(1, 27), "data-tip") == "Tue 14:45: 67% meetings, 0% scraps, 33% focus"
  expect tab.attribute(cell(2, 4), "data-tip") == "Wed 09:00: 0% meetings, 17% scraps, 83% focus"
  expect tab.attribute(cell(4, 4), "data-tip") == "Fri 09:00: 0% meetings, 0% scraps, 67% focus"
  expect tab.attribute(cell(0, 16), "data-tip") == "Mon 12:00: nobody is working"
  expect (tab.attribute(cell(2, 4), "style") else "").contains("17%")
  tab.click("Focus time")
  expect (tab.attribute(cell(2, 4), "style") else "").contains("83%")
  tab.click("Ops")
  expect tab.attribute(cell(2, 4), "data-tip") == "Wed 09:00: 0% meetings, 50% scraps, 50% focus"
}

test "the buttons brush a day, the mornings or the afternoons" {
  tab = open_with(small_office)
  tab.click("Tue")
  expect tab.texts(css(".brushed"))
    == ["Tue 08:00–18:00: 20m of meetings, 2h 20m of scraps and 4h 20m of focus time each."]
  tab.click("Mornings")
  expect brushed(tab) == "Mon–Fri 08:00–13:00:"
  tab.click("Afternoons")
  expect brushed(tab) == "Mon–Fri 13:00–18:00:"
  tab.click("Afternoons")
  expect brushed(tab) == "Mon–Fri 08:00–18:00:" and tab.count(css(".brush")) == 0
}

test "a drag brushes in any direction, and stops at the map's edge" {
  tab = open_with(small_office)
  tab.resize(1400, 1000)
  point(tab, 3, 27)
  tab.pointer_down()
  point(tab, 1, 20)
  expect brushed(tab) == "Tue–Thu 13:00–15:00:"
  (brush, corner) = (tab.bounding_box(css(".brush")), tab.bounding_box(cell(1, 20)))
  expect (brush.x - corner.x).abs() < 2.0 and (brush.y - corner.y).abs() < 1.0
  expect (brush.height - 8.0 * corner.height).abs() < 1.0
  point(tab, 6, 44)
  tab.pointer_up()
  point(tab, 0, 0)
  expect brushed(tab) == "Thu–Fri 14:45–18:00:"
}

test "a click brushes an hour, and a second clears it" {
  tab = open_with(small_office)
  tab.resize(1400, 1000)
  for expected in ["Wed 12:00–13:00:", "Mon–Fri 08:00–18:00:"] {
    point(tab, 2, 18)
    tab.pointer_down()
    tab.pointer_up()
    expect brushed(tab) == expected
  }
}

test "Escape abandons a drag, and brings back the brush from before it" {
  tab = open_with(small_office)
  tab.resize(1400, 1000)
  tab.click("Mon")
  point(tab, 2, 10)
  tab.pointer_down()
  point(tab, 3, 15)
  tab.press("escape")
  point(tab, 4, 20)
  tab.pointer_up()
  expect brushed(tab) == "Mon 08:00–18:00:"
}

test "a touch that's interrupted leaves no brush, and the next one works" {
  tab = open_with(small_office)
  tab.resize(1400, 1000)
  (from, to) = (place(tab, 0, 4), place(tab, 1, 7))
  for is_interrupted in [true, false] {
    tab.finger_down(css(map), from.0, from.1)
    tab.finger_move(css(map), to.0, to.1)
    if is_interrupted { tab.cancel_touch() } else { tab.finger_up() }
    expect brushed(tab)
      == if is_interrupted { "Mon–Fri 08:00–18:00:" } else { "Mon–Tue 09:00–10:00:" }
  }
}

test "the keys move and resize the brush" {
  tab = open_with(small_office)
  tab.focus(css(map))
  for key in ["down", "down", "shift+right", "shift+down", "left"] { tab.press(key) }
  expect brushed(tab) == "Mon–Tue 13:15–14:30:"
  tab.press("right")
  expect brushed(tab) == "Tue–Wed 13:15–14:30:"
  tab.press("escape")
  expect brushed(tab) == "Mon–Fri 08:00–18:00:"
}

test "the map follows the plan and the focus length" {
  tab = open_with(small_office)
  tab.click("Check-in")
  tab.click("Remove")
  expect tab.attribute(cell(1, 27), "data-tip") == "Tue 14:45: 0% meetings, 0% scraps, 100% focus"
  expect tab.attribute(cell(3, 20), "data-tip") == "Thu 13:00: 0% meetings, 33% scraps, 67% focus"
  tab.click("3h")
  expect tab.attribute(cell(3, 20), "data-tip") == "Thu 13:00: 0% meetings, 67% scraps, 33% focus"
}

// Without Crit, Bo's Thursday has three hours in the morning, 2h 30m before Demo and 1h after it.
test "the brushed time follows the people, the plan and the focus length" {
  tab = open_with(small_office)
  for label in ["Designer", "Thu", "Crit", "Remove"] { tab.click(label) }
  expect tab.texts(css(".brushed"))
    == ["Thu 08:00–18:00: 30m of meetings, 1h of scraps and 5h 30m of focus time each."]
  tab.click("3h")
  expect tab.texts(css(".brushed"))
    == ["Thu 08:00–18:00: 30m of meetings, 3h 30m of scraps and 3h of focus time each."]
}

// An office that works Monday afternoons. One of them also has `early` hours.
fn brush_morning(head_count: Int, early: Str) -> Text {
  lines = List.filled_by(head_count, n => {
    "person P{n} | Web | Dev | Mon 13:00-17:00{if n == 0 { early } else { "" }}"
  })

  tab = open_with(lines.join("\n"))
  tab.click("Mornings")
  tab.texts(css(".brushed"))[0]
}

test "working time that rounds to nothing is still working time" {
  expect brush_morning(9, "; Mon 08:00-08:15 week 1")
    == "Mon–Fri 08:00–13:00: less than a minute of work each."
}

test "the brush says that there's no working time exactly when nobody works in it" {
  early = each("", "; Mon 08:00-08:15 week 1", "; Fri 12:45-13:00", "; Mon-Fri 09:00-12:00")
  expect brush_morning(each(1, 9, 31), early).ends_with("no working time.") == early.is_empty()
}
