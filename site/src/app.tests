import test_tabs { css, open_tab, wait }
import ./helpers { figures, open_with, ranking, shares, small_office, total }
import ./rules/calendar { Person }
import ./rules/fixtures { on, writable_calendar, written }
import ./rules/model
import ./rules/times { every_weekday }
import ./sample { sample_text }
import ./words

with test_tabs

test "the page opens on ten hours of meetings each, and no clear afternoon" {
  expect figures(open_tab("/")) == ["10h", "20h 25m", "6h 35m", "0 of 18"]
}

// In a week, Ann has 180 minutes of meetings and 60 + 210 + 60 of scraps. Bo has 210 and
// 60 + 210 + 180, and Cy averages 135 and 60 + 75.
test "the summary is the average week of the chosen team and role" {
  tab = open_with(small_office)
  expect figures(tab) == ["2h 55m", "5h 5m", "24h 40m", "3 of 3"]
  expect tab.texts(css(".summary .caption")) == ["The average week of 3 people: 32h 40m of work"]
  tab.click("Web")
  expect figures(tab) == ["3h 15m", "6h 30m", "25h 15m", "2 of 2"]
  tab.click("Developer")
  expect figures(tab) == ["3h", "5h 30m", "26h 30m", "1 of 1"]
  tab.click("Ops")
  expect figures(tab) == ["2h 15m", "2h 15m", "23h 30m", "1 of 1"]
  expect tab.is_disabled("Designer")
  tab.click("Ops")
  tab.click("All roles")
  expect figures(tab) == ["2h 55m", "5h 5m", "24h 40m", "3 of 3"]
}

test "a stray space in a role's name makes no second role, and leaves nobody out" {
  (from, to) = each(
    ("Grants | Product manager", "Grants | Product  manager"),
    ("Grants | Product manager", "Grants | Product\tmanager"),
    ("Grants | Product manager", "Grants | Product\u{a0}manager"),
    ("15:30 | Product manager", "15:30 | Product  manager"),
  )

  tab = open_with(sample_text.replace(from, to))
  expect not tab.is_visible(css(".sample-notice"))
  expect tab.texts(css(".filter")).count(label => label.starts_with("Product")) == 1
  expect figures(tab) == ["10h", "20h 25m", "6h 35m", "0 of 18"]
  tab.click("Portfolio board")
  expect tab.is_visible("Tue 14:00–15:30 · 6 people")
}

test "the focus length decides what's a scrap" {
  tab = open_with(small_office)
  tab.click("Designer")
  tab.click("1h 30m")
  expect figures(tab)[..3] == ["3h 30m", "4h", "27h 30m"]
}

test "saved calendars that can't be read give way to the sample" {
  expect figures(open_with("nonsense"))[3] == "0 of 18"
}

test "the page fits a phone, and choosing a meeting brings its times into view" {
  tab = open_with(small_office)
  tab.resize(360, 740)
  tab.click("Check-in")
  wait(1s)
  expect tab.bounding_box(css("#meeting h2")).y < 740.0
  tab.click("Remove")
  expect not tab.overflows_horizontally(css("html"))
}

// A part of something can be told of in that thing's tooltip. The heat map's cells are left out,
// since the keys can brush just one, and its figures are then shown below the map.
test "the keyboard can reach every tooltip" {
  tab = open_with(small_office)
  tab.click("Remove")
  reachable = "button, [tabindex='0'], [tabindex='0'][data-tip] > *, .heat-map .cell"
  expect tab.count(css("[data-tip]")) > 0 and tab.count(css("[data-tip]:not({reachable})")) == 0
}

test "nothing that someone does at random breaks the page" {
  set_time_limit(120s)  // Sixty steps in Chromium can take half of the usual 30 s.
  tab = open_with(small_office)
  tab.run_random_steps(60)
}

test "the bars are drawn in proportion to their own people's time" {
  tab = open_with(small_office)
  expect shares(tab, ".summary .split-bar") == [175, 305, 1480]
  expect shares(tab, "[aria-label=Team] > :nth-child(3) .split-bar") == [4 * 135, 4 * 135, 4 * 1410]
}

test "a team's bar follows the plan and the focus length" {
  bar = "[aria-label=Team] > :nth-child(2) .split-bar"
  tab = open_with("""
    person Ann | Web | Dev | Mon 09:00-12:00 13:00-15:30
    meeting Sync | Mon 10:00-10:30 | Ann
    meeting Demo | Mon 13:00-13:30 | Ann
    """)
  tab.click("Remove")
  expect shares(tab, bar) == [4 * 30, 4 * 300]
  tab.click("3h")
  expect shares(tab, bar) == [4 * 30, 4 * 120, 4 * 180]
}

test "a change that clears someone's afternoon counts them" {
  tab = open_with("person Ann | Web | Dev | Mon 09:00-17:00\nmeeting Sync | Mon 16:00-16:30 | Ann")
  expect figures(tab)[3] == "0 of 1"
  tab.click("Remove")
  expect figures(tab)[3] == "1 of 1"
}

// The proofs stop at the rules, so this checks that the views hand them the right people, meetings,
// hours and focus length.
test "the page's figures match a count of every minute, whatever is chosen" {
  // Each of the twelve ways to choose gets three calendars of its own.
  seed = each(0..36)
  (is_filtered, is_brushed) = (seed / 3 % 2 == 1, seed / 6 % 2 == 1)
  calendar = writable_calendar(u32(seed))
  everyone =
    calendar.people.map(it => Person { ..it, team: if it.id == 0 { "Ops" } else { "Web" } })
  original = calendar.meetings
  tab = open_with(written(everyone, original))

  (label, length) = [("1h 30m", 90), ("2h", 120), ("3h", 180)][seed % 3]
  tab.click(label)
  if is_filtered { tab.click("Web") }
  if is_brushed { tab.click("Afternoons") }
  people = everyone.filter(it => it.team == "Web" or not is_filtered)
  week = on(every_weekday, 800, 1800)
  region = if is_brushed { on(every_weekday, 1300, 1800) } else { week }

  // Check the page as it opens, and again after removing the top meeting.
  var meetings = copy original
  for _ in 0..2 {
    rows = model.ranking(people, meetings, region, length)
    expect ranking(tab) == rows.map(((name, broken, taken, scraps)) => {
      "{name}: {words.weekly_count(broken)}, {words.weekly_duration(taken)}, {words.weekly_duration(scraps)}"
    })

    for row, it in people {
      (booked, scraps, focus) =
        model.split(it, meetings, on(every_weekday, 800, 1800, weeks: [0]), length)
      expect tab.texts(css(".people tbody tr:nth-child({row + 1}) .sum"))[..4]
        == [booked, scraps, focus, booked + scraps + focus].map(minutes => words.duration(minutes))
    }

    top = rows.first() else return
    rest = meetings.filter(meeting => meeting.name != top.0)
    expect tab.texts(css(".removal .gain"))
      == [words.weekly_gain(model.gain(everyone, meetings, rest, length))]
    tab.click("Remove")
    expect total(tab) == [words.weekly_gain(model.gain(everyone, original, rest, length))]
    meetings = rest
  }
}
