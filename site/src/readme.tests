// The examples in README.md. Change them together.
import test_tabs { css, open_tab }
import ./helpers { figures, ranking, total, use_calendars }
import ./rules/reader { read_calendar }

test "the example runs as it's shown" with test_tabs {
  tab = open_tab("/")
  use_calendars(tab, """
    person Ann | Web | Developer | Mon-Fri 09:00-12:00 13:00-17:00
    person Bo | Web | Designer | Mon-Fri 09:00-12:00 13:00-17:00
    meeting Planning | Mon 09:00-11:00 | everyone
    meeting Check-in | Tue 14:45-15:15 | Web
    """)
  expect figures(tab)[..3] == ["2h 30m", "4h 30m", "28h"]
  expect ranking(tab) == ["Check-in: 2, 1h, 7h", "Planning: 2, 4h, 2h"]
  tab.click("Check-in")
  expect tab.is_visible("Hardest hit: Ann, on Tuesday of week 1")
  expect tab.texts(css(".options li:first-child :is(.when, .gain)")) == ["Mon 11:30–12:00", "+8h"]
  tab.click("Move to Mon 11:30–12:00")
  expect total(tab) == ["+8h"] and figures(tab)[..3] == ["2h 30m", "30m", "32h"]
}

test "the lines that show how calendars are written can be read" {
  calendar = read_calendar("""
    # person Name | team | role | hours
    person Ann | Web | Developer | Mon-Fri 09:00-12:00 13:00-17:00
    person Cy | Ops | Developer | Mon-Thu 09:00-17:00; Fri 09:00-12:00 weeks 1 3

    # meeting Name | times | attendees, and optionally | fixed or | within hours
    meeting Pairing | Tue Thu 14:00-15:00 weeks 2 4 | Ann, Cy
    meeting Board | Mon 11:00-12:00 week 1 | everyone | fixed
    meeting Stand-up | Mon-Thu 10:30-10:45 | Developer | within Mon-Fri 09:00-11:00

    # protect hours | people
    protect Wed 13:00-18:00 | Web
    """)
  expect calendar.people.map(it => it.protected.size) == [1, 0]
  expect calendar.meetings.map(it => it.attendees.size) == [2, 2, 2]
}
