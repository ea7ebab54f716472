import test_tabs { BrowserTab, css, open_tab, wait }
import ../helpers {
  changed, excuse, figures, invited, move_to, new_times, open_with, open_with_plan, other_tab_saves,
  plan_lines, ranking, remove, saved_in, small_office, total, with_retro,
}
import ../rules/fixtures { excusing }
import ../rules/plan { Plan }

with test_tabs

test "someone who's excused counts as not invited, until they're invited back" {
  tab = open_with(small_office)
  expect invited(tab) == ["Ann +3h", "Bo +3h", "Cy +3h"]
  tab.click("Excuse Cy")
  expect tab.is_visible("Cy excused from Planning.") and saved_in(tab).text == small_office
  for _ in 0..2 {
    expect tab.is_visible("Mon 09:00–11:00 · 2 people")
    expect invited(tab) == ["Ann +3h", "Bo +3h", "Cy Excused"]
    expect changed(tab) == ["Planning"]
      and plan_lines(tab) == ["Excused: Cy"]
      and total(tab) == ["+3h"]
    expect figures(tab)[..3] == ["2h 15m", "4h 45m", "25h 40m"]
    expect ranking(tab)[1] == "Planning: 2, 4h, 2h"
    tab.click("Ops")
    expect tab.texts(css(".ranking .name")) == ["Supplier call"]
    tab.reload()
    tab.click("Planning")
  }

  tab.click("Invite back Cy")
  expect changed(tab) == [] and tab.is_visible("Cy invited back to Planning.")
  tab.click("Undo")
  expect plan_lines(tab) == ["Excused: Cy"] and invited(tab)[2] == "Cy Excused"
}

test "a meeting's times needn't suit someone who's excused" {
  tab = open_with(small_office)
  tab.click("Show all 32 times")
  expect tab.texts(css(".options .when")).count(it => it.starts_with("Fri")) == 0
  tab.click("Excuse Cy")
  times = tab.texts(css(".options .when"))
  expect times.size == 51 and times.count(it => it.starts_with("Fri")) == 14
  expect times[0] == "Mon 13:00–15:00" and tab.texts(css(".options .gain"))[0] == "+2h"
  expect tab.texts(css(".options li:first-child .losers small"))
    == ["Ann and Bo would each lose 4 clear afternoons in the four weeks."]
}

test "the last attendee can't be excused" {
  tab = open_with(small_office)
  tab.click("Demo")
  expect invited(tab) == ["Ann +1h 30m", "Bo +2h 30m"] and tab.is_enabled("Excuse Bo")
  tab.click("Excuse Ann")
  expect tab.is_disabled("Excuse Bo") and tab.is_visible("The last attendee can't be excused.")
  tab.click("Supplier call")
  expect tab.is_disabled("Excuse Cy")
}

const nobody_else =
  "Bo can't be excused. No other attendee is at work at this meeting's time in the calendars."

test "the last attendee who's at work can't be excused, and the page says why" {
  tab = open_with("{with_retro} | fixed")
  tab.click("Retro")
  expect invited(tab) == ["Ann +2h", "Bo +2h", "Cy ±0h"] and not tab.is_visible(nobody_else)
  tab.click("Excuse Ann")
  expect total(tab) == ["+2h"] and tab.is_disabled("Excuse Bo") and tab.is_visible(nobody_else)
  expect tab.texts(css(".ranking .name")).has("Retro") and tab.is_enabled("Invite back Ann")
  tab.click("Excuse Cy")
  expect invited(tab) == ["Ann Excused", "Bo +2h", "Cy Excused"] and tab.is_disabled("Excuse Bo")
}

test "a saved plan that leaves nobody at work in a meeting excuses nobody from it" {
  tab = open_with_plan("{with_retro} | fixed", excusing("Retro", ["Ann", "Bo"]))
  expect changed(tab) == [] and total(tab) == []
  tab.click("Retro")
  expect invited(tab) == ["Ann +2h", "Bo +2h", "Cy ±0h"]
}

test "who's at work goes by a meeting's time in the calendars, even once it's moved" {
  tab = open_with(with_retro)
  move_to(tab, "Retro", "Mon 11:00–12:00")
  excuse(tab, "Retro", "Ann")
  expect tab.is_disabled("Excuse Bo") and tab.is_visible(nobody_else)
}

test "it's enough that another attendee is at work for some of the occurrences" {
  tab = open_with("{small_office}\nmeeting Stand-up | Mon-Fri 16:45-17:00 | Ann, Cy")
  excuse(tab, "Stand-up", "Ann")
  expect total(tab) == ["+45m"]
}

test "a quarter of an hour at work in one week is enough to be needed, until one is the last" {
  tab = open_with("{small_office}\nmeeting Late | Fri 16:45-17:30 week 2 | Ann, Cy")
  tab.click("Late")
  expect invited(tab) == ["Ann +4m", "Cy ±0h"] and tab.is_disabled("Excuse Ann")
  expect tab.texts(css(".attendees li small")) == [nobody_else.replace("Bo", "Ann")]
  tab.click("Excuse Cy")
  expect total(tab) == ["±0h"] and tab.is_disabled("Excuse Ann")
  expect tab.texts(css(".attendees li small")) == ["The last attendee can't be excused."]
}

test "the figure beside Excuse follows the rest of the plan, and is what's then gained" {
  tab = open_with(small_office)
  remove(tab, "Crit")
  expect total(tab) == ["+2h 30m"]
  tab.click("Demo")
  expect invited(tab)[1] == "Bo +1h 30m"
  tab.click("Excuse Bo")
  expect total(tab) == ["+4h"]
}

test "the figure follows the focus length, and not the chosen people or hours" {
  tab = open_with(small_office)
  for label in ["Demo", "Developer", "Afternoons"] { tab.click(label) }
  expect invited(tab) == ["Ann +1h 30m", "Bo +2h 30m"]
  tab.click("3h")
  expect invited(tab) == ["Ann +4h", "Bo ±0h"]
}

test "a meeting can be moved and have someone excused, in either order" {
  tab = open_with(small_office)
  if each(true, false) {
    excuse(tab, "Check-in", "Ann")
    expect total(tab) == ["+4h"]
    move_to(tab, "Check-in", "Tue 13:00–13:30")
  } else {
    move_to(tab, "Check-in", "Tue 13:00–13:30")
    excuse(tab, "Check-in", "Ann")
  }

  expect changed(tab) == ["Check-in"] and total(tab) == ["+7h 30m"]
  expect plan_lines(tab) == ["Tue 14:45–15:15 → Tue 13:00–13:30", "Excused: Ann"]
  tab.click("Put back Check-in")
  expect changed(tab) == [] and tab.is_visible("Tue 14:45–15:15 · 2 people")
}

test "removing a meeting replaces its excuses" {
  tab = open_with(small_office)
  tab.click("Excuse Cy")
  expect tab.texts(css(".removal .gain")) == ["+6h"]
  tab.click("Remove")
  expect plan_lines(tab) == ["Removed from Mon 09:00–11:00"] and total(tab) == ["+9h"]
  tab.click("Put back Planning")
  expect invited(tab) == ["Ann +3h", "Bo +3h", "Cy +3h"]
}

test "a whole plan moves a meeting that someone is excused from, and leaves them excused" {
  tab = open_with(small_office)
  excuse(tab, "Check-in", "Ann")
  tab.click("Make a whole plan")
  wait(2s)
  expect changed(tab) == ["Check-in", "Demo", "Supplier call", "Crit"]
  expect new_times(tab) == [
    "Mon 11:30–12:00",
    "Excused: Ann",
    "Mon 11:00–11:30",
    "Mon 11:00–11:30, weeks 1 and 3",
    "Thu 13:00–13:30",
  ]

  expect total(tab) == ["+14h 30m"]
  expect tab.is_visible(
    "Moved 4 meetings, for +10h 30m of focus time a week. No more could be found."
  )
  tab.click("Undo")
  expect changed(tab) == ["Check-in"] and plan_lines(tab) == ["Excused: Ann"]
}

test "the best move leaves people excused" {
  tab = open_with(small_office)
  excuse(tab, "Check-in", "Ann")
  tab.click("Make the best move")
  wait(1s)
  expect plan_lines(tab) == ["Tue 14:45–15:15 → Mon 11:30–12:00", "Excused: Ann"]
}

test "people can be excused from a fixed meeting" {
  tab = open_tab("/")
  tab.click("Portfolio board")
  expect invited(tab) == [
    "Helen Zhou +4h", "Dev Mistry +3h 30m", "Yasmin Haddad +2h", "Marcus Lowe +2h",
    "Gareth Moss +3h 30m", "Zara Malik +2h",
  ]

  tab.click("Excuse Helen Zhou")
  tab.click("Excuse Dev Mistry")
  expect changed(tab) == ["Portfolio board"] and total(tab) == ["+7h 30m"]
  expect plan_lines(tab) == ["Excused: Helen Zhou and Dev Mistry"]
}

test "a long list is folded, and stays open while people are excused" {
  tab = open_tab("/")
  tab.click("Directorate update")
  expect not tab.is_visible("Excuse Zara Malik")
  tab.click(css(".attendees summary"))
  tab.click("Excuse Zara Malik")
  expect invited(tab).size == 18 and tab.is_visible("Invite back Zara Malik")
  expect tab.texts(css(".attendees summary")) == ["Who attends (1 excused)"]
}

test "an excused person's protected time doesn't bind the meeting, until they're invited back" {
  tab = open_with("{small_office}\nprotect Mon 13:00-17:00 | Cy")
  expect tab.has_text(css("#meeting"), "Protected")
    and not tab.is_visible("Move to Mon 13:00–15:00")
  tab.click("Excuse Cy")
  expect not tab.has_text(css("#meeting"), "Protected")
  tab.click("Move to Mon 13:00–15:00")
  tab.click("Invite back Cy")
  wait(1m)
  expect changed(tab) == []
    and tab.is_visible(
      "Cy invited back to Planning. Planning went back to Mon 09:00–11:00, because Mon 13:00–15:00 runs into Cy's protected time, Mon 13:00–17:00."
    )
  tab.click("Undo")
  expect total(tab) == ["+5h"]
}

test "tabs share who's excused, and can't excuse the last two attendees between them" {
  (first, second) = (open_with(small_office), open_tab("/"))
  excuse(second, "Planning", "Cy")
  expect plan_lines(first) == ["Excused: Cy"]

  first.click("Demo")
  other_tab_saves(first, small_office, excusing("Demo", ["Ann"]), is_heard: false)
  first.click("Excuse Bo")
  expect first.is_visible("Something changed in another tab, so that wasn't done.")
  expect invited(first) == ["Ann Excused", "Bo +2h 30m"]
}

test "a whole plan moves nothing if someone is excused meanwhile" {
  tab = open_with(small_office)
  tab.click("Make a whole plan")
  tab.click("Excuse Cy")
  wait(2s)
  expect plan_lines(tab) == ["Excused: Cy"] and tab.is_visible("Start again")
}

test "a double click excuses someone once, and the keyboard keeps its place" {
  tab = open_with(small_office)
  tab.double_click("Excuse Cy")
  expect plan_lines(tab) == ["Excused: Cy"]
  tab.press_in("Invite back Cy", "enter")
  expect saved_in(tab).plan == Plan {} and tab.is_focused("Excuse Cy")
}
