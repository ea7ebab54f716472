// What an edit to the calendars does to the plan, and what its message says of that.
import test_tabs { css }
import ./helpers {
  changed, excuse, invited, move_to, office_with, open_with, open_with_plan, plan_lines, remove,
  saved_in, small_office, total, use_calendars, with_retro,
}
import ./rules/fixtures { excusing, on }
import ./rules/plan { Plan }

with test_tabs

test "an edit that leaves a move outside someone's hours sends it back, and keeps a removal" {
  tab = open_with(small_office)
  move_to(tab, "Check-in", "Mon 11:30–12:00")
  remove(tab, "Crit")
  expect total(tab) == ["+10h 30m"]
  use_calendars(tab, small_office.replace("Designer | Mon-Fri", "Designer | Tue-Fri"))
  expect changed(tab) == ["Crit"] and total(tab) == ["+2h 30m"]
  expect tab.is_visible(
    "The calendars have changed. Check-in went back to Tue 14:45–15:15, because Mon 11:30–12:00 doesn't fit Bo's hours."
  )
  tab.click("Undo")
  expect changed(tab) == ["Check-in", "Crit"] and total(tab) == ["+10h 30m"]
}

test "two moves that an edit makes clash both go back" {
  tab = open_with(small_office)
  move_to(tab, "Crit", "Mon 11:30–12:00")
  move_to(tab, "Supplier call", "Mon 11:30–12:00")
  expect total(tab) == ["+4h"]
  use_calendars(tab, small_office.replace("14:30 | Bo", "14:30 | Bo, Cy"))
  expect changed(tab) == []
  expect tab.is_visible(
    "The calendars have changed. Supplier call went back to Wed 10:15–10:45, because Cy has Crit during Mon 11:30–12:00. Crit went back to Thu 14:00–14:30, because Cy has Supplier call during Mon 11:30–12:00."
  )
}

test "editing ground rules keeps the plan, apart from the changes that break them" {
  set_time_limit(120s)  // Three edits in Chromium can take half of the usual 30 s.
  tab = open_with(small_office)
  remove(tab, "Demo")
  move_to(tab, "Check-in", "Thu 15:30–16:00")
  move_to(tab, "Supplier call", "Wed 11:30–12:00")
  expect total(tab) == ["+9h 15m"]

  fixed = office_with("Demo", "fixed")
  use_calendars(tab, fixed)
  expect changed(tab) == ["Supplier call"] and total(tab) == ["+1h 15m"]
  expect tab.is_visible(
    "The calendars have changed. Demo went back to Thu 15:30–16:00, because it's fixed. Check-in went back to Tue 14:45–15:15, because Ann has Demo during Thu 15:30–16:00."
  )

  use_calendars(tab, "{fixed}\nprotect Wed 11:45-12:00 week 2 | Ops")
  expect changed(tab) == ["Supplier call"] and tab.is_visible("The calendars have changed.")
  use_calendars(tab, "{fixed}\nprotect Wed 11:45-12:00 week 3 | Ops")
  said = "The calendars have changed. Supplier call went back to Wed 10:15–10:45, because Wed 11:30–12:00 runs into Cy's protected time, Wed 11:45–12:00, week 3."
  expect changed(tab) == [] and tab.is_visible(said)

  for _ in 0..3 { tab.click("Undo") }
  expect total(tab) == ["+9h 15m"]
  for _ in 0..3 { tab.click("Redo") }
  expect changed(tab) == [] and tab.is_visible(said)
}

test "an edit can both drop changes and send a move back, and says which" {
  tab = open_with(small_office)
  for name in ["Crit", "Demo"] { remove(tab, name) }
  tab.click("Check-in")
  tab.click("Move to Mon 11:30–12:00")
  edited = small_office
    .replace("Crit", "Critique")
    .replace("Thu 15:30", "Thu 15:00")
    .replace("Designer | Mon-Fri", "Designer | Tue-Fri")
  use_calendars(tab, edited)
  expect changed(tab) == []
  expect tab.is_visible(
    "The calendars have changed. Dropped from your plan: Crit and Demo. Check-in went back to Tue 14:45–15:15, because Mon 11:30–12:00 doesn't fit Bo's hours."
  )
}

const planned = """
  person Di | Web | Dev | Mon 09:00-17:00
  person Ed | Web | Dev | Mon 09:00-17:00
  meeting Sync | Mon 10:00-10:30 | Di
  meeting Crit | Mon 11:00-11:30 | Ed
  """

// Each is an edit to `planned`, as the old text and the new.
const edits: List<(Text, Text)> = [
  ("Sync", "Stand-up"),
  ("11:00-11:30", "11:00-11:30 week 2"),
  ("meeting", "# meeting"),
  ("Mon 09:00", "Mon 09:15"),
  ("| Ed", "| Ed\nmeeting Demo | Mon 09:00-09:15 week 4 | Web"),
  ("Web", "Ops"),
]

test "an edit's message names just the changes that it has dropped or sent back" {
  var plan = Plan.of("Sync", :moved(on([0], 900, 930)))
  plan.changes["Crit"] = :removed
  tab = open_with_plan(planned, plan)

  (from, to) = edits[each(0..edits.size)]
  use_calendars(tab, planned.replace(from, to))
  kept = changed(tab)
  for name in ["Sync", "Crit"] {
    expect (name, tab.has_text(css(".toasts"), name)) == (name, not kept.has(name))
  }
}

test "an edit's message names the people who are no longer excused, beside the dropped changes" {
  var plan = excusing("Planning", ["Bo", "Cy"])
  plan.changes["Crit"] = :removed
  tab = open_with_plan(small_office, plan)
  use_calendars(tab, small_office.replace("Crit", "Critique").replace("Planning", "Plans"))
  expect saved_in(tab).plan == Plan {}
  expect tab.is_visible(
    "The calendars have changed. Dropped from your plan: Crit and excusing Bo and Cy from Planning."
  )
  tab.click("Undo")
  expect saved_in(tab).plan == plan
}

test "an edit that leaves nobody at work in a meeting invites everyone back, and says so" {
  with_wrap = "{small_office}\nmeeting Wrap | Thu 10:00-11:00 | Ann, Cy"
  tab = open_with(with_wrap)
  excuse(tab, "Wrap", "Ann")
  expect total(tab) == ["+3h"]
  use_calendars(tab, with_wrap.replace("Mon-Thu", "Mon-Wed"))
  expect saved_in(tab).plan == Plan {} and invited(tab) == ["Ann +3h", "Cy ±0h"]
  expect tab.is_visible(
    "The calendars have changed. Dropped from your plan: excusing Ann from Wrap."
  )
  tab.click("Undo")
  expect saved_in(tab).text == with_wrap and plan_lines(tab) == ["Excused: Ann"]
}

test "someone stays excused through an edit while they're invited and another attends" {
  set_time_limit(120s)  // Three edits in Chromium can take half of the usual 30 s.
  tab = open_with(small_office)
  tab.click("Excuse Cy")
  lines = small_office.lines()
  for kept in [
    office_with("Planning", "fixed"),
    (lines[2..3] + lines[..2] + lines[3..]).join("\n"),
  ] {
    use_calendars(tab, kept)
    expect plan_lines(tab) == ["Excused: Cy"] and total(tab) == ["+3h"]
  }

  expect invited(tab) == ["Cy Excused", "Ann +3h", "Bo +3h"]
  (team, attending) = each(("Web", "Ann +3h, Bo +3h"), ("Ops", "Cy +3h"))
  use_calendars(tab, small_office.replace("everyone", team))
  expect changed(tab) == [] and invited(tab).join(", ") == attending
  expect tab.is_visible(
    "The calendars have changed. Dropped from your plan: excusing Cy from Planning."
  )
}

test "a saved excuse that was ignored applies again once an edit leaves someone at work" {
  tab = open_with_plan(with_retro, excusing("Retro", ["Ann", "Bo"]))
  expect changed(tab) == [] and total(tab) == []
  use_calendars(tab, with_retro.replace("Mon-Thu", "Mon-Fri"))
  expect changed(tab) == ["Retro"] and plan_lines(tab) == ["Excused: Ann and Bo"]
  expect total(tab) == ["+4h"] and tab.is_visible("The calendars have changed.")
}
