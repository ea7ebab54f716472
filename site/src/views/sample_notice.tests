import test_tabs { BrowserTab, css }
import ../helpers {
  changed, figures, open_with, open_with_plan, other_tab_stores, saved_in, small_office,
  two_designs, use_calendars,
}
import ../rules/fixtures { on }
import ../rules/plan { Plan }

with test_tabs

fn notices(tab: BrowserTab) -> List<Text> { tab.texts(css(".sample-notice p")) }

test "the page says why it shows the sample, until the saved calendars are mended" {
  set_time_limit(120s)  // Typing in Chromium, over the sample, can take the usual 30 s.
  why: List<Text> = [
    "This is the sample, in place of your saved calendars, which can't be read. They've been kept, and you can mend them in “Edit the calendars”.",
    "Line 3: “Design” could mean a team (Ann) or a role (Bo). Rename a person, team or role so that it has just one meaning.",
  ]

  tab = open_with(two_designs)
  expect figures(tab)[3] == "0 of 18" and notices(tab) == why
  tab.click("Remove")
  tab.reload()
  expect changed(tab).size == 1 and notices(tab) == why and saved_in(tab).text == two_designs

  tab.click("Edit the calendars")
  expect tab.value("Calendars") == two_designs
  tab.type("Calendars", two_designs.replace("11:00 | Design", "11:00 | Ann"))
  tab.click("Use these calendars")
  expect figures(tab)[3] == "2 of 2" and notices(tab) == []
  tab.click("Undo")
  expect notices(tab) == why
}

// The first three have a mistake in the calendars, the next two in the JSON, and the last has none.
const saves: List<Text> = [
  `{"text": ""}`,
  `{"text": "nonsense"}`,
  `{"text": "person Di | Data, AI | Dev | Mon 09:00-17:00"}`,
  `{"text": "person Di | Web | Dev | Mon 09:00-17:00"`,
  `{"text": "person Di | Web | Dev | Mon 09:00-17:00", "plan": 7}`,
  `{"text": "person Di | Web | Dev | Mon 09:00-17:00"}`,
]

test "whatever has been saved, there's a notice just when the sample is shown in its place" {
  tab = open_with(small_office)
  is_heard = each(true, false)
  other_tab_stores(tab, saves[each(0..saves.size)], is_heard: is_heard)
  if not is_heard { tab.reload() }
  expect notices(tab).is_empty() == (figures(tab)[3] != "0 of 18")
  other_tab_stores(tab, none)
  expect notices(tab).is_empty()
}

test "a save that's too damaged to open is kept aside when the next change takes its place" {
  tab = open_with(small_office)
  other_tab_stores(tab, saves[4])
  tab.reload()
  tab.click("Remove")
  expect notices(tab) == [] and tab.stored(:local, "workspace.unread") == saves[4]
}

test "the plan that was saved with the calendars is there once they're mended" {
  tab = open_with_plan(two_designs, Plan.of("Crit", :moved(on([2], 900, 1000))))
  tab.click("Remove")
  tab.click("Put all back")
  expect changed(tab) == []
  use_calendars(tab, two_designs.replace("11:00 | Design", "11:00 | Ann"))
  expect changed(tab) == ["Crit"] and tab.is_visible("The calendars have changed.")
}

test "a move that fits the saved calendars but not the sample is told of, and isn't lost" {
  mended = """
    person Di | Grants | Dev | Mon-Wed 09:00-17:00
    meeting Policy catch-up | Wed 10:30-11:30 | Di
    """
  (times, reason) = each(
    (on([0], 1500, 1600), "Amara Okafor has Passports refinement during Mon 15:00–16:00"),
    (
      on([2], 1500, 1600),
      "Wed 15:00–16:00 runs into Amara Okafor's protected time, Wed 13:00–18:00",
    ),
  )

  plan = Plan.of("Policy catch-up", :moved(times))
  tab = open_with_plan(mended.replace("| Grants |", "| Grants, loans |"), plan)
  expect changed(tab) == [] and saved_in(tab).plan == plan
  expect notices(tab).last()
    == "Not all of your plan fits the sample. Policy catch-up went back to Wed 10:30–11:30, because {reason}."
  use_calendars(tab, mended)
  expect changed(tab) == ["Policy catch-up"] and not tab.has_text(css("body"), "went back")
}
