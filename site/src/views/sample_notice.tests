import test_tabs { BrowserTab, css }
import ../helpers { changed, figures, open_with, saved_in, small_office, two_designs }

with test_tabs

fn notices(tab: BrowserTab) -> List<Text> { tab.texts(css(".sample-notice p")) }

test "the page says why it shows the sample, until the saved calendars are mended" {
  set_time_limit(120s)
  why: List<Text> = [
    "This is the sample, in place of your saved calendars, which can't be read. They've been kept, and you can mend them in “Edit the calendars”.",
    "Line 3: “Design” could mean a team (Ann) or a role (Bo). Rename a person, team or role so that it has just one meaning.",
  ]

  tab = open_with(two_designs)
  expect figures(tab)[3] == "0 of 18" and notices(tab) == why
  tab.click("Remove")
  tab.reload()
  expect changed(tab).size == 1 and notices(tab) == why and saved_in(tab).text == two_designs

  tab.click("Edit the calendars")
  expect tab.value("Calendars") == two_designs
  tab.type("Calendars", two_designs.replace("11:00 | Design", "11:00 | Ann"))
  tab.click("Use these calendars")
  expect figures(tab)[3] == "2 of 2" and notices(tab) == []
  tab.click("Undo")
  expect notices(tab) == why
}

// The first three have a mistake in the calendars, the next two in the JSON, and the last has none.
const saves: List<Text> = [
  `{"text": ""}`,
  `{"text": "nonsense"}`,
  `{"text": "person Di | Data, AI | Dev | Mon 09:00-17:00"}`,
  `{"text": "person Di | Web | Dev | Mon 09:00-17:00"`,
  `{"text": "person Di | Web | Dev | Mon 09:00-17:00", "plan": 7}`,
  `{"text": "person Di | Web | Dev | Mon 09:00-17:00"}`,
]

test "whatever has been saved, there's a notice just when the sample is shown in its place" {
  set_time_limit(120s)
  tab = open_with(small_office)
  is_heard = each(true, false)
  tab.store(:local, "workspace", saves[each(0..saves.size)], is_heard: is_heard)
  if not is_heard { tab.reload() }
  expect notices(tab).is_empty() == (figures(tab)[3] != "0 of 18")
  tab.store(:local, "workspace", none)
  expect notices(tab).is_empty()
}
