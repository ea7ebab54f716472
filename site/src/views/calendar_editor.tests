import json
import test_tabs { BrowserTab, css, open_tab }
import ../helpers {
  figures, open_with, other_tab_saves, other_tab_stores, paste_calendars, saved_in, saved_json,
  small_office, two_designs, use_calendars,
}
import ../rules/plan { Plan }

with test_tabs

const solo = "person Di | Web | Dev | Mon 09:00-17:00"
const pair = "{solo}\nperson Ed | Web | Dev | Mon 09:00-17:00"

test "edited calendars are used and kept, and the sample can come back" {
  tab = open_with(small_office)
  use_calendars(tab, "person Di | Web | Dev | Mon 09:00-17:00\nmeeting Sync | Mon 10:00-10:30 | Di")
  tab.reload()
  expect figures(tab) == ["30m", "1h", "6h 30m", "1 of 1"]
  tab.click("Edit the calendars")
  tab.click("Start from the sample")
  tab.click("Load the sample")
  tab.click("Use these calendars")
  expect figures(tab)[3] == "0 of 18"
  tab.click("Undo")
  expect figures(tab)[3] == "1 of 1"
}

test "a mistake is explained, and edits aren't lost without asking" {
  tab = open_with(small_office)
  tab.click("Edit the calendars")
  tab.type("Calendars", "\nperson Di | Web | Dev | Sun 09:00-17:00")
  expect tab.is_visible("Line 2: “Sun” isn't Mon, Tue, Wed, Thu or Fri.")
  expect tab.is_disabled("Use these calendars")
  tab.click("Cancel")
  tab.click("Keep editing")
  tab.type("Calendars", "")
  expect tab.is_visible("Line 1: There has to be at least one person.")
  tab.click("Cancel")
  tab.click("Discard")
  tab.click("Edit the calendars")
  expect tab.value("Calendars") == small_office
}

test "the editor refuses an attendee with two meanings" {
  tab = open_with(small_office)
  tab.click("Edit the calendars")
  tab.type("Calendars", two_designs)
  expect tab.has_text(css(".mistake"), "Line 3: “Design” could mean a team (Ann) or a role (Bo).")
  expect tab.is_disabled("Use these calendars")
}

test "the editor explains each ground rule, and refuses a mistake in one" {
  tab = open_with(small_office)
  tab.click("Edit the calendars")
  expect tab.texts(css(".help code")) == [
    "meeting … | fixed",
    "meeting … | within Mon-Fri 09:00-11:00",
    "protect Wed 13:00-18:00 | everyone",
  ]

  paste_calendars(tab, "{small_office} | sometimes")
  expect tab.has_text(css(".mistake"), "Line 8: After its attendees, a meeting can have “fixed”")
  expect tab.is_disabled("Use these calendars")
}

test "a chosen team and role may come to have nobody, or cease to exist" {
  tab = open_with(small_office)
  tab.click("Ops")
  tab.click("Developer")
  use_calendars(tab, small_office.replace("Ops | Developer", "Ops | Lead"))
  expect figures(tab) == ["0h", "0h", "0h", "0 of 0"]
  use_calendars(tab, small_office.replace("Ops", "Support"))
  expect figures(tab)[3] == "2 of 2"
}

test "calendars that another tab saved while the editor was open are only replaced on request" {
  tab = open_with(small_office)
  tab.click("Edit the calendars")
  tab.type("Calendars", solo)
  is_heard = each(true, false)
  if is_heard {
    use_calendars(open_tab("/"), pair)
  } else {
    other_tab_saves(tab, pair, Plan {}, is_heard: false)
  }

  tab.click("Use these calendars")
  expect saved_in(tab).text == pair
  tab.click("Keep editing")
  expect saved_in(tab).text == pair and tab.value("Calendars") == solo
  tab.click("Use these calendars")
  tab.click("Replace")
  expect saved_in(tab).text == solo and not tab.is_visible("Use these calendars")
  tab.click("Undo")
  expect saved_in(tab).text == pair
}

test "the browser asks before a reload only while the editor has edits" {
  tab = open_with(small_office)
  tab.click("Edit the calendars")
  tab.reload()
  use_calendars(tab, solo)
  tab.reload()
  expect tab.browser_messages() == []
  tab.click("Edit the calendars")
  tab.type("Calendars", pair)
  tab.reload()
  expect tab.browser_messages() == ["Leave site?"]
}

test "the sample only takes the place of edits once they're discarded" {
  tab = open_tab("/")
  tab.click("Edit the calendars")
  tab.type("Calendars", solo)
  tab.click("Start from the sample")
  expect tab.is_visible("Discard your edits?")
  tab.click("Keep editing")
  expect tab.value("Calendars") == solo
  tab.click("Start from the sample")
  tab.click("Discard")
  expect tab.value("Calendars") == sample_text
}

test "starting from the sample asks once if calendars of one's own are saved, readable or not" {
  own = each(small_office, two_designs)
  edited: Text = if each(false, true) { "{own}\n# A note" } else { own }
  tab = open_with(own)
  tab.click("Edit the calendars")
  if edited != own { paste_calendars(tab, edited) }
  tab.click("Start from the sample")
  expect tab.has_text(css("dialog"), "Your saved calendars would be replaced when you use the new")
  expect tab.has_text(css("dialog"), "Your edits would be discarded.") == (edited != own)
  tab.click("Keep editing")
  expect tab.value("Calendars") == edited

  tab.click("Start from the sample")
  tab.click("Load the sample")
  expect tab.count(css("dialog")) == 1 and tab.value("Calendars") == sample_text
  tab.click("Cancel")
  tab.click("Discard")
  tab.reload()
  expect saved_in(tab).text == own
}

test "it also asks about calendars that another tab has saved unheard, or that are damaged" {
  tab = open_tab("/")
  tab.click("Edit the calendars")
  tab.type("Calendars", solo)
  other_tab_stores(tab, each(json.fill(`{"text": ?}`, pair), `{"text": "`), is_heard: false)
  tab.click("Start from the sample")
  expect tab.is_visible("Start from the sample?")
}

test "using the sample's pasted text asks, whatever was agreed when the editor was last open" {
  tab = open_with(small_office)
  for label in [
    "Edit the calendars",
    "Start from the sample",
    "Load the sample",
    "Cancel",
    "Discard",
  ] {
    tab.click(label)
  }

  use_calendars(tab, sample_text)
  expect tab.is_visible("Replace your calendars with the sample?")
  tab.click("Keep mine")
  expect tab.value("Calendars") == sample_text and saved_in(tab).text == small_office
  tab.click("Use these calendars")
  tab.click("Replace")
  expect figures(tab)[3] == "0 of 18" and tab.count(css("dialog")) == 0
  for (label, afternoons) in [("Undo", "3 of 3"), ("Redo", "0 of 18")] {
    tab.click(label)
    expect figures(tab)[3] == afternoons and tab.count(css("dialog")) == 0
  }
}

test "Undo asks before it goes back to the sample, and Redo brings one's own back" {
  tab = open_tab("/")
  use_calendars(tab, solo)
  tab.click(each("Undo", "Undo that"))
  tab.click("Keep mine")
  expect saved_in(tab).text == solo and tab.is_disabled("Redo")
  tab.click("Undo")
  tab.click("Replace")
  expect saved_in(tab).text is none
  tab.click("Redo")
  expect saved_in(tab).text == solo
}

test "the keyboard alone can add a meeting, or pass through the text, and nothing is asked" {
  sync = "meeting Sync | Fri 09:00-09:30 | Web"
  tab = open_with(small_office)
  tab.press_in("Edit the calendars", "enter")
  expect tab.is_focused("Calendars")
  for key in ["ctrl+end", "enter"] { tab.press(key) }
  tab.paste("Calendars", sync)
  for button in ["Start from the sample", "Cancel", "Use these calendars"] {
    tab.press("tab")
    expect tab.is_focused(button)
  }

  tab.press("enter")
  expect tab.count(css("dialog")) == 0 and tab.texts(css(".ranking .name")).has("Sync")
  expect saved_in(tab).text == "{small_office}\n{sync}"

  tab.press_in("Edit the calendars", "enter")
  for (key, is_in_text) in [("tab", false), ("shift+tab", true), ("shift+tab", false)] {
    tab.press(key)
    expect tab.is_focused("Calendars") == is_in_text
  }

  tab.press_in("Calendars", "escape")
  expect tab.count(css("dialog")) == 0
}

// The controls are found on the page, so that one that's added later is tried too.
test "Tab alone, or Shift Tab, reaches every button and changes nothing, in the editor or out" {
  (key, is_editing) = (each("tab", "shift+tab"), each(true, false))
  indented = "  {solo}\n  meeting Sync | Mon 09:00-17:00 | Di"
  tab = open_with(indented)
  if is_editing { tab.click("Edit the calendars") }
  area = if is_editing { ".editor" } else { "main" }

  // Going round also stops at the browser's own controls.
  var reached = Set<Text>()
  for _ in 0..=tab.count(css("{area} :is(button, input, textarea, summary, [tabindex])")) {
    tab.press(key)
    for label in tab.texts(css("button:focus")) { reached.add(label) }
    expect not is_editing or tab.value("Calendars") == indented
  }

  buttons = tab.texts(css("{area} button:not(:disabled, [tabindex='-1'])"))
  expect buttons.size >= 3 and buttons.filter(label => not reached.has(label)) == []
  expect tab.count(css("dialog")) == if is_editing { 1 } else { 0 }
}

// The buttons are found on the page, so that one that's added later is tried too.
test "whatever is done next, what's been typed is kept or the person is asked first" {
  tab = open_with(small_office)
  buttons = ".editor footer button"
  tab.set_storage_full(each(false, true))
  tab.click("Edit the calendars")
  tab.type("Calendars", solo)
  match each("button", "escape", "outside", "other tab") {
    "button" => tab.click(tab.texts(css(buttons))[each(0..tab.count(css(buttons)))])
    "escape" => tab.press_in("Cancel", "escape")
    "outside" => {
      tab.point_at(css("dialog.editor"), -10.0, 10.0)
      tab.pointer_down()
      tab.pointer_up()
    }
    else => other_tab_stores(tab, none)
  }

  if tab.is_visible("Keep editing") { tab.click("Keep editing") }
  expect if tab.is_visible("Cancel") {
    tab.value("Calendars") == solo
  } else {
    figures(tab)[3] == "1 of 1"
  }

  is_saved = saved_json(tab) is not none and saved_in(tab).text == solo
  tab.reload()
  expect tab.browser_messages() == if is_saved { [] } else { ["Leave site?"] }
}

// All that can be done to the calendars. The editor is opened first if it's needed.
type Deed = start_from_sample | paste_the_sample | type_a_line | undo | other_tab_saves

fn carry_out(tab: BrowserTab, deed: Deed) {
  is_editing = tab.is_visible("Cancel")
  if deed is :start_from_sample | :paste_the_sample | :type_a_line and not is_editing {
    tab.click("Edit the calendars")
  }

  match deed {
    :start_from_sample => if tab.is_enabled("Start from the sample") {
      tab.click("Start from the sample")
    }
    :paste_the_sample => paste_calendars(tab, sample_text)
    :type_a_line => tab.press_in("Calendars", "enter")
    :undo => if not is_editing { tab.press("ctrl+z") }
    :other_tab_saves => other_tab_saves(tab, pair, Plan {}, is_heard: false)
  }

  // "Discard your edits?" says nothing of what's saved, so it's the one question that gets a yes.
  for answer in ["Discard", "Keep editing", "Keep mine"] {
    if tab.is_visible(answer) { tab.click(answer) }
  }
}

test "whatever is done, one's own calendars only give way to the sample if that's agreed to" {
  tab = open_with(each(small_office, two_designs, sample_text))
  if saved_in(tab).text == sample_text { use_calendars(tab, solo) }
  for _ in 0..2 { carry_out(tab, Deed.all[each(0..Deed.all.size)]) }
  if tab.is_visible("Cancel") and tab.is_enabled("Use these calendars") {
    tab.click("Use these calendars")
  }

  expect (saved_in(tab).text else sample_text) != sample_text
}
