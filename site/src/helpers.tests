// Opens the page on calendars that are small enough to work out by hand.
import json
import test_tabs { BrowserTab, css, open_blank_tab }
import ./rules/plan { Plan }
import ./rules/saved { Workspace }

// Ann and Bo work 35 hours a week. Cy works 28, and has Fridays off.
//
//                 Ann and Bo                        Cy
//   Mon           Planning 09:00-11:00              the same
//   Tue           Check-in 14:45-15:15              nothing
//   Wed           nothing                           Supplier call 10:15-10:45, in weeks 1 and 3
//   Thu           Crit 14:00-14:30 (only Bo) and
//                 Demo 15:30-16:00
pub const small_office = """
  person Ann | Web | Developer | Mon-Fri 09:00-12:00 13:00-17:00
  person Bo | Web | Designer | Mon-Fri 09:00-12:00 13:00-17:00
  person Cy | Ops | Developer | Mon-Thu 09:00-12:00 13:00-17:00
  meeting Planning | Mon 09:00-11:00 | everyone
  meeting Check-in | Tue 14:45-15:15 | Web
  meeting Supplier call | Wed 10:15-10:45 weeks 1 3 | Cy
  meeting Crit | Thu 14:00-14:30 | Bo
  meeting Demo | Thu 15:30-16:00 | Web
  """

// The small office, with a ground rule at the end of one meeting's line.
pub fn office_with(name: Str, rule: Str) -> Text {
  small_office.lines()
    .map(line => if line.starts_with("meeting {name} |") { "{line} | {rule}" } else { "{line}" })
    .join("\n")
}

// Either move restores Ann's two hours. Both also take Bo's time, and the longer one takes more.
pub const tied_moves = """
  person Ann | Web | Dev | Mon-Tue 09:00-11:00; Wed 09:00-09:30
  person Bo | Web | Dev | Mon 10:00-10:15; Tue 10:00-10:30; Wed 09:00-09:30
  meeting Short | Mon 10:00-10:15 | Web | within Wed 09:00-09:30
  meeting Long | Tue 10:00-10:30 | Web | within Wed 09:00-09:30
  """

// Cy doesn't work on Fridays.
pub const with_retro = "{small_office}\nmeeting Retro | Fri 14:00-15:00 | everyone"

// Design is both a team and a role.
pub const two_designs = """
  person Ann | Design | Researcher | Mon-Fri 09:00-17:00
  person Bo | Web | Design | Mon-Fri 09:00-17:00
  meeting Crit | Tue 10:00-11:00 | Design
  """

pub fn open_with(calendars: Str) -> BrowserTab {
  open_with_json(json.fill(`{"text": ?}`, calendars))
}

pub fn open_with_plan(calendars: Str, plan: Plan) -> BrowserTab {
  open_with_json(json.encode(Workspace { text: calendars, plan }))
}

pub fn open_with_json(saved: Str) -> BrowserTab {
  tab = open_blank_tab()
  other_tab_stores(tab, saved)
  tab.visit("/")
  tab
}

// A tab that's frozen, or in the back/forward cache, doesn't hear what the others save.
pub fn other_tab_saves(tab: BrowserTab, calendars: Str, plan: Plan, is_heard: Bool = true) {
  other_tab_stores(tab, json.encode(Workspace { text: calendars, plan }), is_heard: is_heard)
}

// The same for any text, such as a damaged save. With none, the save is erased.
pub fn other_tab_stores(tab: BrowserTab, saved: Text?, is_heard: Bool = true) {
  tab.store(:local, "workspace", saved, is_heard: is_heard)
}

pub fn saved_json(tab: BrowserTab) -> Text? { tab.stored(:local, "workspace") }

// This fails if nothing is saved.
pub fn saved_in(tab: BrowserTab) -> Workspace { json.decode<Workspace>(saved_json(tab) else "") }

pub fn remove(tab: BrowserTab, name: Str) {
  tab.click(name)
  tab.click("Remove")
}

pub fn excuse(tab: BrowserTab, name: Str, person: Str) {
  tab.click(name)
  tab.click("Excuse {person}")
}

pub fn move_to(tab: BrowserTab, name: Str, time: Str) {
  tab.click(name)
  tab.click(css("#meeting .more"))
  tab.click("Move to {time}")
}

pub fn use_calendars(tab: BrowserTab, text: Str) {
  tab.click("Edit the calendars")
  paste_calendars(tab, text)
  tab.click("Use these calendars")
}

// Replaces the editor's text. Typing a whole office, key by key, is several times slower.
pub fn paste_calendars(tab: BrowserTab, text: Str) {
  tab.press_in("Calendars", "ctrl+a")
  tab.paste("Calendars", text)
}

// The meetings that the plan lists, and what it restores.
pub fn changed(tab: BrowserTab) -> List<Text> { tab.texts(css(".plan .what strong")) }
pub fn total(tab: BrowserTab) -> List<Text> { tab.texts(css(".plan .gain")) }

// What the plan says of those meetings: each move or removal, and each list of excused people.
pub fn plan_lines(tab: BrowserTab) -> List<Text> { tab.texts(css(".plan .what small")) }

// The same lines, with each move cut down to where it went.
pub fn new_times(tab: BrowserTab) -> List<Text> {
  plan_lines(tab).map(line => "{line.cut_text(" → ").1 else line}")
}

// What each of those meetings would restore if the plan did nothing else.
pub fn gains_alone(tab: BrowserTab) -> List<Text> { tab.texts(css(".plan .alone")) }

// Each person whom the selected meeting invites, with what they'd gain or else their mark.
pub fn invited(tab: BrowserTab) -> List<Text> {
  names = tab.texts(css(".attendees .who"))
  notes = tab.texts(css(".attendees :is(.gain, em)"))
  List.filled_by(names.size, i => "{names[i]} {notes[i]}")
}

// Meetings, scraps, focus time and who gets a clear afternoon.
pub fn figures(tab: BrowserTab) -> List<Text> { tab.texts(css(".summary .figure")) }

// Each meeting's name, with the stretches that it breaks, the time it takes and the scraps it
// makes.
pub fn ranking(tab: BrowserTab) -> List<Text> {
  names = tab.texts(css(".ranking .name"))
  broken = tab.texts(css(".ranking .broken-count"))
  amounts = tab.texts(css(".ranking .amount"))
  List.filled_by(names.size, i => "{names[i]}: {broken[i]}, {amounts[2 * i]}, {amounts[2 * i + 1]}")
}

// The shares that the parts of a bar or a strip are drawn with.
pub fn shares(tab: BrowserTab, bar: Str) -> List<Int> {
  List.filled_by(tab.count(css("{bar} > *")), i => {
    style = tab.attribute(css("{bar} > :nth-child({i + 1})"), "style") else ""
    style.replace("flex-grow:", "").replace(";", "").trim().to_int() else panic("it has a share")
  })
}
