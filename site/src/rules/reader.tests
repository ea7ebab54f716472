import ../helpers { office_with, small_office, two_designs }
import ../sample { sample_text }
import ./fixtures { on, with_random_rules, writable_calendar, written }

const people = "person Ann | Web | Dev | Mon 9:00-10:00\nperson Bo | Ops | Dev | Mon 9:00-10:00\nperson Cy | Ops | Lead | Mon 9:00-10:00\n"

fn mistake_in(text: Str) -> Text {
  _ = read_calendar(text) catch mistake { return "{mistake.line}: {mistake.message}" }
  "none"
}

fn mistake_in_times(times: Str) -> Text { mistake_in("{people}meeting Sync | {times} | Ann") }

test "hours can have several spans, days and weeks" {
  calendar = read_calendar(
    "# Us\r\n\r\n person Ann|Web | Dev | Thu Mon-Tue Mon 08:00-12:30 13:15-18:00; Fri 9:00-9:45 weeks 4 2\r\n"
  )
  hours = [on([0, 1, 3], 800, 1230), on([0, 1, 3], 1315, 1800), on([4], 900, 945, weeks: [1, 3])]
  expect calendar.people == [Person { id: 0, name: "Ann", team: "Web", role: "Dev", hours }]
}

test "attendees are people, teams, roles or everyone, and nobody is invited twice" {
  for (names, ids) in [
    ("Cy, Ann", "0 2"), ("Ops", "1 2"), ("Dev, Ops, Bo", "0 1 2"), ("everyone", "0 1 2"),
  ] {
    meeting = read_calendar("{people}meeting Sync | Wed 10:00-10:30 week 3 | {names}").meetings[0]
    expect meeting.times == on([2], 1000, 1030, weeks: [2])
    expect meeting.attendees.map(id => "{id}").join(" ") == ids
  }
}

// Pasted text often has a no-break space, or an accent that's a character of its own.
test "a team or a role is one group however it's typed, and keeps its first spelling" {
  typed = each("Café\u{a0}", "\u{feff}Café", "Cafe\u{301}", "café")
  (first, second) = each(("Café | Dev", "{typed} | Dev"), ("Web | Café", "Web | {typed}"))
  calendar = read_calendar("""
    person Ann | {first} | Mon 9:00-10:00
    person Bo | {second} | Mon 9:00-10:00
    person Cy | Cafe | Cafe | Mon 9:00-10:00
    meeting Sync | Mon 9:00-9:30 | {each("Café", typed)}
    """)
  expect calendar.meetings[0].attendees == [0, 1]
  expect "{calendar.people[1].team} | {calendar.people[1].role}" == first
}

// The last two are the narrow and the figure-width no-break spaces.
const blanks: List<Text> = [" ", "\t", "\u{a0}", "\u{202f}", "\u{2007}"]

type Run = List<u8> where 1 <= it.size <= 3

// Each _ is a gap between two words of a team's or a role's name.
const gapped = """
  person Ann | Web_and_app | Tech_lead | Mon 9:00-10:00
  person Bo | Web_and_app | Designer | Mon 9:00-10:00
  person Cy | Ops | Tech_lead | Mon 9:00-10:00
  meeting Sync | Mon 9:00-9:30 | Web_and_app
  meeting Board | Mon 9:30-10:00 | Bo, Tech_lead
  protect Tue 9:00-10:00 | Web_and_app
  protect Wed 9:00-10:00 | Tech_lead
  """

test "however teams and roles are spaced, and wherever, the calendars are the same" (
  runs: [Run; 12],
) {
  var text = ""
  for at, part in gapped.split('_').list() {
    if at > 0 {
      text.add(runs[at - 1].map(pick => blanks[Int(pick) % blanks.size]).join(""))
    }

    text.add(part)
  }

  expect read_calendar(text) == read_calendar(gapped.replace("_", " "))
}

test "any other slip makes a different team or role" {
  slip = each("Techlead", "Tech-lead", "Te ch lead", "Tech\u{2003}lead", "Tech \u{200b}lead")
  calendar = read_calendar(gapped.replace("Ops | Tech_lead", "Ops | {slip}").replace("_", " "))
  expect calendar.people[2].role == slip and calendar.meetings[1].attendees == [0, 1]
}

test "the spacing of a person's or a meeting's name still matters" {
  calendar = read_calendar("""
    person Ann Lee | Web | Dev | Mon 9:00-10:00
    person Ann  Lee | Web | Dev | Mon 9:00-10:00
    meeting Big sync | Mon 9:00-9:30 | Ann Lee
    meeting Big  sync | Mon 9:00-9:30 | Ann  Lee
    """)
  expect calendar.meetings.map(it => (it.name, it.attendees))
    == [("Big sync", [0]), ("Big  sync", [1])]
}

test "a protected role can have a stray space" {
  calendar = read_calendar("{sample_text}\nprotect Fri 15:00-18:00 | Product  manager")
  expect calendar.people.filter(it => it.protected.has(on([4], 1500, 1800))).map(it => it.name)
    == ["Helen Zhou", "Yasmin Haddad", "Gareth Moss"]
}

test "a mistake in a line is explained" {
  sync = "meeting Sync | Mon 9:00-9:30 | Ann\n"
  expect mistake_in("") == "1: There has to be at least one person."
  expect mistake_in("\nAnn") == "2: A line has to begin with “person”, “meeting”, “protect” or “#”."
  expect mistake_in("person Ann | | Dev | Mon 9:00-10:00")
    == "1: Write a person as: person Name | team | role | hours"
  expect mistake_in("{people}meeting") == "4: Write a meeting as: meeting Name | times | attendees"
  expect mistake_in("{people}{people}") == "4: There's already a person called Ann."
  expect mistake_in("{people}{sync}{sync}") == "5: There's already a meeting called Sync."
  expect mistake_in("{people}{sync}{people}") == "5: List all the people before the meetings."
  expect mistake_in("{people}meeting Sync | Mon 9:00-9:30 | Ann, Di")
    == "4: “Di” isn't a person, a team, a role or “everyone”."
}

const rename = "Rename a person, team or role so that it has just one meaning."

test "an attendee that could mean different people is refused, with its meanings" {
  expect mistake_in(two_designs) == "3: “Design” could mean a team (Ann) or a role (Bo). {rename}"
  expect mistake_in("{people.replace("Ann", "Ops")}meeting Sync | Mon 9:00-9:30 | Bo, Ops")
    == "4: “Ops” could mean a person (Ops) or a team (Bo, Cy). {rename}"
  expect mistake_in("{people.replace("Lead", "Everyone")}meeting Sync | Mon 9:00-9:30 | everyone")
    == "4: “everyone” could mean everyone (Ann, Bo, Cy) or a role (Cy). {rename}"
}

test "a shared name is accepted if no meeting uses it, or it's all the same people" {
  by_name = two_designs.replace("Crit", "Crit, weekly").replace("11:00 | Design", "11:00 | Ann, Bo")
  expect read_calendar(by_name).meetings.map(it => (it.name, it.attendees))
    == [("Crit, weekly", [0, 1])]
  swapped = two_designs.replace("Ann | Design", "Ann | Web").replace("Bo | Web", "Bo | Design")
  expect read_calendar(swapped).meetings[0].attendees == [1]
}

test "a comma in a person's, team's or role's name is refused at that person's line" {
  (from, to) =
    each(("Bo |", "Data, AI |"), ("| Web", "| Data, AI"), ("Web | Design", "Web | Data, AI"))
  expect mistake_in(two_designs.replace(from, to))
    == "2: “Data, AI” has a comma, which is what separates a meeting's attendees. Write it without one."
}

test "a mistake in some times is explained" {
  expect mistake_in_times("Sat 9:00-9:30") == "4: “Sat” isn't Mon, Tue, Wed, Thu or Fri."
  expect mistake_in_times("Fri-Mon 9:00-9:30") == "4: “Fri-Mon” ends before it begins."
  expect mistake_in_times("Mon 9:30-9:30") == "4: “9:30-9:30” has to end after it begins."
  expect mistake_in_times("Mon") == "4: Give days and times, as in Mon-Fri 09:00-12:30."
  expect mistake_in_times("Mon 9:00") == "4: “9:00” needs a start and an end, as in 09:00-09:30."
  expect mistake_in_times("Mon 9:00-9:30 weeks 5")
    == "4: End with weeks from 1 to 4, as in “weeks 1 3”."
  expect mistake_in_times("Mon 9:00-9:30 10:00-10:30")
    == "4: A meeting has one time of day. Give the other its own line."
  expect mistake_in_times("Mon 9:00-9:30 Tue 10:00-10:30")
    .starts_with("4: “Tue” comes after the times.")
  for time in ["07:45", "18:15", "9:10", "9", "x:00", "9223372036854775807:00"] {
    expect mistake_in_times("Mon 08:00-{time}")
      == "4: “{time}” isn't a quarter hour from 08:00 to 18:00."
  }
}

test "there's a limit on people and on meetings" {
  crowd = List.filled_by(61, n => "person P{n} | Web | Dev | Mon 9:00-10:00").join("\n")
  expect mistake_in(crowd) == "61: The page takes up to 60 people."
  meetings = List.filled_by(121, n => "meeting M{n} | Mon 9:00-10:00 | Ann").join("\n")
  expect mistake_in("{people}{meetings}") == "124: The page takes up to 120 meetings."
}

test "ground rules are written like hours, and those protected are named like attendees" {
  calendar = read_calendar(
    people + """
      protect Wed 13:00-18:00; Fri 8:00-9:00 week 2 | Ops
      meeting Sync | Mon 9:00-9:30 | Ann | within Mon-Tue 9:00-10:00 14:00-15:00; Fri 9:00-9:30 week 1
      meeting Board | Mon 9:30-10:00 | Ann | fixed
      meeting fixed | Mon 9:30-10:00 | Bo
      protect Mon 9:00-9:15 | Lead, Cy
      """
  )
  window = [on([0, 1], 900, 1000), on([0, 1], 1400, 1500), on([4], 900, 930, weeks: [0])]
  expect calendar.meetings.map(it => it.leeway) == [Leeway.within(window), :fixed, :free]
  ops = [on([2], 1300, 1800), on([4], 800, 900, weeks: [1])].list()
  expect calendar.people.map(it => it.protected) == [[], ops, ops + [on([0], 900, 915)]]
}

test "a mistake in a meeting's ground rule is refused at its line" {
  for rule in ["sometimes", "", "fixed Mon 09:00-12:00", "withinMon 09:00-12:00"] {
    expect mistake_in(office_with("Check-in", rule))
      == "5: After its attendees, a meeting can have “fixed”, or a window such as “within Mon-Fri 09:00-11:00”."
  }

  expect mistake_in(office_with("Check-in", "within"))
    == "5: Give days and times, as in Mon-Fri 09:00-12:30."
  expect mistake_in(office_with("Check-in", "fixed | within Mon 09:00-12:00"))
    == "5: A meeting can have one ground rule: “fixed” or “within”."
}

test "a mistake in a protected time is refused at its line" {
  expect mistake_in("{small_office}\nprotect Wed 13:10-14:00 | Web")
    == "9: “13:10” isn't a quarter hour from 08:00 to 18:00."
  expect mistake_in("{small_office}\nprotect Wed 13:00-14:00 | Nobody")
    == "9: “Nobody” isn't a person, a team, a role or “everyone”."
  expect mistake_in("{small_office}\nprotect Wed 13:00-14:00")
    == "9: Write protected time as: protect times | people"
  expect mistake_in(two_designs.replace("meeting Crit |", "protect"))
    == "3: “Design” could mean a team (Ann) or a role (Bo). {rename}"
}

test "nobody can be listed after a protected time, which would leave them out of it" {
  protect = "protect Wed 13:00-14:00 | everyone\n"
  expect mistake_in("{protect}{people}") == "1: List all the people before the protected times."
  expect mistake_in("{people}{protect}person Di | Web | Dev | Mon 9:00-10:00")
    == "5: List all the people before the protected times."
}

test "there can be 60 protect lines, however many times each has" {
  line = "protect Mon 9:00-9:15 9:30-9:45; Tue 9:00-9:15 | everyone\n"
  expect mistake_in("{people}{line.repeat(60)}") == "none"
  expect mistake_in("{people}{line.repeat(61)}") == "64: The page takes up to 60 “protect” lines."
}

test "no text makes the reader panic" (text: Text) {
  for tried in [
    text,
    "person A | B | C | {text}",
    "person A | B | C | Mon 9{text}-{text}",
    "{people}meeting M | Mon 9:00-9:30 | Ann | {text}within{text}",
    "{people}protect {text} | {text}",
  ] {
    _ = mistake_in(tried)
  }
}

test "a calendar that's written out reads back the same" (seed: u32) {
  calendar = with_random_rules(writable_calendar(seed), seed)
  read_back = read_calendar(written(calendar.people, calendar.meetings))
  expect read_back.people == calendar.people and read_back.meetings == calendar.meetings
}

// With so few names, they're often shared. The last is often read as two that exist.
const few_names: List<Text> = ["Data", "AI", "Ops", "everyone", "Data, AI"]

// The first person's name, team and role, and then the second's.
type Picks = [u8; 6]

test "calendars are accepted just when the name that's invited has one meaning, and it's kept to" (
  picks: Picks,
) {
  fields = picks.map(pick => few_names[Int(pick) % few_names.size])
  (first, second) = (fields[..3], fields[3..])
  if first[0] == second[0] { return }
  for invited in fields {
    text = """
      person {first.join(" | ")} | Mon 9:00-10:00
      person {second.join(" | ")} | Mon 9:00-10:00
      meeting Sync | Mon 9:00-9:30 | {invited}
      """

    var meanings = Set<List<Int>>()
    if invited == "everyone" { meanings.add([0, 1]) }
    for column in 0..3 {
      ids = [0, 1].filter(id => fields[3 * id + column] == invited)
      if not ids.is_empty() { meanings.add(ids) }
    }

    if fields.find("Data, AI") is some(at) {
      expect mistake_in(text).starts_with("{at / 3 + 1}: ")
    } else if meanings.size > 1 {
      expect mistake_in(text).starts_with("3: ")
    } else {
      expect [read_calendar(text).meetings[0].attendees] == meanings.keys()
    }
  }
}
