// Reads calendars from lines of text, like those in sample.txt.
import unicode
import ./calendar { Calendar, Leeway, Meeting, Person, are_attended }
import ./times {
  Span, Times, Week, Weekday, every_week, every_weekday, first_hour, slots_a_day, slots_an_hour,
  weekday_names,
}

// Everything is recalculated as the pointer moves, which would lag with more than these.
pub const max_people = 60
pub const max_meetings = 120
const max_protect_lines = 60

// Lines count from 1.
pub data Mistake { line: Size, message: Text }

type Problem { message: Text }

// How each team and role was first written, by its `group_key`. One that's typed again in another
// case, or with other spacing, is the same group.
type Spellings = Map<Text, Text>

fn group_key(name: Str) -> Text { unicode.name_key(single_spaced(name)) }

fn spelled(group: Str, edit spellings: Spellings) -> Text {
  spellings.get_or_insert(group_key(group), single_spaced(group))
}

// Unicode has three no-break spaces: the usual one, a narrow one and one as wide as a figure.
fn single_spaced(name: Str) -> Text {
  var spaced: Text = name
  for blank in ["\t", "\u{a0}", "\u{202f}", "\u{2007}"] { spaced = spaced.replace(blank, " ") }
  spaced.split(' ').list().filter(word => not word.is_empty()).join(" ")
}

fn refuse(message: Str) -> never { fail Problem { message } }

pub fn read_calendar(text: Str) -> Calendar {
  claim if succeeds { are_attended(result.meetings, result.people.size) }

  var calendar = Calendar(), spellings = Spellings(), protect_lines = 0
  for index, line in text.lines() {
    read_line(line.trim(), edit calendar, edit spellings, edit protect_lines) catch problem {
      fail Mistake { line: index + 1, message: problem.message }
    }
  }

  if calendar.people.is_empty() {
    fail Mistake { line: 1, message: "There has to be at least one person." }
  }

  calendar
}

pub fn first_mistake(text: Str) -> Mistake? {
  _ = read_calendar(text) catch found { return found }
  none
}

// The names and times of a text's meetings, whatever else is wrong with it. Nobody is invited.
pub fn skim_meetings(text: Str) -> List<Meeting> {
  var meetings = List<Meeting>()
  for line in text.lines() {
    ("meeting", [name, when, _, ..]) = split_line(line.trim()) else continue
    all_times = read_times(when) catch _ { continue }
    meetings.push(Meeting { name, times: all_times[0], attendees: [] })
  }

  meetings
}

// A line's first word, and then its fields.
fn split_line(line: Str) -> (Str, List<Str>) {
  (kind, rest) = line.cut(' ')
  (kind, (rest else "").split('|').list().map(field => field.trim()))
}

// Someone who was listed later would be left out of their team's protected time.
const people_first = "List all the people before the protected times."

fn read_line(
  line: Str,
  edit calendar: Calendar,
  edit spellings: Spellings,
  edit protect_lines: Int,
) {
  claim if succeeds and are_attended(old calendar.meetings, old calendar.people.size) {
    are_attended(calendar.meetings, calendar.people.size)
  }

  if line.is_empty() or line.starts_with("#") { return }
  (kind, fields) = split_line(line)
  match kind {
    "person" if protect_lines > 0 => refuse(people_first)
    "person" => add_person(fields, edit calendar, edit spellings)
    "meeting" => add_meeting(fields, edit calendar, spellings)
    "protect" => {
      if protect_lines >= max_protect_lines {
        refuse("The page takes up to {max_protect_lines} “protect” lines.")
      }

      add_protection(fields, edit calendar, spellings)
      protect_lines += 1
    }
    else => refuse("A line has to begin with “person”, “meeting”, “protect” or “#”.")
  }
}

fn add_person(fields: [Str], edit calendar: Calendar, edit spellings: Spellings) {
  if fields.size != 4 or fields.has("") {
    refuse("Write a person as: person Name | team | role | hours")
  }

  if fields[..3].first_where(field => field.has(',')) is some(field) {
    refuse(
      "“{field}” has a comma, which is what separates a meeting's attendees. Write it without one."
    )
  }

  name = fields[0]
  (team, role) = (spelled(fields[1], edit spellings), spelled(fields[2], edit spellings))
  if not calendar.meetings.is_empty() { refuse("List all the people before the meetings.") }
  if calendar.people.any(other => other.name == name) {
    refuse("There's already a person called {name}.")
  }

  if calendar.people.size >= max_people { refuse("The page takes up to {max_people} people.") }

  hours = read_hours(fields[3])
  calendar.add_person(Person { id: calendar.people.size, name, team, role, hours })
}

fn add_meeting(fields: [Str], edit calendar: Calendar, spellings: Spellings) {
  if fields.size < 3 or fields[..3].has("") {
    refuse("Write a meeting as: meeting Name | times | attendees")
  }

  name = fields[0]
  if calendar.meetings.any(other => other.name == name) {
    refuse("There's already a meeting called {name}.")
  }

  if calendar.meetings.size >= max_meetings {
    refuse("The page takes up to {max_meetings} meetings.")
  }

  all_times = read_times(fields[1])
  if all_times.size > 1 {
    refuse("A meeting has one time of day. Give the other its own line.")
  }

  attendees = read_attendees(fields[2], calendar.people, spellings)
  leeway = read_leeway(fields[3..])
  calendar.add_meeting(Meeting { name, times: all_times[0], attendees, leeway })
}

// Reads the fields that follow a meeting's attendees.
fn read_leeway(fields: [Str]) -> Leeway {
  rule = fields.first() else return :free
  if fields.size > 1 {
    refuse("A meeting can have one ground rule: “fixed” or “within”.")
  }

  match rule.words().list() {
    ["fixed"] => :fixed
    ["within", ..] => :within(read_hours(rule["within".size..]))
    else => refuse(
      "After its attendees, a meeting can have “fixed”, or a window such as “within Mon-Fri 09:00-11:00”."
    )
  }
}

fn add_protection(fields: [Str], edit calendar: Calendar, spellings: Spellings) {
  if fields.size != 2 or fields.has("") {
    refuse("Write protected time as: protect times | people")
  }

  if calendar.people.is_empty() { refuse(people_first) }
  times = read_hours(fields[0])
  for id in read_attendees(fields[1], calendar.people, spellings) { calendar.protect(id, times) }
}

fn read_attendees(text: Str, people: [Person], spellings: Spellings) -> List<Int> {
  claim if succeeds {
    not result.is_empty() and every id in result {
      any person in people { person.id == id }
    }
  }

  var invited = Set<Int>()
  for at, part in text.split(',').list() {
    invariant at == 0 or any person in people { invited.has(person.id) }
    invariant every id in invited {
      any person in people { person.id == id }
    }

    name = part.trim()
    group = spellings.get(group_key(name))
    for person in people_called(name, group, people) { invited.add(person.id) }
  }

  invited.keys().sorted()
}

// What an attendee's name may stand for.
table Meaning | label: Str {
  everyone    | "everyone"
  person      | "a person"
  team        | "a team"
  role        | "a role"
}

// `group` is how the name is spelled as a team or a role, if it is one.
fn Meaning.among(self, people: [Person], name: Str, group: read Text?) -> List<Person> {
  people.filter(person => match self {
    :everyone => name == "everyone"
    :person => name == person.name
    :team => group == person.team
    :role => group == person.role
  })
}

fn people_called(name: Str, group: read Text?, people: [Person]) -> List<Person> {
  claim if succeeds {
    every person in result { people.has(person) }
  }

  // However the name is taken, it means these people or nobody.
  claim if succeeds {
    not result.is_empty() and every meaning: Meaning {
      meaning.among(people, name, group).is_empty() or meaning.among(people, name, group) == result
    }
  }

  meanings = Meaning.all
    .map(meaning => (meaning, meaning.among(people, name, group)))
    .filter(((_, meant)) => not meant.is_empty())
  (_, named) =
    meanings.first() else refuse("“{name}” isn't a person, a team, a role or “everyone”.")
  if meanings.any(((_, meant)) => meant != named) {
    choices = meanings.map(((meaning, meant)) => {
      "{meaning.label} ({meant.map(person => person.name).join(", ")})"
    })

    refuse(
      "“{name}” could mean {choices.join(" or ")}. Rename a person, team or role so that it has just one meaning."
    )
  }

  named
}

fn read_hours(text: Str) -> List<Times> {
  text.split(';').list().flat_map(part => read_times(part))
}

// Reads text such as "Mon-Wed Fri 09:00-12:30 13:30-17:00 weeks 1 3", as one Times for each span.
fn read_times(text: Str) -> List<Times> {
  words = text.words().list()
  weeks_at = words.find_where(word => word is "week" | "weeks")
  weeks = if weeks_at is some(at) { read_weeks(words[at + 1..]) } else { every_week }

  var named_days = List<Weekday>(), spans = List<Span>()
  for word in words[..weeks_at else words.size] {
    if word[0].is_digit() {
      spans.push(read_span(word))
    } else if spans.is_empty() {
      named_days.append(read_weekdays(word))
    } else {
      refuse(
        "“{word}” comes after the times. Put days first, and “;” between different days' hours."
      )
    }
  }

  weekdays = every_weekday.filter(weekday => named_days.has(weekday))
  if weekdays.is_empty() or spans.is_empty() {
    refuse("Give days and times, as in Mon-Fri 09:00-12:30.")
  }

  spans.map(span => Times { weeks, weekdays, span })
}

fn read_weeks(words: [Str]) -> List<Week> {
  if words.is_empty() or not words.all(word => word is "1" | "2" | "3" | "4") {
    refuse("End with weeks from 1 to 4, as in “weeks 1 3”.")
  }

  every_week.filter(week => words.has("{week + 1}"))
}

fn read_weekdays(word: Str) -> List<Weekday> {
  (from, to) = word.cut('-')
  (first, last) = (read_weekday(from), read_weekday(to else from))
  if last < first { refuse("“{word}” ends before it begins.") }
  every_weekday.filter(weekday => first <= weekday <= last)
}

fn read_weekday(word: Str) -> Int {
  weekday_names.find_where(name => name.first_bytes(3) == word)
    else refuse("“{word}” isn't Mon, Tue, Wed, Thu or Fri.")
}

fn read_span(word: Str) -> Span {
  (from, some(to)) =
    word.cut('-') else refuse("“{word}” needs a start and an end, as in 09:00-09:30.")
  (start, end) = (read_clock(from), read_clock(to))
  if end <= start { refuse("“{word}” has to end after it begins.") }
  Span { start, end }
}

// The number of slots from the start of the day.
fn read_clock(word: Str) -> Int {
  (hours, minutes) = word.cut(':')
  hour = hours.parse_digits(10) else -1
  quarter = ["00", "15", "30", "45"].find(minutes else "")
  if hours.size <= 2 and quarter is some(quarters) {
    slot = (hour - first_hour) * slots_an_hour + quarters
    if 0 <= slot <= slots_a_day { return slot }
  }

  refuse("“{word}” isn't a quarter hour from 08:00 to 18:00.")
}
