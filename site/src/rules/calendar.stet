// Who works when, and which meetings they're invited to.
import ./times { Day, Times }

// A person works whenever any of their `hours` says so. Lunch is a gap between two of them. No
// meeting of theirs may be moved onto their `protected` times.
pub data Person {
  key id: Int,
  name: Text,
  team: Text,
  role: Text,
  hours: List<Times>,
  protected: List<Times> = [],
}

// How far a plan may change a meeting. A window is all the time that any of its parts covers.
pub type Leeway = free | fixed | within(window: List<Times>)

// A recurring meeting is known by its name. `attendees` has people's ids.
pub data Meeting { key name: Text, times: Times, attendees: List<Int>, leeway: Leeway = :free }

pub type Calendar { pub readonly people: List<Person>, pub readonly meetings: List<Meeting> }
  // Views look people up by their ids, and plans and costs pick out a meeting by its name.
  claim are_numbered(@people)
  claim have_own_names(@meetings)
  // A plan excuses people by their names.
  claim every one in @people {
    every other in @people { one.name != other.name or one.id == other.id }
  }

pub spec fn are_numbered(people: [Person]) -> Bool {
  every place, person in people { person.id == place }
}

pub spec fn have_own_names(meetings: [Meeting]) -> Bool {
  every i, one in meetings {
    every j, other in meetings { i == j or one.name != other.name }
  }
}

// The meeting is on the list, and its name picks it out.
pub spec fn is_one_of(meeting: Meeting, meetings: [Meeting]) -> Bool {
  meetings.has(meeting) and have_own_names(meetings)
}

// Each meeting has an attendee, and its attendees are all people on the list.
pub spec fn are_attended(meetings: [Meeting], head_count: Int) -> Bool {
  every meeting in meetings {
    not meeting.attendees.is_empty() and every id in meeting.attendees { 0 <= id < head_count }
  }
}

pub fn Calendar.new() -> Calendar { Calendar { people: [], meetings: [] } }

pub fn Calendar.add_person(edit self, person: Person) {
  proved require person.id == @people.size
  proved require every other in @people { other.name != person.name }

  @people.push(person)
}

pub fn Calendar.add_meeting(edit self, meeting: Meeting) {
  proved require every other in @meetings { other.name != meeting.name }

  @meetings.push(meeting)
}

pub fn Calendar.protect(edit self, id: Int, times: [Times]) { @people[id].protected.extend(times) }

pub fn Person.works(self, day: Day, slot: Int) -> Bool {
  @hours.any(times => times.covers(day, slot))
}

pub fn Person.attends(self, meeting: Meeting) -> Bool { meeting.attendees.has(@id) }

pub fn Person.is_booked(self, meetings: [Meeting], day: Day, slot: Int) -> Bool {
  meetings.any(meeting => @attends(meeting) and meeting.times.covers(day, slot))
}

pub fn all_but(meetings: [Meeting], name: Str) -> List<Meeting> {
  claim every meeting in meetings { result.has(meeting) == (meeting.name != name) }
  claim every meeting in result { meetings.has(meeting) }

  meetings.filter(meeting => meeting.name != name)
}
