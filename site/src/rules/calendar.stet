// Who works when, and which meetings they're invited to.
import ./times { Day, Times }

// A person works whenever any of their `hours` says so. Lunch is a gap between two of them.
pub data Person { key id: Int, name: Text, team: Text, role: Text, hours: List<Times> }

// A recurring meeting is known by its name. `attendees` has people's ids.
pub data Meeting { key name: Text, times: Times, attendees: List<Int> }

pub data Calendar { people: List<Person>, meetings: List<Meeting> }

pub fn Person.works(self, day: Day, slot: Int) -> Bool {
  @hours.any(times => times.covers(day, slot))
}

pub fn Person.attends(self, meeting: Meeting) -> Bool { meeting.attendees.has(@id) }

pub fn Person.is_booked(self, meetings: [Meeting], day: Day, slot: Int) -> Bool {
  meetings.any(meeting => @attends(meeting) and meeting.times.covers(day, slot))
}

pub fn all_but(meetings: [Meeting], name: Str) -> List<Meeting> {
  claim every meeting in meetings { result.has(meeting) == (meeting.name != name) }
  claim every meeting in result { meetings.has(meeting) }

  meetings.filter(meeting => meeting.name != name)
}
