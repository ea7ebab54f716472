import ./rules/reader { read_calendar }
import ./rules/split { clear_afternoons, split_person }
import ./rules/times { whole_week }

test "everyone has exactly ten hours of meetings a week, and nobody has a clear afternoon" {
  calendar = read_calendar(sample_text)
  for person in calendar.people {
    minutes = split_person(person, calendar.meetings, whole_week, 8).meetings
    expect (person.name, minutes) == (person.name, 4 * 10 * 60)
    expect (person.name, clear_afternoons(person, calendar.meetings)) == (person.name, 0)
  }
}
