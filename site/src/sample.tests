import ./rules/calendar { Leeway }
import ./rules/fixtures { on }
import ./rules/reader { read_calendar }
import ./rules/split { clear_afternoons, split_person }
import ./rules/times { every_weekday, whole_week }

test "everyone has exactly ten hours of meetings a week, and nobody has a clear afternoon" {
  calendar = read_calendar(sample_text)
  for person in calendar.people {
    minutes = split_person(person, calendar.meetings, whole_week, 8).meetings
    expect (person.name, minutes) == (person.name, 4 * 10 * 60)
    expect (person.name, clear_afternoons(person, calendar.meetings)) == (person.name, 0)
  }
}

test "three meetings are fixed, the stand-ups stay early, and Wednesday afternoon is protected" {
  calendar = read_calendar(sample_text)
  expect calendar.meetings.filter(it => it.leeway == :fixed).map(it => it.name)
    == ["All-staff call", "Supplier review", "Portfolio board"]
  expect calendar.meetings.filter(it => it.leeway is :within(_)).map(it => (it.name, it.leeway))
    == ["Passports", "Grants", "Licensing"].map(
      team => ("{team} stand-up", Leeway.within([on(every_weekday, 900, 1100)]))
    )
  expect calendar.people.all(person => person.protected == [on([2], 1300, 1800)])
}
