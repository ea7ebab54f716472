// Lays everyone's four weeks on top of each other, to make one week.
import ./calendar { Meeting, Person }
import ./day { FocusLength, Use, divide_day, is_focus }
import ./times { Day, days_a_week, every_day, slots_a_day, weekday_of }

// How often one slot of the week has each use, among all the people and weeks.
pub data Cell { meeting: Int = 0, scrap: Int = 0, focus: Int = 0, off: Int = 0 }

pub fn Cell.count(self, use: Use) -> edit Int {
  match use {
    :meeting => @meeting
    :scrap => @scrap
    :focus => @focus
    :off => @off
  }
}

pub fn Cell.is_worked(self) -> Bool { @meeting + @scrap + @focus > 0 }

// The share is of everyone, so a slot that few people work is never hot.
pub fn Cell.percent(self, use: Use) -> Int {
  spec whole = @meeting + @scrap + @focus + @off
  claim if whole > 0 and tally(self, use) >= 0 {
    (result * whole - tally(self, use) * 100).abs() * 2 <= whole
  }

  all = @meeting + @scrap + @focus + @off
  if all == 0 { 0 } else { (@count(use) * 100 + all / 2) / all }
}

spec fn use_at(person: Person, meetings: [Meeting], day: Day, slot: Int, length: Int) -> Use {
  if not person.works(day, slot) { return :off }
  if person.is_booked(meetings, day, slot) { return :meeting }
  if is_focus(person, meetings, day, slot, length) { :focus } else { :scrap }
}

// On how many of these days someone spends one slot of the week that way.
spec fn days_spent(
  use: Use,
  person: Person,
  meetings: [Meeting],
  days: [Day],
  weekday: Int,
  slot: Int,
  length: Int,
) -> Int {
  days.count(day => day % 5 == weekday and use_at(person, meetings, day, slot, length) == use)
}

spec fn tally(cell: Cell, use: Use) -> Int {
  match use {
    :meeting => cell.meeting
    :scrap => cell.scrap
    :focus => cell.focus
    :off => cell.off
  }
}

spec fn is_a_week(columns: [List<Cell>]) -> Bool {
  columns.size == days_a_week and every column in columns { column.size == slots_a_day }
}

// A list of cells for each weekday.
pub fn heat(people: [Person], meetings: [Meeting], length: FocusLength) -> List<List<Cell>> {
  claim is_a_week(result)
  claim every weekday in 0..days_a_week {
    every slot in 0..slots_a_day {
      every use: Use {
        tally(result[weekday][slot], use) == people.sum(
          person => days_spent(use, person, meetings, every_day, weekday, slot, length)
        )
      }
    }
  }

  var columns = List.filled(days_a_week, List.filled(slots_a_day, Cell {}))
  for at, person in people {
    invariant is_a_week(columns)
    invariant every weekday in 0..days_a_week {
      every slot in 0..slots_a_day {
        every use: Use {
          tally(columns[weekday][slot], use) == people[..at].sum(
            it => days_spent(use, it, meetings, every_day, weekday, slot, length)
          )
        }
      }
    }

    spec before = columns
    for done, day in every_day {
      invariant every weekday in 0..days_a_week {
        every slot in 0..slots_a_day {
          every use: Use {
            tally(columns[weekday][slot], use)
              == tally(before[weekday][slot], use)
                + days_spent(use, person, meetings, every_day[..done], weekday, slot, length)
          }
        }
      }

      add_day(edit columns[weekday_of(day)], person, meetings, day, length)
    }
  }

  columns
}

fn add_day(
  edit column: List<Cell>,
  person: Person,
  meetings: [Meeting],
  day: Day,
  length: FocusLength,
) {
  proved require column.size == slots_a_day
  claim column.size == slots_a_day
  claim every slot in 0..slots_a_day {
    every use: Use {
      tally(column[slot], use)
        == tally((old column)[slot], use) + Int(use_at(person, meetings, day, slot, length) == use)
    }
  }

  for slot, use in divide_day(person, meetings, day, length) { column[slot].count(use) += 1 }
}
