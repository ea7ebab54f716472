// Lays everyone's four weeks on top of each other, to make one week.
import ./calendar { Meeting, Person }
import ./day { FocusLength, Use, divide_day }
import ./times { days_a_week, every_day, slots_a_day, weekday_of }

// How often one slot of the week has each use, among all the people and weeks.
pub data Cell { meeting: Int = 0, scrap: Int = 0, focus: Int = 0, off: Int = 0 }

pub fn Cell.count(self, use: Use) -> edit Int {
  match use {
    :meeting => @meeting
    :scrap => @scrap
    :focus => @focus
    :off => @off
  }
}

pub fn Cell.is_worked(self) -> Bool { @meeting + @scrap + @focus > 0 }

// The share is of everyone, so a slot that few people work is never hot.
pub fn Cell.percent(self, use: Use) -> Int {
  all = @meeting + @scrap + @focus + @off
  if all == 0 { 0 } else { (@count(use) * 100 + all / 2) / all }
}

// A list of cells for each weekday.
pub fn heat(people: [Person], meetings: [Meeting], length: FocusLength) -> List<List<Cell>> {
  var columns = List.filled(days_a_week, List.filled(slots_a_day, Cell {}))
  for person in people {
    for day in every_day {
      for slot, use in divide_day(person, meetings, day, length) {
        columns[weekday_of(day)][slot].count(use) += 1
      }
    }
  }

  columns
}
