import ./fixtures { full_timer, meeting, on, person }
import ./times { every_day }

// One letter for each slot, from 08:00, with a space after each hour.
fn letters(uses: [Use]) -> Text {
  hours = uses.chunks(4).list().map(hour => hour.map(use => letter(use)).join(""))
  hours.join(" ")
}

table letter(use: Use) -> Text {
  :off     => "."
  :meeting => "M"
  :scrap   => "s"
  :focus   => "F"
}

test "a half-hour meeting can leave nothing of a four-hour afternoon" {
  sync = meeting("Sync", on([0], 1445, 1515), [0])
  expect letters(divide_day(full_timer(0), [sync], 0, 8))
    == ".... FFFF FFFF FFFF .... ssss sssM Msss ssss ...."
}

test "a stretch of exactly the focus length counts" {
  sync = meeting("Sync", on([0], 1500, 1515), [0])
  expect letters(divide_day(full_timer(0), [sync], 0, 8))
    == ".... FFFF FFFF FFFF .... FFFF FFFF Msss ssss ...."
}

test "lunch ends a stretch, and a meeting over lunch isn't working time" {
  talk = meeting("Talk", on([0], 1130, 1315), [0])
  expect letters(divide_day(full_timer(0), [talk], 0, 12))
    == ".... ssss ssss ssMM .... MFFF FFFF FFFF FFFF ...."
}

test "a stretch can reach both ends of the day, across hours that touch or overlap" {
  worker = person(0, [on([0], 1200, 1800), on([0], 800, 1000), on([0], 1000, 1300)])
  expect divide_day(worker, [], 0, 40).all(use => use == :focus)
}

test "a meeting only counts on its own days, and for its own attendees" {
  meetings = [meeting("Retro", on([2], 900, 1700, weeks: [1, 3]), [0])]
  busy_days = every_day.filter(day => divide_day(full_timer(0), meetings, day, 8).has(:meeting))
  expect busy_days == [7, 17]
  expect not divide_day(full_timer(1), meetings, 7, 8).has(:meeting)
}
