import ./fixtures { full_timer, meeting, on, removing }

test "an edit keeps the changes to meetings that have the same name and times, and no others" {
  (monday, tuesday) = (on([0], 900, 1000), on([1], 900, 1000))
  before = ["Kept", "Retimed", "Renamed", "Deleted"].map(name => meeting(name, monday, [0]))
  after = [
    meeting("New name", monday, [0]),
    meeting("Retimed", on([0], 900, 1000, weeks: [0]), [0]),
    meeting("Kept", monday, [0, 1]),
  ]

  var plan = removing(["Retimed", "Renamed", "Deleted", "New name"])
  plan.set(before[0], :moved(tuesday))
  carry_over(edit plan, before, after, [full_timer(0)])
  expect plan == Plan.of("Kept", :moved(tuesday))
}
