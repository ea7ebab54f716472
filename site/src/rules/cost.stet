// Charges a meeting by comparing each day that it's on with the same day without it.
import ./calendar { Meeting, Person, all_but }
import ./day { FocusLength, Use, divide_day }
import ./pieces { pieces }
import ./times { Day, Span, Times, every_day, slot_minutes }

// A meeting's cost over the four weeks.
// - `broken` counts the long stretches that it leaves no focus time in.
// - `occupied` is the working minutes that it takes, even those that another meeting takes too.
// - `scraps` is the minutes round it that would be focus time without it, and are scraps with it.
pub data Cost { broken: Int = 0, occupied: Int = 0, scraps: Int = 0 }

pub fn Cost.minutes(self) -> Int { @occupied + @scraps }

pub data Charge { meeting: Meeting, cost: Cost }

// One attendee's day, with a meeting and without it.
pub data Comparison { person: Int, day: Day, with_it: List<Use>, without_it: List<Use> }

// Every day that the meeting is on, for each of `people` who attends it.
pub fn compare_days(
  meeting: Meeting,
  people: [Person],
  meetings: [Meeting],
  length: FocusLength,
) -> List<Comparison> {
  others = all_but(meetings, meeting.name)
  days = every_day.filter(day => meeting.times.falls_on(day))
  var comparisons = List<Comparison>()
  for person in people {
    if not person.attends(meeting) { continue }
    for day in days {
      with_it = divide_day(person, meetings, day, length)
      without_it = divide_day(person, others, day, length)
      comparisons.push(Comparison { person: person.id, day, with_it, without_it })
    }
  }

  comparisons
}

// The cost that falls within one span of the day. A broken stretch counts if any of it does.
pub fn Comparison.cost(self, meeting: Meeting, within: Span) -> Cost {
  var cost = Cost {}
  cost.broken = pieces(@without_it).count(piece => {
    piece.use == :focus
      and piece.span.overlaps(within)
      and not @with_it[piece.span.start..piece.span.end].has(:focus)
  })

  for slot in within.start..within.end {
    if @with_it[slot] == :meeting and meeting.times.span.has(slot) { cost.occupied += slot_minutes }
    if @with_it[slot] == :scrap and @without_it[slot] == :focus { cost.scraps += slot_minutes }
  }

  cost
}

// What a meeting costs these people within a region, even if it's held outside it.
pub fn cost_of(
  meeting: Meeting,
  people: [Person],
  meetings: [Meeting],
  region: Times,
  length: FocusLength,
) -> Cost {
  var total = Cost {}
  for comparison in compare_days(meeting, people, meetings, length) {
    if not region.falls_on(comparison.day) { continue }
    cost = comparison.cost(meeting, region.span)
    total.broken += cost.broken
    total.occupied += cost.occupied
    total.scraps += cost.scraps
  }

  total
}

spec fn costs_no_less(a: Cost, b: Cost) -> Bool {
  a.broken > b.broken or (a.broken == b.broken and a.occupied + a.scraps >= b.occupied + b.scraps)
}

// The meetings that cost these people anything in the region. Those that break the most stretches
// come first, and a tie goes to the one that costs more time.
pub fn rank(
  people: [Person],
  meetings: [Meeting],
  region: Times,
  length: FocusLength,
) -> List<Charge> {
  claim every i in 1..result.size { costs_no_less(result[i - 1].cost, result[i].cost) }
  claim is_permutation(
    result,
    meetings
      .map(meeting => Charge { meeting, cost: cost_of(meeting, people, meetings, region, length) })
      .filter(charge => charge.cost != Cost {}),
  )

  meetings
    .map(meeting => Charge { meeting, cost: cost_of(meeting, people, meetings, region, length) })
    .filter(charge => charge.cost != Cost {})
    .sorted_by(charge => (-charge.cost.broken, -charge.cost.minutes()))
}
