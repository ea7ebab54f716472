import ./fixtures { full_timer, on, random_calendar }
import ./model

test "an excused person gains what was promised, and nobody else's time changes" (seed: u32) {
  calendar = random_calendar(seed)
  (people, before, length) = (calendar.people, calendar.meetings, [6, 8, 12][Int(seed % 3)])
  (meeting, excused) = (before[0], people[Int(seed / 3 % 3)])
  if not can_excuse(excused, meeting, people) { return }
  after = [without_excused(meeting, [excused.name], people)].list() + before[1..]
  gain = gain_if_excused(excused, meeting.name, before, length)
  expect gain >= 0 and gain == model.gain([excused], before, after, 15 * length)
  for other in people.filter(it => it != excused) {
    expect model.split(other, after, whole_week, 15 * length)
      == model.split(other, before, whole_week, 15 * length)
  }
}

test "people are excused just when enough are left, by a count of every minute" (
  seed: u32,
  picks: [Bool; 3],
) {
  calendar = random_calendar(seed)
  (people, meeting) = (calendar.people, calendar.meetings[0])
  invited = people.filter(it => meeting.attendees.has(it.id))
  left = invited.filter(it => not picks[it.id])
  attending = if model.are_enough(left, meeting, people) { left } else { invited }
  attended = without_excused(meeting, people.filter(it => picks[it.id]).map(it => it.name), people)
  expect attended.attendees == attending.map(it => it.id)
  for person in attending {
    expect can_excuse(person, attended, people)
      == model.are_enough(attending.filter(it => it != person), meeting, people)
  }
}

test "if nobody who's invited is at work then, anyone but the last can be excused" {
  people = [full_timer(0), full_timer(1), full_timer(2)]
  lunch = Meeting { name: "Lunch", times: on([0], 1200, 1300), attendees: [0, 1] }
  thinned = without_excused(lunch, ["Person 0"], people)
  expect can_excuse(people[0], lunch, people) and thinned.attendees == [1]
  expect not can_excuse(people[1], thinned, people)
}
