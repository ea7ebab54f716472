import ./fixtures { random_calendar }
import ./model

test "an excused person gains what was promised, and nobody else's time changes" (seed: u32) {
  set_time_limit(120s)
  calendar = random_calendar(seed)
  (people, before, length) = (calendar.people, calendar.meetings, [6, 8, 12][Int(seed % 3)])
  (meeting, excused) = (before[0], people[Int(seed / 3 % 3)])
  if not can_excuse(excused, meeting) { return }
  after = [without(meeting, [excused.name], people)].list() + before[1..]
  gain = gain_if_excused(excused, meeting, before, length)
  expect gain >= 0 and gain == model.gain([excused], before, after, 15 * length)
  for other in people.filter(it => it != excused) {
    expect model.split(other, after, whole_week, 15 * length)
      == model.split(other, before, whole_week, 15 * length)
  }
}
