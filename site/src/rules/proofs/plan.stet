part of plan

// However many meetings are removed, nobody loses a slot of focus time, and what's still booked is
// just what the other meetings cover.
pub proof fn removing_meetings(
  plan: Plan,
  people: [Person],
  meetings: [Meeting],
  person: Person,
  day: Day,
  slot: Int,
  length: Int,
) {
  require every _, change in plan.changes { change == :removed }
  claim person.is_booked(plan.apply(people, meetings), day, slot) == any meeting in meetings {
    not plan.changes.has(meeting.name)
      and person.attends(plan.as_attended(meeting, people))
      and meeting.times.covers(day, slot)
  }

  claim if is_focus(person, meetings, day, slot, length) {
    is_focus(person, plan.apply(people, meetings), day, slot, length)
  }
}
