part of split

// Someone's focus time and clear afternoons depend on when they're booked, and on nothing else
// about the meetings.
pub proof fn same_bookings_same_focus(
  person: Person,
  these: [Meeting],
  those: [Meeting],
  length: Int,
) {
  require every day: Day {
    every slot in 0..slots_a_day {
      person.is_booked(these, day, slot) == person.is_booked(those, day, slot)
    }
  }

  claim focus_of(person, these, length) == focus_of(person, those, length)
  claim afternoons_of(person, these) == afternoons_of(person, those)

  prove every day in every_day { is_same_day(person, these, those, day, length) } by {
    same_bookings_same_day(person, these, those, day, length)
  }
}

spec fn is_same_day(
  person: Person,
  these: [Meeting],
  those: [Meeting],
  day: Day,
  length: Int,
) -> Bool {
  focus_minutes(person, these, day, whole_week, length)
      == focus_minutes(person, those, day, whole_week, length)
    and is_clear_afternoon(person, these, day) == is_clear_afternoon(person, those, day)
}

pub proof fn same_bookings_same_day(
  person: Person,
  these: [Meeting],
  those: [Meeting],
  day: Day,
  length: Int,
) {
  require every slot in 0..slots_a_day {
    person.is_booked(these, day, slot) == person.is_booked(those, day, slot)
  }

  claim is_same_day(person, these, those, day, length)

  prove every slot in 0..slots_a_day {
    is_focus(person, these, day, slot, length) == is_focus(person, those, day, slot, length)
  }
}

// A loss is shown as large as the gain that would undo it.
pub proof fn losses_round_as_gains_do(gain: Int, loss: Int) {
  require gain + loss == 0
  claim weekly_change(gain) + weekly_change(loss) == 0
}

proof fn every_afternoon_is_as_laid_out(person: Person, meetings: [Meeting]) {
  claim every day in every_day {
    has_clear_afternoon(lay_out(person, meetings, day)) == is_clear_afternoon(person, meetings, day)
  }
}
