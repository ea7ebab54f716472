// A brush is a rectangle on the heat map. It stands for those hours in all four weeks.
import ./times {
  Day, Slot, Span, Times, Weekday, days_a_week, every_week, every_weekday, slots_a_day,
  slots_an_hour,
}

pub data Spot { weekday: Weekday, slot: Slot }

// A drag starts at `anchor` and ends at `tip`, in any direction.
pub data Brush { anchor: Spot, tip: Spot }

// The nearest spot that's on the map.
fn spot_near(weekday: Int, slot: Int) -> Spot {
  Spot { weekday: weekday.clamp(0, days_a_week - 1), slot: slot.clamp(0, slots_a_day - 1) }
}

// Takes fractions of the map's width and height.
pub fn spot_at(across: F64, down: F64) -> Spot {
  Spot {
    weekday: (across * F64(days_a_week)).floor().to_int_clamped(0, days_a_week - 1),
    slot: (down * F64(slots_a_day)).floor().to_int_clamped(0, slots_a_day - 1),
  }
}

pub fn Brush.over(first: Weekday, last: Weekday, span: Span) -> Brush {
  Brush {
    anchor: Spot { weekday: first, slot: span.start },
    tip: Spot { weekday: last, slot: span.end - 1 },
  }
}

pub fn Brush.hour_at(spot: Spot) -> Brush {
  start = spot.slot - spot.slot % slots_an_hour
  Brush.over(spot.weekday, spot.weekday, Span { start, end: start + slots_an_hour })
}

spec fn is_between(value: Int, one: Int, other: Int) -> Bool {
  one <= value <= other or other <= value <= one
}

pub fn Brush.region(self) -> Times {
  claim every day: Day {
    every slot: Slot {
      result.covers(day, slot)
        == (is_between(day % 5, @anchor.weekday, @tip.weekday)
          and is_between(slot, @anchor.slot, @tip.slot))
    }
  }

  (first, last) = (min(@anchor.weekday, @tip.weekday), max(@anchor.weekday, @tip.weekday))
  Times {
    weeks: every_week,
    weekdays: every_weekday.filter(weekday => first <= weekday <= last),
    span: Span { start: min(@anchor.slot, @tip.slot), end: max(@anchor.slot, @tip.slot) + 1 },
  }
}

pub fn Brush.stretched(self, days: Int, slots: Int) -> Brush {
  Brush { anchor: @anchor, tip: spot_near(@tip.weekday + days, @tip.slot + slots) }
}

// A brush that's against the edge stays there, and keeps its size.
pub fn Brush.shifted(self, days: Int, slots: Int) -> Brush {
  shifted = Brush {
    anchor: spot_near(@anchor.weekday + days, @anchor.slot + slots),
    tip: spot_near(@tip.weekday + days, @tip.slot + slots),
  }

  if shifted.extent() == @extent() { shifted } else { self }
}

fn Brush.extent(self) -> (Int, Int) { (@tip.weekday - @anchor.weekday, @tip.slot - @anchor.slot) }
