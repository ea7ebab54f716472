part of times

// Totals are taken over these two, so they mustn't skip or repeat any time.
pub proof fn the_whole_is_counted() {
  claim every_day.size == day_count and every place, day in every_day { day == place }
  claim every day: Day {
    every slot: Slot { whole_week.covers(day, slot) }
  }
}
