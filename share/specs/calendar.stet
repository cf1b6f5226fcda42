// Lemmas about how class days are numbered.
part of calendar

// Later days have higher numbers, and a day's own isn't past that of the next class day.
pub proof fn numbers_rise(calendar: Calendar, day: Date, later_day: Date) {
  claim if day < later_day { calendar.first_after(day) <= calendar.first_from(later_day) }
  claim calendar.first_from(day) <= calendar.first_after(day)

  few_holidays_between(
    calendar,
    weekdays_before(day.day_number()),
    weekdays_before(day.day_number() + 1),
  )
  if day < later_day {
    few_holidays_between(
      calendar,
      weekdays_before(day.day_number() + 1),
      weekdays_before(later_day.day_number()),
    )
  }
}

// The same, for any two days in order.
pub proof fn numbers_keep_order(calendar: Calendar, day: Date, later_day: Date) {
  claim if day <= later_day {
    calendar.first_from(day) <= calendar.first_from(later_day)
      and calendar.first_after(day) <= calendar.first_after(later_day)
  }

  claim calendar.first_after(day) <= calendar.first_from(day) + 1

  numbers_rise(calendar, day, later_day)
  numbers_rise(calendar, later_day, later_day)
}

// No holiday is kept twice, so a stretch of weekdays has no more holidays than days.
proof fn few_holidays_between(calendar: Calendar, from: Int, to: Int) {
  require from <= to
  decreases to - from
  claim calendar.holidays.partition_point(it => it < to)
      - calendar.holidays.partition_point(it => it < from)
    <= to - from

  if from < to { few_holidays_between(calendar, from, to - 1) }
}
