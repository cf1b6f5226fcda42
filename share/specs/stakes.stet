// What it means for a change to make a chapter late.
part of stakes

pub spec fn is_made_late(before: Forecast, after: Forecast, chapter: Str, test_day: Date) -> Bool {
  is_in_time(before, chapter, test_day) and not is_in_time(after, chapter, test_day)
}

// Whether a change makes a chapter late, by either its expected day or its planned one.
pub spec fn takes_reason(
  before: Plan,
  after: Plan,
  chapter: Str,
  test_day: Date,
  calendar: Calendar,
  today: Date,
) -> Bool {
  (is_expected_in_time(before, chapter, test_day, calendar, today)
      and not is_expected_in_time(after, chapter, test_day, calendar, today))
    or (is_planned_in_time(before.slots, chapter, test_day, today)
      and not is_planned_in_time(after.slots, chapter, test_day, today))
}
