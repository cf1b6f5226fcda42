// The day with this number in March 2027, whose 1st is a Monday. It runs on into other months, so
// that 0 is 28 February and 32 is 1 April.
pub fn march(day: Int) -> Date {
  Date.parse("2027-02-28")?.plus_days(day) else panic("in range")
}

test "a day begins at midnight in Kota" {
  expect today_at(time.parse("2027-03-01T18:29:59Z") else never) == march(1)
  expect today_at(time.parse("2027-03-01T18:30:00Z") else never) == march(2)
}

test "Sundays and holidays aren't class days" {
  calendar = Calendar([march(9), march(7), march(8), march(9)])
  expect calendar.count(march(1), march(14)) == 10
  expect calendar.date_of(calendar.first_after(march(6))) == march(10)
}

type DayOfMarch = Int where -20 <= it <= 40

test "numbering agrees with going through the days one at a time" (
  days_off: List<DayOfMarch>,
  from: DayOfMarch,
) {
  holidays = days_off.map(day => march(day))
  calendar = Calendar(holidays)
  class_days =
    march(from).through(march(60)).filter(it => it.weekday() != 7 and not holidays.has(it))
  expect calendar.count(march(from), march(60)) == class_days.size
  for at, day in class_days {
    expect calendar.date_of(calendar.first_from(march(from)) + at) == day
  }
}
