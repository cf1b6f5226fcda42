// The days on which classes meet, which are all but Sundays and holidays.
//
// Class days are numbered in order, so that "six class days later" is a plain addition.
part specs/calendar

import calls
import time { Date }
import zone

// India has one time zone, and no summer time.
const india_offset = 330m

pub fn today_at(now: Moment) -> Date { time.date(now + india_offset) }

// As in "Sun 14 Mar", or "Tue 14 Mar 2028" if that isn't today's year.
pub fn day_text(day: Date, today: Date) -> Text {
  if day.year == today.year { yearless_text(day) } else { day_and_year_text(day) }
}

// As in "Sun 14 Mar 2027".
pub fn day_and_year_text(day: Date) -> Text { "{yearless_text(day)} {day.year}" }

// This is private, so that no screen can leave out a year without saying what day it is.
fn yearless_text(day: Date) -> Text { zone.format("%a %-d %b", day.start_of_day()) }

// Catches a mistyped year.
pub fn is_within_two_years(day: Date, today: Date) -> Bool {
  time.days_between(today, day).abs() <= 731
}

// Refuses any other day that's typed. `field` names the form's field that it came from.
pub fn check_within_two_years(day: Date, today: Date, field: Str? = none) {
  if not is_within_two_years(day, today) {
    fail calls.invalid("Choose a day within two years of today.", field: field)
  }
}

// Each holiday is kept as its `weekdays_before`, in order.
pub type Calendar { holidays: List<Int> }
  claim every i in 0..@holidays.size {
    every j in 0..i { @holidays[j] < @holidays[i] }
  }

pub fn Calendar.new(holidays: [Date]) -> Calendar {
  var numbers = List<Int>()
  days = holidays.sorted()
  for at, day in days {
    invariant every number in numbers {
      every later in days[at..] { number <= weekdays_before(later.day_number()) }
    }

    number = weekdays_before(day.day_number())
    if day.weekday() != 7 and numbers.last() != number { numbers.push(number) }
  }

  Calendar { holidays: numbers }
}

// The number of the first class day that's on or after `day`.
pub fn Calendar.first_from(self, day: Date) -> Int { @class_days_before(day.day_number()) }

// The number of the first class day that's after `day`.
pub fn Calendar.first_after(self, day: Date) -> Int { @class_days_before(day.day_number() + 1) }

// How many class days there are from `first` to `last`, including both.
pub fn Calendar.count(self, first: Date, last: Date) -> Int {
  @first_after(last) - @first_from(first)
}

// The date of the class day that has this number.
pub fn Calendar.date_of(self, number: Int) -> Date {
  claim @first_from(result) == number and @first_after(result) == number + 1

  @checked_date_of(number) else panic("no plan runs past the last date that there is")
}

pub fn Calendar.checked_date_of(self, number: Int) -> Date? {
  claim never panics
  claim if result is some(day) {
    @first_from(day) == number and @first_after(day) == number + 1
  }

  var weekdays = Int(try i32.of(number))
  for at, holiday in @holidays {
    // It has stepped over the holidays that come before it, and no others.
    invariant 0 <= weekdays - number <= at
    invariant every i in 0..weekdays - number { @holidays[i] < weekdays }
    invariant every i in weekdays - number..at { @holidays[i] > weekdays }

    if holiday <= weekdays { weekdays += 1 }
  }

  day_number = weekdays.floor_div(6) * 7 + weekdays.floor_mod(6) + first_monday
  Date.from_day_number(try time.DayNumber.of(day_number))
}

fn Calendar.class_days_before(self, day_number: Int) -> Int {
  weekdays = weekdays_before(day_number)
  weekdays - @holidays.partition_point(holiday => holiday < weekdays)
}

// The day number of 5 January 1970.
const first_monday = 4

// Counts the days other than Sundays from `first_monday` up to this day, which isn't included.
fn weekdays_before(day_number: Int) -> Int {
  days = day_number - first_monday
  days.floor_div(7) * 6 + days.floor_mod(7)
}
