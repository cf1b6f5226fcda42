// When each chapter of a plan is expected to end, which is what decides whether it qualifies for a
// test. It's worked out whenever it's needed, and never saved.
part specs/forecast

import time { Date }
import ./calendar { Calendar, numbers_keep_order, numbers_rise }
import ./plan { length_of, Plan, Slot }

// A chapter is `overdue` if it should have ended by now, so it counts as finishing today. Only the
// first that's still to teach can be, since the rest then wait for it.
pub type Pace = as_planned | overdue | delayed(Delay)

// What's behind a delay: the overdue chapter, a holiday that has taken class days, or both.
pub data Delay { by_overdue: Bool = false, by_holiday: Bool = false }

pub data Expected { key chapter: Text, ends: Date, pace: Pace }

// The chapters are in the plan's order.
pub data Forecast { chapters: List<Expected> }

pub fn Forecast.new(plan: Plan, calendar: Calendar, today: Date) -> Forecast {
  claim identical(Forecast.of(plan, calendar, today), some(result))

  Forecast.of(plan, calendar, today) else panic("no plan runs past the last date that there is")
}

// Claims call this one, since a rule of the store can only be proved of code that can't panic.
pub fn Forecast.of(plan: Plan, calendar: Calendar, today: Date) -> Forecast? {
  claim never panics
  claim if result is some(forecast) { forecast.is_realistic(plan.slots, today) }
  claim if result is some(forecast) { forecast.has_every_class_day(plan.slots, calendar, today) }

  var chapters = List<Expected>()
  for at, slot in plan.slots {
    invariant chapters.size == at
    invariant every i in 0..at { is_possible(chapters[i], plan.slots[i], today) }
    invariant every i in 0..at { has_time(plan.slots, i, chapters[i].ends, calendar, today) }

    wait = chapters.last()?.wait_after(calendar)
    proof numbers_keep_order(calendar, today, slot.starts)
    proof if chapters.last() is some(last) {
      numbers_keep_order(calendar, today, last.ends)
      numbers_rise(calendar, last.ends, last.ends)
    }

    chapters.push(try expectation(slot, wait, calendar, today))
  }

  Forecast { chapters }
}

// The number of the first class day that a late chapter leaves for the next, and why.
data Wait { until: Int, delay: Delay }

fn Expected.wait_after(self, calendar: Calendar) -> Wait? {
  match @pace {
    :as_planned => none
    :overdue => Wait { until: calendar.first_from(@ends), delay: Delay { by_overdue: true } }
    :delayed(delay) => Wait { until: calendar.first_after(@ends), delay }
  }
}

fn expectation(slot: Slot, wait: Wait?, calendar: Calendar, today: Date) -> Expected? {
  claim never panics
  claim if result is some(expected) {
    is_possible(expected, slot, today)
      and (slot.is_taught or has_days(slot, slot.starts, expected.ends, calendar))
  }

  claim if result is some(expected) and not slot.is_taught and wait is some(Wait { until, .. }) {
    calendar.first_after(expected.ends) - until >= slot.class_days(calendar)
  }

  var ends = slot.ends, pace = Pace.as_planned
  if slot.is_taught { return Expected { chapter: slot.chapter, ends, pace } }

  (length, has_lost_days) = (length_of(slot, calendar), slot.has_lost_days(calendar))
  if has_lost_days {
    ends = try last_day(calendar.first_from(slot.starts), length, calendar)
    proof numbers_keep_order(calendar, ends, slot.ends)
    pace = :delayed(Delay { by_holiday: true })
  }

  if wait is some(Wait { until, delay }) and calendar.first_after(slot.starts) <= until {
    later = try last_day(until, length, calendar)
    proof numbers_keep_order(calendar, later, ends)
    proof numbers_keep_order(calendar, ends, later)
    if later > ends {
      ends = later
      pace = :delayed(Delay { ..delay, by_holiday: delay.by_holiday or has_lost_days })
    }
  }

  proof numbers_keep_order(calendar, ends, today)
  proof numbers_keep_order(calendar, slot.starts, slot.starts)
  if ends < today { (ends, pace) = (today, :overdue) }
  Expected { chapter: slot.chapter, ends, pace }
}

fn last_day(start: Int, length: Int, calendar: Calendar) -> Date? {
  calendar.checked_date_of(try start.checked_add(length - 1))
}

pub fn Forecast.of_chapter(self, chapter: Str) -> Expected? {
  @chapters.first_where(it => it.chapter == chapter)
}

// ## When a chapter is due

// Returns a chapter's planned last day, or the day that a holiday has pushed it to.
pub fn due_day(plan: Plan, slot: Slot, calendar: Calendar) -> Date {
  by_holidays(plan, calendar).of_chapter(slot.chapter)?.ends else slot.ends
}

// Returns the chapters that should be over by now, and haven't been marked as taught.
pub fn overdue_chapters(plan: Plan, calendar: Calendar, today: Date) -> List<Text> {
  // Nobody is asked to mark a chapter until its planned days, and all of its class days, have gone.
  claim every chapter in result {
    any slot in plan.slots {
      slot.chapter == chapter
        and not slot.is_taught
        and slot.ends < today
        and any day: Date { day < today and has_days(slot, slot.starts, day, calendar) }
    }
  }

  var overdue = List<Text>()
  for at, due in by_holidays(plan, calendar).chapters {
    if not plan.slots[at].is_taught and due.ends < today { overdue.push(due.chapter) }
  }

  overdue
}

// On a plan's first day nothing is overdue, so only holidays delay anything.
fn by_holidays(plan: Plan, calendar: Calendar) -> Forecast {
  first = plan.slots.first() else return Forecast { chapters: [] }
  Forecast(plan, calendar, first.starts)
}

// ## Qualifying

pub fn Forecast.finishes_before(self, chapter: Str, test_day: Date) -> Bool {
  claim result == is_in_time(self, chapter, test_day)

  @chapters.any(it => it.ends < test_day and it.chapter == chapter)
}

// There's a forecast for each batch, which is empty if nobody has made its plan.
pub fn qualifies(forecasts: [Forecast], chapter: Str, test_day: Date) -> Bool {
  claim result
    == (forecasts.size > 0 and every forecast in forecasts {
      any it in forecast.chapters { it.chapter == chapter and it.ends < test_day }
    })

  not forecasts.is_empty() and forecasts.all(it => it.finishes_before(chapter, test_day))
}
