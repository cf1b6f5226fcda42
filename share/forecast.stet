// When each chapter of a plan is expected to end, which is what decides whether it qualifies for a
// test. It's worked out whenever it's needed, and never saved.
import time { Date }
import ./calendar { Calendar }
import ./plan { length_of, Plan, Slot }

// A chapter is `overdue` if it should have ended by now, so it counts as finishing today. Only the
// first that's still to teach can be, since the rest then wait for it.
pub type Pace = as_planned | overdue | delayed(Delay)

// What's behind a delay: the overdue chapter, a holiday that has taken class days, or both.
pub data Delay { by_overdue: Bool = false, by_holiday: Bool = false }

pub data Expected { key chapter: Text, ends: Date, pace: Pace }

// The chapters are in the plan's order.
pub data Forecast { chapters: List<Expected> }

pub fn Forecast.new(plan: Plan, calendar: Calendar, today: Date) -> Forecast {
  claim result.is_realistic(plan.slots, today)
  claim result.has_every_class_day(plan.slots, calendar, today)

  var chapters = List<Expected>()
  for slot in plan.slots {
    wait = chapters.last()?.wait_after(calendar)
    chapters.push(expectation(slot, wait, calendar, today))
  }

  Forecast { chapters }
}

// The number of the first class day that a late chapter leaves for the next, and why.
data Wait { until: Int, delay: Delay }

fn Expected.wait_after(self, calendar: Calendar) -> Wait? {
  match @pace {
    :as_planned => none
    :overdue => Wait { until: calendar.first_from(@ends), delay: Delay { by_overdue: true } }
    :delayed(delay) => Wait { until: calendar.first_after(@ends), delay }
  }
}

fn expectation(slot: Slot, wait: Wait?, calendar: Calendar, today: Date) -> Expected {
  var ends = slot.ends, pace = Pace.as_planned
  if slot.is_taught { return Expected { chapter: slot.chapter, ends, pace } }

  (length, has_lost_days) = (length_of(slot, calendar), slot.has_lost_days(calendar))
  if has_lost_days {
    ends = calendar.date_of(calendar.first_from(slot.starts) + length - 1)
    pace = :delayed(Delay { by_holiday: true })
  }

  if wait is some(Wait { until, delay }) and calendar.first_after(slot.starts) <= until {
    later = calendar.date_of(until + length - 1)
    if later > ends {
      ends = later
      pace = :delayed(Delay { ..delay, by_holiday: delay.by_holiday or has_lost_days })
    }
  }

  if ends < today { (ends, pace) = (today, :overdue) }
  Expected { chapter: slot.chapter, ends, pace }
}

pub fn Forecast.of_chapter(self, chapter: Str) -> Expected? {
  @chapters.first_where(it => it.chapter == chapter)
}

// ## Qualifying

pub fn Forecast.finishes_before(self, chapter: Str, test_day: Date) -> Bool {
  claim result == is_in_time(self, chapter, test_day)

  @chapters.any(it => it.ends < test_day and it.chapter == chapter)
}

// What `finishes_before` has to mean, for claims.
pub spec fn is_in_time(forecast: Forecast, chapter: Str, test_day: Date) -> Bool {
  any it in forecast.chapters { it.chapter == chapter and it.ends < test_day }
}

// There's a forecast for each batch, which is empty if nobody has made its plan.
pub fn qualifies(forecasts: [Forecast], chapter: Str, test_day: Date) -> Bool {
  claim result
    == (forecasts.size > 0 and every forecast in forecasts {
      any it in forecast.chapters { it.chapter == chapter and it.ends < test_day }
    })

  not forecasts.is_empty() and forecasts.all(it => it.finishes_before(chapter, test_day))
}

// Giving the batches more time never costs a test a chapter.
pub proof fn postponing_keeps_chapters(
  forecasts: [Forecast],
  chapter: Str,
  day: Date,
  later_day: Date,
) {
  claim if day <= later_day and qualifies(forecasts, chapter, day) {
    qualifies(forecasts, chapter, later_day)
  }
}

// Nobody sits a test on a chapter that their own teacher hasn't marked as taught.
pub proof fn test_day_takes_a_mark(
  forecast: Forecast,
  slots: [Slot],
  chapter: Str,
  test_day: Date,
  today: Date,
) {
  claim if forecast.is_realistic(slots, today)
      and is_in_time(forecast, chapter, test_day)
      and test_day <= today {
    any slot in slots { slot.chapter == chapter and slot.is_taught }
  }
}

// ## What no forecast may promise

pub spec fn Forecast.is_realistic(self, slots: [Slot], today: Date) -> Bool {
  @chapters.size == slots.size and every at, slot in slots {
    @chapters[at].chapter == slot.chapter and is_possible(@chapters[at].ends, slot, today)
  }
}

// No chapter ends earlier than planned, or on a day that has gone unless it was taught.
spec fn is_possible(ends: Date, slot: Slot, today: Date) -> Bool {
  if slot.is_taught { ends == slot.ends } else { ends >= slot.ends and ends >= today }
}

// Each chapter that's still to teach gets all of its class days, from its planned first day on. If
// it's waiting for another, it gets them all from today on.
pub spec fn Forecast.has_every_class_day(
  self,
  slots: [Slot],
  calendar: Calendar,
  today: Date,
) -> Bool {
  @chapters.size == slots.size and every at, slot in slots {
    slot.is_taught
      or (has_time(slot, slot.starts, @chapters[at].ends, calendar)
        and (at == 0
          or slots[at - 1].is_taught
          or slot.starts < slots[at - 1].ends
          or has_time(slot, today, @chapters[at].ends, calendar)))
  }
}

spec fn has_time(slot: Slot, from: Date, to: Date, calendar: Calendar) -> Bool {
  calendar.count(from, to) >= slot.class_days(calendar)
}
