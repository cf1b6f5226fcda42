// When each chapter of a plan is expected to end, which is what decides whether it qualifies for a
// test. It's worked out whenever it's needed, and never saved.
import time { Date }
import ./calendar { Calendar }
import ./plan { length_of, Plan, Slot }

// A chapter is `overdue` if it should have ended by now, so it counts as finishing today. Only the
// first that's still to teach can be, since the rest then wait for it.
pub type Pace = as_planned | overdue | delayed

pub data Expected { key chapter: Text, ends: Date, pace: Pace }

// The chapters are in the plan's order.
pub data Forecast { chapters: List<Expected> }

pub fn Forecast.new(plan: Plan, calendar: Calendar, today: Date) -> Forecast {
  claim result.is_realistic(plan.slots, today)

  var chapters = List<Expected>()
  for slot in plan.slots {
    earliest = chapters.last()?.holds_next_until(calendar)
    chapters.push(expectation(slot, earliest, calendar, today))
  }

  Forecast { chapters }
}

// `earliest` is the number of the first class day that the chapter before leaves it.
fn expectation(slot: Slot, earliest: Int?, calendar: Calendar, today: Date) -> Expected {
  var expected = Expected { chapter: slot.chapter, ends: slot.ends, pace: :as_planned }
  if slot.is_taught { return expected }

  if earliest is some(start) and calendar.first_after(slot.starts) <= start {
    ends = calendar.date_of(start + length_of(slot, calendar) - 1)
    if ends > expected.ends { expected = Expected { ..expected, ends, pace: :delayed } }
  }

  if expected.ends < today {
    Expected { ..expected, ends: today, pace: :overdue }
  } else {
    expected
  }
}

// The number of the first class day on which the next chapter can start, if this one is late.
fn Expected.holds_next_until(self, calendar: Calendar) -> Int? {
  match @pace {
    :as_planned => none
    :overdue => calendar.first_from(@ends)
    :delayed => calendar.first_after(@ends)
  }
}

pub fn Forecast.of_chapter(self, chapter: Str) -> Expected? {
  @chapters.first_where(it => it.chapter == chapter)
}

// ## Qualifying

pub fn Forecast.finishes_before(self, chapter: Str, test_day: Date) -> Bool {
  claim result == is_in_time(self, chapter, test_day)

  @chapters.any(it => it.ends < test_day and it.chapter == chapter)
}

// What `finishes_before` has to mean, for claims.
pub spec fn is_in_time(forecast: Forecast, chapter: Str, test_day: Date) -> Bool {
  any it in forecast.chapters { it.chapter == chapter and it.ends < test_day }
}

// There's a forecast for each batch, which is empty if nobody has made its plan.
pub fn qualifies(forecasts: [Forecast], chapter: Str, test_day: Date) -> Bool {
  claim result
    == (forecasts.size > 0 and every forecast in forecasts {
      any it in forecast.chapters { it.chapter == chapter and it.ends < test_day }
    })

  not forecasts.is_empty() and forecasts.all(it => it.finishes_before(chapter, test_day))
}

// Giving the batches more time never costs a test a chapter.
pub proof fn postponing_keeps_chapters(
  forecasts: [Forecast],
  chapter: Str,
  day: Date,
  later_day: Date,
) {
  claim if day <= later_day and qualifies(forecasts, chapter, day) {
    qualifies(forecasts, chapter, later_day)
  }
}

// Nobody sits a test on a chapter that their own teacher hasn't marked as taught.
pub proof fn test_day_takes_a_mark(
  forecast: Forecast,
  slots: [Slot],
  chapter: Str,
  test_day: Date,
  today: Date,
) {
  claim if forecast.is_realistic(slots, today)
      and is_in_time(forecast, chapter, test_day)
      and test_day <= today {
    any slot in slots { slot.chapter == chapter and slot.is_taught }
  }
}

// ## What no forecast may promise

pub spec fn Forecast.is_realistic(self, slots: [Slot], today: Date) -> Bool {
  @chapters.size == slots.size and every at, slot in slots {
    @chapters[at].chapter == slot.chapter and is_possible(@chapters[at].ends, slot, today)
  }
}

// No chapter ends earlier than planned, or on a day that has gone unless it was taught.
spec fn is_possible(ends: Date, slot: Slot, today: Date) -> Bool {
  if slot.is_taught { ends == slot.ends } else { ends >= slot.ends and ends >= today }
}
