// When each chapter of a plan is expected to end, which is what decides whether it qualifies for a
// test. It's worked out whenever it's needed, and never saved.
import time { Date }
import ./calendar { Calendar }
import ./plan { length_of, Plan, Slot }

// A chapter is `overdue` if it should have ended by now, so it counts as finishing today. Only the
// first that's still to teach can be, since the rest then wait for it.
pub type Pace = as_planned | overdue | delayed

pub data Expected { key chapter: Text, ends: Date, pace: Pace }

// The chapters are in the plan's order.
pub data Forecast { chapters: List<Expected> }

pub fn Forecast.new(plan: Plan, calendar: Calendar, today: Date) -> Forecast {
  claim result.is_realistic(plan.slots, today)

  var chapters = List<Expected>()
  for slot in plan.slots {
    earliest = chapters.last()?.holds_next_until(calendar)
    chapters.push(expectation(slot, earliest, calendar, today))
  }

  Forecast { chapters }
}

// `earliest` is the number of the first class day that the chapter before leaves it.
fn expectation(slot: Slot, earliest: Int?, calendar: Calendar, today: Date) -> Expected {
  var expected = Expected { chapter: slot.chapter, ends: slot.ends, pace: :as_planned }
  if slot.is_taught { return expected }

  if earliest is some(start) and calendar.first_after(slot.starts) <= start {
    ends = calendar.date_of(start + length_of(slot, calendar) - 1)
    if ends > expected.ends { expected = Expected { ..expected, ends, pace: :delayed } }
  }

  if expected.ends < today {
    Expected { ..expected, ends: today, pace: :overdue }
  } else {
    expected
  }
}

// The number of the first class day on which the next chapter can start, if this one is late.
fn Expected.holds_next_until(self, calendar: Calendar) -> Int? {
  match @pace {
    :as_planned => none
    :overdue => calendar.first_from(@ends)
    :delayed => calendar.first_after(@ends)
  }
}

pub fn Forecast.of_chapter(self, chapter: Str) -> Expected? {
  @chapters.first_where(it => it.chapter == chapter)
}

// ## What no forecast may promise

pub spec fn Forecast.is_realistic(self, slots: [Slot], today: Date) -> Bool {
  @chapters.size == slots.size and every at, slot in slots {
    @chapters[at].chapter == slot.chapter and is_possible(@chapters[at].ends, slot, today)
  }
}

// No chapter ends earlier than planned, or on a day that has gone unless it was taught.
spec fn is_possible(ends: Date, slot: Slot, today: Date) -> Bool {
  if slot.is_taught { ends == slot.ends } else { ends >= slot.ends and ends >= today }
}
