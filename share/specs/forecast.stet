// What the claims about a forecast mean.
part of forecast

// ## Finishing in time

// What `finishes_before` has to mean.
pub spec fn is_in_time(forecast: Forecast, chapter: Str, test_day: Date) -> Bool {
  any it in forecast.chapters { it.chapter == chapter and it.ends < test_day }
}

pub spec fn is_expected_in_time(
  plan: Plan,
  chapter: Str,
  test_day: Date,
  calendar: Calendar,
  today: Date,
) -> Bool {
  Forecast.of(plan, calendar, today) is some(forecast) and is_in_time(forecast, chapter, test_day)
}

// ## What no forecast may promise

pub spec fn Forecast.is_realistic(self, slots: [Slot], today: Date) -> Bool {
  @chapters.size == slots.size
    and every at, slot in slots { is_possible(@chapters[at], slot, today) }
}

// No chapter ends earlier than planned, or on a day that has gone unless it was taught.
spec fn is_possible(expected: Expected, slot: Slot, today: Date) -> Bool {
  Expected { chapter, ends, pace } = expected
  chapter == slot.chapter
    and (ends == slot.ends) == (pace is :as_planned)
    and if slot.is_taught { ends == slot.ends } else { ends >= slot.ends and ends >= today }
}

pub spec fn Forecast.has_every_class_day(
  self,
  slots: [Slot],
  calendar: Calendar,
  today: Date,
) -> Bool {
  every at, expected in @chapters { has_time(slots, at, expected.ends, calendar, today) }
}

// A chapter that's still to teach gets all of its class days, from its planned first day on. If
// it's waiting for another, it gets them all from today on.
spec fn has_time(slots: [Slot], at: Int, ends: Date, calendar: Calendar, today: Date) -> Bool {
  slot = slots.get(at) else return false
  is_waiting = at > 0 and not slots[at - 1].is_taught and slots[at - 1].ends <= slot.starts
  slot.is_taught
    or (has_days(slot, slot.starts, ends, calendar)
      and (not is_waiting or has_days(slot, today, ends, calendar)))
}

spec fn has_days(slot: Slot, from: Date, to: Date, calendar: Calendar) -> Bool {
  calendar.count(from, to) >= slot.class_days(calendar)
}

// ## Lemmas

// Giving the batches more time never costs a test a chapter.
pub proof fn postponing_keeps_chapters(
  forecasts: [Forecast],
  chapter: Str,
  day: Date,
  later_day: Date,
) {
  claim if day <= later_day and qualifies(forecasts, chapter, day) {
    qualifies(forecasts, chapter, later_day)
  }
}

// Nobody sits a test on a chapter that their own teacher hasn't marked as taught.
pub proof fn test_day_takes_a_mark(
  forecast: Forecast,
  slots: [Slot],
  chapter: Str,
  test_day: Date,
  today: Date,
) {
  claim if forecast.is_realistic(slots, today)
      and is_in_time(forecast, chapter, test_day)
      and test_day <= today {
    any slot in slots { slot.chapter == chapter and slot.is_taught }
  }
}
