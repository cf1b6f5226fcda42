// One teacher's plan for one subject in one batch.
part specs/plan

import time { Date }
import ./calendar { Calendar }

// A chapter's place in a plan. Once it's taught, `ends` is the day that it was really finished.
// `days` is how many class days it was given, which a later holiday doesn't alter. It's none in a
// plan that an older release saved, until the holidays next change.
pub data Slot {
  key chapter: Text,
  starts: Date,
  ends: Date,
  is_taught: Bool = false,
  days: Int? = none,
} where starts <= ends

// The slots are in teaching order.
pub data Plan { slots: List<Slot> = [] }

pub fn Slot.class_days(self, calendar: Calendar) -> Int {
  claim never panics

  @days else calendar.count(@starts, @ends)
}

// Whether a later holiday has left its dates with too few class days.
pub fn Slot.has_lost_days(self, calendar: Calendar) -> Bool {
  calendar.count(@starts, @ends) < @class_days(calendar)
}

// A chapter that was typed wholly on days off still needs a day when it's moved or delayed.
pub fn length_of(slot: Slot, calendar: Calendar) -> Int {
  claim never panics

  max(1, slot.class_days(calendar))
}

// Whether it can be marked as finished on its planned last day, without asking for a date.
pub fn Slot.may_have_gone_to_plan(self, calendar: Calendar, today: Date) -> Bool {
  @ends < today and not @has_lost_days(calendar)
}

pub fn Slot.has_begun(self, today: Date) -> Bool { @is_taught or @starts <= today }

pub fn Plan.slot_of(self, chapter: Str) -> Slot? { @slots.first_where(it => it.chapter == chapter) }

// The first chapter that's still to be finished.
pub fn Plan.current(self) -> Slot? { @slots.first_where(slot => not slot.is_taught) }

// The same plan, with each chapter's number of class days written down.
pub fn Plan.with_class_days(self, calendar: Calendar) -> Plan {
  claim result.slots.size == @slots.size and every at, slot in @slots {
    result.slots[at] == Slot { ..slot, days: slot.class_days(calendar) }
  }

  Plan { slots: @slots.map(slot => Slot { ..slot, days: slot.class_days(calendar) }) }
}

// The slots to show a teacher who is about to save this plan in place of `before`.
pub fn Plan.altered_since(self, before: Plan) -> List<Slot> {
  // Nothing is saved about a chapter that wasn't either there already or shown.
  claim every slot in @slots { before.slots.has(slot) or result.has(slot) }
  claim every slot in result { @slots.has(slot) and not before.slots.has(slot) }

  @slots.filter(slot => not before.slots.has(slot))
}

// Whether this plan puts off a chapter that had begun in `before`, other than among past days.
pub fn Plan.delays_begun_chapter(self, before: Plan, today: Date) -> Bool {
  before.slots.any(was => {
    was.has_begun(today)
      and @slot_of(was.chapter) is some(now)
      and now.starts > was.starts
      and now.ends >= today
  })
}

// Each chapter comes once, and doesn't start before the last one has ended. Those that have been
// taught come first.
pub fn Plan.is_in_order(self) -> Bool {
  claim never panics
  claim result == are_in_order(@slots)
  claim if result {
    every i in 0..@slots.size {
      every j in 0..i {
        @slots[j].chapter != @slots[i].chapter
          and @slots[j].ends <= @slots[i].starts
          and (@slots[j].is_taught or not @slots[i].is_taught)
      }
    }
  }

  for at in 1..@slots.size {
    (previous, slot) = (@slots[at - 1], @slots[at])
    if slot.starts < previous.ends or (slot.is_taught and not previous.is_taught) { return false }
    if @slots[..at].any(earlier => earlier.chapter == slot.chapter) { return false }
  }

  true
}

// Goes by the plan's own dates, which matter only for reasons: whether a change needs one, and
// whether one that doesn't name its announcement is still shown (`excuse_for` in src/slips.stet).
// Whether a chapter qualifies is for a Forecast to say.
pub fn Plan.is_planned_before(self, chapter: Str, test_day: Date, today: Date) -> Bool {
  claim result == is_planned_in_time(@slots, chapter, test_day, today)

  @slots.any(slot => {
    slot.chapter == chapter and slot.ends < test_day and (slot.is_taught or today < test_day)
  })
}
