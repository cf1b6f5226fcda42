// One teacher's plan for one subject in one batch, and what it takes for a chapter to qualify.
import time { Date }
import ./calendar { Calendar }

// A chapter's place in a plan. Once it's taught, `ends` is the day that it was really finished.
pub data Slot { key chapter: Text, starts: Date, ends: Date, is_taught: Bool = false }
  where starts <= ends

// The slots are in teaching order.
pub data Plan { slots: List<Slot> = [] }

// A chapter that falls wholly on days off still needs a day when it's moved or delayed.
pub fn length_of(slot: Slot, calendar: Calendar) -> Int {
  claim never panics

  max(1, calendar.count(slot.starts, slot.ends))
}

// A chapter that hasn't been marked as taught can't have been finished yesterday, whatever was
// planned.
pub fn Slot.expected_end(self, today: Date) -> Date {
  if @is_taught or today < @ends { @ends } else { today }
}

pub fn Slot.is_overdue(self, today: Date) -> Bool { not @is_taught and @ends < today }
pub fn Slot.has_begun(self, today: Date) -> Bool { @is_taught or @starts <= today }

pub fn Plan.slot_of(self, chapter: Str) -> Slot? { @slots.first_where(it => it.chapter == chapter) }

// The first chapter that's still to be finished.
pub fn Plan.current(self) -> Slot? { @slots.first_where(slot => not slot.is_taught) }

// The slots to show a teacher who is about to save this plan in place of `before`.
pub fn Plan.altered_since(self, before: Plan) -> List<Slot> {
  // Nothing is saved about a chapter that wasn't either there already or shown.
  claim every slot in @slots { before.slots.has(slot) or result.has(slot) }
  claim every slot in result { @slots.has(slot) and not before.slots.has(slot) }

  @slots.filter(slot => not before.slots.has(slot))
}

// Each chapter comes once, and doesn't start before the last one has ended. Those that have been
// taught come first.
pub fn Plan.is_in_order(self) -> Bool {
  claim never panics
  claim result == are_in_order(@slots)
  claim if result {
    every i in 0..@slots.size {
      every j in 0..i {
        @slots[j].chapter != @slots[i].chapter
          and @slots[j].ends <= @slots[i].starts
          and (@slots[j].is_taught or not @slots[i].is_taught)
      }
    }
  }

  for at in 1..@slots.size {
    (previous, slot) = (@slots[at - 1], @slots[at])
    if slot.starts < previous.ends or (slot.is_taught and not previous.is_taught) { return false }
    if @slots[..at].any(earlier => earlier.chapter == slot.chapter) { return false }
  }

  true
}

pub spec fn are_in_order(slots: [Slot]) -> Bool {
  has_no_repeats(slots) and has_no_overlap(slots) and has_taught_first(slots)
}

pub spec fn has_no_repeats(slots: [Slot]) -> Bool { slots.all_distinct(slot => slot.chapter) }

pub spec fn has_no_overlap(slots: [Slot]) -> Bool {
  every at in 1..slots.size { slots[at - 1].ends <= slots[at].starts }
}

pub spec fn has_taught_first(slots: [Slot]) -> Bool {
  every at, slot in slots {
    if slot.is_taught {
      every i in 0..at { slots[i].is_taught }
    }
  }
}

pub fn Plan.finishes_before(self, chapter: Str, test_day: Date, today: Date) -> Bool {
  claim result == is_in_time(@slots, chapter, test_day, today)

  @slots.any(slot => slot.chapter == chapter and slot.expected_end(today) < test_day)
}

// What `finishes_before` has to mean, for claims. On the test day, a chapter has to be marked.
pub spec fn is_in_time(slots: [Slot], chapter: Str, test_day: Date, today: Date) -> Bool {
  any slot in slots {
    slot.chapter == chapter and slot.ends < test_day and (slot.is_taught or today < test_day)
  }
}

// `plans` has a plan for each batch, which is empty if nobody has made one.
pub fn qualifies(plans: [Plan], chapter: Str, test_day: Date, today: Date) -> Bool {
  claim result
    == (plans.size > 0 and every plan in plans {
      any slot in plan.slots {
        slot.chapter == chapter and slot.ends < test_day and (slot.is_taught or today < test_day)
      }
    })

  // Nobody sits a test on a chapter that their own teacher hasn't marked as taught.
  claim if result and test_day <= today {
    every plan in plans {
      any slot in plan.slots { slot.chapter == chapter and slot.is_taught }
    }
  }

  not plans.is_empty() and plans.all(plan => plan.finishes_before(chapter, test_day, today))
}

// Giving the batches more time never costs a test a chapter.
pub proof fn postponing_keeps_chapters(
  plans: [Plan],
  chapter: Str,
  day: Date,
  later_day: Date,
  today: Date,
) {
  claim if day <= later_day and qualifies(plans, chapter, day, today) {
    qualifies(plans, chapter, later_day, today)
  }
}
