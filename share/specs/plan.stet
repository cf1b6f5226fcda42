// What the claims about a plan mean.
part of plan

pub spec fn are_in_order(slots: [Slot]) -> Bool {
  has_no_repeats(slots) and has_no_overlap(slots) and has_taught_first(slots)
}

pub spec fn has_no_repeats(slots: [Slot]) -> Bool { slots.all_distinct(slot => slot.chapter) }

pub spec fn has_no_overlap(slots: [Slot]) -> Bool {
  every at in 1..slots.size { slots[at - 1].ends <= slots[at].starts }
}

pub spec fn has_taught_first(slots: [Slot]) -> Bool {
  every at, slot in slots {
    if slot.is_taught {
      every i in 0..at { slots[i].is_taught }
    }
  }
}

// On the test day, a chapter has to be marked.
pub spec fn is_planned_in_time(slots: [Slot], chapter: Str, test_day: Date, today: Date) -> Bool {
  any slot in slots {
    slot.chapter == chapter and slot.ends < test_day and (slot.is_taught or today < test_day)
  }
}
