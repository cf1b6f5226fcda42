import ./calendar { march }

// The days are those of March 2027.
pub fn slot(chapter: Str, starts: Int, ends: Int) -> Slot {
  Slot { chapter, starts: march(starts), ends: march(ends) }
}

pub fn taught(chapter: Str, starts: Int, ends: Int) -> Slot {
  Slot { ..slot(chapter, starts, ends), is_taught: true }
}

pub fn plan_of(slots: [Slot]) -> Plan { Plan { slots } }

test "a plan is out of order if chapters overlap or repeat, or one is taught out of turn" {
  expect plan_of([taught("a", 1, 6), slot("b", 6, 9)]).is_in_order()
  expect not plan_of([slot("a", 1, 6), slot("b", 5, 9)]).is_in_order()
  expect not plan_of([slot("a", 1, 6), slot("a", 8, 9)]).is_in_order()
  expect not plan_of([slot("a", 1, 6), taught("b", 8, 9)]).is_in_order()
}
