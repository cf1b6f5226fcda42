import ./calendar { march }

// The days are those of March 2027.
pub fn slot(chapter: Str, starts: Int, ends: Int) -> Slot {
  Slot { chapter, starts: march(starts), ends: march(ends) }
}

pub fn taught(chapter: Str, starts: Int, ends: Int) -> Slot {
  Slot { ..slot(chapter, starts, ends), is_taught: true }
}

pub fn plan_of(slots: [Slot]) -> Plan { Plan { slots } }

test "the slowest batch has to finish before the test day, and not on it" {
  plans = [plan_of([slot("units", 1, 6)]), plan_of([slot("units", 1, 13)])]
  expect qualifies(plans, "units", march(14), march(1))
  expect not qualifies(plans, "units", march(13), march(1))
}

test "nothing qualifies if a batch hasn't planned it, or if there are no batches" {
  expect not qualifies([plan_of([slot("units", 1, 6)]), Plan {}], "units", march(14), march(1))
  expect not qualifies([], "units", march(14), march(1))
}

test "a chapter that was never marked as taught stops qualifying on the test day" {
  unmarked = [plan_of([slot("units", 1, 6)])]
  expect qualifies(unmarked, "units", march(14), march(13))
  expect not qualifies(unmarked, "units", march(14), march(14))
  expect qualifies([plan_of([taught("units", 1, 6)])], "units", march(14), march(14))
}

test "a plan is out of order if chapters overlap or repeat, or one is taught out of turn" {
  expect plan_of([taught("a", 1, 6), slot("b", 6, 9)]).is_in_order()
  expect not plan_of([slot("a", 1, 6), slot("b", 5, 9)]).is_in_order()
  expect not plan_of([slot("a", 1, 6), slot("a", 8, 9)]).is_in_order()
  expect not plan_of([slot("a", 1, 6), taught("b", 8, 9)]).is_in_order()
}
