import ./calendar { march }

// The days are those of March 2027. `days_off` has the holidays that there were when it was
// planned.
pub fn slot(chapter: Str, starts: Int, ends: Int, days_off: [Int] = []) -> Slot {
  days = march(starts).through(march(ends)).count(day => {
    day.weekday() != 7 and not days_off.any(it => march(it) == day)
  })

  Slot { chapter, starts: march(starts), ends: march(ends), days }
}

pub fn taught(chapter: Str, starts: Int, ends: Int) -> Slot {
  Slot { ..slot(chapter, starts, ends), is_taught: true }
}

pub fn plan_of(slots: [Slot]) -> Plan { Plan { slots } }

test "a plan is out of order if chapters overlap or repeat, or one is taught out of turn" {
  expect plan_of([taught("a", 1, 6), slot("b", 6, 9)]).is_in_order()
  expect not plan_of([slot("a", 1, 6), slot("b", 5, 9)]).is_in_order()
  expect not plan_of([slot("a", 1, 6), slot("a", 8, 9)]).is_in_order()
  expect not plan_of([slot("a", 1, 6), taught("b", 8, 9)]).is_in_order()
}

test "a chapter that has begun is delayed if it starts later, unless it stays among past days" {
  before = plan_of([slot("a", 1, 6), slot("b", 8, 13)])
  swapped = plan_of([slot("b", 1, 6), slot("a", 8, 13)])
  today = each(0, 1, 13, 14)
  expect swapped.delays_begun_chapter(before, march(today)) == (today is 1 | 13)
  expect not before.delays_begun_chapter(before, march(today))
}
