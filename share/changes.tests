import ./calendar { march }
import ./plan { plan_of, slot, taught }

// The chapters take 6, 3, 4 and 3 class days, and there's a gap of two before the last. The Sundays
// are the 7th, 14th and 21st.
fn sample() -> Plan {
  plan_of([slot("a", 1, 6), slot("b", 8, 10), slot("c", 11, 15), slot("d", 18, 20)])
}

fn after(change: Change, today: Int = 1) -> List<Slot> {
  apply(sample(), change, Calendar([]), march(today)).slots
}

fn refusal(plan: Plan, change: Change, today: Int = 1) -> Text {
  _ = apply(plan, change, Calendar([]), march(today)) catch error { return error.message }
  "It wasn't refused."
}

test "new chapters follow one another, and skip Sundays and holidays" {
  additions = [Addition { chapter: "a", days: 6 }, Addition { chapter: "b", days: 2 }]
  expect apply(Plan {}, :add(additions, march(0)), Calendar([march(3)]), march(1)).slots
    == [slot("a", 1, 8), slot("b", 9, 10)]
}

test "swapped chapters keep their lengths, and those between them shift to fit" {
  expect after(:swap("a", "c"))
    == [slot("c", 1, 4), slot("b", 5, 8), slot("a", 9, 15), slot("d", 18, 20)]
}

test "a chapter can be moved up, down or out" {
  expect after(:move("d", "b"))
    == [slot("a", 1, 6), slot("d", 8, 10), slot("b", 11, 13), slot("c", 17, 20)]
  expect after(:move("a", "c"))
    == [slot("b", 1, 3), slot("a", 4, 10), slot("c", 11, 15), slot("d", 18, 20)]
  expect after(:remove("c")) == [slot("a", 1, 6), slot("b", 8, 10), slot("d", 11, 13)]
}

test "later chapters move with a new last day, until a gap takes up the difference" {
  expect after(:reschedule("a", march(1), march(9)))
    == [slot("a", 1, 9), slot("b", 10, 12), slot("c", 13, 17), slot("d", 18, 20)]
  expect after(:reschedule("a", march(1), march(10)))
    == [slot("a", 1, 10), slot("b", 11, 13), slot("c", 15, 18), slot("d", 19, 22)]
  expect after(:reschedule("a", march(1), march(4)))
    == [slot("a", 1, 4), slot("b", 5, 8), slot("c", 9, 12), slot("d", 18, 20)]
}

test "finishing late delays what follows" {
  expect after(:finish("a", march(8)), today: 9)
    == [taught("a", 1, 8), slot("b", 9, 11), slot("c", 12, 16), slot("d", 18, 20)]
}

test "catching up marks just the chapters whose last day has passed" {
  expect after(:finish_overdue, today: 15).map(it => it.is_taught) == [true, true, false, false]
}

test "each mistake is explained" {
  plan = plan_of([taught("a", 1, 6), taught("b", 8, 10), slot("c", 11, 15), slot("d", 18, 20)])
  (change, reason) = each(
    (Change.finish("c", march(13)), "That day hasn't come yet."),
    (:finish("c", march(9)), "The chapter before it ran until Wed 10 Mar."),
    (:finish("d", march(12)), "Mark the earlier chapters as taught first, or move this one up."),
    (:move("d", "b"), "That would change a chapter that's been taught."),
    (:remove("e"), "That chapter isn't in the plan."),
    (:reopen("a"), "Only the last chapter that was taught can be reopened."),
    (:reschedule("d", march(14), march(20)), "The chapter before it runs until Mon 15 Mar."),
    (:reschedule("d", march(18), march(17)), "A chapter can't finish before it starts."),
    (:reschedule("d", march(18), march(900)), "Choose a day within two years of today."),
    (
      :add([Addition { chapter: "a", days: 2 }], march(22)),
      "One of those chapters is already in the plan.",
    ),
  )
  expect refusal(plan, change, today: 12) == reason
}

// ## Any run of changes

type Letter = a | b | c | d | e
type Day = Int where 0 <= it <= 30
data Step { kind: Int where 0 <= it <= 7, first: Letter, second: Letter, from: Day, to: Day }

fn change_for(step: Step) -> Change {
  (first, second) = (step.first.name, step.second.name)
  match step.kind {
    0 => :add([Addition { chapter: first, days: 3 }], march(step.from + 15))
    1 => :move(first, second)
    2 => :swap(first, second)
    3 => :reschedule(first, march(step.from), march(step.from + step.to % 8))
    4 => :finish(first, march(step.to))
    5 => :finish_overdue
    6 => :reopen(first)
    else => :remove(first)
  }
}

test "no change muddles a plan, rewrites what was taught, or resizes another chapter" (
  steps: List<Step>,
  days_off: List<Day>,
) {
  (calendar, today) = (Calendar(days_off.map(day => march(day))), march(12))
  var plan = sample()
  for step in steps {
    changed = apply(plan, change_for(step), calendar, today) catch _ { continue }
    expect changed.is_in_order()
    expect changed.slots.all(it => not it.is_taught or it.ends <= today)
    for before in plan.slots {
      if before.chapter == step.first.name and step.kind is 3 | 4 | 6 | 7 { continue }
      now = changed.slot_of(before.chapter) else panic("a chapter was lost")
      expect length_of(now, calendar) == length_of(before, calendar)
      expect not before.is_taught or now == before
    }

    plan = changed
  }
}
