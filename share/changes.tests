import ./calendar { march }
import ./plan { plan_of, slot, taught }

// The chapters take 6, 3, 4 and 3 class days, and there's a gap of two before the last. The Sundays
// are the 7th, 14th and 21st.
fn sample() -> Plan {
  plan_of([slot("a", 1, 6), slot("b", 8, 10), slot("c", 11, 15), slot("d", 18, 20)])
}

fn after(change: Change, today: Int = 1) -> List<Slot> {
  apply(sample(), change, Calendar([]), march(today)).slots
}

fn refusal(plan: Plan, change: Change, today: Int = 1) -> Text {
  _ = apply(plan, change, Calendar([]), march(today)) catch error { return error.message }
  "It wasn't refused."
}

test "new chapters follow one another, and skip Sundays and holidays" {
  additions = [Addition { chapter: "a", days: 6 }, Addition { chapter: "b", days: 2 }]
  expect apply(Plan {}, :add(additions, march(0)), Calendar([march(3)]), march(1)).slots
    == [slot("a", 1, 8, days_off: [3]), slot("b", 9, 10)]
}

test "swapped chapters keep their lengths, and those between them shift to fit" {
  expect after(:swap("a", "c"))
    == [slot("c", 1, 4), slot("b", 5, 8), slot("a", 9, 15), slot("d", 18, 20)]
}

test "a chapter can be moved up, down or out" {
  expect after(:move("d", "b"))
    == [slot("a", 1, 6), slot("d", 8, 10), slot("b", 11, 13), slot("c", 17, 20)]
  expect after(:move("a", "c"))
    == [slot("b", 1, 3), slot("a", 4, 10), slot("c", 11, 15), slot("d", 18, 20)]
  expect after(:remove("c")) == [slot("a", 1, 6), slot("b", 8, 10), slot("d", 11, 13)]
}

test "later chapters move with a new last day, until a gap takes up the difference" {
  expect after(:reschedule("a", march(1), march(9)))
    == [slot("a", 1, 9), slot("b", 10, 12), slot("c", 13, 17), slot("d", 18, 20)]
  expect after(:reschedule("a", march(1), march(10)))
    == [slot("a", 1, 10), slot("b", 11, 13), slot("c", 15, 18), slot("d", 19, 22)]
  expect after(:reschedule("a", march(1), march(4)))
    == [slot("a", 1, 4), slot("b", 5, 8), slot("c", 9, 12), slot("d", 18, 20)]
}

test "finishing late delays what follows" {
  expect after(:finish("a", march(8)), today: 9)
    == [taught("a", 1, 8), slot("b", 9, 11), slot("c", 12, 16), slot("d", 18, 20)]
}

test "catching up marks just the chapters whose last day has passed" {
  expect after(:finish_overdue, today: 15).map(it => it.is_taught) == [true, true, false, false]
}

test "each mistake is explained" {
  plan = plan_of([taught("a", 1, 6), taught("b", 8, 10), slot("c", 11, 15), slot("d", 18, 20)])
  (change, reason) = each(
    (Change.finish("c", march(13)), "That day hasn't come yet."),
    (:finish("c", march(9)), "The chapter before it ran until Wed 10 Mar."),
    (:finish("d", march(12)), "Mark the earlier chapters as taught first, or move this one up."),
    (:move("d", "b"), "That would change a chapter that's been taught."),
    (:give_up_days("b"), "That would change a chapter that's been taught."),
    (:give_up_days("c"), "That chapter has no lost days to give up."),
    (:remove("e"), "That chapter isn't in the plan."),
    (:reopen("a"), "Only the last chapter that was taught can be reopened."),
    (:reschedule("d", march(14), march(20)), "The chapter before it runs until Mon 15 Mar."),
    (:reschedule("d", march(18), march(17)), "A chapter can't finish before it starts."),
    (:reschedule("d", march(18), march(900)), "Choose a day within two years of today."),
    (
      :add([Addition { chapter: "a", days: 2 }], march(22)),
      "One of those chapters is already in the plan.",
    ),
  )
  expect refusal(plan, change, today: 12) == reason
}

// ## Reordering in the middle of a chapter

// The chapters take 12, 3 and 6 class days.
const mid_term = plan_of([slot("units", 1, 13), slot("vectors", 15, 17), slot("optics", 18, 24)])

fn changed_on(
  today: Int,
  change: Change,
  plan: Plan = mid_term,
  days_off: [Int] = [],
) -> List<Slot> {
  apply(plan, change, Calendar(days_off.map(day => march(day))), march(today)).slots
}

test "when the chapter that's under way is taken out, the next starts today" {
  expect changed_on(8, :remove("units")) == [slot("vectors", 8, 10), slot("optics", 11, 17)]
}

test "a chapter that's put ahead of the one under way starts today, and the rest follow in full" {
  expect changed_on(8, :move("optics", "units"))
    == [slot("optics", 8, 13), slot("units", 15, 27), slot("vectors", 29, 31)]
  expect changed_on(8, :move("units", none))
    == [slot("vectors", 8, 10), slot("optics", 11, 17), slot("units", 18, 31)]
  expect changed_on(8, :swap("units", "optics"))
    == [slot("optics", 8, 13), slot("vectors", 15, 17), slot("units", 18, 31)]
}

test "if there's no class today, it starts on the next class day" {
  expect changed_on(7, :remove("units"), days_off: [8])
    == [slot("vectors", 9, 11), slot("optics", 12, 18)]
}

test "a chapter whose first day is today is still to start" {
  expect changed_on(15, :remove("units")) == [slot("vectors", 15, 17), slot("optics", 18, 24)]
}

test "a gap takes up the delay, and one that's a day too short doesn't leave a day shared" {
  (starts, ends, expected) =
    each((25, 27, slot("c", 25, 27)), (24, 26, slot("c", 25, 27)), (26, 29, slot("c", 26, 29)))
  plan = plan_of([slot("a", 1, 13), slot("b", 15, 17), slot("c", starts, ends)])
  expect changed_on(8, :move("b", "a"), plan: plan)
    == [slot("b", 8, 10), slot("a", 11, 24), expected]
}

test "chapters whose first day has passed are reordered among past days" {
  expect changed_on(22, :move("vectors", "units"))
    == [slot("vectors", 1, 3), slot("units", 4, 17), slot("optics", 18, 24)]
  expect changed_on(16, :remove("units")) == [slot("vectors", 1, 3), slot("optics", 16, 22)]
}

test "a date that's typed may still bring the next chapters onto past days" {
  followers: List<Slot> = [slot("vectors", 5, 8), slot("optics", 9, 15)]
  expect changed_on(8, :finish("units", march(4))) == [taught("units", 1, 4)] + followers
  expect changed_on(8, :reschedule("units", march(1), march(4)))
    == [slot("units", 1, 4)] + followers
}

// ## After a holiday has been added or removed

test "a chapter that's moved gets back the days that a holiday took, and no more" {
  expect changed_on(1, :swap("vectors", "optics"), days_off: [15, 16, 17])
    == [slot("units", 1, 13), slot("optics", 18, 24), slot("vectors", 25, 27)]

  across_holiday = plan_of([slot("a", 8, 13, days_off: [8, 9]), slot("b", 15, 16)])
  expect changed_on(1, :swap("a", "b"), plan: across_holiday)
    == [slot("b", 8, 9), slot("a", 12, 16)]
}

test "a chapter's own dates change nothing, whether they now have more class days or fewer" {
  days = each(some(4), some(6), none)
  plan = plan_of([Slot { ..slot("a", 8, 13), days }, slot("b", 15, 16)])
  expect changed_on(1, :reschedule("a", march(8), march(13)), plan: plan, days_off: [9])
    == plan.slots
}

test "a day that a holiday took isn't won back by sharing one with the next chapter" {
  plan = plan_of([
    slot("a", 1, 3), slot("b", 4, 6), slot("c", 8, 10), slot("d", 15, 16), slot("e", 16, 17),
  ])
  expect changed_on(0, :swap("a", "b"), plan: plan, days_off: [2])
    == [slot("b", 1, 4, days_off: [2]), slot("a", 5, 8), slot("c", 9, 11)] + plan.slots[3..]
}

test "with no holiday, a day that was shared may move along to the next chapter" {
  plan = plan_of([slot("a", 1, 3), slot("b", 3, 5), slot("c", 6, 9)])
  expect changed_on(0, :swap("a", "b"), plan: plan)
    == [slot("b", 1, 3), slot("a", 4, 6), slot("c", 6, 9)]
}

// ## Any run of changes

type Letter = a | b | c | d | e
type Day = Int where 0 <= it <= 30

type Kind =
  | add
  | move
  | swap
  | reschedule
  | finish
  | finish_overdue
  | reopen
  | remove
  | give_up_days

data Step { kind: Kind, first: Letter, second: Letter, from: Day, to: Day }

fn change_for(step: Step) -> Change {
  (first, second) = (step.first.name, step.second.name)
  match step.kind {
    :add => :add([Addition { chapter: first, days: 3 }], march(step.from + 15))
    :move => :move(first, second)
    :swap => :swap(first, second)
    :reschedule => :reschedule(first, march(step.from), march(step.from + step.to % 8))
    :finish => :finish(first, march(step.to))
    :finish_overdue => :finish_overdue
    :reopen => :reopen(first)
    :remove => :remove(first)
    :give_up_days => :give_up_days(first)
  }
}

// Whether it may resize, reopen or drop the chapter that it names.
fn alters_own_chapter(kind: Kind) -> Bool {
  kind is :reschedule | :finish | :reopen | :remove | :give_up_days
}

test "no change muddles a plan, rewrites what was taught, or resizes another chapter" (
  steps: List<Step>,
  days_off: List<Day>,
) {
  (calendar, today) = (Calendar(days_off.map(day => march(day))), march(12))
  var plan = sample()
  for step in steps {
    changed = apply(plan, change_for(step), calendar, today) catch _ { continue }
    expect changed.is_in_order()
    expect changed.slots.all(it => not it.is_taught or it.ends <= today)
    for before in plan.slots {
      if before.chapter == step.first.name and alters_own_chapter(step.kind) { continue }
      now = changed.slot_of(before.chapter) else panic("a chapter was lost")
      expect length_of(now, calendar) == length_of(before, calendar)
      expect not before.is_taught or now == before
    }

    plan = changed
  }
}

// ## Any reordering, on any day

// A chapter starts `wait` days after the last one ends, so they may share a day. Either of its
// dates may be a day off.
data Span { wait: Int where 0 <= it <= 5, extra_days: Int where 0 <= it <= 7 }
type Reordering = move(Letter, before: Letter?) | swap(Letter, Letter) | remove(Letter)
type TaughtCount = Int where 0 <= it <= 2

fn plan_with(spans: [Span], taught_count: Int) -> Plan {
  var slots = List<Slot>(), day = 0
  for at, span in spans {
    day += span.wait
    planned = slot(Letter.all[at].name, day, day + span.extra_days)
    slots.push(Slot { ..planned, is_taught: at < taught_count })
    day += span.extra_days
  }

  Plan { slots }
}

// Goes through the days one at a time, so as to share nothing with Calendar.
fn class_days_in(first: Date, last: Date, holidays: [Date]) -> List<Date> {
  first.through(last).filter(day => day.weekday() != 7 and not holidays.has(day))
}

test "a reordering waits for today, and delays no chapter more than it has to" (
  spans: [Span; 5],
  taught_count: TaughtCount,
  reordering: Reordering,
  days_off: List<Day>,
) {
  (plan, holidays) = (plan_with(spans, taught_count), days_off.map(day => march(day)))
  change: Change = match reordering {
    :move(chapter, before) => :move(chapter.name, before.map(it => Text(it.name)))
    :swap(first, second) => :swap(first.name, second.name)
    :remove(chapter) => :remove(chapter.name)
  }

  // Once every first day has passed, nothing has to wait.
  undelayed = apply(plan, change, Calendar(holidays), march(100)) catch _ { return }
  for today in march(0).through(march(40)) {
    var expected = List<Slot>(), busy_until: Date? = none
    for landed in undelayed.slots {
      was = plan.slot_of(landed.chapter) else panic("a chapter was made up")
      var earliest = busy_until?.plus_days(1) else landed.starts
      if was.starts >= today { earliest = max(earliest, today) }
      if landed.starts >= earliest {
        expected.push(landed)
        busy_until = none
        continue
      }

      length = max(1, was.days else never)
      days = class_days_in(earliest, march(130), holidays)
      expected.push(Slot {
        chapter: was.chapter,
        starts: days[0],
        ends: days[length - 1],
        days: length,
      })

      busy_until = days[length - 1]
    }

    expect apply(plan, change, Calendar(holidays), today).slots == expected
  }
}
