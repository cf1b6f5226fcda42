import ./calendar { march }
import ./plan { plan_of, slot, taught }

// Returns each chapter's expected last day, as a day of March.
fn ends_on(today: Int, slots: [Slot], days_off: [Int] = []) -> List<Int> {
  forecast = Forecast(plan_of(slots), Calendar(days_off.map(day => march(day))), march(today))
  forecast.chapters.map(it => time.days_between(march(0), it.ends))
}

const three_weeks: List<Slot> = [
  slot("units", 1, 6), slot("vectors", 8, 13), slot("optics", 15, 20),
]

test "an overdue chapter counts as finishing today, and the next can start on the same day" {
  expect ends_on(6, three_weeks) == [6, 13, 20]
  expect ends_on(7, three_weeks) == [7, 13, 20]
  expect ends_on(8, three_weeks) == [8, 13, 20]
  expect ends_on(9, three_weeks) == [9, 15, 22]
  expect ends_on(20, three_weeks) == [20, 26, 33]
}

test "if there's no class today, the next chapter waits for the next class day" {
  expect ends_on(14, three_weeks) == [14, 20, 27]
  expect ends_on(22, three_weeks, days_off: [22]) == [22, 29, 36]
}

test "a chapter that's been taught holds nothing up" {
  expect ends_on(13, [taught("units", 1, 6)] + three_weeks[1..]) == [6, 13, 20]
  expect ends_on(16, [taught("units", 1, 6)] + three_weeks[1..]) == [6, 16, 22]
}

test "a gap takes up a delay" {
  slots = [slot("a", 1, 6), slot("b", 8, 10), slot("c", 13, 16)]
  expect ends_on(10, slots) == [10, 12, 16]
  expect ends_on(11, slots) == [11, 13, 17]
}

test "chapters that were to share a day no longer do once the first is delayed" {
  slots = [slot("a", 1, 6), slot("b", 8, 10), slot("c", 10, 12)]
  expect ends_on(8, slots) == [8, 10, 12]
  expect ends_on(9, slots) == [9, 11, 15]
}

test "a chapter that's wholly on days off is expected as typed, and needs a day if it's delayed" {
  slots = [slot("a", 1, 6), slot("b", 14, 14)]
  expect ends_on(13, slots) == [13, 14]
  expect ends_on(15, slots) == [15, 15]
}

// ## Holidays that are added or removed after a plan is made

test "a chapter runs on until it has all of its class days, and isn't overdue until then" {
  expect ends_on(1, three_weeks, days_off: [8, 9]) == [6, 16, 23]
  units_taught = [taught("units", 1, 6)] + three_weeks[1..]
  expect ends_on(16, units_taught, days_off: [8, 9]) == [6, 16, 23]
  expect ends_on(18, units_taught, days_off: [8, 9]) == [6, 18, 24]
  expect ends_on(8, units_taught, days_off: [2]) == [6, 13, 20]
}

test "a chapter with days to spare isn't expected early, and takes up a delay" {
  slots = [slot("a", 1, 6), slot("b", 8, 13, days_off: [8, 9]), slot("c", 13, 16)]
  expect ends_on(1, slots) == [6, 13, 16]
  expect ends_on(10, slots) == [10, 13, 16]
  expect ends_on(11, slots) == [11, 15, 18]
}

test "a delay is put down to just the holiday, the overdue chapter, or both" {
  (today, days_off, by_overdue, by_holiday): (Int, List<Int>, Bool, Bool) = each(
    (1, [2], false, true),
    (9, [], true, false),
    (9, [8, 9], false, true),  // Vectors couldn't have started sooner anyway.
    (12, [2], true, false),    // Units would be over by now, even so.
    (12, [8, 9], true, true),
    (9, [18], true, true),
  )
  forecast = Forecast(plan_of(three_weeks), Calendar(days_off.map(it => march(it))), march(today))
  expect forecast.chapters[2].pace == :delayed(Delay { by_overdue, by_holiday })
}

test "a holiday puts off the day that a chapter is due, and waiting for an overdue one doesn't" {
  slots = three_weeks + [slot("waves", 29, 31)]
  (plan, calendar) = (plan_of(slots), Calendar([march(8), march(9)]))
  expect slots.map(it => due_day(plan, it, calendar)) == [6, 16, 23, 31].map(it => march(it))
  (today, count) = each((6, 0), (7, 1), (16, 1), (17, 2), (23, 2), (24, 3), (31, 3), (32, 4))
  expect overdue_chapters(plan, calendar, march(today)) == slots[..count].map(it => it.chapter)
}

// ## Qualifying

// There are no holidays.
pub fn forecast_on(today: Int, plan: Plan) -> Forecast {
  Forecast(plan, Calendar([]), march(today))
}

fn units_qualifies(plans: [Plan], test_day: Int, today: Int) -> Bool {
  qualifies(plans.map(plan => forecast_on(today, plan)), "units", march(test_day))
}

test "the slowest batch has to finish before the test day, and not on it" {
  plans = [plan_of([slot("units", 1, 6)]), plan_of([slot("units", 1, 13)])]
  expect units_qualifies(plans, 14, 1)
  expect not units_qualifies(plans, 13, 1)
}

test "nothing qualifies if a batch hasn't planned it, or if there are no batches" {
  expect not units_qualifies([plan_of([slot("units", 1, 6)]), Plan {}], 14, 1)
  expect not units_qualifies([], 14, 1)
}

test "a chapter that was never marked as taught stops qualifying on the test day" {
  unmarked = [plan_of([slot("units", 1, 6)])]
  expect units_qualifies(unmarked, 14, 13)
  expect not units_qualifies(unmarked, 14, 14)
  expect units_qualifies([plan_of([taught("units", 1, 6)])], 14, 14)
}
