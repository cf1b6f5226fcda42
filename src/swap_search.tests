import ../share/calendar { march }
import ../share/changes { Addition }
import ../share/forecast { qualifies }
import ../share/plan { plan_of, slot }

fn stake_on(day: Int, listed: List<Text>, ready_elsewhere: List<Text>) -> Stake {
  Stake { exam_id: "{day}", name: "", exam: "", date: march(day), listed, ready_elsewhere }
}

fn situation_on(today: Date, plan: Plan, stakes: List<Stake>, calendar: Calendar) -> Situation {
  Situation { plan, forecast: Forecast(plan, calendar, today), stakes, calendar, today }
}

// Returns the swaps for the first of the tests. The chapters take 6, 3, 6 and 3 class days.
fn suggested(
  stakes: List<Stake>,
  today: Int = 0,
  prerequisites: List<(Text, Text)> = [],
) -> List<Text> {
  plan = plan_of([slot("a", 1, 6), slot("b", 8, 10), slot("c", 11, 17), slot("d", 18, 20)])
  situation = Situation { ..situation_on(march(today), plan, stakes, Calendar([])), prerequisites }
  best_swaps(situation, stakes[0]).map(trial => "{trial.put_off}{trial.brought_up}")
}

test "the nearest swap that adds a chapter is suggested" {
  expect suggested([stake_on(14, [], ["a", "c"])]) == ["bc"]
}

test "a swap that only trades one chapter for another isn't" {
  expect suggested([stake_on(14, [], ["a", "b", "c"])]).is_empty()
}

test "a swap that adds two chapters is suggested in place of one that adds only one of them" {
  // Swapping the long a with the short d brings c forward as well.
  plan = plan_of([slot("a", 1, 6), slot("c", 8, 10), slot("d", 11, 11)])
  stake = stake_on(7, [], ["c", "d"])
  situation = situation_on(march(0), plan, [stake], Calendar([]))
  expect best_swaps(situation, stake)
      .map(it => (it.brought_up, gains(situation, it.forecast, stake)))
    == [("d", ["c", "d"])]
}

test "a chapter that has begun stays where it is" {
  expect suggested([stake_on(14, [], ["a", "c"])], today: 7) == ["bc"]
  expect suggested([stake_on(14, [], ["a", "c"])], today: 8).is_empty()
}

test "another test's announced chapters are kept, and its others if there's a choice" {
  wanting = stake_on(14, [], ["c"])
  expect suggested([wanting, stake_on(11, ["a", "b"], [])]).is_empty()
  expect suggested([wanting, stake_on(11, [], ["b"])]) == ["ac"]
  expect suggested([wanting, stake_on(11, ["a"], ["b"])]) == ["bc"]
}

test "an announced chapter is rescued at the cost of one that was left off the list" {
  expect suggested([stake_on(14, ["a", "c"], ["b"])]) == ["bc"]
}

test "no chapter is put ahead of one that it builds on" {
  wanting_d = [stake_on(14, [], ["d"])]
  expect suggested(wanting_d) == ["cd"]
  expect suggested(wanting_d, prerequisites: [("c", "d")]).is_empty()
  expect suggested(wanting_d, prerequisites: [("d", "c"), ("b", "a")]) == ["cd"]

  // Putting b off would also put it behind c, which is between the two.
  wanting_d_sooner = [stake_on(11, [], ["a", "d"])]
  expect suggested(wanting_d_sooner) == ["bd"]
  expect suggested(wanting_d_sooner, prerequisites: [("b", "c")]).is_empty()
}

test "a swap that plans for a holiday can help a chapter that comes after both of the pair" {
  plan = plan_of([slot("a", 10, 10), slot("b", 12, 12), slot("c", 14, 14)])
  stake = stake_on(15, [], ["c"])
  situation = situation_on(march(0), plan, [stake], Calendar([march(12)]))
  expect best_swaps(situation, stake).map(it => "{it.put_off}{it.brought_up}") == ["ab"]
}

// ## Against trying every swap

data Draw { days: Int where 1 <= it <= 8, place_in_other: u8 }
type Day = Int where 0 <= it <= 40
type EarlyDay = Int where 0 <= it <= 8

fn laid_out(draws: [(Text, Draw)], calendar: Calendar) -> Plan {
  additions = draws.map(((chapter, draw)) => Addition { chapter, days: draw.days })
  changes.apply(Plan {}, :add(additions, march(1)), calendar, march(1))
}

fn qualifying(plans: [Plan], test_day: Date, calendar: Calendar, today: Date) -> List<Text> {
  forecasts = plans.map(plan => Forecast(plan, calendar, today))
  plans[0].slots.map(it => it.chapter).filter(it => qualifies(forecasts, it, test_day))
}

test "the suggestions add just the chapters that some swap would add without losing one" (
  draws: [Draw; 6],
  day: Day,
  now: EarlyDay,
  holiday: Day,
) {
  (calendar, test_day, today) = (Calendar([march(holiday)]), march(day), march(now))
  named = List.filled_by(6, i => (Text("{i}"), draws[i]))
  (plan, other) =
    (laid_out(named, calendar), laid_out(named.sorted_by(it => it.1.place_in_other), calendar))
  before = qualifying([plan, other], test_day, calendar, today)

  var possible = Set<Text>()
  for first in plan.slots.filter(it => it.starts > today) {
    for second in plan.slots.filter(it => it.starts > first.starts) {
      swapped = changes.apply(plan, :swap(first.chapter, second.chapter), calendar, today)
      after = qualifying([swapped, other], test_day, calendar, today)
      if before.any(it => not after.has(it)) { continue }
      for chapter in after.filter(it => not before.has(it)) { possible.add(chapter) }
    }
  }

  stake = stake_on(day, [], qualifying([other], test_day, calendar, today))
  situation = situation_on(today, plan, [stake], calendar)
  expect Set.of(best_swaps(situation, stake).flat_map(it => gains(situation, it.forecast, stake)))
    == possible
}
