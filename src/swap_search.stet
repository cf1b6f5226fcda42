// Looks through one plan for two chapters whose swap would add a chapter to a test.
part specs/swap_search

import time { Date }
import ../share/calendar { Calendar }
import ../share/changes
import ../share/forecast { Forecast }
import ../share/plan { are_in_order, Plan, Slot }
import ../share/stakes { Stake }

// A plan, and what a swap in it has to respect. Each of `prerequisites` is a chapter and then one
// that builds on it.
pub data Situation {
  plan: Plan,
  forecast: Forecast,
  stakes: List<Stake>,
  prerequisites: List<(Text, Text)> = [],
  calendar: Calendar,
  today: Date,
}

// `after` is the plan with the two chapters swapped, and `forecast` is what's then expected.
// `distance` is how far apart the two are.
pub data Trial { put_off: Text, brought_up: Text, distance: Int, after: Plan, forecast: Forecast }

// Returns the least disruptive swap for each chapter that one can add to this test. Each stands
// alone, so making one may rule out another.
pub fn best_swaps(situation: Situation, stake: Stake) -> List<Trial> {
  spec before = situation.forecast

  // Each one brings into time a chapter that the test is waiting on this batch for.
  claim every trial in result {
    any chapter in stake.listed + stake.ready_elsewhere {
      not before.finishes_before(chapter, stake.date)
        and trial.forecast.finishes_before(chapter, stake.date)
    }
  }

  // No promise to students is broken, for this test or any other.
  claim every trial in result {
    every other in situation.stakes {
      every chapter in other.listed {
        if before.finishes_before(chapter, other.date) {
          trial.forecast.finishes_before(chapter, other.date)
        }
      }
    }
  }

  // A test that has nothing announced loses no chapter in return.
  claim every trial in result {
    every chapter in stake.ready_elsewhere {
      if stake.listed.is_empty() and before.finishes_before(chapter, stake.date) {
        trial.forecast.finishes_before(chapter, stake.date)
      }
    }
  }

  claim every trial in result { trial.is_swap_in(situation) }

  // No chapter is put ahead of one that it builds on, unless it already was.
  claim every trial in result { keeps_prerequisites(situation, trial.after) }

  var ranked = fair_swaps(situation, stake).map(trial => (rank(situation, trial, stake), trial))
  ranked.sort_by(entry => entry.0)

  var best = List<Trial>(), covered = Set<Text>()
  for (_, trial) in ranked {
    invariant every kept in best { is_fair(situation, kept.forecast, stake) }

    added = gains(situation, trial.forecast, stake)
    if added.any(chapter => not covered.has(chapter)) { best.push(trial) }
    for chapter in added { covered.add(chapter) }
  }

  best
}

// Fewer losses come first, then more gains, and then chapters that are closer together.
fn rank(situation: Situation, trial: Trial, stake: Stake) -> (Int, Int, Int) {
  effects = stakes.effects(situation.forecast, trial.forecast, situation.stakes)
  losses = effects.count(effect => effect.is_harmful())
  (losses, -gains(situation, trial.forecast, stake).size, trial.distance)
}

fn fair_swaps(situation: Situation, stake: Stake) -> List<Trial> {
  claim every trial in result {
    is_fair(situation, trial.forecast, stake)
      and keeps_prerequisites(situation, trial.after)
      and trial.is_swap_in(situation)
  }

  trials(situation, stake).filter(
    trial => is_fair(situation, trial.forecast, stake) and is_teachable(situation, trial.after)
  )
}

// If the teacher has already chosen to teach a pair the other way round, that's left to them.
fn is_teachable(situation: Situation, after: Plan) -> Bool {
  claim result == keeps_prerequisites(situation, after)

  situation.prerequisites.all(((basis, chapter)) => {
    not comes_before(after, chapter, basis) or comes_before(situation.plan, chapter, basis)
  })
}

fn comes_before(plan: Plan, chapter: Str, other: Str) -> Bool {
  claim result == is_ahead(plan, chapter, other)

  at = plan.slots.find_where(slot => slot.chapter == chapter) else return false
  plan.slots[at..].any(slot => slot.chapter == other)
}

// To rescue an announced chapter, it's worth losing one that was left off the list anyway.
fn is_fair(situation: Situation, after: Forecast, stake: Stake) -> Bool {
  is_rescue = brings_in(situation, after, stake.listed, stake.date)
  is_addition = brings_in(situation, after, stake.ready_elsewhere, stake.date)
    and not brings_out(situation, after, stake.ready_elsewhere, stake.date)
  (is_rescue or is_addition)
    and not situation.stakes.any(other => brings_out(situation, after, other.listed, other.date))
}

fn brings_in(situation: Situation, after: Forecast, chapters: [Text], day: Date) -> Bool {
  chapters.any(chapter => {
    not situation.forecast.finishes_before(chapter, day) and after.finishes_before(chapter, day)
  })
}

fn brings_out(situation: Situation, after: Forecast, chapters: [Text], day: Date) -> Bool {
  chapters.any(chapter => {
    not after.finishes_before(chapter, day) and situation.forecast.finishes_before(chapter, day)
  })
}

// The chapters that the test is waiting for, which `after` finishes in time.
pub fn gains(situation: Situation, after: Forecast, stake: Stake) -> List<Text> {
  awaited(situation, stake).filter(it => after.finishes_before(it, stake.date))
}

fn awaited(situation: Situation, stake: Stake) -> List<Text> {
  (stake.listed + stake.ready_elsewhere).filter(
    chapter => not situation.forecast.finishes_before(chapter, stake.date)
  )
}

// A swap can only bring a chapter forward if it's the later of the pair, or lies between them.
// But any swap may help in a plan that has a loose chapter.
fn trials(situation: Situation, stake: Stake) -> List<Trial> {
  claim every trial in result { trial.is_swap_in(situation) }

  Situation { plan, calendar, today, .. } = situation
  wanted = awaited(situation, stake)
  any_may_help = not wanted.is_empty() and plan.slots.any(slot => is_loose(slot, calendar, today))
  var found = List<Trial>()
  for at, earlier in plan.slots {
    if earlier.has_begun(today) or earlier.starts >= stake.date { continue }

    var may_help = any_may_help
    for step, later in plan.slots[at + 1..] {
      may_help = may_help or wanted.has(later.chapter)
      if not may_help { continue }

      trial = try_swap(situation, at, at + 1 + step)
      if wanted.any(it => trial.forecast.finishes_before(it, stake.date)) { found.push(trial) }
    }
  }

  found
}

fn try_swap(situation: Situation, first: Size, second: Size) -> Trial {
  proved require first < second < situation.plan.slots.size
  proved require not situation.plan.slots[first].has_begun(situation.today)
  claim result.is_swap_in(situation)

  Situation { plan, calendar, today, .. } = situation
  (put_off, brought_up) = (plan.slots[first].chapter, plan.slots[second].chapter)
  prove if are_in_order(plan.slots) { plan.is_in_order() }
  after = changes.apply(plan, :swap(put_off, brought_up), calendar, today) catch _ {
    panic("any two chapters that haven't begun can be swapped")
  }

  Trial {
    put_off,
    brought_up,
    distance: second - first,
    forecast: Forecast(after, calendar, today),
    after,
  }
}

// A chapter that has days to spare, since a holiday was removed, ends sooner once it's pushed. One
// that's wholly on days off waits for a class day only while the one before it is running late.
fn is_loose(slot: Slot, calendar: Calendar, today: Date) -> Bool {
  days = slot.class_days(calendar)
  not slot.has_begun(today) and (days == 0 or days < calendar.count(slot.starts, slot.ends))
}
