// What a change to one plan does to the coming tests.
part specs/stakes

import time { Date }
import ./calendar { Calendar }
import ./forecast { Forecast, is_expected_in_time, is_in_time }
import ./plan { is_planned_in_time, Plan }

// What one coming test needs from one plan. `listed` has the subject's announced chapters, and
// `ready_elsewhere` has the rest that its other batches all finish in time. `exam` is what to
// call it, which is its `name`, with the date if another coming test has that name too.
pub data Stake {
  key exam_id: Text,
  name: Text,
  exam: Text,
  date: Date,
  listed: List<Text>,
  ready_elsewhere: List<Text>,
}

// The first three happen to a chapter that's been announced, and the others to one that hasn't.
// `planned_late` is for one that was already expected late, but whose own dates were in time.
pub type Impact = slips | planned_late | recovers | lost | gained

pub data Effect { exam_id: Text, exam: Text, chapter: Text, impact: Impact }

pub fn Effect.is_harmful(self) -> Bool { @impact is :slips | :planned_late | :lost }
pub fn Effect.needs_reason(self) -> Bool { @impact is :slips | :planned_late }

// All that a teacher is told before they save a change.
pub fn of_change(
  before: Plan,
  after: Plan,
  stakes: [Stake],
  calendar: Calendar,
  today: Date,
) -> List<Effect> {
  claim every stake in stakes {
    every chapter in stake.listed {
      if takes_reason(before, after, chapter, stake.date, calendar, today) {
        any it in result {
          it.exam_id == stake.exam_id and it.chapter == chapter and it.needs_reason()
        }
      }
    }
  }

  was = Forecast(before, calendar, today)
  effects(was, Forecast(after, calendar, today), stakes) + stakes.flat_map(stake => {
    stake.listed
      .filter(chapter => {
        not was.finishes_before(chapter, stake.date)
          and before.is_planned_before(chapter, stake.date, today)
          and not after.is_planned_before(chapter, stake.date, today)
      })
      .map(chapter => Effect {
        exam_id: stake.exam_id,
        exam: stake.exam,
        chapter,
        impact: :planned_late,
      })
  })
}

// What changes by the expected days.
pub fn effects(before: Forecast, after: Forecast, stakes: [Stake]) -> List<Effect> {
  // An announced chapter is said to slip exactly when it was in time, and no longer is.
  claim every stake in stakes {
    every chapter in stake.listed {
      if is_made_late(before, after, chapter, stake.date) {
        any it in result {
          it.exam_id == stake.exam_id and it.chapter == chapter and it.impact is :slips
        }
      }
    }
  }

  var found = List<Effect>()
  for stake in stakes {
    for chapter in stake.listed + stake.ready_elsewhere {
      is_ready = after.finishes_before(chapter, stake.date)
      if is_ready == before.finishes_before(chapter, stake.date) { continue }

      impact = impact_of(stake.listed.has(chapter), is_ready)
      found.push(Effect { exam_id: stake.exam_id, exam: stake.exam, chapter, impact })
    }
  }

  found
}

table impact_of(is_listed: Bool, is_ready: Bool) -> Impact {
  true  | false => :slips
  true  | true  => :recovers
  false | false => :lost
  false | true  => :gained
}
