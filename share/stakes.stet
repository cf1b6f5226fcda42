// What a change to one plan does to the coming tests.
import time { Date }
import ./plan { is_in_time, Plan, Slot }

// What one coming test needs from one plan. `listed` has the subject's announced chapters, and
// `ready_elsewhere` has the rest that every other batch finishes in time.
pub data Stake {
  key exam_id: Text,
  exam: Text,
  date: Date,
  listed: List<Text>,
  ready_elsewhere: List<Text>,
}

// The first two happen to a chapter that's been announced, and the others to one that hasn't.
pub type Impact = slips | recovers | lost | gained

pub data Effect { exam_id: Text, exam: Text, chapter: Text, impact: Impact }

pub fn Effect.is_harmful(self) -> Bool { @impact is :slips | :lost }

pub spec fn is_made_late(
  before: [Slot],
  after: [Slot],
  chapter: Str,
  test_day: Date,
  today: Date,
) -> Bool {
  is_in_time(before, chapter, test_day, today) and not is_in_time(after, chapter, test_day, today)
}

pub fn effects(before: Plan, after: Plan, stakes: [Stake], today: Date) -> List<Effect> {
  // An announced chapter is said to slip exactly when it was in time, and no longer is.
  claim every stake in stakes {
    every chapter in stake.listed {
      if is_made_late(before.slots, after.slots, chapter, stake.date, today) {
        any it in result {
          it.exam_id == stake.exam_id and it.chapter == chapter and it.impact is :slips
        }
      }
    }
  }

  var found = List<Effect>()
  for stake in stakes {
    for chapter in stake.listed + stake.ready_elsewhere {
      is_ready = after.finishes_before(chapter, stake.date, today)
      if is_ready == before.finishes_before(chapter, stake.date, today) { continue }

      impact = impact_of(stake.listed.has(chapter), is_ready)
      found.push(Effect { exam_id: stake.exam_id, exam: stake.exam, chapter, impact })
    }
  }

  found
}

table impact_of(is_listed: Bool, is_ready: Bool) -> Impact {
  true  | false => :slips
  true  | true  => :recovers
  false | false => :lost
  false | true  => :gained
}
