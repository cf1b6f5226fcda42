// What a change to one plan does to the coming tests.
import time { Date }
import ./plan { Plan }

// What one coming test needs from one plan. `listed` has the subject's announced chapters, and
// `ready_elsewhere` has the rest that every other batch finishes in time.
pub data Stake {
  key exam_id: Text,
  exam: Text,
  date: Date,
  listed: List<Text>,
  ready_elsewhere: List<Text>,
}

// The first two happen to a chapter that's been announced, and the others to one that hasn't.
pub type Impact = slips | recovers | lost | gained

pub data Effect { exam_id: Text, exam: Text, chapter: Text, impact: Impact }

pub fn Effect.is_harmful(self) -> Bool { @impact is :slips | :lost }

pub fn effects(before: Plan, after: Plan, stakes: [Stake], today: Date) -> List<Effect> {
  var found = List<Effect>()
  for stake in stakes {
    for chapter in stake.listed + stake.ready_elsewhere {
      is_in_time = after.finishes_before(chapter, stake.date, today)
      if is_in_time == before.finishes_before(chapter, stake.date, today) { continue }

      impact = impact_of(stake.listed.has(chapter), is_in_time)
      found.push(Effect { exam_id: stake.exam_id, exam: stake.exam, chapter, impact })
    }
  }

  found
}

table impact_of(is_listed: Bool, is_in_time: Bool) -> Impact {
  true  | false => :slips
  true  | true  => :recovers
  false | false => :lost
  false | true  => :gained
}
