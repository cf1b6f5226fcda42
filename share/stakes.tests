import ./calendar { march }
import ./plan { plan_of, slot }

test "a change matters only to chapters that are announced, or that the other batches have ready" {
  before = plan_of([
    slot("a", 1, 2), slot("b", 3, 4), slot("c", 5, 6), slot("d", 8, 9), slot("e", 10, 11),
    slot("f", 12, 13),
  ])
  after = plan_of([
    slot("d", 1, 2), slot("e", 3, 4), slot("f", 5, 6), slot("a", 8, 9), slot("b", 10, 11),
    slot("c", 12, 13),
  ])
  minor = Stake {
    exam_id: "1",
    exam: "Minor",
    date: march(7),
    listed: ["a", "d"],
    ready_elsewhere: ["b", "e"],
  }

  major = Stake { ..minor, exam_id: "2", date: march(14) }
  expect effects(before, after, [minor, major], march(1)).map(it => "{it.chapter} {it.impact.name}")
    == ["a slips", "d recovers", "b lost", "e gained"]
}
