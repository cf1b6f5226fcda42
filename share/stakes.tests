import ./calendar { march }
import ./plan { plan_of, slot }

test "a change matters only to chapters that are announced, or that the other batches have ready" {
  before = plan_of([
    slot("a", 1, 2), slot("b", 3, 4), slot("c", 5, 6), slot("d", 8, 9), slot("e", 10, 11),
    slot("f", 12, 13),
  ])
  after = plan_of([
    slot("d", 1, 2), slot("e", 3, 4), slot("f", 5, 6), slot("a", 8, 9), slot("b", 10, 11),
    slot("c", 12, 13),
  ])
  minor = Stake {
    exam_id: "1",
    name: "Minor",
    exam: "Minor",
    date: march(7),
    listed: ["a", "d"],
    ready_elsewhere: ["b", "e"],
  }

  major = Stake { ..minor, exam_id: "2", date: march(14) }
  expect of_change(before, after, [minor, major], Calendar([]), march(1))
      .map(it => "{it.chapter} {it.impact.name}")
    == ["a slips", "d recovers", "b lost", "e gained"]
}

test "a change needs a reason if it makes a chapter late by its expected day or its planned one" {
  before = plan_of([slot("a", 1, 6), slot("b", 15, 17)])
  stake = Stake {
    exam_id: "1",
    name: "Minor",
    exam: "Minor",
    date: march(21),
    listed: ["b"],
    ready_elsewhere: [],
  }

  // From the 18th, a is so overdue that b can only just be taught, and then it can't.
  (today, ends, expected) = each(
    (18, 17, none),
    (18, 18, some(Impact.slips)),
    (18, 22, some(:slips)),
    (19, 18, none),
    (19, 22, some(:planned_late)),
  )
  after = plan_of([slot("a", 1, 6), slot("b", 15, ends)])
  found = of_change(before, after, [stake], Calendar([]), march(today))
  expect found.size <= 1 and found.first()?.impact == expected
  expect found.all(it => it.needs_reason())
}
