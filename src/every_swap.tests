// Compares the suggestions with making every swap in turn, in small centers that are drawn at
// random. The model is written from NOTES.md, and shares only `changes.apply` and `Forecast`
// with the search.
import time { Date }
import ../share/calendar { Calendar, march }
import ../share/changes
import ../share/exam { Exam, ExamDetails, Status }
import ../share/forecast { Forecast }
import ../share/plan { Plan, Slot, slot }
import ../share/texts { Name }
import ./courses { Course }
import ./snapshot { Snapshot, Strand }
import ./state { Chapter, Subject }
import ./swaps

type Letter = a | b | c | d | e | f
type Day = Int where 0 <= it <= 36
type EarlyDay = Int where 0 <= it <= 12
type TaughtCount = Int where 0 <= it <= 1

// A chapter starts `wait` days after the last one ends, so they may share a day or leave a gap, and
// either of its dates may be a day off. The other batch finishes it on `elsewhere`, or never.
data Draw {
  wait: Int where 0 <= it <= 3,
  extra_days: Int where 0 <= it <= 6,
  elsewhere: Day,
  on_first: Bool,
  on_second: Bool,
}

// Which of the two batches sit a test.
type Sitters = all | both | own | other

data World {
  draws: [Draw; 6],
  taught: TaughtCount,
  builds_on: [(Letter, Letter); 2],
  statuses: (Status, Status),
  sitters: (Sitters, Sitters),
  second_day: Day,
  holidays: [Day; 2],
  added_later: [Day; 2],  // These holidays came, and the next went, after the plan was made.
  removed_later: [Day; 2],
  today: EarlyDay,
}

fn course_of(batch: Str, plan: Plan, calendar: Calendar, today: Date) -> Course {
  Course {
    batch_id: batch,
    batch,
    subject_id: "physics",
    teacher: none,
    is_mine: true,
    plan,
    forecast: Forecast(plan, calendar, today),
  }
}

fn exam_of(
  world: World,
  id: Name,
  day: Int,
  status: Status,
  sitters: Sitters,
  is_on: fn(Draw) -> Bool,
) -> Exam {
  listed = Letter.all.filter(it => status is :announced and is_on(world.draws[Int(it)]))
  batch_ids: List<Text>? = match sitters {
    :all => none
    :both => some(["own", "other"])
    :own | :other => some([Text(sitters.name)])
  }

  Exam {
    id,
    details: ExamDetails { name: id, date: march(day), batch_ids },
    status,
    listed: listed.map(it => Text(it.name)),
  }
}

// Only the first batch's plan is searched. Each chapter's name is also its id.
fn center_of(world: World, first_day: Int) -> Snapshot {
  var own = List<Slot>(), other = List<Slot>(), chapters = List<Chapter>(), day = 2
  for at, draw in world.draws {
    id = Letter.all[at].name
    day += draw.wait
    planned =
      slot(id, day, day + draw.extra_days, days_off: world.holidays[..] + world.removed_later)
    own.push(Slot { ..planned, is_taught: at < world.taught })
    day += draw.extra_days
    if draw.elsewhere < 36 { other.push(slot(id, draw.elsewhere / 2, draw.elsewhere / 2)) }

    pairs = world.builds_on.filter(((chapter, basis)) => chapter.name == id and basis != chapter)
    chapters.push(Chapter {
      id,
      name: Name(id),
      days: 1,
      builds_on: pairs.map(it => Text(it.1.name)),
    })
  }

  days_off = (world.holidays[..] + world.added_later).map(it => march(it))
  (calendar, today) = (Calendar(days_off), march(world.today))
  Snapshot {
    today,
    days_off,
    calendar,
    strands: [
      Strand {
        id: "physics",
        subject: Subject { name: "Physics", chapters },
        courses: [
          course_of("own", Plan { slots: own }, calendar, today),
          course_of("other", Plan { slots: other.sorted_by(it => it.ends) }, calendar, today),
        ],
      },
    ],
    exams: [
      exam_of(world, "first", first_day, world.statuses.0, world.sitters.0, it => it.on_first),
      exam_of(
        world,
        "second",
        world.second_day,
        world.statuses.1,
        world.sitters.1,
        it => it.on_second,
      ),
    ],
  }
}

// ## The model

// What a swap does for one test. Each of `costs` is a chapter and a test.
data Trade { rescues: Set<Text>, adds: Set<Text>, costs: Set<(Text, Text)> }

fn finished_for(center: Snapshot, exam: Exam, plan: Plan) -> List<Text> {
  Forecast(plan, center.calendar, center.today).chapters
    .filter(it => it.ends < exam.details.date)
    .map(it => it.chapter)
}

// The chapters that `after` has in time for the test and `before` doesn't, where that matters.
fn won(center: Snapshot, exam: Exam, before: Plan, after: Plan) -> List<Text> {
  if exam.status is :canceled or exam.details.date < center.today { return [] }
  sitting = exam.details.batch_ids else ["own", "other"]
  if not sitting.has("own") { return [] }
  elsewhere = finished_for(center, exam, center.strands[0].courses[1].plan)
  finished_for(center, exam, after).filter(it => {
    not finished_for(center, exam, before).has(it)
      and (exam.listed.has(it) or elsewhere.has(it) or not sitting.has("other"))
  })
}

fn is_upside_down(plan: Plan, chapter: Str, basis: Str) -> Bool {
  order = plan.slots.map(it => it.chapter)
  (order.find(chapter) else never) < (order.find(basis) else never)
}

// Returns none if this swap isn't one to suggest for this test.
fn trade_of(center: Snapshot, exam: Exam, first: Slot, second: Slot) -> Trade? {
  if [first, second].any(it => it.is_taught or it.starts <= center.today) { return none }
  plan = center.strands[0].courses[0].plan
  after = changes.apply(plan, :swap(first.chapter, second.chapter), center.calendar, center.today)
  for chapter in center.strands[0].subject.chapters {
    for basis in chapter.builds_on {
      if is_upside_down(after, chapter.id, basis) and not is_upside_down(plan, chapter.id, basis) {
        return none
      }
    }
  }

  var costs = Set<(Text, Text)>()
  for other in center.exams {
    for chapter in won(center, other, after, plan) {
      if other.listed.has(chapter) { return none }
      costs.add((chapter, other.id))
    }
  }

  gains = won(center, exam, plan, after)
  (rescues, adds) =
    (gains.filter(it => exam.listed.has(it)), gains.filter(it => not exam.listed.has(it)))
  if rescues.is_empty() and (adds.is_empty() or costs.any(it => it.1 == exam.id)) { return none }
  Trade { rescues: Set.of(rescues), adds: Set.of(adds), costs }
}

test "each suggestion does what it says, and together they have every chapter that a swap can win" (
  world: World,
) {
  set_time_limit(2m)
  for first_day in 4..=32 {
    center = center_of(world, first_day)
    (exam, slots) = (center.exams[0], center.strands[0].courses[0].plan.slots)
    var trades = Map<(Text, Text), Trade>()
    for at, first in slots {
      for second in slots[at + 1..] {
        trades[(first.chapter, second.chapter)] =
          trade_of(center, exam, first, second) else continue
      }
    }

    suggested = swaps.find(center, [exam], course => course.batch_id == "own")
    for swap in suggested {
      expect trades.get((swap.put_off.id, swap.brought_up.id)) == Trade {
        rescues: Set.of(swap.rescues),
        adds: Set.of(swap.adds),
        costs: Set.of(swap.costs),
      }
    }

    expect Set.of(suggested.flat_map(swap => swap.rescues + swap.adds))
      == Set.of(trades.values().flat_map(it => it.rescues.keys() + it.adds.keys()))
  }
}
