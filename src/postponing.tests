import calls { ExportCall, Seen }
import server/scenarios { TestClient }
import ../share/calendar { march }
import ./account { joined }
import ./center { center_with_series }
import ./exams
import ./holidays
import ./main { play }
import ./notices { board_for }
import ./sitting { flags_of }

with scenarios

// The call that puts off the tests as they are now, from this day of March, for anyone to send.
pub fn putting_off(
  head: TestClient,
  first: Int,
  days: Days,
  reason: Reason = "Heat wave",
) -> ExportCall<()> {
  shown = head.send(Server.exams.list()).upcoming
    .filter(it => it.exam.details.date >= march(first))
    .map(it => as_shown(it.exam))
  Server.postponing.put_off(Seen.of(shown), march(first), days, reason)
}

// Each test's day, counted as a day of March. The coming tests are first.
pub fn test_days(head: TestClient) -> List<Int> {
  list = head.send(Server.exams.list())
  (list.upcoming.map(it => it.exam) + list.past).map(
    exam => time.days_between(march(0), exam.details.date)
  )
}

// Each change that a student reads, other than a cancellation.
pub fn moves_read(student: TestClient) -> List<Text> {
  board_for(student).upcoming.flat_map(notice => {
    notice.updates.filter(it => not it.is_cancellation).map(update => {
      (from, to) = update.moved else panic("it should have moved")
      "{notice.name}: {day_text(from)} to {day_text(to)}, {update.reason}"
    })
  })
}

test "every test moves but a canceled one, and students read one change on each that they see" {
  play(() => {
    ((center, series), riya) = (center_with_series(), joined("riya"))
    (head, before) = (center.head, board_for(riya).upcoming)
    draft = head.send(Server.exams.page(series.minor_2)).summary
    head.send(putting_off(head, 1, 7))

    expect test_days(head) == [14, 21, 28, 28] and center.exam(series.mock).version == 2
    expect moves_read(riya) == [
      "Minor 1: Sun 7 Mar to Sun 14 Mar, Heat wave",
      "Major 1: Sun 21 Mar to Sun 28 Mar, Heat wave",
    ]
    expect board_for(riya).upcoming.map(it => (it.name, it.subjects, it.batches))
      == before.map(it => (it.name, it.subjects, it.batches))

    moved_draft = head.send(Server.exams.page(series.minor_2)).summary
    expect (draft.qualifying, moved_draft.qualifying) == (1, 3)
    expect moved_draft.exam
      == Exam { ..draft.exam, details: ExamDetails { ..draft.exam.details, date: march(21) } }
  })
}

test "a test on the first day moves, and one before it stays" {
  play(() => {
    (center, _) = center_with_series()
    (first, minor_2) = each((14, 15), (15, 14))
    center.head.send(putting_off(center.head, first, 1))
    expect test_days(center.head) == [7, minor_2, 22, 28]
    expect moves_read(joined("riya")) == ["Major 1: Sun 21 Mar to Mon 22 Mar, Heat wave"]
  })
}

test "putting tests off by a holiday's length clears its flags, and changes no plan or holiday" {
  play(() => {
    (center, _) = center_with_series()
    (head, plans) = (center.head, [center.verma.plan(), center.iyer.plan()])
    head.send(Server.holidays.add("Heat wave", march(8), march(13)))
    days_off = head.send(Server.holidays.list())
    expect flags_of(head) == ["Vectors in Bhima", "Optics in Arjuna"]

    head.send(putting_off(head, 8, 7))
    expect test_days(head) == [7, 21, 28, 28] and flags_of(head).is_empty()
    expect [center.verma.plan(), center.iyer.plan()] == plans
    expect head.send(Server.holidays.list()) == days_off
  })
}

test "nothing moves if an announced chapter would still be late on its test's new day" {
  play(() => {
    ((center, _), riya) = (center_with_series(), joined("riya"))
    center.head.send(Server.holidays.add("Heat wave", march(8), march(13)))
    expect center.head.send(putting_off(center.head, 1, 6)) fails e
      and e.message
        == "Major 1 can't move to Sat 27 Mar. Vectors doesn't qualify. It won't be finished before the test day in Bhima."
    expect test_days(center.head) == [7, 14, 21, 28] and moves_read(riya).is_empty()

    // A flag on a test that stays where it is stops nothing.
    _ = center.add_exam("April", 35)
    center.head.send(putting_off(center.head, 22, 1))
    expect test_days(center.head) == [7, 14, 21, 36, 28]
  })
}

test "each mistake is explained, and moves nothing" {
  play(() => {
    ((center, _), riya) = (center_with_series(), joined("riya"))
    (first, reason, message): (Int, Reason, Str) = each(
      (0, "Heat wave", "That day has already passed."),
      (22, "Heat wave", "There's no test to move on or after that day."),
      (1, " ", "Tell the students why it has changed."),
      (8, "", "Tell the students why it has changed."),
    )
    expect center.head.send(putting_off(center.head, first, 7, reason: reason)) fails e
      and e.message == message
    expect test_days(center.head) == [7, 14, 21, 28] and moves_read(riya).is_empty()
  })
}

test "the server takes only 1 to 60 days, whatever the page allows" {
  play(() => {
    (center, series) = center_with_series()
    seen =
      `[{"id":"` + series.major + `","name":"Major 1","date":"2027-03-21","is_announced":true}]`
    (days, status, major) = each((-7, 400, 21), (0, 400, 21), (61, 400, 21), (60, 200, 81))
    body = "\{\"seen\":{seen},\"first\":\"2027-03-15\",\"days\":{days},\"reason\":\"Why\"}"
    expect center.head.post("/_calls/postponing/put_off", body).status() == status
    expect test_days(center.head) == [7, 14, major, 28]
  })
}

test "only the head puts off tests" {
  play(() => {
    (center, _) = center_with_series()
    person = each(copy center.verma.client, joined("riya"))
    expect person.send(putting_off(center.head, 1, 7)) fails e and e.kind is :forbidden
    expect test_days(center.head) == [7, 14, 21, 28]
  })
}

test "a test that isn't announced moves with no reason, and students see no difference" {
  play(() => {
    ((center, _), riya) = (center_with_series(), joined("riya"))
    before = board_for(riya)
    id = center.add_exam("April", 35)
    center.head.send(putting_off(center.head, 22, 60, reason: ""))
    expect "{center.exam(id).details.date}" == "2027-06-03"
    expect center.exam(id).details.batch_ids is none and board_for(riya) == before
  })
}

test "nothing moves if a new day is more than two years from today" {
  play(() => {
    ((center, _), riya) = (center_with_series(), joined("riya"))
    id = center.add_exam("Final", 728)
    expect center.head.send(putting_off(center.head, 1, each(Days(5), Days(7)))) fails e
      and e.message == "That would put Final (Sun 25 Feb 2029) more than two years from today."
    expect test_days(center.head) == [7, 14, 21, 728, 28] and moves_read(riya).is_empty()
    center.head.send(putting_off(center.head, 1, 4))
    expect "{center.exam(id).details.date}" == "2029-03-01"
  })
}
