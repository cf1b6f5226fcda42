import calls { Edit, Seen }
import tasks
import test_tabs
import server/scenarios { kill, start, wait }
import ../share/calendar { march }
import ./account { joined }
import ./batches
import ./center { center_with_series, new_batch, putting_off, rename_batch }
import ./exams
import ./holidays
import ./main { play }
import ./old_release { play_upgraded }
import ./people { invited }
import ./replies { board_for, flagged_chapters, moves_read, test_days }
import ./screens { notice_lines }
import ./syllabus { ChapterDetails }

with scenarios

test "every test moves but a canceled one, and students read one change on each that they see" {
  play(() => {
    ((center, series), riya) = (center_with_series(), joined("riya"))
    (head, before) = (center.head, board_for(riya).upcoming)
    draft = head.send(Server.exams.page(series.minor_2)).summary
    head.send(putting_off(head, 1, 7))

    expect test_days(head) == [14, 21, 28, 28] and center.exam(series.mock).version == 2
    expect moves_read(riya) == [
      "Minor 1: Sun 7 Mar to Sun 14 Mar, Heat wave",
      "Major 1: Sun 21 Mar to Sun 28 Mar, Heat wave",
    ]
    expect board_for(riya).upcoming.map(it => (it.name, it.subjects, it.batches))
      == before.map(it => (it.name, it.subjects, it.batches))

    moved_draft = head.send(Server.exams.page(series.minor_2)).summary
    expect (draft.qualifying, moved_draft.qualifying) == (1, 3)
    expect moved_draft.exam
      == Exam { ..draft.exam, details: ExamDetails { ..draft.exam.details, date: march(21) } }
  })
}

test "a test on the first day moves, and one before it stays" {
  play(() => {
    (center, _) = center_with_series()
    (first, minor_2) = each((14, 15), (15, 14))
    center.head.send(putting_off(center.head, first, 1))
    expect test_days(center.head) == [7, minor_2, 22, 28]
    expect moves_read(joined("riya")) == ["Major 1: Sun 21 Mar to Mon 22 Mar, Heat wave"]
  })
}

test "putting tests off by a holiday's length clears its flags, and changes no plan or holiday" {
  play(() => {
    (center, _) = center_with_series()
    (head, plans) = (center.head, [center.verma.plan(), center.iyer.plan()])
    head.send(Server.holidays.add("Heat wave", march(8), march(13)))
    days_off = head.send(Server.holidays.list())
    expect flagged_chapters(head) == ["Vectors in Bhima", "Optics in Arjuna"]

    head.send(putting_off(head, 8, 7))
    expect test_days(head) == [7, 21, 28, 28] and flagged_chapters(head).is_empty()
    expect [center.verma.plan(), center.iyer.plan()] == plans
    expect head.send(Server.holidays.list()) == days_off
  })
}

test "nothing moves if an announced chapter would still be late on its test's new day" {
  play(() => {
    ((center, _), riya) = (center_with_series(), joined("riya"))
    center.head.send(Server.holidays.add("Heat wave", march(8), march(13)))
    expect center.head.send(putting_off(center.head, 1, 6)) fails e
      and e.message
        == "Major 1 can't move to Sat 27 Mar. Vectors doesn't qualify. It won't be finished before the test day in Bhima."
    expect test_days(center.head) == [7, 14, 21, 28] and moves_read(riya).is_empty()

    // A flag on a test that stays where it is stops nothing.
    _ = center.add_exam("April", 35)
    center.head.send(putting_off(center.head, 22, 1))
    expect test_days(center.head) == [7, 14, 21, 36, 28]
  })
}

test "each mistake is explained, and moves nothing" {
  play(() => {
    ((center, _), riya) = (center_with_series(), joined("riya"))
    (first, reason, message): (Int, Reason, Str) = each(
      (0, "Heat wave", "That day has already passed."),
      (22, "Heat wave", "There's no test to move on or after that day."),
      (1, " ", "Tell the students why it has changed."),
      (8, "", "Tell the students why it has changed."),
    )
    expect center.head.send(putting_off(center.head, first, 7, reason: reason)) fails e
      and e.message == message
    expect test_days(center.head) == [7, 14, 21, 28] and moves_read(riya).is_empty()
  })
}

test "the server takes only 1 to 60 days, whatever the page allows" {
  play(() => {
    (center, series) = center_with_series()
    seen =
      `[{"id":"` + series.major + `","name":"Major 1","date":"2027-03-21","is_announced":true}]`
    (days, status, major) = each((-7, 400, 21), (0, 400, 21), (61, 400, 21), (60, 200, 81))
    body = "\{\"opening\":1,\"seen\":{seen},\"first_day\":\"2027-03-15\",\"days\":{days},\"reason\":\"Why\"}"
    expect center.head.post("/_calls/postponing/put_off", body).status() == status
    expect test_days(center.head) == [7, 14, major, 28]
  })
}

test "only the head puts off tests" {
  play(() => {
    (center, _) = center_with_series()
    person = each(copy center.verma.client, joined("riya"))
    expect person.send(putting_off(center.head, 1, 7)) fails e and e.kind is :forbidden
    expect test_days(center.head) == [7, 14, 21, 28]
  })
}

test "a test that isn't announced moves with no reason, and students see no difference" {
  play(() => {
    ((center, _), riya) = (center_with_series(), joined("riya"))
    before = board_for(riya)
    id = center.add_exam("April", 35)
    center.head.send(putting_off(center.head, 22, 60, reason: ""))
    expect "{center.exam(id).details.date}" == "2027-06-03"
    expect center.exam(id).details.batch_ids is none and board_for(riya) == before
  })
}

test "nothing moves if a new day is more than two years from today" {
  play(() => {
    ((center, _), riya) = (center_with_series(), joined("riya"))
    id = center.add_exam("Final", 728)
    expect center.head.send(putting_off(center.head, 1, each(Days(5), Days(7)))) fails e
      and e.message == "That would put Final (Sun 25 Feb 2029) more than two years from today."
    expect test_days(center.head) == [7, 14, 21, 728, 28] and moves_read(riya).is_empty()
    center.head.send(putting_off(center.head, 1, 4))
    expect "{center.exam(id).details.date}" == "2029-03-01"
  })
}

test "a test that's today can be put off, until midnight in Kota" {
  play(() => {
    (center, _) = center_with_series()
    wait(24h * 6)
    call = putting_off(center.head, 7, 1)
    if each(true, false) {
      center.head.send(call)
      expect test_days(center.head) == [8, 15, 22, 28]
    } else {
      wait(10h)  // It's still the 7th in UTC.
      expect center.head.send(call) fails e and e.field == "first_day"
      expect test_days(center.head) == [14, 21, 28, 7]
    }
  })
}

// ## Names and batches

test "a test moves whichever batches sit it, even if it has lost them all" {
  play(() => {
    (center, series) = center_with_series()
    rao = new_batch(center.head, "Nakula", center.physics, "Rao")
    alone = center.announced("Alone", 22, [center.units], batch_ids: [center.verma.batch])
    emptied = center.add_exam("Emptied", 23, batch_ids: [rao.batch])
    center.head.send(Server.batches.remove(rao.batch))
    _ = center.head.send(Server.batches.add("Sahadeva"))

    center.head.send(putting_off(center.head, 21, 1))
    expect test_days(center.head) == [7, 14, 22, 23, 24, 28]
    expect [copy series.major, alone, emptied].map(id => center.exam(id).batch_names)
      == [some(["Arjuna", "Bhima"]), some(["Arjuna"]), some([])]
  })
}

test "a move points out new names, as any announcement does" {
  play(() => {
    (center, _) = center_with_series()
    rename_batch(center.head, center.iyer.batch, "Bhima", "Bhima East")
    _ = center.head.send(Server.syllabus.rename_subject(center.physics, Edit.of("Physics", "PHY")))
    center.head.send(putting_off(center.head, 15, 1))
    [update] = board_for(joined("riya")).upcoming[1].updates else panic("it has one change")
    expect update.batches.renamed == [("Bhima", "Bhima East")]
    expect update.renamed_subjects == [("Physics", "PHY")]
    expect update.added.is_empty() and update.removed.is_empty()
  })
}

test "a renamed chapter is removed and added on a test that moves, and stays on one that doesn't"
    with test_tabs {
  play(() => {
    ((center, _), riya) = (center_with_series(), joined("riya"))
    was = ChapterDetails { name: "Units", days: 6 }
    renaming = Edit.of(was, ChapterDetails { ..was, name: "Units and Errors" })
    _ = center.head.send(Server.syllabus.edit_chapter(center.physics, center.units, renaming))
    center.head.send(putting_off(center.head, 8, 7))

    expect moves_read(riya) == ["Major 1: Sun 21 Mar to Sun 28 Mar, Heat wave"]
    expect notice_lines(riya, "Major 1") == [
      "Moved from Sun 21 Mar to Sun 28 Mar",
      "Removed: Units (Physics)",
      "Added: Units and Errors (Physics)",
      "Heat wave",
      "Units and Errors",
      "Vectors",
      "Optics",
    ]
    expect board_for(riya).upcoming[0].date == march(7)
    expect notice_lines(riya, "Minor 1") == ["Units"]
  })
}

test "an older release's test is then for the present batches, which all have to be ready" {
  play_upgraded(center => {
    (head, riya) = (center.head, joined("riya"))
    unplanned = head.send(Server.batches.add("Sahadeva"))
    expect head.send(putting_off(head, 1, 7)) fails e and e.message.ends_with("in Sahadeva.")
    head.send(Server.batches.remove(unplanned))

    head.send(putting_off(head, 1, 7))
    expect test_days(head) == [28, 35]
    expect moves_read(riya) == ["Major 1: Sun 21 Mar to Sun 28 Mar, Heat wave"]
    expect board_for(riya).upcoming[0].updates[0].batches.now_for == ["Arjuna", "Bhima", "Nakula"]
  })
}

// ## When something else happens meanwhile

test "it's refused if the tests or their days aren't those that the head saw" {
  play(() => {
    ((center, series), riya) = (center_with_series(), joined("riya"))
    (head, call) = (center.head, putting_off(center.head, 8, 7))
    match each(0..6) {
      0 => center.move_draft(series.minor_2, 13)
      1 => _ = center.add_exam("Another", 40)
      2 => head.send(Server.exams.delete_draft(Seen.of(center.exam(series.minor_2))))
      3 => head.send(Server.announcing.cancel(Seen.of(center.exam(series.major)), "Floods"))
      4 => head.send(center.announcing(series.minor_2, [center.units]))
      else => head.send(center.announcing(series.minor_1, [center.units], reason: "Why", day: 8))
    }

    before = (test_days(head), board_for(riya))
    expect head.send(call) fails e
      and e.message == "The tests have changed, so none was moved. Check them, and try again."
    expect (test_days(head), board_for(riya)) == before
  })
}

test "a list that has changed since the head looked is kept, and an earlier test may change" {
  play(() => {
    (center, series) = center_with_series()
    call = putting_off(center.head, 15, 7)
    center.head.send(center.announcing(series.major, [center.units], reason: "Shorter"))
    center.move_draft(series.minor_2, 13)
    center.head.send(call)
    expect test_days(center.head) == [7, 13, 28, 28]
    expect center.exam(series.major).listed == [center.units]
  })
}

test "if two heads put off the tests at once, they move once" {
  play(() => {
    (center, _) = center_with_series()
    heads = [copy center.head, invited("Sen", :head).0]
    requests = heads.map(head => putting_off(head, 1, 7))
    replies = tasks.map_index(2, i => heads[i].post_call(requests[i]))
    expect replies.count(reply => reply.status() == 200) == 1
    expect test_days(center.head) == [14, 21, 28, 28] and moves_read(joined("riya")).size == 2
  })
}

test "one opening moves the tests once, whatever its presses send, even at once or after a restart" {
  play(() => {
    head = center_with_series().0.head
    expect head.send(putting_off(head, 1, 7, reason: "", opening: 5)) fails e
      and e.field == "reason"
    expect head.send(Server.postponing.outcome(5)) is none
    call = putting_off(head, 1, 7, opening: 5)
    expect tasks.map_index(3, _ => head.post_call(call).status()) == [200, 200, 200]

    kill()
    start([])
    head.send(putting_off(head, each(0, 1, 15), 3, opening: 5))
    expect head.send(Server.postponing.outcome(5)) == Outcome { count: 3, days: 7 }
    expect test_days(head) == [14, 21, 28, 28] and moves_read(joined("riya")).size == 2
  })
}

test "all of the tests move or none does, and only once, even if the server or its disk fails" {
  play(() => {
    ((center, _), riya) = (center_with_series(), joined("riya"))
    call = putting_off(center.head, 1, 7)
    same_call = center.head.with_header("idempotency-key", "k1")
    _ = simulate(() => same_call.post_call(call))
    expect (test_days(center.head), moves_read(riya).size) is ([7, 14, 21, 28], 0)
      | ([14, 21, 28, 28], 2)
    same_call.send(call)
    expect test_days(center.head) == [14, 21, 28, 28] and moves_read(riya).size == 2
  })
}
