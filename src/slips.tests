import test_tabs { css }
import server/scenarios { TestClient, becomes_true, kill, start, wait }
import ../share/calendar { march }
import ../share/plan { slot }
import ../share/texts { Reason }
import ./access { fake_head, fake_teacher }
import ./account { joined }
import ./batches
import ./center { one_batch_center, planned_center }
import ./exams
import ./plans
import ./main { play }
import ./old_release { play_upgraded }
import ./people { invited }
import ./screens { flag_lines }
import ./syllabus
import ./state { Excuse, Holiday, put_plan, sample_state, units_on }
import ./home

with scenarios

fn count_for(person: TestClient) -> Int { person.send(Server.slips.count()) }

test "a slip is flagged for the head and its own teacher, until the batch catches up"
    with test_tabs {
  play(() => {
    center = planned_center()
    id = center.announced("Major 1", 21, [center.units, center.optics, center.waves])
    (head, iyer) = (center.head.open_tab("/"), center.iyer.client.open_tab("/"))
    expect flag_lines(head).is_empty() and head.count(css(".flag-count")) == 0

    center.iyer.slip(:reschedule(center.optics, march(8), march(15)))
    expected: List<Text> = [
      "Waves in Bhima (Iyer)",
      "It's on Major 1, Sun 21 Mar, but it finishes on Mon 22 Mar.",
    ]
    expect becomes_true(15s, () => flag_lines(head) == expected and flag_lines(iyer) == expected)
    expect iyer.texts(css(".flag-count")) == ["1 flagged"]
      and flag_lines(center.iyer.open_plan()) == expected
    expect head.is_visible("1 slipping") and not iyer.is_visible("Change the list or date")

    verma = center.verma.client.open_tab("/tests/{id}")
    expect flag_lines(verma).is_empty() and verma.is_visible("Listed, but late in Bhima (Iyer)")
    expect count_for(center.verma.client) == 0
    expect count_for(joined("riya")) fails e and e.kind is :forbidden

    center.iyer.change(:reschedule(center.waves, march(19), march(20)))
    expect becomes_true(15s, () => flag_lines(head).is_empty() and flag_lines(iyer).is_empty())
  })
}

test "a flag lasts through a restart, and goes when the head announces a change" {
  play(() => {
    center = planned_center()
    id = center.announced("Major 1", 21, [center.units, center.waves])
    for teacher in [copy center.verma, copy center.iyer] {
      teacher.slip(:reschedule(center.waves, march(18), march(22)))
    }

    kill()
    start([])
    expect (count_for(center.head), count_for(center.verma.client)) == (2, 1)
    expect center.head.send(Server.exams.page(id)).summary.slipped == 1
    center.head.send(
      each(
        center.announcing(id, [center.units], reason: "Waves is late"),
        center.announcing(id, [center.units, center.waves], reason: "Waves is late", day: 23),
      )
    )
    expect count_for(center.head) == 0
  })
}

test "a chapter that isn't marked as taught is flagged on the test day, and not afterward"
    with test_tabs {
  play(() => {
    center = planned_center()
    _ = center.announced("Minor 1", 7, [center.units])
    wait(24h * 5 + 9h)  // It's half past eleven on Saturday night in Kota.
    center.verma.change(:finish(center.units, march(6)))
    tab = center.head.open_tab("/")
    expect flag_lines(tab).is_empty()
    wait(1h)
    expect flag_lines(tab) == [
      "Units in Bhima (Iyer)",
      "It's on Minor 1, Sun 7 Mar, but it hasn't been marked as taught.",
    ]
    tab.close()
    wait(24h)
    expect count_for(center.head) == 0
  })
}

test "a new batch raises a flag on an older release's test, for the head and then its teacher"
    with test_tabs {
  play_upgraded(center => {
    batch = center.head.send(Server.batches.add("Sahadeva"))
    expect flag_lines(center.head.open_tab("/")) == [
      "Units in Sahadeva (no teacher)",
      "It's on Major 1, Sun 21 Mar, but it isn't in the plan.",
    ]
    (verma, id) = invited("Verma", :teacher)
    physics = center.head.send(Server.syllabus.list()).subjects[0].id
    center.head.send(Server.batches.assign(batch, physics, id))
    expect count_for(verma) == 1
  })
}

test "a teacher whose screen hasn't heard of an announcement can't make it slip unawares" {
  play(() => {
    center = planned_center()
    call = center.iyer.changing(:reschedule(center.waves, march(18), march(22)))
    _ = center.announced("Major 1", 21, [center.waves])
    expect center.iyer.client.send(call) fails e
      and e.message == "That makes Waves late for Major 1, so it needs a reason."
    expect count_for(center.head) == 0
  })
}

test "a test's screen and a plan's have only their own flags, with the latest reason" {
  play(() => {
    center = planned_center()
    (late, fine) =
      (center.announced("A", 21, [center.waves]), center.announced("B", 28, [center.waves]))
    center.iyer.slip(:reschedule(center.waves, march(18), march(22)))
    center.iyer.change(:reschedule(center.waves, march(18), march(20)))
    again = center.iyer.changing(:reschedule(center.waves, march(18), march(23)), reason: "Floods")
    center.iyer.client.send(again)

    head = center.head
    expect head.send(Server.exams.page(late)).slips.map(slip => slip.reason) == [some("Floods")]
    expect head.send(Server.exams.page(fine)).slips.is_empty()
    expect head.send(Server.plans.page(center.iyer.batch, center.physics)).slips.size == 1
    expect head.send(Server.plans.page(center.verma.batch, center.physics)).slips.is_empty()
  })
}

test "after a course changes hands, a reason keeps its giver's name, and the new teacher can't read it"
    with test_tabs {
  play(() => {
    center = one_batch_center()
    id = center.announced_all_three()
    center.verma.slip(:reschedule(center.optics, march(15), march(22)))
    center.head.send(Server.batches.assign(center.verma.batch, center.physics, center.iyer.id))

    iyer = center.iyer.client
    expect flag_lines(iyer.open_tab("/"))[0] == "Optics in Arjuna (Iyer)"
    for reply in [
      iyer.post_call(Server.home.page()),
      iyer.post_call(Server.exams.page(id)),
      iyer.post_call(Server.plans.page(center.verma.batch, center.physics)),
    ] {
      expect reply.status() == 200 and not reply.contains("I was ill")
    }

    head = center.head.open_tab("/")
    expect flag_lines(head)[0] == "Optics in Arjuna (Iyer)"
    expect head.texts(css(".slips .reason")) == ["Verma: I was ill"]
  })
}

// ## Reasons that older releases saved, which don't say which announcement they were given under

// Batch b finishes Units on `ends`, and has a reason from when the test was on the 14th.
fn reasons_shown(ends: Int, moved_to: Int?, today: Int) -> List<Text?> {
  var db = sample_state()
  excuse = Excuse { exam_id: "coming", chapter_id: "units", reason: "I was ill" }
  put_plan(edit db, "b", [slot("units", 1, ends)], [excuse])
  if moved_to is some(day) {
    db.announcements.insert(("coming", 2), units_on(day, reason: "Late"))
  }

  center = take_snapshot(db, fake_head(), march(today).start_of_day())
  flagged_for(db, fake_head(), center).filter(it => it.batch_id == "b").map(it => it.reason)
}

test "an old reason doesn't come back on the day that its test was moved to" {
  expect reasons_shown(15, 21, 21) == [none]
}

test "an old reason isn't shown for a delay that a holiday has caused since" {
  var db = sample_state()
  excuse = Excuse { exam_id: "coming", chapter_id: "units", reason: "I was ill" }
  put_plan(edit db, "b", [slot("units", 1, 15)], [excuse])
  db.announcements.insert(("coming", 2), units_on(16, reason: "Late"))
  db.holidays.insert("fair", Holiday { name: "A fair", first: march(9), last: march(9) })
  center = take_snapshot(db, fake_head(), march(5).start_of_day())
  expect flagged_for(db, fake_head(), center).map(it => it.reason) == [none]
}

test "a reason that was saved without a name is shown only to the head, with none" {
  var db = sample_state()
  excuse = Excuse {
    exam_id: "coming",
    chapter_id: "units",
    reason: "I was ill",
    version: each(none, some(1)),
  }

  put_plan(edit db, "b", [slot("units", 1, 15)], [excuse])
  (viewer, expected): (Faculty, Text?) =
    each((fake_head(), some("I was ill")), (fake_teacher("iyer"), none))
  center = take_snapshot(db, viewer, march(5).start_of_day())
  expect flagged_for(db, viewer, center).map(it => (it.reason, it.reason_by)) == [(expected, none)]
}

type Days = Int where 1 <= it <= 3
type Step = delay(Days) | postpone
type Steps = List<Step> where it.size <= 6

test "whatever an older release saved, a flag has its own slip's reason or none" (
  steps: Steps,
  is_test_day: Bool,
) {
  var db = sample_state(), ends = 13, test_day = 14, version = 1
  var excuses = List<Excuse>(), true_reason: Text? = none
  for at, step in steps {
    match step {
      :delay(days) => {
        if ends < test_day <= ends + days {
          true_reason = "Step {at}"
          excuses = [Excuse { exam_id: "coming", chapter_id: "units", reason: Reason("Step {at}") }]
        }

        ends += days
      }
      :postpone => {
        (test_day, version, true_reason) = (max(test_day, ends) + 1, version + 1, none)
        db.announcements.insert(("coming", version), units_on(test_day, reason: "Late"))
      }
    }
  }

  put_plan(edit db, "b", [slot("units", 1, ends)], excuses)
  center =
    take_snapshot(db, fake_head(), march(if is_test_day { test_day } else { 8 }).start_of_day())
  for flag in flagged_for(db, fake_head(), center).filter(it => it.batch_id == "b") {
    // On the day of a test that's been postponed, what's saved can't tell the two apart.
    expect flag.reason == if is_test_day and version > 1 { none } else { true_reason }
  }
}
