// Tests that only some batches sit, in the center whose batches opened in phases.
import calls { Edit, Seen }
import tasks
import test_tabs { css }
import server/scenarios { TestClient, wait }
import ../share/calendar { march }
import ../share/changes { Change }
import ../share/exam { ExamDetails }
import ./announcing
import ./batches
import ./center { phased_center, phased_major, rename_batch }
import ./exams
import ./main { play }
import ./old_release { play_upgraded }
import ./plans
import ./replies { flagged_chapters, not_qualifying }

with scenarios

test "a test's verdicts, table and swaps go by the batches that the head picks" with test_tabs {
  play(() => {
    (center, _) = phased_center()
    both = center.first_two_batches()
    (batch_ids, sitters, ready, swaps): (List<Text>?, Str, Int, List<Text>) = each(
      (none, "For all batches", 0, []),
      (some(both), "For Arjuna and Bhima", 1, ["Verma adds Optics", "Iyer adds Vectors"]),
      (some([center.verma.batch]), "For Arjuna", 2, []),
    )
    id = center.add_exam("Minor 1", 14, batch_ids: batch_ids)
    page = center.head.send(Server.exams.page(id))
    expect page.subjects[0].chapters.filter(it => it.verdict is :qualifies).map(it => it.id)
      == center.all_three()[..ready]
    expect page.swaps.map(it => "{it.teacher else never} adds {it.adds.join(", ")}") == swaps

    tab = center.head.open_tab("/tests/{id}")
    expect tab.texts(css(".sat-by")) == [sitters]
    expect tab.screen().contains("Nakula") == (batch_ids is none)
    tab.click("Tests")
    expect tab.texts(css(".sat-by")) == [sitters]
    expect tab.texts(css(".figures .success")) == ["{ready} ready"]
  })
}

test "only the head picks batches, and has to pick at least one" {
  play(() => {
    (center, _) = phased_center()
    exam = center.exam(center.add_exam("Minor 1", 14))
    (person, batch_ids, kind): (TestClient, List<Text>, calls.CallErrorKind) = each(
      (copy center.head, [], :invalid),
      (copy center.head, ["made-up"], :invalid),
      (copy center.verma.client, [center.verma.batch], :forbidden),
    )
    details = ExamDetails { ..exam.details, batch_ids }
    expect person.send(Server.exams.add(details)) fails e and e.kind == kind
    expect person.send(Server.exams.edit_draft(exam.id, Edit.of(exam.details, details))) fails e
      and e.kind == kind
    expect person.send(center.announcing(exam.id, [center.units], batch_ids: batch_ids)) fails e
      and e.kind == kind
    expect center.exam(exam.id) == exam
  })
}

test "a test that an older release set is for all batches" {
  play_upgraded(center => {
    draft = center.head.send(Server.exams.list()).upcoming[1]
    expect draft.exam.details == ExamDetails { name: "Major 2", date: march(28) }
    expect draft.qualifying == 2
  })
}

test "the faculty read a batch's present name, or its last announced one once it's removed" {
  play(() => {
    (center, _, id) = phased_major()
    rename_batch(center.head, center.iyer.batch, "Bhima", "Bhima East")
    expect center.exam(id).batch_names == some(["Arjuna", "Bhima East"])
    wait(24h * 21)
    center.head.send(Server.batches.remove(center.iyer.batch))
    expect center.exam(id).batch_names == some(["Arjuna", "Bhima"])
  })
}

test "a new batch doesn't sit a test that's been announced, but holds back one that hasn't" {
  play(() => {
    (center, _, major) = phased_major()
    expect flagged_chapters(center.head).is_empty()
    (second, third) = (center.announced("Second", 21, [center.units]), center.add_exam("Third", 28))
    _ = center.head.send(Server.batches.add("Sahadeva"))

    expect flagged_chapters(center.head).is_empty() and not_qualifying(center, major).is_empty()
    expect center.head.send(Server.exams.page(second)).batches.map(it => it.name)
      == ["Arjuna", "Bhima", "Nakula"]
    expect not_qualifying(center, third)
      == ["Units: Sahadeva", "Vectors: Sahadeva", "Optics: Nakula, Sahadeva"]
  })
}

test "dropping a late batch clears its flag, and it then owes that test nothing" {
  play(() => {
    (center, _, id) = phased_major()
    (head, iyer, chapters) = (center.head, center.iyer, center.all_three())
    late = Change.reschedule(center.vectors, march(15), march(22))
    expect iyer.change(late) fails e and e.message.ends_with("so it needs a reason.")
    iyer.slip(late)
    expect flagged_chapters(head) == ["Vectors in Bhima"]

    alone: List<Text> = [center.verma.batch]
    expect head.send(center.announcing(id, chapters, batch_ids: alone)) fails e
      and e.field == "reason"
    head.send(center.announcing(id, chapters, reason: "Bhima will sit it later", batch_ids: alone))
    expect flagged_chapters(head).is_empty() and flagged_chapters(iyer.client).is_empty()
    page = iyer.client.send(Server.plans.page(iyer.batch, center.physics))
    expect page.stakes.is_empty() and page.swaps.is_empty()

    adding = center.announcing(id, chapters, reason: "Back", batch_ids: center.first_two_batches())
    expect head.send(adding) fails e
      and e.message == "Vectors doesn't qualify. It won't be finished before the test day in Bhima."
    iyer.change(:remove(center.optics))
  })
}

test "a batch that's added to a test has to be ready for it, and then owes it a reason" {
  play(() => {
    (center, rao, id) = phased_major()
    late = Change.reschedule(center.units, march(15), march(22))
    rao.change(late)
    expect flagged_chapters(center.head).is_empty()
    rao.change(:reschedule(center.units, march(15), march(20)))

    all = center.first_two_batches() + [rao.batch]
    expect center.head.send(
      center.announcing(id, center.all_three(), reason: "Why", batch_ids: all)
    ) fails e
      and e.message
        == "Vectors doesn't qualify. It won't be finished before the test day in Nakula."
    center.head.send(center.announcing(id, [center.units], reason: "Why", batch_ids: all))

    expect rao.change(late) fails e
      and e.message == "That makes Units late for Major 1, so it needs a reason."
    rao.slip(late)
    expect flagged_chapters(center.head) == ["Units in Nakula"]
      and flagged_chapters(rao.client) == ["Units in Nakula"]
  })
}

test "each mistake in an announcement's batches is explained" {
  play(() => {
    (center, _, id) = phased_major()
    (arjuna, bhima) = (center.verma.batch, center.iyer.batch)
    (batch_ids, reason): (List<Text>, Str) = each(
      ([], "Choose at least one batch."),
      ([arjuna, "made-up"], "One of those batches has been removed."),
      ([bhima, arjuna, bhima], "That's what has already been announced."),
    )
    call = center.announcing(id, center.all_three(), reason: "Why", batch_ids: batch_ids)
    expect center.head.send(call) fails e and e.message == reason
  })
}

// ## Removing a batch

test "a batch can't be removed until it's dropped, or its test is canceled or over" {
  play(() => {
    (center, rao, id) = phased_major()
    (head, removing) = (center.head, Server.batches.remove(center.iyer.batch))
    head.send(Server.batches.remove(rao.batch))
    expect head.send(removing) fails e
      and e.message
        == "Students have been told that it sits Major 1 (Sun 21 Mar). Announce that it's dropped first."

    match each(0..3) {
      0 => head.send(center.announcing(id, [center.units], reason: "Why", batch_ids: [
        center.verma.batch,
      ]))
      1 => head.send(Server.announcing.cancel(Seen.of(center.exam(id)), "Floods"))
      else => {
        wait(24h * 20)
        expect head.send(removing) fails e and e.kind is :invalid
        wait(24h)
      }
    }

    head.send(removing)
  })
}

test "a test that isn't announced loses a removed batch, and with none left nothing qualifies"
    with test_tabs {
  play(() => {
    (center, rao) = phased_center()
    alone = center.add_exam("Alone", 28, batch_ids: [rao.batch])
    shared = center.add_exam("Shared", 28, batch_ids: [rao.batch, center.verma.batch])
    center.head.send(Server.batches.remove(rao.batch))

    tab = center.head.open_tab("/tests")
    expect tab.texts(css(".sat-by")) == ["It has no batches", "For Arjuna"]
    expect tab.texts(css(".figures .success")) == ["0 ready", "3 ready"]
    expect center.exam(shared).details.batch_ids == some([center.verma.batch])
    expect center.head.send(center.announcing(alone, [center.units])) fails e
      and e.message == "Choose at least one batch."
    tab.click("Alone")
    expect tab.has_text(css(".alert"), "nothing qualifies until the academic head picks again")
  })
}

test "if a batch is removed just as it's added to a test, only one of the two goes through" {
  play(() => {
    (center, rao, id) = phased_major()
    all = center.first_two_batches() + [rao.batch]
    both = [
      center.announcing(id, [center.units], reason: "Why", batch_ids: all),
      Server.batches.remove(rao.batch),
    ]
    first = each(0, 1)
    replies = tasks.map_index(2, i => center.head.post_call(both[(first + i) % 2]))
    expect replies.map(reply => reply.status()).sorted() == [200, 400]
  })
}
