import calls { Edit }
import tasks
import test_tabs { css }
import server/scenarios { becomes_true, wait }
import ../share/calendar { march }
import ./account { joined }
import ./batches
import ./center { center_with_series, phased_center, phased_major, planned_center }
import ./main { play }
import ./people { invited }
import ./replies { flagged_chapters }
import ./screens { choose_sitter, notice_lines }
import ./slips

with scenarios

test "a chapter that has stopped qualifying since the head looked can't be announced" {
  play(() => {
    center = planned_center()
    id = center.add_exam("Major 1", 21)
    call = center.announcing(id, [center.units, center.waves])
    center.iyer.change(:reschedule(center.waves, march(18), march(21)))
    expect center.head.send(call) fails e
      and e.message == "Waves doesn't qualify. It won't be finished before the test day in Bhima."
    expect center.exam(id).status is :draft
  })
}

test "a list that has one unknown chapter is refused, and not announced without it" {
  play(() => {
    center = planned_center()
    call = center.announcing(center.add_exam("Major 1", 21), [center.units, "made-up"])
    expect center.head.send(call) fails e
      and e.message == "One of those chapters isn't in the syllabus."
  })
}

test "only the head announces or cancels a test" {
  play(() => {
    center = planned_center()
    id = center.announced("Major 1", 21, [center.units])
    call = each(
      center.announcing(id, [center.waves], reason: "Mine"),
      Server.announcing.cancel(Seen.of(center.exam(id)), "Mine"),
    )
    expect center.verma.client.send(call) fails e and e.kind is :forbidden
    expect joined("riya").send(call) fails e and e.kind is :forbidden
    center.head.send(call)
  })
}

test "an announced test can't be moved or deleted quietly" {
  play(() => {
    center = planned_center()
    exam = center.exam(center.announced("Major 1", 21, [center.units]))
    moved = Edit.of(exam.details, ExamDetails { name: "Major 1", date: march(28) })
    expect center.head.send(Server.exams.edit_draft(exam.id, moved)) fails e
      and e.message.contains("students have to be told")
    expect center.head.send(Server.exams.delete_draft(Seen.of(exam))) fails e
      and e.message.contains("students have to be told")
  })
}

test "each mistake in a new announcement is explained" {
  play(() => {
    center = planned_center()
    id = center.announced("Major 1", 21, [center.units, center.waves])
    (call, reason) = each(
      (center.announcing(id, [center.units]), "Tell the students why it has changed."),
      (center.announcing(id, [], reason: "Why"), "Choose at least one chapter."),
      (center.announcing(id, ["x"], reason: "Why"), "One of those chapters isn't in the syllabus."),
      (
        center.announcing(id, [center.waves, center.units, center.waves], reason: "Why"),
        "That's what has already been announced.",
      ),
      (
        center.announcing(id, [center.units, center.waves], reason: "Why", day: 20),
        "Waves doesn't qualify. It won't be finished before the test day in Arjuna, Bhima.",
      ),
      (
        Server.announcing.cancel(Seen.of(center.exam(id)), " "),
        "Tell the students why it has changed.",
      ),
    )
    expect center.head.send(call) fails e and e.message == reason
    expect center.exam(id).version == 1
  })
}

test "a test that's over or canceled can't be announced again" {
  play(() => {
    center = planned_center()
    id = center.announced("Minor 1", 7, [center.units])
    if each(true, false) {
      wait(24h * 7)
    } else {
      center.head.send(Server.announcing.cancel(Seen.of(center.exam(id)), "Floods"))
    }

    expect center.head.send(center.announcing(id, [center.units], reason: "Again", day: 21)) fails e
      and e.message == "That test is over, or has been canceled."
  })
}

test "if two heads announce a test at once, only one list goes out" {
  play(() => {
    center = planned_center()
    id = center.add_exam("Major 1", 21)
    heads = [copy center.head, invited("Sen", :head).0]
    lists = [center.units, center.waves].map(it => center.announcing(id, [it], reason: "Mine"))
    replies = tasks.map_index(2, i => heads[i].post_call(lists[i]))
    expect replies.count(reply => reply.status() == 200) == 1 and center.exam(id).version == 1
  })
}

test "if a chapter is delayed just as it's announced, only one of the two goes through" {
  play(() => {
    center = planned_center()
    announcing = center.announcing(center.add_exam("Major 1", 21), [center.waves])
    delaying = center.iyer.changing(:reschedule(center.waves, march(18), march(22)))
    calls = [(copy center.head, announcing), (copy center.iyer.client, delaying)]
    first = each(0, 1)
    replies = tasks.map_index(2, i => calls[(first + i) % 2].0.post_call(calls[(first + i) % 2].1))
    expect replies.count(reply => reply.status() == 200) == 1
    expect center.head.send(Server.slips.count()) == 0
  })
}

test "a list is announced once, even if the server crashes or its disk fails" {
  play(() => {
    center = planned_center()
    id = center.add_exam("Major 1", 21)
    call = center.announcing(id, [center.units])
    same_call = center.head.with_header("idempotency-key", "k1")
    _ = simulate(() => same_call.post_call(call))
    same_call.send(call)
    upcoming = center.head.send(Server.exams.list()).upcoming
    expect upcoming.map(it => (it.exam.version, it.exam.listed)) == [(1, [center.units])]
  })
}

// ## Through the page

test "the head announces the chapters that qualify and weren't tested before" with test_tabs {
  play(() => {
    center = planned_center()
    _ = center.announced("Minor 1", 7, [center.units])
    _ = center.announced("A later test", 28, [center.units, center.vectors])
    id = center.add_exam("Minor 2", 18)
    tab = center.head.open_tab("/tests/{id}")
    tab.click("Announce…")
    expect tab.texts(css(".candidates label")) == ["Units Was on Minor 1", "Vectors", "Optics"]
    expect tab.is_visible("Announce 3 chapters")
    tab.click("Tick only those not tested before")
    tab.click("Announce 2 chapters")

    expect tab.address() == "/tests/{id}" and tab.texts(css(".topics li")) == ["Vectors", "Optics"]
    expect tab.texts(css(".verdict")) == ["Qualifies", "On the list", "On the list"]
    expect tab.texts(css(".stats dt + dd"))[..3] == ["2", "3", "0"]
    expect center.verma.client.open_tab("/tests/{id}").count(css("main header button")) == 0
  })
}

test "a late chapter stops a new announcement until it's unticked or the test is moved"
    with test_tabs {
  play(() => {
    center = planned_center()
    id = center.add_exam("Major 1", 21)
    tab = center.head.open_tab("/tests/{id}/announce")
    center.iyer.change(:reschedule(center.waves, march(18), march(23)))
    expect becomes_true(15s, () => tab.is_visible("Doesn't qualify"))
    expect tab.is_checked("Waves") and tab.is_disabled("Announce 4 chapters")
    tab.click("Waves")
    tab.click("Announce 3 chapters")

    tab.click("Announce a change…")
    tab.type("Name", "Major A")
    tab.type("Test day", "2027-03-28")
    tab.click("Waves")
    tab.click("Units")
    expect tab.texts(css(".differences p"))
      == ["Moving from Sun 21 Mar to Sun 28 Mar", "Removing Units", "Adding Waves"]
    tab.type("Why it's changing", "The hall is booked")
    tab.click("Announce 3 chapters")
    expect center.exam(id).listed == [center.vectors, center.optics, center.waves]
    expect tab.is_visible("Moved from Sun 21 Mar to Sun 28 Mar")
    expect tab.is_visible("It used to be called Major 1")
  })
}

test "ticking all that qualify takes the flagged chapters off a list" with test_tabs {
  set_time_limit(2m)
  play(() => {
    (center, series) = center_with_series()
    center.add_holiday(10, 11)
    expect flagged_chapters(center.head) == ["Vectors in Bhima", "Optics in Arjuna"]
    tab = center.head.open_tab("/tests/{series.major}")
    tab.click("Announce a change…")
    tab.click("Tick all that qualify")
    expect tab.texts(css(".differences p")) == ["Removing Vectors; Optics"]
    tab.type("Why it's changing", "Holi")
    tab.click("Announce 1 chapter")

    expect flagged_chapters(center.head).is_empty()
    expect notice_lines(joined("riya"), "Major 1")
      == ["Removed: Vectors (Physics); Optics (Physics)", "Holi", "Units"]
  })
}

test "the head drops a late batch, and is told why it can't be added back" with test_tabs {
  set_time_limit(2m)
  play(() => {
    (center, _, id) = phased_major()
    center.iyer.slip(:reschedule(center.vectors, march(15), march(22)))
    tab = center.head.open_tab("/tests/{id}/announce")
    late: Text = "Not every batch finishes Vectors in time. It's held back by Bhima. Untick that, drop a batch, or choose a later day."
    expect tab.texts(css(".alert")) == [late]
    tab.click("Remove: Bhima")
    expect tab.texts(css(".differences p, .alert")) == ["Dropping the batch Bhima"]
    tab.type("Why it's changing", "Bhima will sit it later")
    tab.click("Announce 3 chapters")
    expect tab.texts(css(".sat-by")) == ["For Arjuna"] and tab.count(css(".slips")) == 0

    tab.click("Announce a change…")
    choose_sitter(tab, "Bhima")
    expect tab.texts(css(".differences p, .alert")) == ["Adding the batch Bhima", late]
    expect tab.is_disabled("Announce 3 chapters")
  })
}

test "the chapters on offer, and which were tested before, follow the form's batches"
    with test_tabs {
  set_time_limit(2m)
  play(() => {
    (center, rao) = phased_center()
    _ = center.announced("Minor 1", 7, [center.units], batch_ids: [center.verma.batch])
    id = center.add_exam("Major 1", 21)
    tab = center.head.open_tab("/tests/{id}/announce")
    expect tab.texts(css(".candidates label")) == ["Units Was on Minor 1"]
    tab.click("Remove: Nakula")
    expect tab.texts(css(".candidates label")) == ["Units Was on Minor 1", "Vectors", "Optics"]
    for name in ["Arjuna", "Bhima"] { tab.click("Remove: {name}") }
    expect tab.is_visible("Choose at least one batch.") and tab.is_disabled("Announce 1 chapter")
    choose_sitter(tab, "Nakula")
    expect tab.texts(css(".candidates label")) == ["Units"]
    tab.click("Announce 1 chapter")
    expect center.exam(id).details.batch_ids == some([rao.batch])
  })
}

test "the head cancels a test, with a reason" with test_tabs {
  play(() => {
    center = planned_center()
    tab = center.head.open_tab("/tests/{center.announced("Major 1", 21, [center.units])}")
    tab.click("Manage Major 1")
    tab.click("Cancel the test")
    tab.type("Reason", "Floods")
    tab.click("Tell students it's canceled")
    expect tab.is_visible("Canceled on Mon 1 Mar") and not tab.is_visible("Announce a change…")
    tab.click("Tests")
    expect tab.is_visible("No tests are coming up.")
      and tab.texts(css(".past .badge")) == ["Canceled"]
  })
}

// ## When things change while the form is open

test "the form says so if it would move a test back from the day that it's just been given"
    with test_tabs {
  play(() => {
    center = planned_center()
    id = center.add_exam("Major 1", 21)
    tab = center.head.open_tab("/tests/{id}/announce")
    center.move_draft(id, 28)
    wait(15s)
    expect tab.texts(css(".differences p")) == ["Moving from Sun 28 Mar to Sun 21 Mar"]
  })
}

test "the form's batches stay as the head left them, apart from one that's removed" with test_tabs {
  play(() => {
    center = planned_center()
    id = center.add_exam("Major 1", 21)
    tab = center.head.open_tab("/tests/{id}/announce")
    _ = center.head.send(Server.batches.add("Sahadeva"))
    center.head.send(Server.batches.remove(center.iyer.batch))
    wait(15s)
    expect tab.texts(css(".chip, .differences p")) == ["Arjuna ×", "Dropping the batch Sahadeva"]
    tab.click("Announce 4 chapters")
    expect tab.texts(css(".sitters")) == ["For Arjuna"]
  })
}

test "a ticked chapter that leaves the syllabus doesn't stop the rest from being announced"
    with test_tabs {
  play(() => {
    center = planned_center()
    id = center.add_exam("Major 1", 21)
    tab = center.head.open_tab("/tests/{id}/announce")
    center.drop_from_syllabus(center.waves)
    wait(15s)
    tab.click("Announce 3 chapters")
    expect center.exam(id).listed == [center.units, center.vectors, center.optics]
  })
}

test "which chapters were tested before goes by the day that's in the form" with test_tabs {
  play(() => {
    center = planned_center()
    _ = center.announced("Minor 1", 14, [center.units])
    tab = center.head.open_tab("/tests/{center.add_exam("Minor 2", 10)}/announce")
    tab.type("Test day", "2027-03-21")
    tab.click("Tick only those not tested before")
    expect not tab.is_checked("Units") and tab.is_visible("Announce 3 chapters")
  })
}
