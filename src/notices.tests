// What a student sees.
import calls { Edit, Seen }
import test_tabs { css }
import server/scenarios { anonymous, becomes_true, wait }
import ../share/calendar { march }
import ./account { joined }
import ./announcing
import ./batches
import ./center { phased_major, planned_center, rename_batch }
import ./home
import ./main { play }
import ./old_release { play_upgraded }
import ./replies { board_for }
import ./slips
import ./exams
import ./syllabus { ChapterDetails }

with scenarios

test "a student sees the announced tests in order of date, and no others" with test_tabs {
  play(() => {
    center = planned_center()
    tab = joined("riya").open_tab("/")
    _ = center.add_exam("Not yet announced", 28)
    expect tab.is_visible("No coming test has been announced yet.")

    _ = center.announced("Major 1", 21, [center.waves, center.vectors])
    _ = center.announced("Minor 1", 7, [center.units])
    expect becomes_true(15s, () => tab.texts(css(".notice h2")) == ["Minor 1", "Major 1"])
    expect tab.texts(css(".topics li")) == ["Units", "Vectors", "Waves"]

    wait(24h * 7)
    tab.reload()
    expect tab.texts(css(".notice h2")) == ["Major 1"] and tab.is_visible("Minor 1, Sun 7 Mar")
    expect anonymous().send(Server.home.page()) fails e and e.kind is :signed_out
  })
}

test "a student sees every change, with its day and its reason" with test_tabs {
  play(() => {
    center = planned_center()
    id = center.announced("Major 1", 21, [center.units, center.waves])
    wait(24h)
    center.head.send(center.announcing(id, [center.units, center.optics], reason: "A slip"))
    wait(24h)
    center.head.send(center.announcing(id, [center.units, center.optics], reason: "Holi", day: 28))

    tab = joined("riya").open_tab("/")
    expect tab.texts(css(".topics li")) == ["Units", "Optics"]
    expect tab.texts(css(".update b, .update p")) == [
      "Changed on Wed 3 Mar", "Moved from Sun 21 Mar to Sun 28 Mar", "Holi",
      "Changed on Tue 2 Mar", "Removed: Waves (Physics)", "Added: Optics (Physics)", "A slip",
    ]

    center.head.send(Server.announcing.cancel(Seen.of(center.exam(id)), "Floods"))
    expect becomes_true(15s, () => tab.is_visible("Canceled on Wed 3 Mar"))
    expect tab.count(css(".topics li")) == 0
  })
}

test "an announcement that's made just after midnight in Kota has that day's date" {
  play(() => {
    center = planned_center()
    wait(10h)  // It's half past midnight on the 2nd, and still the 1st in UTC.
    id = center.announced("Major 1", 21, [center.units])
    wait(24h)
    center.head.send(center.announcing(id, [center.waves], reason: "A change of heart"))
    notice = board_for(joined("riya")).upcoming[0]
    expect (notice.announced_on, notice.updates[0].on) == (march(2), march(3))
  })
}

test "a slip, a new batch and a renamed chapter all leave the students' list as it was" {
  play(() => {
    (center, student) = (planned_center(), joined("riya"))
    id = center.announced("Major 1", 21, [center.waves])
    before = board_for(student)

    center.iyer.slip(:remove(center.waves))
    _ = center.head.send(Server.batches.add("Nakula"))
    renaming =
      Edit.of(ChapterDetails { name: "Waves", days: 3 }, ChapterDetails { name: "Sound", days: 3 })
    _ = center.head.send(Server.syllabus.edit_chapter(center.physics, center.waves, renaming))
    expect board_for(student) == before

    // The new name only reaches them with an announcement, which points it out.
    center.head.send(center.announcing(id, [center.waves], reason: "A better name", batch_ids: [
      center.verma.batch,
    ]))
    update = board_for(student).upcoming[0].updates[0]
    expect (update.removed, update.added) == (["Waves (Physics)"], ["Sound (Physics)"])
  })
}

test "a subject's new name is pointed out by the announcement that brings it" with test_tabs {
  play(() => {
    center = planned_center()
    id = center.announced("Major 1", 21, [center.units, center.optics, center.waves])
    _ = center.head.send(
      Server.syllabus.rename_subject(center.physics, Edit.of("Physics", "Mechanics"))
    )
    tab = joined("riya").open_tab("/")
    expect tab.texts(css(".topics h3")) == ["Physics"]

    center.head.send(center.announcing(id, [center.units, center.waves], reason: "A slip"))
    tab.reload()
    expect tab.texts(css(".topics h3")) == ["Mechanics"]
    expect tab.texts(css(".update p"))
      == ["Physics is now called Mechanics", "Removed: Optics (Physics)", "A slip"]
  })
}

test "a chapter can't leave the syllabus while it's on the list for a coming test" {
  play(() => {
    center = planned_center()
    _ = center.announced("Major 1", 21, [center.waves])
    for teacher in [copy center.verma, copy center.iyer] { teacher.slip(:remove(center.waves)) }
    removing = Server.syllabus.remove_chapter(center.physics, center.waves)
    expect center.head.send(removing) fails e and e.message == "It's on the list for Major 1."
    wait(24h * 21)
    center.head.send(removing)
    expect board_for(joined("riya")).past[0].subjects[0].chapters == ["Waves"]
  })
}

// ## Who sits a test

test "a student reads who sits each test, and which batches each change added or dropped"
    with test_tabs {
  play(() => {
    (center, rao, id) = phased_major()
    _ = center.announced("Second", 21, [center.units])
    _ = center.head.send(Server.batches.add("Sahadeva"))
    tab = joined("riya").open_tab("/")
    expect tab.texts(css(".sitters")) == ["For Arjuna and Bhima", "For Arjuna, Bhima and Nakula"]

    batch_ids: List<Text> = [center.verma.batch, rao.batch]
    center.head.send(center.announcing(id, [center.units], reason: "Halls", batch_ids: batch_ids))
    tab.reload()
    expect tab.texts(css(".sitters"))[0] == "For Arjuna and Nakula"
    expect tab.texts(css(".update p")) == [
      "Bhima was dropped from the test",
      "Nakula was added to the test",
      "Removed: Vectors (Physics); Optics (Physics)",
      "Halls",
    ]
  })
}

test "a batch's new name is pointed out by the announcement that brings it" with test_tabs {
  play(() => {
    (center, _, id) = phased_major()
    (chapters, both) = (center.all_three(), center.first_two_batches())
    rename_batch(center.head, center.iyer.batch, "Bhima", "Bhima East")
    tab = joined("riya").open_tab("/")
    expect tab.texts(css(".sitters")) == ["For Arjuna and Bhima"]

    was_dropped = each(false, true)
    if was_dropped {
      center.head.send(center.announcing(id, chapters, reason: "Out", batch_ids: both[..1]))
      tab.reload()
      expect not tab.screen().contains("East")
    }

    center.head.send(center.announcing(id, chapters, reason: "A move", batch_ids: both))
    tab.reload()
    expect tab.texts(css(".sitters")) == ["For Arjuna and Bhima East"]
    expect tab.texts(css(".update p"))
      == if was_dropped {
        [
          "Bhima is now called Bhima East",
          "Bhima East was added to the test",
          "A move",
          "Bhima was dropped from the test",
          "Out",
        ]
      } else {
        ["Bhima is now called Bhima East", "A move"]
      }
  })
}

test "an older release's test is for all batches, until its next announcement says who sits it"
    with test_tabs {
  play_upgraded(center => {
    (head, tab) = (center.head, joined("riya").open_tab("/"))
    expect tab.texts(css(".sitters, .update, .topics li")) == ["For all batches", "Units"]
    _ = head.send(Server.batches.add("Sahadeva"))
    expect head.send(Server.slips.count()) == 1

    center.announce_units(center.major, center.batches)
    expect head.send(Server.slips.count()) == 0
    tab.reload()
    expect tab.texts(css(".sitters, .update p"))
      == ["For Arjuna, Bhima and Nakula", "It's now for Arjuna, Bhima and Nakula", "Batches differ"]
  })
}

test "an older release's test can be canceled without naming its batches" {
  play_upgraded(center => {
    exam = center.head.send(Server.exams.page(center.major)).summary.exam
    center.head.send(Server.announcing.cancel(Seen.of(exam), "Floods"))
    notice = board_for(joined("riya")).upcoming[0]
    expect notice.is_canceled and notice.batches is none
  })
}
