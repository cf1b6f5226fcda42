// The head at work on the screens of tests.
import test_tabs { BrowserTab, css }
import server/scenarios { becomes_true, wait }
import ../share/calendar { march }
import ../share/texts { Name }
import ./batches
import ./center { new_batch, phased_center, planned_center }
import ./main { play }
import ./old_release { play_upgraded }
import ./screens { choose_sitter }
import ./syllabus

with scenarios, test_tabs

fn verdicts(tab: BrowserTab) -> List<Text> { tab.texts(css(".verdict")) }
fn figures(tab: BrowserTab) -> List<Text> { tab.texts(css(".stats dt + dd")) }

test "the head tries a date, sets the test, and sees who holds each chapter back" {
  play(() => {
    tab = planned_center().head.open_tab("/tests")
    tab.click("Set a test")
    tab.type("Name", "Minor 1")
    tab.type("Test day", "2027-03-18")
    expect tab.is_visible("3 chapters would qualify on Thursday 18 March 2027.")
    tab.type("Test day", "2027-03-14")
    tab.click("Set test")

    expect tab.is_visible("Sunday 14 March 2027, in 13 days") and figures(tab)[..2] == ["1", "2"]
    expect verdicts(tab)
      == ["Qualifies", "Held back by Bhima (Iyer)", "Held back by Arjuna (Verma)"]
    expect tab.texts(css("td .finish"))
      == ["Sat 6 Mar", "Sat 6 Mar", "Wed 10 Mar", "Wed 17 Mar", "Wed 17 Mar", "Sat 13 Mar"]
    expect tab.texts(css("td .finish.late")) == ["Wed 17 Mar", "Wed 17 Mar"]
    tab.click("Show the 1 that no batch reaches")
    expect verdicts(tab)[3] == "No batch reaches it"

    tab.click("Tests")
    expect tab.texts(css(".figures .badge"))[..2] == ["1 ready", "2 held back"]
  })
}

test "the head sees what would qualify as the choice of batches changes, and has to pick one" {
  play(() => {
    tab = phased_center().0.head.open_tab("/tests")
    tab.click("Set a test")
    tab.type("Name", "Minor 1")
    tab.type("Test day", "2027-03-14")
    expect tab.is_visible("0 chapters would qualify on Sunday 14 March 2027.")
    tab.click("For all batches, including later ones")
    expect tab.texts(css(".outlook p")) == ["Nothing qualifies until you pick a batch."]
    tab.click("Set test")
    expect tab.is_visible("Choose at least one batch.")

    choose_sitter(tab, "Arjuna")
    expect tab.texts(css(".outlook p"))
      == ["2 chapters would qualify on Sunday 14 March 2027.", "Units; Vectors"]
    choose_sitter(tab, "Bhima")
    expect tab.texts(css(".outlook p"))
      == ["1 chapter would qualify on Sunday 14 March 2027.", "Units"]
    tab.click("Set test")
    expect tab.texts(css(".sat-by")) == ["For Arjuna and Bhima"] and figures(tab) == ["1", "2", "2"]

    tab.click("Manage Minor 1")
    tab.click("Change name, date or batches")
    expect tab.texts(css(".chip")) == ["Arjuna ×", "Bhima ×"]
    tab.click("For all batches, including later ones")
    tab.click("Save")
    expect tab.texts(css(".sat-by")) == ["For all batches"] and figures(tab) == ["0", "3", "0"]
  })
}

test "a test whose batches have all been removed can be given others" {
  play(() => {
    (center, rao) = phased_center()
    tab = center.head.open_tab("/tests/{center.add_exam("Minor 1", 14, batch_ids: [rao.batch])}")
    center.head.send(Server.batches.remove(rao.batch))
    tab.reload()
    tab.click("Manage Minor 1")
    tab.click("Change name, date or batches")
    expect not tab.is_checked("For all batches, including later ones")
    choose_sitter(tab, "Bhima")
    tab.click("Save")
    expect tab.texts(css(".sat-by")) == ["For Bhima"] and figures(tab)[0] == "2"
  })
}

test "the table follows a teacher's change, and each subject has its own" {
  play(() => {
    center = planned_center()
    maths = center.head.send(Server.syllabus.add_subject("Maths"))
    center.head.send(Server.syllabus.add_chapters(maths, "Sets", 4))
    tab = center.head.open_tab("/tests/{center.add_exam("Minor 1", 14)}")
    center.verma.change(:reschedule(center.optics, march(11), march(13)))
    expect becomes_true(15s, () => verdicts(tab).count(it => it == "Qualifies") == 2)

    expect tab.texts(css("[role=tab]")) == ["Physics 1 held back", "Maths"]
    tab.click("Maths")
    tab.click("Show the 1 that no batch reaches")
    expect tab.texts(css("td .finish")) == ["Not planned", "Not planned"]
  })
}

test "the head moves a test, though not into the past, and then deletes it" {
  play(() => {
    center = planned_center()
    tab = center.head.open_tab("/tests/{center.add_exam("Minor 1", 14)}")
    tab.click("Manage Minor 1")
    tab.click("Change name, date or batches")
    tab.type("Test day", "2027-02-28")
    tab.click("Save")
    expect tab.is_visible("That day has already passed.")
    tab.type("Test day", "2027-03-21")
    tab.click("Save")
    expect figures(tab)[..2] == ["4", "0"]

    tab.click("Manage Minor 1")
    tab.click("Delete")
    tab.click("Delete test")
    expect tab.is_visible("No tests are coming up.")
  })
}

test "the table names two batches that are late, and tells taught from overdue" {
  play(() => {
    center = planned_center()
    rao = new_batch(center.head, "Nakula", center.physics, "Rao")
    rao.plan_in_order([(center.waves, 3), (center.units, 3)])
    wait(24h * 7)
    center.verma.change(:finish(center.units, march(6)))

    tab = center.head.open_tab("/tests/{center.add_exam("Minor 1", 14)}")
    expect verdicts(tab) == [
      "Qualifies",
      "Held back by Bhima and Nakula",
      "Held back by Arjuna and Nakula",
      "Held back by Arjuna and Bhima",
    ]
    expect tab.is_visible("of 4 in the syllabus")
    expect tab.count(css("td [aria-label='Taught']")) == 1
    expect tab.count(css("td [aria-label='Not marked as taught']")) == 3
    expect tab.count(css("td [aria-label='Too late']")) == 6
  })
}

// Of the tests that have been announced, only an older release's gains and loses batches like this.
test "a listed chapter's verdict is right for each number of batches that are on time and late" {
  set_time_limit(2m)
  play_upgraded(center => {
    (on_time, late) = (each(0, 1), each(0..4))
    for batch in center.batches[on_time..] { center.head.send(Server.batches.remove(batch)) }
    for number in 0..late { _ = center.head.send(Server.batches.add(Name("B{number}"))) }

    // Unless a batch has reached the other two chapters, only the listed one has a row.
    shown = verdicts(center.head.open_tab("/tests/{center.major}"))
    expect shown.size == if on_time == 0 { 1 } else { 3 }
    expect shown[0] == match (on_time, late) {
      (0, 0) => "Listed, but there are no batches"
      (_, 0) => "On the list"
      (_, 1) => "Listed, but late in B0 (no teacher)"
      (_, 2) => "Listed, but late in B0 and B1"
      else => "Listed, but late in 3 batches"
    }
  })
}
