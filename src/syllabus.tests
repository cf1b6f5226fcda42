import test_tabs { css }
import server/scenarios
import ./account { signed_in }
import ./jee
import ./main { play }
import ./screens { nudge }

with scenarios

test "the head pastes in a subject's chapters, and then edits, moves and removes them"
    with test_tabs {
  play(() => {
    tab = signed_in("head").open_tab("/syllabus")
    tab.type("New subject", "Physics")
    tab.click("Add subject")
    tab.click("Add chapters to Physics")
    tab.type("Chapters, one on each line", "Units\n\n  Optics \nWaves")
    tab.type("Class days for each", "6")
    tab.click("Add")
    expect tab.texts(css(".chapter-name")) == ["Units", "Optics", "Waves"]

    tab.click("Manage Optics")
    tab.click("Edit")
    tab.type("Name", "Ray Optics")
    tab.type("Usual class days", "10")
    tab.click("Save")
    expect tab.is_visible("3 chapters, 22 class days")

    tab.click("Manage Units")
    tab.click("Remove")
    tab.click("Remove chapter")
    nudge(tab, "Waves", "up")
    tab.reload()
    expect tab.texts(css(".chapter-name")) == ["Waves", "Ray Optics"]
  })
}

test "a paste with a repeated, overlong or excess chapter adds nothing" {
  play(() => {
    head = signed_in("head")
    physics = head.send(Server.syllabus.add_subject("Physics"))
    too_many = List.filled_by(101, i => "Chapter {i}").join("\n")
    (names, reason) = each(
      (Text("Units\nWaves\nunits"), "There's already one called “units”."),
      ("Units\n{"x".repeat(81)}", "Enter a name of up to 80 characters."),
      (too_many, "A subject can have up to 100 chapters."),
      (Text(" \n"), "Enter at least one chapter."),
    )
    expect head.send(Server.syllabus.add_chapters(physics, names, 6)) fails e
      and e.message == reason
    expect head.send(Server.syllabus.list()).subjects[0].chapters.is_empty()
  })
}

test "only a subject that has no chapters can be removed" {
  play(() => {
    head = signed_in("head")
    physics = head.send(Server.syllabus.add_subject("Physics"))
    head.send(Server.syllabus.add_chapters(physics, "Units", 6))
    head.send(Server.syllabus.remove_subject(head.send(Server.syllabus.add_subject("Art"))))
    expect head.send(Server.syllabus.remove_subject(physics)) fails e
      and e.message == "Remove its chapters first."
    expect head.send(Server.syllabus.list()).subjects.map(it => it.id) == [physics]
  })
}

test "a new center can start from the JEE syllabus, but only once" with test_tabs {
  play(() => {
    head = signed_in("head")
    tab = head.open_tab("/syllabus")
    tab.click("Start from the Class 11 JEE syllabus")
    expect tab.texts(css(".card h2")) == ["Physics", "Chemistry", "Mathematics"]
    expect tab.count(css(".builds-on")) == 26
      and tab.texts(css(".builds-on"))[0] == "Builds on Kinematics"
    expect head.send(Server.jee.load()) fails e
      and e.message == "The syllabus already has subjects."
  })
}

test "a chapter builds only on others of its subject, and only while they're there" {
  play(() => {
    head = signed_in("head")
    physics = head.send(Server.syllabus.add_subject("Physics"))
    head.send(Server.syllabus.add_chapters(physics, "Units\nWaves", 6))
    [units, waves] = head.send(Server.syllabus.list()).subjects[0].chapters else panic("two")
    typed = ChapterDetails { ..waves.details, builds_on: [waves.id, units.id, "made-up"] }
    editing = Server.syllabus.edit_chapter(physics, waves.id, Edit.of(waves.details, typed))
    expect head.send(editing).builds_on == [units.id]
    head.send(Server.syllabus.remove_chapter(physics, units.id))
    expect head.send(Server.syllabus.list()).subjects[0].chapters[0].details.builds_on.is_empty()
  })
}
