import test_tabs { BrowserTab, css }
import server/scenarios { becomes_true, wait }
import ../share/calendar { march }
import ../share/texts { Name }
import ./center { new_batch, planned_center }
import ./main { play }

with scenarios, test_tabs

fn suggestions(tab: BrowserTab) -> List<Text> { tab.texts(css(".swaps b, .swaps li p")) }

test "the head sees who could swap, and the teacher's swap adds the chapter" {
  play(() => {
    center = planned_center()
    head = center.head.open_tab("/tests/{center.add_exam("Minor 1", 14)}")
    expect suggestions(head) == [
      "Optics would qualify for Minor 1",
      "if Verma swaps Vectors with Optics in Arjuna.",
      "Vectors would qualify for Minor 1",
      "if Iyer swaps Optics with Vectors in Bhima.",
    ]
    expect head.texts(css(".stats dt + dd")) == ["1", "2", "2"]

    iyer = center.iyer.client.open_tab("/")
    expect suggestions(iyer)
      == ["Vectors would qualify for Minor 1", "if you swap Optics with Vectors in Bhima."]
    iyer.click("Open the plan")
    iyer.click("Review the swap")
    expect iyer.texts(css(".new-dates li"))
      == ["Vectors Mon 8 Mar – Wed 10 Mar", "Optics Thu 11 Mar – Wed 17 Mar"]
    iyer.click("Swap them")

    // Verma's swap would now only trade one chapter for another.
    expect becomes_true(15s, () => head.texts(css(".stats dt + dd")) == ["2", "0", "0"])
    expect suggestions(head).is_empty()
  })
}

test "a swap says what it costs another test, and is withdrawn once that's announced" {
  play(() => {
    center = planned_center()
    center.verma.change(:reschedule(center.optics, march(11), march(13)))
    (early, late) = (center.add_exam("Minor 1", 11), center.add_exam("Minor 2", 14))
    tab = center.head.open_tab("/tests/{early}")
    expect suggestions(tab) == [
      "Vectors would qualify for Minor 1",
      "if Iyer swaps Optics with Vectors in Bhima.",
      "But Optics would no longer qualify for Minor 2.",
    ]
    center.head.send(center.announcing(late, [center.optics]))
    expect becomes_true(15s, () => suggestions(tab).is_empty())
  })
}

test "a swap and its preview give the date of each of two tests that have the same name" {
  play(() => {
    center = planned_center()
    center.verma.change(:reschedule(center.optics, march(11), march(13)))
    for day in [14, 15] { _ = center.add_exam("Weekly", day) }
    tab = center.head.open_tab("/tests/{center.add_exam("Minor 1", 11)}")
    expect tab.texts(css(".swaps p.warning")) == [
      "But Optics would no longer qualify for Weekly (Sun 14 Mar).",
      "But Optics would no longer qualify for Weekly (Mon 15 Mar).",
    ]

    iyer = center.iyer.open_plan()
    iyer.click("Manage Optics")
    iyer.click("Take out of the plan")
    expect iyer.texts(css(".effect")) == [
      "Would now qualify for Minor 1: Vectors",
      "Would no longer qualify for Weekly (Sun 14 Mar): Optics",
      "Would now qualify for Weekly (Sun 14 Mar): Vectors",
      "Would no longer qualify for Weekly (Mon 15 Mar): Optics",
      "Would now qualify for Weekly (Mon 15 Mar): Vectors",
    ]
    expect iyer.texts(css(".mark.exam b")) == ["Minor 1", "Weekly", "Weekly"]
  })
}

test "there's no swap for a chapter that two batches hold back, or once it's too late" {
  play(() => {
    center = planned_center()
    id = center.add_exam("Minor 1", 14)
    rao = new_batch(center.head, "Nakula", center.physics, "Rao")
    rao.plan_in_order([(center.units, 6), (center.vectors, 3), (center.optics, 6)])
    tab = center.head.open_tab("/tests/{id}")
    expect tab.texts(css(".swaps b")) == ["Vectors would qualify for Minor 1"]
    tab.close()
    wait(24h * 7)
    expect suggestions(center.head.open_tab("/tests/{id}")).is_empty()
  })
}

test "after a list goes out, the first screen only has the swaps that mend a slip" {
  play(() => {
    center = planned_center()
    _ = center.announced("Minor 1", 14, [center.units])
    expect suggestions(center.iyer.client.open_tab("/")).is_empty()

    _ = center.announced("Major 1", 21, [center.waves])
    center.iyer.slip(:reschedule(center.vectors, march(15), march(18)))
    expect suggestions(center.iyer.client.open_tab("/")) == [
      "Waves would be back on time for Major 1",
      "if you swap Vectors with Waves in Bhima.",
      "But Vectors would no longer qualify for Major 1.",
    ]
  })
}

test "a swap goes once the head says that one chapter builds on the other" {
  play(() => {
    center = planned_center()
    id = center.add_exam("Minor 1", 14)
    tab = center.head.open_tab("/syllabus")
    tab.click("Manage Optics")
    tab.click("Edit")
    tab.type("Builds on", "vec")
    tab.click(css("[role=option]", text: "Vectors"))
    tab.click("Save")
    expect tab.is_visible("Builds on Vectors")
    tab.visit("/tests/{id}")
    expect tab.texts(css(".swaps b")) == ["Vectors would qualify for Minor 1"]
  })
}

test "a long list of swaps starts with the nearest tests', and opens on request" {
  play(() => {
    center = planned_center()
    for name in [Name("A"), "B"] { _ = center.add_exam(name, 15) }
    _ = center.add_exam("C", 14)
    tab = center.head.open_tab("/")
    expect tab.texts(css(".swaps b")).map(text => text.cut_last(' ').1) == ["C", "C", "A", "A"]
    tab.click("Show all 6")
    expect tab.count(css(".swaps b")) == 6
  })
}
