import test_tabs { css }
import server/scenarios { TestClient, wait }
import ../share/calendar { march }
import ../share/changes { Addition }
import ../share/texts { Name }
import ./account { signed_in }
import ./batches
import ./center { center_with_series, new_batch, planned_center }
import ./main { play }
import ./people { invited }

with scenarios, test_tabs

test "the head is led through setting up, until there's a test" {
  play(() => {
    tab = signed_in("head").open_tab("/")
    expect tab.count(css(".steps li")) == 4 and tab.count(css(".steps .done")) == 0
    center = planned_center()
    tab.reload()
    expect tab.count(css(".steps .done")) == 3
    _ = center.add_exam("Minor 1", 7)
    tab.reload()
    expect tab.count(css(".steps li")) == 0
  })
}

test "a teacher sees their own courses, and the head sees those that are behind" {
  play(() => {
    center = planned_center()
    for day in [35, 7, 28, 21, 14] { _ = center.add_exam(Name("Test {day}"), day) }
    wait(24h * 8)
    center.verma.change(:finish_overdue)

    verma = center.verma.client.open_tab("/")
    expect verma.texts(css(".course a, .current"))
      == ["Physics in Arjuna", "Vectors, until Wed 10 Mar"]
    expect verma.texts(css(".exam-card h3")) == ["Test 14", "Test 21", "Test 28"]
    expect center.head.open_tab("/").texts(css(".course a, .current"))
      == ["Physics in Bhima", "Units was due on Sat 6 Mar"]
  })
}

test "the head is shown a plan that's missing a chapter, and a course that has no teacher" {
  play(() => {
    center = planned_center()
    center.verma.change(:remove(center.waves))
    center.head.send(Server.batches.assign(center.iyer.batch, center.physics, none))
    tab = center.head.open_tab("/")
    expect tab.texts(css(".course a")) == ["Physics in Arjuna", "Physics in Bhima"]
    expect tab.is_visible("1 not planned") and tab.is_visible("No teacher")
  })
}

fn next_tests(person: TestClient) -> List<Text> { person.open_tab("/").texts(css(".exam-card h3")) }

test "a teacher has the next three tests that their batches sit, and the swaps for those" {
  play(() => {
    (center, _) = center_with_series()
    rao = new_batch(center.head, "Nakula", center.physics, "Rao")
    chapters = [center.units, center.waves, center.vectors]
    rao.change(:add(chapters.map(chapter => Addition { chapter, days: 6 }), march(15)))
    expect next_tests(rao.client).is_empty()
    _ = center.add_exam("Phase Test", 28, batch_ids: [center.verma.batch, rao.batch])

    expect next_tests(rao.client) == ["Phase Test"]
    expect rao.client.open_tab("/").texts(css(".swaps b, .swaps p"))
      == ["Vectors would qualify for Phase Test", "if you swap Waves with Vectors in Nakula."]
    expect next_tests(center.verma.client) == ["Minor 1", "Minor 2", "Major 1"]
    expect next_tests(center.head) == ["Minor 1", "Minor 2", "Major 1"]
  })
}

test "any of a teacher's batches counts, but the head and a teacher with none get the center's" {
  play(() => {
    (center, _) = center_with_series()
    rao = new_batch(center.head, "Nakula", center.physics, "Rao")
    _ = center.add_exam("For Nakula", 10, batch_ids: [rao.batch])
    _ = center.add_exam("For all", 30)
    expect next_tests(rao.client) == ["For Nakula", "For all"]
    center.head.send(Server.batches.assign(center.iyer.batch, center.physics, rao.id))
    expect next_tests(rao.client) == ["Minor 1", "For Nakula", "Minor 2"]
    expect next_tests(center.iyer.client) == ["Minor 1", "For Nakula", "Minor 2"]

    (sen, id) = invited("Sen", :head)
    center.head.send(Server.batches.assign(rao.batch, center.physics, id))
    expect next_tests(sen) == ["Minor 1", "For Nakula", "Minor 2"]
    expect next_tests(rao.client) == ["Minor 1", "Minor 2", "Major 1"]
  })
}
