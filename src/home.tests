import test_tabs { css }
import server/scenarios { wait }
import ./account { signed_in }
import ./batches
import ./center { planned_center }
import ./main { play }

with scenarios, test_tabs

test "the head is led through setting up, until there's a test" {
  play(() => {
    tab = signed_in("head").open_tab("/")
    expect tab.count(css(".steps li")) == 4 and tab.count(css(".steps .done")) == 0
    center = planned_center()
    tab.reload()
    expect tab.count(css(".steps .done")) == 3
    _ = center.add_exam("Minor 1", 7)
    tab.reload()
    expect tab.count(css(".steps li")) == 0
  })
}

test "a teacher sees their own courses, and the head sees those that are behind" {
  play(() => {
    center = planned_center()
    for day in [35, 7, 28, 21, 14] { _ = center.add_exam(state.Name("Test {day}"), day) }
    wait(24h * 8)
    center.verma.change(:finish_overdue)

    verma = center.verma.client.open_tab("/")
    expect verma.texts(css(".course a, .current"))
      == ["Physics in Arjuna", "Vectors, until Wed 10 Mar"]
    expect verma.texts(css(".exam-card h3")) == ["Test 14", "Test 21", "Test 28"]
    expect center.head.open_tab("/").texts(css(".course a, .current"))
      == ["Physics in Bhima", "Units was due on Sat 6 Mar"]
  })
}

test "the head is shown a plan that's missing a chapter, and a course that has no teacher" {
  play(() => {
    center = planned_center()
    center.verma.change(:remove(center.waves))
    center.head.send(Server.batches.assign(center.iyer.batch, center.physics, none))
    tab = center.head.open_tab("/")
    expect tab.texts(css(".course a")) == ["Physics in Arjuna", "Physics in Bhima"]
    expect tab.is_visible("1 not planned") and tab.is_visible("No teacher")
  })
}
