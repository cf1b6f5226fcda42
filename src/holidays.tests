import test_tabs { css }
import server/scenarios
import ../share/calendar { march }
import ../share/plan { slot }
import ./center { planned_center }
import ./exams
import ./main { play }

with scenarios

test "a new holiday moves no plan, and is skipped by the next change" with test_tabs {
  play(() => {
    center = planned_center()
    before = center.verma.plan()
    office = center.head.open_tab("/tests")
    office.click("Add a holiday")
    office.type("Name", "Holi")
    office.type("First day", "2027-03-22")
    office.type("Last day, if it's longer", "2027-03-23")
    office.click("Add")
    expect office.texts(css(".holidays li")) == ["Holi Mon 22 Mar – Tue 23 Mar"]
    expect center.verma.plan() == before

    tab = center.verma.open_plan()
    tab.click("Manage Optics")
    tab.click("Change dates")
    tab.type("Last day", "2027-03-18")
    expect tab.texts(css(".new-dates li"))[1] == "Waves Fri 19 Mar – Wed 24 Mar"
    tab.click("Save")
    expect center.verma.plan().slots[3] == slot(center.waves, 19, 24, days_off: [22, 23])

    office.click("Remove Holi")
    expect office.count(css(".holidays li")) == 0
  })
}

test "a swap isn't suggested if a holiday leaves it too little time" {
  play(() => {
    center = planned_center()
    id = center.add_exam("Minor 1", 11)
    expect center.head.send(Server.exams.page(id)).swaps.size == 1
    center.head.send(Server.holidays.add("A fair", march(9), none))
    expect center.head.send(Server.exams.page(id)).swaps.is_empty()
  })
}

test "a holiday that makes no sense is refused, and so is a teacher's" {
  play(() => {
    center = planned_center()
    (first, last, reason) = each(
      (9, 8, "A holiday can't end before it starts."),
      (-2, 0, "That's already over."),
      (9, 69, "A holiday can last up to 60 days."),
      (900, 900, "Choose a day within two years of today."),
    )
    adding = Server.holidays.add("Holi", march(first), march(last))
    expect center.head.send(adding) fails e and e.message == reason
    expect center.verma.client.send(adding) fails e and e.kind is :forbidden
  })
}
