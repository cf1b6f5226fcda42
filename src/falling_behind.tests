// A batch that falls behind its plan, as the head and its teacher see it.
import test_tabs { BrowserTab, css }
import server/scenarios { TestClient, wait }
import ../share/calendar { march }
import ./center { one_batch_center }
import ./exams
import ./main { play }

with scenarios, test_tabs

fn flags_for(person: TestClient) -> List<Text> {
  tab = person.open_tab("/")
  flags = tab.texts(css(".slips .finding b, .slips .finding p"))
  tab.close()
  flags
}

test "an overdue chapter delays those after it, until it's marked as taught" {
  play(() => {
    center = one_batch_center()
    _ = center.announced_all_three()
    wait(24h * 7)  // On Monday the 8th, Vectors can still start on time.
    expect flags_for(center.head).is_empty()

    wait(24h)
    for person in [copy center.head, copy center.verma.client] {
      expect flags_for(person) == [
        "Optics in Arjuna (Verma)",
        "It's on Major 1, Sun 21 Mar, but it's expected on Mon 22 Mar, because Units is overdue.",
      ]
    }

    tab = center.verma.open_plan()
    tab.click("Finish Units")
    expect tab.value("Finished on") == "2027-03-06"
    expect not tab.is_visible(css("input[name=reason]"))
    tab.click("Mark as taught")
    expect flags_for(center.head).is_empty() and flags_for(center.verma.client).is_empty()
  })
}

test "after three weeks with nothing marked, only the first chapter can be announced" {
  play(() => {
    center = one_batch_center()
    id = center.add_exam("Major 1", 21)
    wait(24h * 19)
    expect center.head.send(Server.exams.qualifying(march(21))) == [center.units]
    expect center.head.send(center.announcing(id, [center.units, center.vectors])) fails e
      and e.message.starts_with("Vectors doesn't qualify.")

    tab = center.head.open_tab("/tests/{id}")
    tab.click("Show the 3 that no batch reaches")
    expect tab.texts(css("td .finish")) == ["Sat 20 Mar", "Fri 26 Mar", "Fri 2 Apr", "Not planned"]
    center.head.send(center.announcing(id, [center.units]))
  })
}
