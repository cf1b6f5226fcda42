// A batch that falls behind its plan, as the head and its teacher see it.
import test_tabs { css }
import server/scenarios { wait }
import ../share/calendar { march }
import ./center { one_batch_center }
import ./exams
import ./main { play }
import ./screens { dates_ahead, first_screen_flag_lines, open_dates }

with scenarios, test_tabs

test "an overdue chapter delays those after it, until it's marked as taught" {
  set_time_limit(2m)
  play(() => {
    center = one_batch_center()
    _ = center.announced_all_three()
    wait(24h * 7)  // On Monday the 8th, Vectors can still start on time.
    expect first_screen_flag_lines(center.head).is_empty()

    wait(24h)
    for person in [copy center.head, copy center.verma.client] {
      expect first_screen_flag_lines(person) == [
        "Optics in Arjuna (Verma)",
        "It's on Major 1, Sun 21 Mar, but it's expected on Mon 22 Mar, because Units is overdue.",
      ]
    }

    tab = center.verma.open_plan()
    expect dates_ahead(tab) == [
      "Mon 1 Mar – Sat 6 Mar (expected Tue 9 Mar) · 6 class days",
      "Mon 8 Mar – Sat 13 Mar (expected Mon 15 Mar) · 6 class days",
      "Mon 15 Mar – Sat 20 Mar (expected Mon 22 Mar) · 6 class days",
    ]
    expect tab.texts(css(".stake"))
      == ["Announced for Major 1", "Announced for Major 1", "Late for Major 1"]
    tab.click("Finish Units")
    expect tab.value("Finished on") == "2027-03-06"
    expect not tab.is_visible(css("input[name=reason]"))
    expect tab.texts(css(".effect")) == ["Back on time for Major 1: Optics"]
    tab.click("Mark as taught")
    expect dates_ahead(tab)
      == ["Mon 8 Mar – Sat 13 Mar · 6 class days", "Mon 15 Mar – Sat 20 Mar · 6 class days"]
    expect first_screen_flag_lines(center.head).is_empty()
      and first_screen_flag_lines(center.verma.client).is_empty()
  })
}

test "after three weeks with nothing marked, only the first chapter can be announced" {
  play(() => {
    center = one_batch_center()
    id = center.add_exam("Major 1", 21)
    wait(24h * 19)
    expect center.head.send(Server.exams.qualifying(march(21))) == [center.units]
    expect center.head.send(center.announcing(id, [center.units, center.vectors])) fails e
      and e.message.starts_with("Vectors doesn't qualify.")

    tab = center.head.open_tab("/tests/{id}")
    tab.click("Show the 3 that no batch reaches")
    expect tab.texts(css("td .finish")) == ["Sat 20 Mar", "Fri 26 Mar", "Fri 2 Apr", "Not planned"]
    center.head.send(center.announcing(id, [center.units]))
  })
}

test "a preview goes by expected days, and asks for a reason though the planned ones are in time" {
  set_time_limit(2m)
  play(() => {
    center = one_batch_center()
    _ = center.announced("Major 1", 23, [center.optics])
    wait(24h * 8)
    tab = open_dates(center.verma, "Vectors")
    tab.type("Last day", "2027-03-15")
    expect tab.texts(css(".new-dates li")) == [
      "Vectors Mon 8 Mar – Mon 15 Mar (expected Tue 16 Mar)",
      "Optics Tue 16 Mar – Mon 22 Mar (expected Tue 23 Mar)",
    ]
    expect tab.texts(css(".effect")) == ["Announced, and would be late for Major 1: Optics"]
    expect center.verma.change(:reschedule(center.vectors, march(8), march(15))) fails e
      and e.message == "That makes Optics late for Major 1, so it needs a reason."
  })
}

test "on the test day, an overdue chapter is flagged as unmarked, and the rest as delayed by it" {
  play(() => {
    center = one_batch_center()
    _ = center.announced_all_three()
    wait(24h * 20)
    expect first_screen_flag_lines(center.head).filter(it => it.starts_with("It's")) == [
      "It's on Major 1, Sun 21 Mar, but it hasn't been marked as taught.",
      "It's on Major 1, Sun 21 Mar, but it's expected on Sat 27 Mar, because Units is overdue.",
      "It's on Major 1, Sun 21 Mar, but it's expected on Sat 3 Apr, because Units is overdue.",
    ]
  })
}
