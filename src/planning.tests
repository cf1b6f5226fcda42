// Teachers at work on the plan's screen.
import test_tabs { BrowserTab, css }
import server/scenarios { becomes_true, wait }
import ../share/calendar { march }
import ../share/changes { Addition }
import ../share/plan { slot }
import ./account { joined }
import ./center {
  Center, center_with_series, new_batch, one_batch_center, planned_center, unplanned_center,
}
import ./batches
import ./exams
import ./holidays
import ./main { play }
import ./screens { dates_ahead, names_ahead, nudge, open_dates }

with scenarios, test_tabs

test "a teacher plans the whole syllabus at once, and another copies that batch" {
  play(() => {
    center = unplanned_center()
    tab = center.verma.client.open_tab("/batches")
    tab.click("Physics in Arjuna")
    tab.click("Plan all 4")
    tab.click("Add")
    expect dates_ahead(tab) == [
      "Mon 1 Mar – Sat 6 Mar · 6 class days",
      "Mon 8 Mar – Wed 10 Mar · 3 class days",
      "Thu 11 Mar – Wed 17 Mar · 6 class days",
      "Thu 18 Mar – Sat 20 Mar · 3 class days",
    ]

    center.verma.change(:swap(center.units, center.waves))
    center.verma.change(:reschedule(center.waves, march(1), march(1)))
    other = center.iyer.open_plan()
    other.click("Plan all 4")
    other.type("Starting on", "2027-03-02")
    other.type("Order and lengths", "As in Arjuna")
    other.click("Add")
    expect names_ahead(other) == ["Waves", "Vectors", "Optics", "Units"]
    expect dates_ahead(other)[0] == "Tue 2 Mar · 1 class day"
  })
}

test "a copy of a batch's plan starts on a class day, and ends with what that batch hasn't planned" {
  set_time_limit(2m)
  play(() => {
    (center, _) = center_with_series()
    tab = new_batch(center.head, "Nakula", center.physics, "Rao").open_plan()
    tab.click("Plan all 4")
    tab.type("Starting on", "2027-03-07")
    tab.type("Order and lengths", "As in Bhima")
    tab.click("Add")
    expect names_ahead(tab) == ["Units", "Optics", "Vectors", "Waves"]
    expect dates_ahead(tab) == [
      "Mon 8 Mar – Sat 13 Mar · 6 class days",
      "Mon 15 Mar – Sat 20 Mar · 6 class days",
      "Mon 22 Mar – Sat 27 Mar · 6 class days",
      "Mon 29 Mar – Wed 31 Mar · 3 class days",
    ]
  })
}

test "new dates are shown before they're saved, and a mistake can't be saved" {
  play(() => {
    tab = open_dates(planned_center().verma, "Optics")
    tab.type("First day", "2027-03-09")
    expect tab.is_visible("The chapter before it runs until Wed 10 Mar.")
      and tab.is_disabled("Save")
    tab.type("First day", "2027-03-11")
    tab.type("Last day", "2027-03-19")
    expect tab.texts(css(".new-dates li"))
      == ["Optics Thu 11 Mar – Fri 19 Mar", "Waves Sat 20 Mar – Tue 23 Mar"]
    tab.click("Save")
    expect dates_ahead(tab)[3] == "Sat 20 Mar – Tue 23 Mar · 3 class days"
  })
}

test "a chapter that's moved shows on a colleague's screen, where it can't be changed" {
  play(() => {
    center = planned_center()
    (tab, watching) = (center.verma.open_plan(), center.head.open_tab(center.verma.address()))
    nudge(tab, "Waves", "up")
    expect becomes_true(15s, () => names_ahead(watching) == ["Units", "Vectors", "Waves", "Optics"])
    expect dates_ahead(watching)[3] == "Mon 15 Mar – Sat 20 Mar · 6 class days"
    expect watching.is_visible("Only Verma can change this plan.")
    expect watching.count(css("main button")) == 0
  })
}

test "a teacher catches up on their marking, reopens a chapter, and finishes it late" {
  play(() => {
    center = planned_center()
    wait(24h * 11)
    tab = center.verma.open_plan()
    expect tab.texts(css(".slot .badge")) == ["Overdue", "Overdue", "Under way"]
    tab.click("All taught as planned")
    tab.click("Mark as taught")
    expect tab.texts(css(".taught-slots b")) == ["Vectors", "Units"]

    tab.click("Reopen Vectors")
    expect tab.texts(css(".new-dates li"))
      == ["Vectors Reopened Mon 8 Mar – Wed 10 Mar (expected Fri 12 Mar)"]
    tab.click("Reopen it")
    tab.click("Finish Vectors")
    expect tab.value("Finished on") == "2027-03-10"
    tab.type("Finished on", "2027-03-12")
    tab.click("Mark as taught")
    expect dates_ahead(tab)[0] == "Sat 13 Mar – Fri 19 Mar · 6 class days"
  })
}

test "a chapter is taken out and put back once, even if the replies are lost" {
  play(() => {
    tab = planned_center().verma.open_plan()
    tab.click("Manage Vectors")
    tab.click("Take out of the plan")
    tab.set_network(:lost_reply(1))
    tab.click("Take it out")
    wait(45s)
    tab.click("Plan Vectors")
    tab.set_network(:lost_reply(1))
    tab.click("Add")
    wait(45s)
    expect names_ahead(tab) == ["Units", "Optics", "Waves", "Vectors"]
    expect dates_ahead(tab)[3] == "Thu 18 Mar – Sat 20 Mar · 3 class days"
  })
}

test "a teacher is warned of what a delay costs each test, and the head gets their reason" {
  set_time_limit(2m)
  play(() => {
    center = planned_center()
    _ = center.announced("Minor 1", 18, [center.units, center.vectors])
    _ = center.add_exam("Major 1", 21)
    tab = open_dates(center.iyer, "Units")
    tab.type("Last day", "2027-03-08")
    expect tab.texts(css(".effect")) == [
      "Announced, and would be late for Minor 1: Vectors",
      "Would no longer qualify for Major 1: Waves",
    ]
    tab.type("Tell the academic head why", "Two days of floods")
    tab.click("Save")
    expect tab.texts(css(".stake")) == [
      "Announced for Minor 1",
      "Qualifies for Minor 1",
      "Late for Minor 1",
      "Only this batch misses Major 1",
    ]
    expect center.head.open_tab("/").texts(css(".slips q")) == ["Two days of floods"]
  })
}

// Iyer is about to make Waves late for the test on the 21st, and has typed a reason.
fn explaining_a_delay(center: Center) -> BrowserTab {
  _ = center.announced("Major 1", 21, [center.waves])
  tab = open_dates(center.iyer, "Waves")
  tab.type("Last day", "2027-03-22")
  tab.type("Tell the academic head why", "Floods")
  tab
}

test "a reason that's been typed is still there after the date is cleared and typed again" {
  play(() => {
    tab = explaining_a_delay(planned_center())
    tab.type("Last day", "")
    tab.type("Last day", "2027-03-23")
    expect tab.value("Tell the academic head why") == "Floods"
  })
}

test "the reason is only asked for, or checked, while the dates make a chapter late" {
  set_time_limit(2m)
  play(() => {
    center = planned_center()
    tab = explaining_a_delay(center)
    tab.type("Tell the academic head why", "a".repeat(301))
    tab.click("Save")
    expect tab.is_visible("Keep the reason to 300 characters.")

    tab.type("Last day", "2027-03-19")
    expect not tab.is_visible(css("input[name=reason]"))
    tab.click("Save")
    expect center.iyer.plan().slots[3] == slot(center.waves, 18, 19)
  })
}

// A field is cleared or given a day of March, or the head moves the test.
type SecondThought = first_day(Int?) | last_day(Int?) | test_day(Int)

test "whatever happens to the dates meanwhile, the head gets the reason that was typed" {
  set_time_limit(2m)
  play(() => {
    center = planned_center()
    tab = explaining_a_delay(center)
    id = center.head.send(Server.exams.list()).upcoming[0].exam.id
    thought = each(
      SecondThought.first_day(none),
      :first_day(16),  // before the last chapter has ended
      :last_day(none),
      :last_day(17),  // before its own first day
      :last_day(20),  // in time
      :last_day(25),  // still late
      :test_day(22),  // still too soon
      :test_day(23),  // late enough
    )
    match thought {
      :first_day(day) => tab.type("First day", day.map(it => "{march(it)}") else "")
      :last_day(day) => tab.type("Last day", day.map(it => "{march(it)}") else "")
      :test_day(day) => {
        center.head.send(center.announcing(id, [center.waves], reason: "Holi", day: day))
        wait(15s)
      }
    }

    tab.type("First day", "2027-03-18")
    tab.type("Last day", "2027-03-26")
    tab.click("Save")
    expect center.head.send(Server.exams.page(id)).slips.map(it => it.reason) == [some("Floods")]
  })
}

test "a move that would cost a test a chapter waits to be confirmed" {
  play(() => {
    center = planned_center()
    _ = center.add_exam("Minor 1", 7)
    tab = center.verma.open_plan()
    nudge(tab, "Vectors", "up")
    expect tab.texts(css(".effect")) == ["Would no longer qualify for Minor 1: Units"]
    expect center.verma.plan().slots[0].chapter == center.units
    tab.click("Move it")
    expect names_ahead(tab)[..2] == ["Vectors", "Units"]
  })
}

test "the chart puts each batch's chapters, and each test, on their own days" {
  play(() => {
    center = planned_center()
    _ = (center.add_exam("Minor 1", 14), center.add_exam("Off the chart", 103))
    wait(24h * 12)  // The chart now starts on 3 March.
    tab = center.verma.open_plan()
    expect tab.texts(css(".bar"))
      == ["Units", "Vectors", "Optics", "Waves", "Units", "Optics", "Vectors", "Waves"]
    (target, style) = each(
      (css(".bar[data-tip='Optics: Thu 11 Mar – Wed 17 Mar']"), "left: 8%; width: 7%;"),
      (css(".lane-name[aria-current] + .lane .bar", text: "Units"), "left: 0%; width: 4%;"),
      (css(".mark.exam"), "left: 11%;"),
      (css(".mark.today"), "left: 10%;"),
    )
    expect tab.attribute(target, "style") == style
  })
}

test "the box of unplanned chapters stands clear of the last chapter, whoever is looking" {
  play(() => {
    center = planned_center()
    center.verma.change(:remove(center.waves))
    tab = each(copy center.verma.client, copy center.head).open_tab(center.verma.address())
    tab.resize(each(1280, 390), 800)
    list = tab.bounding_box(css(".slots-ahead"))
    expect tab.bounding_box(css(".card:has(.unplanned)")).y - (list.y + list.height) >= 16.0
  })
}

// ## Reordering in the middle of a chapter

// It's Monday 8 March, and the one batch has Units on 1-13, Vectors on 15-17 and Optics on 18-24.
fn halfway_through_units() -> Center {
  center = unplanned_center()
  center.head.send(Server.batches.remove(center.iyer.batch))
  center.verma.plan_in_order([(center.units, 12), (center.vectors, 3), (center.optics, 6)])
  wait(24h * 7)
  center
}

fn move_optics_to_top(tab: BrowserTab) {
  tab.press_in("Move Optics", "space")
  tab.press("up")
  tab.press("up")
  tab.press("space")
}

const optics_first: List<Text> = [
  "Mon 8 Mar – Sat 13 Mar · 6 class days",
  "Mon 15 Mar – Sat 27 Mar · 12 class days",
  "Mon 29 Mar – Wed 31 Mar · 3 class days",
]

test "taking out the chapter that's under way qualifies only what can still be taught in time" {
  play(() => {
    center = halfway_through_units()
    tab = center.verma.open_plan()
    tab.click("Manage Units")
    tab.click("Take out of the plan")
    expect tab.texts(css(".new-dates li"))
      == ["Vectors Mon 8 Mar – Wed 10 Mar", "Optics Thu 11 Mar – Wed 17 Mar"]
    tab.click("Take it out")
    expect dates_ahead(tab)
      == ["Mon 8 Mar – Wed 10 Mar · 3 class days", "Thu 11 Mar – Wed 17 Mar · 6 class days"]
    expect center.head.send(Server.exams.qualifying(march(14))) == [center.vectors]
  })
}

test "a chapter that's dragged above the one under way isn't overdue" {
  play(() => {
    tab = halfway_through_units().verma.open_plan()
    move_optics_to_top(tab)
    tab.click("Move it")
    expect names_ahead(tab) == ["Optics", "Units", "Vectors"]
    expect dates_ahead(tab) == optics_first
    expect tab.texts(css(".slot .badge")) == ["Under way"]
  })
}

test "a drag that delays the chapter under way is shown first, and any other is saved at once" {
  set_time_limit(2m)
  play(() => {
    center = one_batch_center()
    wait(24h * 2)
    (tab, before) = (center.verma.open_plan(), center.verma.plan())
    nudge(tab, "Vectors", "up")
    expect tab.texts(css(".new-dates li")) == [
      "Vectors Wed 3 Mar – Tue 9 Mar",
      "Units Wed 10 Mar – Tue 16 Mar",
      "Optics Wed 17 Mar – Tue 23 Mar",
    ]
    expect center.verma.plan() == before

    if each(true, false) {
      tab.click("Move it")
      expect center.verma.plan().slots
        == [slot(center.vectors, 3, 9), slot(center.units, 10, 16), slot(center.optics, 17, 23)]
    } else {
      tab.click("Cancel")
      expect names_ahead(tab) == ["Units", "Vectors", "Optics"]
      nudge(tab, "Optics", "up")
      expect center.verma.plan().slots
        == [slot(center.units, 1, 6), slot(center.optics, 8, 13), slot(center.vectors, 15, 20)]
    }
  })
}

test "on any day, a drag either waits to be confirmed, or is undone by dragging back" {
  set_time_limit(2m)
  play(() => {
    center = one_batch_center()

    // Units is under way, then overdue before Vectors has begun, and after. At last all are
    // overdue.
    wait(24h * (each(3, 7, 9, 22) - 1))
    (chapter, there, back) = each(("Units", "down", "up"), ("Optics", "up", "down"))
    (tab, before) = (center.verma.open_plan(), center.verma.plan())
    nudge(tab, chapter, there)
    if not tab.is_visible("Move it") {
      expect center.verma.plan() != before
      nudge(tab, chapter, back)
    }

    expect center.verma.plan() == before
  })
}

test "a drag that puts off an announced chapter that's under way needs a reason, and is flagged" {
  set_time_limit(2m)
  play(() => {
    center = halfway_through_units()
    _ = center.announced("Major 1", 21, [center.units])
    student = joined("riya")
    board = student.open_tab("/").screen()
    expect center.verma.change(:move(center.optics, center.units)) fails e
      and e.message == "That makes Units late for Major 1, so it needs a reason."

    (tab, before) = (center.verma.open_plan(), center.verma.plan())
    move_optics_to_top(tab)
    expect tab.texts(css(".new-dates li")) == [
      "Optics Mon 8 Mar – Sat 13 Mar",
      "Units Mon 15 Mar – Sat 27 Mar",
      "Vectors Mon 29 Mar – Wed 31 Mar",
    ]
    expect tab.is_visible("Announced, and would be late for Major 1: Units")
    tab.click("Move it")
    expect center.verma.plan() == before
    tab.type("Tell the academic head why", "The lab is free")
    tab.click("Move it")
    expect dates_ahead(tab) == optics_first

    for person in [copy center.head, copy center.verma.client] {
      expect person.open_tab("/").texts(css(".slips .finding b")) == ["Units in Arjuna (Verma)"]
    }

    expect student.open_tab("/").screen() == board and board.contains("Units")
  })
}

// ## When the dates change between looking and saving

const dates_have_changed = "That would now give different dates. Check them, and try again."

test "a change that's looked at before midnight isn't saved with other dates after it" {
  set_time_limit(2m)
  play(() => {
    center = halfway_through_units()
    wait(9h + 29m + 50s)  // It's ten seconds to midnight in Kota.
    (tab, before) = (center.verma.open_plan(), center.verma.plan())
    tab.click("Manage Units")
    tab.click("Take out of the plan")
    expect tab.texts(css(".new-dates li"))[0] == "Vectors Mon 8 Mar – Wed 10 Mar"
    tab.set_network(:offline)
    tab.click("Take it out")
    wait(12s)
    tab.set_network(:ok)
    wait(30s)
    expect center.verma.plan() == before
    expect tab.is_visible(dates_have_changed)

    expect tab.texts(css(".new-dates li"))[0] == "Vectors Tue 9 Mar – Thu 11 Mar"
    tab.click("Take it out")
    expect dates_ahead(tab)[0] == "Tue 9 Mar – Thu 11 Mar · 3 class days"
  })
}

test "catching up names each chapter that it marks, even one that falls due while it's open" {
  set_time_limit(2m)
  play(() => {
    center = planned_center()
    wait(24h * 16 + 9h)  // It's half past eleven at night in Kota, on the last day of Optics.
    tab = center.verma.open_plan()
    tab.click("All taught as planned")
    wait(1h)
    expect tab.texts(css(".new-dates li")) == [
      "Units Taught Mon 1 Mar – Sat 6 Mar",
      "Vectors Taught Mon 8 Mar – Wed 10 Mar",
      "Optics Taught Thu 11 Mar – Wed 17 Mar",
    ]
    expect tab.texts(css("dialog h2")) == ["Were these finished on the days that you planned?"]
    tab.click("Mark as taught")
    expect tab.texts(css(".taught-slots b")) == ["Optics", "Vectors", "Units"]
  })
}

test "a drag that a new holiday overtakes goes back, and can be made again" {
  play(() => {
    center = halfway_through_units()
    (tab, before) = (center.verma.open_plan(), center.verma.plan())
    tab.set_network(:late_request(3s))
    nudge(tab, "Optics", "up")
    center.head.send(Server.holidays.add("A fair", march(23), none))
    wait(5s)
    expect center.verma.plan() == before
    expect tab.screen().contains(dates_have_changed)
    expect names_ahead(tab) == ["Units", "Vectors", "Optics"]

    nudge(tab, "Optics", "up")
    expect dates_ahead(tab)[2] == "Mon 22 Mar – Thu 25 Mar · 3 class days"
  })
}

test "a second drag that's made while the first is on its way is saved as it was shown" {
  play(() => {
    center = halfway_through_units()
    center.verma.change(:add([Addition { chapter: center.waves, days: 2 }], march(25)))
    tab = center.verma.open_plan()
    tab.set_network(each(:late_request(3s), :late_reply(3s)))
    nudge(tab, "Optics", "up")
    nudge(tab, "Waves", "up")
    shown = dates_ahead(tab)
    wait(10s)
    expect dates_ahead(tab) == shown
    expect center.verma.plan().slots[1..]
      == [slot(center.optics, 15, 20), slot(center.waves, 22, 23), slot(center.vectors, 24, 26)]
  })
}
