import calls { ExportCall }
import tasks
import test_tabs { css }
import server/scenarios { wait }
import ../share/calendar { march }
import ../share/plan { Slot, slot }
import ./access { fake_head }
import ./account { joined }
import ./center { Center, center_with_series, planned_center }
import ./exams
import ./main { play }
import ./replies { expected_days, flagged_chapters }
import ./screens { open_dates }
import ./people { invited }
import ./state { put_plan, sample_state }

with scenarios

test "a new holiday moves no plan, and is skipped by the next change" with test_tabs {
  play(() => {
    center = planned_center()
    before = center.verma.plan()
    office = center.head.open_tab("/tests")
    office.click("Add a holiday")
    office.type("Name", "Holi")
    office.type("First day", "2027-03-22")
    office.type("Last day, if it's longer", "2027-03-23")
    office.click("Add")
    expect office.texts(css(".holidays li")) == ["Holi Mon 22 Mar – Tue 23 Mar"]
    expect center.verma.plan() == before

    tab = open_dates(center.verma, "Optics")
    tab.type("Last day", "2027-03-18")
    expect tab.texts(css(".new-dates li"))[1] == "Waves Fri 19 Mar – Wed 24 Mar"
    tab.click("Save")
    expect center.verma.plan().slots[3] == slot(center.waves, 19, 24, days_off: [22, 23])

    office.click("Remove Holi")
    expect office.count(css(".holidays li")) == 0
  })
}

test "a swap isn't suggested if a holiday leaves it too little time" {
  play(() => {
    center = planned_center()
    id = center.add_exam("Minor 1", 11)
    expect center.head.send(Server.exams.page(id)).swaps.size == 1
    center.head.send(Server.holidays.add("A fair", march(9), none))
    expect center.head.send(Server.exams.page(id)).swaps.is_empty()
  })
}

test "a holiday that makes no sense is refused, and so is a teacher's" {
  play(() => {
    center = planned_center()
    (first, last, reason) = each(
      (9, 8, "A holiday can't end before it starts."),
      (-60, -60, "A holiday can't end more than 60 days ago."),
      (9, 69, "A holiday can last up to 60 days."),
      (900, 900, "Choose a day within two years of today."),
    )
    adding = Server.holidays.add("Holi", march(first), march(last))
    expect center.head.send(adding) fails e and e.message == reason
    expect center.verma.client.send(adding) fails e and e.kind is :forbidden
  })
}

test "a day that two holidays share counts once, and stays a holiday when one is removed" {
  play(() => {
    (center, _) = center_with_series()
    center.add_holiday(8, 10)
    center.add_holiday(10, 11)
    expect expected_days(center) == [6, 18, 25]
    center.remove_first_holiday()
    expect expected_days(center) == [6, 16, 23]
  })
}

// ## Days that have gone

const four_flags: List<Text> = [
  "Units in Arjuna", "Units in Bhima", "Vectors in Bhima", "Optics in Arjuna",
]

// The center was to be closed on 2-8 March, and it's now the 6th.
fn reopened_center() -> Center {
  (center, _) = center_with_series()
  center.head.send(Server.holidays.add("Heat wave", march(2), march(8)))
  wait(24h * 5)
  expect expected_days(center) == [13, 20, 27] and flagged_chapters(center.head) == four_flags
  center
}

test "a closure that's recorded afterward brings back its flags and days" {
  play(() => {
    center = reopened_center()
    (head, saved) = (center.head, [center.verma.plan(), center.iyer.plan()])
    center.remove_first_holiday()
    expect flagged_chapters(head).is_empty()
    head.send(Server.holidays.add("Heat wave", march(2), march(5)))
    expect expected_days(center) == [11, 18, 25] and flagged_chapters(head) == four_flags
    expect [center.verma.plan(), center.iyer.plan()] == saved
  })
}

test "the head cuts a closure short in one step, and can still remove it" with test_tabs {
  play(() => {
    center = reopened_center()
    (tab, saved) = (center.head.open_tab("/tests"), [center.verma.plan(), center.iyer.plan()])
    tab.click("Change Heat wave")
    expect tab.value("Last day") == "2027-03-08"
    tab.type("Last day", "2027-03-05")
    tab.click("Save")
    expect tab.texts(css(".holidays li")) == ["Heat wave Tue 2 Mar – Fri 5 Mar"]
    expect expected_days(center) == [11, 18, 25] and flagged_chapters(center.head) == four_flags
    expect [center.verma.plan(), center.iyer.plan()] == saved

    tab.click("Remove Heat wave")
    expect flagged_chapters(center.head).is_empty()
  })
}

test "a holiday is listed, and can be changed or removed, until 60 days after its last day"
    with test_tabs {
  play(() => {
    (head, last) = (planned_center().head, march(-59))
    expect "{last}" == "2026-12-31"
    head.send(Server.holidays.add("Cold wave", march(-61), last))
    [holiday] = head.send(Server.holidays.list()) else panic("it's listed")
    expect head.open_tab("/tests").texts(css(".holidays li"))
      == ["Cold wave Tue 29 Dec 2026 – Thu 31 Dec 2026"]
    expect head.send(ending(holiday, -60)) fails e
      and e.message == "A holiday can't end more than 60 days ago."

    wait(10h)  // It's 2 March in Kota, though not yet in UTC.
    expect head.send(Server.holidays.list()).is_empty()
    too_old = "That holiday ended more than 60 days ago, so it stays as it is."
    expect head.send(ending(holiday, -50)) fails e and e.message == too_old
    expect head.send(Server.holidays.remove(holiday.id)) fails e and e.message == too_old
  })
}

fn ending(holiday: ListedHoliday, last: Int) -> ExportCall<Date> {
  Server.holidays.set_last_day(holiday.id, Edit.of(holiday.last, march(last)))
}

test "only the head changes a last day, and only so that it lasts from 1 to 60 days"
    with test_tabs {
  play(() => {
    center = planned_center()
    center.head.send(Server.holidays.add("Heat wave", march(2), march(8)))
    holiday = center.head.send(Server.holidays.list())[0]
    for person in [copy center.verma.client, joined("riya")] {
      expect person.send(ending(holiday, 5)) fails e and e.kind is :forbidden
    }

    expect not center.verma.client.open_tab("/tests").is_visible("Change Heat wave")
    tab = center.head.open_tab("/tests")
    tab.click("Change Heat wave")
    for (typed, refusal) in [
      ("2027-03-01", "A holiday can't end before it starts."),
      ("2027-05-01", "A holiday can last up to 60 days."),
    ] {
      tab.type("Last day", typed)
      tab.click("Save")
      expect tab.texts(css(".form-error")) == [refusal]
      expect center.head.send(Server.holidays.list()) == [holiday]
    }

    (typed, listed) = each(
      ("2027-04-30", "Tue 2 Mar – Fri 30 Apr"),
      ("2027-03-02", "Tue 2 Mar"),
      ("2027-03-08", "Tue 2 Mar – Mon 8 Mar"),
    )
    tab.type("Last day", typed)
    tab.click("Save")
    expect tab.texts(css(".holidays small")) == [listed]
  })
}

test "if two heads change a last day at once one is refused, and a removed holiday stays gone" {
  play(() => {
    heads = [planned_center().head, invited("Sen", :head).0]
    heads[0].send(Server.holidays.add("Heat wave", march(2), march(8)))
    holiday = heads[0].send(Server.holidays.list())[0]
    statuses = tasks.map_index(2, i => heads[i].post_call(ending(holiday, 4 + i)).status())
    changed = heads[0].send(Server.holidays.list())[0]
    expect statuses.count(it => it == 200) == 1
    expect changed.last == march(4 + (statuses.find(200) else never))

    heads[1].send(Server.holidays.remove(holiday.id))
    expect heads[0].send(ending(changed, 9)) fails e and e.kind is :not_found
  })
}

// ## Plans that an older release saved, which don't have their numbers of class days

fn older_state() -> State {
  var db = sample_state()
  slots = [slot("units", 1, 6), slot("vectors", 8, 13), slot("optics", 15, 20)]
  put_plan(edit db, "a", slots.map(it => Slot { ..it, days: none }))
  db
}

// Adds or removes the one holiday.
fn set_holiday(edit db: State, days: (Int, Int)?) {
  change_holidays(edit db, fake_head(), march(1), holidays => match days {
    some((first, last)) =>
      holidays.put("h", Holiday { name: "Floods", first: march(first), last: march(last) })
    none => holidays.remove("h")
  })
}

fn expected_ends(db: State) -> List<Date> {
  Forecast(fake_head().plan(db, ("a", "physics")).plan, db.calendar(), march(1)).chapters
    .map(it => it.ends)
}

test "an older plan runs on past a holiday that's added under today's release" {
  var db = older_state()
  set_holiday(edit db, (8, 13))
  expect expected_ends(db) == [march(6), march(20), march(27)]
  set_holiday(edit db, none)
  expect expected_ends(db) == [march(6), march(13), march(20)]
}

test "an older plan has the class days that its dates gave it before any change of holidays" {
  var db = older_state()
  db.holidays.put("h", Holiday { name: "Floods", first: march(8), last: march(9) })
  expect expected_ends(db) == [march(6), march(13), march(20)]
  set_holiday(edit db, none)
  expect fake_head().plan(db, ("a", "physics")).plan.slots.map(it => it.days)
    == [some(6), some(4), some(6)]
}
