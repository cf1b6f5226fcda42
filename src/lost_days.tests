// A holiday that's added after the plans were made, and takes class days from a chapter.
import test_tabs { css }
import server/scenarios { wait }
import ../share/calendar { march }
import ../share/plan { slot }
import ./account { joined }
import ./center { Center, center_with_series, one_batch_center }
import ./exams
import ./main { play }
import ./replies { flagged_chapters }
import ./screens { dates_ahead, first_screen_flag_lines, names_ahead, nudge, open_dates }

with scenarios, test_tabs

fn Center.reasons(self) -> List<Text> { @head.open_tab("/").texts(css(".slips q")) }

test "a chapter that a holiday covers runs on, and no plan or list changes" {
  play(() => {
    center = one_batch_center()
    _ = center.announced_all_three()
    student = joined("riya")
    (plan, board) = (center.verma.plan(), student.open_tab("/").screen())
    center.add_holiday(8, 13)
    expect first_screen_flag_lines(center.head) == [
      "Optics in Arjuna (Verma)",
      "It's on Major 1, Sun 21 Mar, but it's expected on Sat 27 Mar, because of a holiday.",
    ]
    expect dates_ahead(center.verma.open_plan()) == [
      "Mon 1 Mar – Sat 6 Mar · 6 class days",
      "Mon 8 Mar – Sat 13 Mar (expected Sat 20 Mar) · 6 class days",
      "Mon 15 Mar – Sat 20 Mar (expected Sat 27 Mar) · 6 class days",
    ]
    expect center.verma.plan() == plan and student.open_tab("/").screen() == board

    center.remove_first_holiday()
    expect first_screen_flag_lines(center.head).is_empty()
  })
}

test "a chapter that a holiday covers keeps its class days when it's moved" {
  set_time_limit(2m)
  play(() => {
    center = one_batch_center()
    _ = center.announced_all_three()
    center.add_holiday(8, 13)
    tab = center.verma.open_plan()
    nudge(tab, "Optics", "up")
    expect tab.texts(css(".new-dates li")) == ["Vectors Mon 22 Mar – Sat 27 Mar"]
    expect center.verma.change(:move(center.optics, center.vectors)) fails e
      and e.message == "That makes Vectors late for Major 1, so it needs a reason."

    tab.type("Tell the academic head why", "The lab is free")
    tab.click("Move it")
    expect dates_ahead(tab)[1..]
      == ["Mon 15 Mar – Sat 20 Mar · 6 class days", "Mon 22 Mar – Sat 27 Mar · 6 class days"]
    expect first_screen_flag_lines(center.head) == [
      "Vectors in Arjuna (Verma)",
      "It's on Major 1, Sun 21 Mar, but it finishes on Sat 27 Mar.",
    ]
  })
}

// Vectors has lost two of its six days.
fn two_days_lost() -> Center {
  center = one_batch_center()
  _ = center.announced_all_three()
  center.add_holiday(8, 9)
  expect dates_ahead(center.verma.open_plan())[1]
    == "Mon 8 Mar – Sat 13 Mar (expected Tue 16 Mar) · 6 class days"
  expect first_screen_flag_lines(center.head)[1..]
    == ["It's on Major 1, Sun 21 Mar, but it's expected on Tue 23 Mar, because of a holiday."]
  center
}

test "a teacher who types a chapter's dates gives it the class days that they have" {
  play(() => {
    center = two_days_lost()
    center.verma.change(:reschedule(center.vectors, march(10), march(13)))
    expect dates_ahead(center.verma.open_plan())[1..]
      == ["Wed 10 Mar – Sat 13 Mar · 4 class days", "Mon 15 Mar – Sat 20 Mar · 6 class days"]
    expect first_screen_flag_lines(center.head).is_empty()
  })
}

test "planning a chapter too late needs a reason, though a holiday has already flagged it" {
  set_time_limit(2m)
  play(() => {
    center = two_days_lost()
    expect center.verma.change(:reschedule(center.vectors, march(10), march(16))) fails e
      and e.message == "That makes Optics late for Major 1, so it needs a reason."

    tab = open_dates(center.verma, "Vectors")
    tab.type("First day", "2027-03-10")
    tab.type("Last day", "2027-03-16")
    expect tab.texts(css(".effect"))
      == ["Already flagged, and would now be planned too late for Major 1: Optics"]
    tab.type("Tell the academic head why", "It needs six days")
    tab.click("Save")
    expect dates_ahead(tab)[2] == "Wed 17 Mar – Tue 23 Mar · 6 class days"
    expect center.reasons() == ["It needs six days"]
  })
}

test "a gap takes up a holiday, and a chapter that's typed for a Sunday is expected then" {
  play(() => {
    center = one_batch_center()
    center.verma.change(:reschedule(center.optics, march(22), march(27)))
    center.add_holiday(8, 9)
    expect dates_ahead(center.verma.open_plan())[1..] == [
      "Mon 8 Mar – Sat 13 Mar (expected Tue 16 Mar) · 6 class days",
      "Mon 22 Mar – Sat 27 Mar · 6 class days",
    ]
    center.verma.change(:reschedule(center.optics, march(28), march(28)))
    expect dates_ahead(center.verma.open_plan())[2] == "Sun 28 Mar · 1 class day"
  })
}

test "a flag says so if both a holiday and an overdue chapter are behind it" {
  play(() => {
    center = one_batch_center()
    _ = center.announced_all_three()
    center.add_holiday(18, 18)
    wait(24h * 8)
    expect first_screen_flag_lines(center.head)[1..] == [
      "It's on Major 1, Sun 21 Mar, but it's expected on Tue 23 Mar, because of a holiday and because Units is overdue.",
    ]
  })
}

// ## Changing the dates of a chapter that has lost days

test "saving a chapter's dates untouched changes nothing" {
  set_time_limit(2m)
  play(() => {
    (center, _) = center_with_series()
    center.add_holiday(8, 13)
    (before, tab) = (center.verma.plan(), open_dates(center.verma, "Vectors"))
    tab.click("Save")
    expect tab.count(css("dialog")) == 0
    expect dates_ahead(tab)[1] == "Mon 8 Mar – Sat 13 Mar (expected Sat 20 Mar) · 6 class days"
    expect flagged_chapters(center.head) == ["Vectors in Bhima", "Optics in Arjuna"]
    expect center.verma.plan() == before
  })
}

const give_up: Str = "Keep these dates, and give up the lost days"

test "a form that's untouched follows a chapter that moves in another tab, and changes nothing" {
  set_time_limit(2m)
  play(() => {
    center = one_batch_center()
    center.add_holiday(8, 13)
    tab = open_dates(center.verma, "Vectors")
    center.verma.change(:swap(center.vectors, center.optics))
    moved = center.verma.plan()
    wait(15s)
    expect tab.value("First day") == "2027-03-22" and tab.is_visible("No dates change.")
    tab.click("Save")  // The first press is stopped, since the plan has changed.
    tab.click("Save")
    expect tab.count(css("dialog")) == 0 and center.verma.plan() == moved
  })
}

test "a date that's been typed stays if the chapter moves in another tab" {
  set_time_limit(2m)
  play(() => {
    center = one_batch_center()
    tab = open_dates(center.verma, "Vectors")
    tab.type("Last day", "2027-03-25")
    center.verma.change(:swap(center.vectors, center.optics))
    wait(15s)
    expect tab.value("Last day") == "2027-03-25"
  })
}

test "the preview has both numbers of class days whenever they differ, even if one is none" {
  set_time_limit(2m)
  play(() => {
    (center, _) = center_with_series()
    center.add_holiday(8, 13)
    tab = open_dates(center.verma, "Vectors")
    expect tab.texts(css(".preview p")) == ["No dates change."]
    tab.click(give_up)
    expect tab.texts(css(".new-length")) == ["Vectors goes from 6 class days to 0."]

    // Other dates set the number, whatever was ticked.
    for (last, number) in [(12, 0), (20, 6), (22, 7), (16, 2)] {
      tab.type("Last day", "{march(last)}")
      said: Text = "Vectors goes from 6 class days to {number}."
      expect tab.texts(css(".new-length")) == [said].filter(_ => number != 6)
      expect not tab.is_visible(give_up)
    }

    tab.type("Tell the academic head why", "Floods")
    tab.click("Save")
    expect dates_ahead(tab)[1] == "Mon 8 Mar – Tue 16 Mar · 2 class days"
  })
}

test "a teacher keeps a chapter's dates and gives up its lost days, which clears only their flag" {
  set_time_limit(2m)
  play(() => {
    (center, _) = center_with_series()
    center.add_holiday(10, 11)
    expect not open_dates(center.verma, "Optics").is_visible(give_up)
    tab = open_dates(center.verma, "Vectors")
    expect dates_ahead(tab)[1..] == [
      "Mon 8 Mar – Sat 13 Mar (expected Tue 16 Mar) · 6 class days",
      "Mon 15 Mar – Sat 20 Mar (expected Tue 23 Mar) · 6 class days",
    ]
    tab.click(give_up)
    expect tab.texts(css(".preview p"))
      == ["Vectors goes from 6 class days to 4.", "Back on time for Major 1: Optics"]

    tab.click("Save")
    expect dates_ahead(tab)[1..]
      == ["Mon 8 Mar – Sat 13 Mar · 4 class days", "Mon 15 Mar – Sat 20 Mar · 6 class days"]
    expect flagged_chapters(center.head) == ["Vectors in Bhima"]
  })
}

test "a chapter that has given up its lost days doesn't get them back by being moved" {
  set_time_limit(2m)
  play(() => {
    (center, _) = center_with_series()
    center.add_holiday(10, 11)
    tab = open_dates(center.verma, "Vectors")
    tab.click(give_up)
    tab.click("Save")
    nudge(tab, "Optics", "up")
    expect tab.count(css("dialog")) == 0 and names_ahead(tab) == ["Units", "Optics", "Vectors"]
    expect dates_ahead(tab)[1..]
      == ["Mon 8 Mar – Tue 16 Mar · 6 class days", "Wed 17 Mar – Sat 20 Mar · 4 class days"]
    expect center.verma.plan().slots[1..]
      == [slot(center.optics, 8, 16, days_off: [10, 11]), slot(center.vectors, 17, 20)]
    expect flagged_chapters(center.head) == ["Vectors in Bhima"]
  })
}

// ## Marking a chapter that a holiday has delayed

// The holiday pushes Vectors to the 20th, and Optics to the 27th. This waits for the given day.
fn week_lost(today: Int) -> Center {
  center = one_batch_center()
  center.add_holiday(8, 13)
  wait(24h * 5)
  center.verma.change(:finish(center.units, march(6)))
  wait(24h * (today - 6))
  center
}

test "a chapter isn't overdue, or asked to be marked, until the day that a holiday pushed it to" {
  set_time_limit(2m)
  play(() => {
    (today, card, overdue, suggested) = each(
      (15, "Vectors, until Sat 20 Mar", 0, 15),
      (20, "Vectors, until Sat 20 Mar", 0, 20),
      (22, "Vectors was due on Sat 20 Mar", 1, 20),
    )
    center = week_lost(today)
    home = center.verma.client.open_tab("/")
    expect home.texts(css(".current")) == [card]
    expect home.texts(css(".course .badge.warning")) == List.filled(overdue, "1 to mark as taught")
    table = center.head.send(Server.exams.page(center.add_exam("Major 1", 28))).subjects[0]
    expect table.chapters.map(it => it.finishes[0].is_overdue)
      == [false, overdue == 1, false, false]

    tab = center.verma.open_plan()
    expect tab.texts(css(".slots-ahead .badge:not(.stake)"))
      == [if overdue == 1 { "Overdue" } else { "Under way" }, "Under way"]
    tab.click("Finish Vectors")
    expect tab.value("Finished on") == "{march(suggested)}"

    before = center.verma.plan()
    center.verma.change(:finish_overdue)
    expect center.verma.plan() == before
  })
}

test "catching up stops short of a chapter that a holiday delayed, and of any after a gap" {
  set_time_limit(2m)
  play(() => {
    center = one_batch_center()
    center.verma.change(:reschedule(center.optics, march(22), march(27)))
    center.add_holiday(8, 9)
    wait(24h * 28)
    tab = center.verma.open_plan()
    expect tab.is_visible("3 chapters should be over by now.")
    tab.click("All taught as planned")
    expect tab.texts(css(".new-dates li")) == ["Units Taught Mon 1 Mar – Sat 6 Mar"]
    tab.click("Mark as taught")
    expect center.verma.plan().slots.map(it => it.is_taught) == [true, false, false]
    expect tab.is_visible("2 chapters should be over by now.")
    expect not tab.is_visible("All taught as planned")
  })
}
