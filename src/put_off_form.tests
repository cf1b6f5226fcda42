// Putting off tests through the page.
import calls { Edit }
import test_tabs { becomes_true, BrowserTab, css }
import server/scenarios { wait }
import ../share/exam { ExamDetails }
import ./account { joined }
import ./center { center_with_series }
import ./exams
import ./main { play }
import ./replies { moves_read, test_days }
import ./screens { filled_put_off_form }

with scenarios, test_tabs

fn preview(tab: BrowserTab) -> List<Text> { tab.texts(css(".preview li, .preview p")) }

test "the head sees each test with both days, and then puts them off" {
  play(() => {
    (center, _) = center_with_series()
    expect not center.verma.client.open_tab("/tests").is_visible("Put off tests")
    tab = filled_put_off_form(center)
    expect tab.value("First day") == "2027-03-01"
    expect tab.is_visible("3 tests on or after that day would move.")
    expect preview(tab) == [
      "Minor 1 Sun 7 Mar 2027 → Sun 14 Mar 2027",
      "Minor 2 Not announced Sun 14 Mar 2027 → Sun 21 Mar 2027",
      "Major 1 Sun 21 Mar 2027 → Sun 28 Mar 2027",
    ]

    tab.click("Put off")
    expect tab.is_visible("3 tests put off by 7 days.") and tab.count(css("dialog")) == 0
    expect tab.texts(css(".exam-card b")) == ["14", "21", "28"]
    expect joined("riya").open_tab("/").texts(css(".notice h2, .update p")) == [
      "Minor 1", "Moved from Sun 7 Mar to Sun 14 Mar", "Heat wave",
      "Major 1", "Moved from Sun 21 Mar to Sun 28 Mar", "Heat wave",
      "Mock", "No hall",
    ]
  })
}

test "the form follows its first day, and asks for a reason only if an announced test moves" {
  play(() => {
    (center, _) = center_with_series()
    _ = center.add_exam("April", 35)
    tab = center.head.open_tab("/tests")
    tab.click("Put off tests")
    tab.type("Days later", "60")
    tab.type("First day", "2027-03-21")
    expect preview(tab).size == 2 and tab.is_visible("Reason")
    tab.type("First day", "2027-03-22")
    expect preview(tab) == ["April Not announced Sun 4 Apr 2027 → Thu 3 Jun 2027"]
    expect not tab.is_visible("Reason")
    tab.click("Put off")
    expect test_days(center.head) == [7, 14, 21, 95, 28]
  })
}

test "a form that's open at midnight goes by the new day" {
  play(() => {
    (center, _) = center_with_series()
    _ = center.add_exam("Today", 1)
    wait(9h + 29m)
    tab = filled_put_off_form(center)
    expect preview(tab).size == 4
    wait(2m)
    expect tab.value("First day") == "2027-03-02" and preview(tab).size == 3
    tab.click("Put off")
    expect tab.has_text(css("dialog"), "changed")
    tab.click("Put off")
    expect test_days(center.head) == [14, 21, 28, 28, 1]
  })
}

test "the form says what's in the way" {
  play(() => {
    (center, _) = center_with_series()
    tab = filled_put_off_form(center)
    (field, typed, message): (Str, Str, Str) = each(
      ("Days later", "0", "Enter a number of days from 1 to 60."),
      ("Days later", "61", "Enter a number of days from 1 to 60."),
      ("First day", "2027-02-28", "That day has already passed."),
      ("First day", "2027-03-22", "There's no test to move on or after that day."),
      ("Reason", " ", "Tell the students why it has changed."),
    )
    tab.type(field, typed)
    if not tab.is_disabled("Put off") { tab.click("Put off") }
    expect tab.has_text(css("dialog"), message) and test_days(center.head) == [7, 14, 21, 28]
  })
}

test "it's refused if a test has just moved, and a second try whose reply is lost moves them once" {
  play(() => {
    (center, series) = center_with_series()
    tab = filled_put_off_form(center)
    is_shown = each(false, true)
    if not is_shown { tab.set_network(:offline) }
    center.move_draft(series.minor_2, 13)
    if is_shown { wait(15s) }
    expect preview(tab)[1].contains("Sat 13 Mar") == is_shown
    tab.set_network(:ok)
    tab.click("Put off")
    expect tab.has_text(css("dialog"), "changed") and test_days(center.head) == [7, 13, 21, 28]
    expect preview(tab)[1] == "Minor 2 Not announced Sat 13 Mar 2027 → Sat 20 Mar 2027"

    tab.set_network(:lost_reply(1))
    tab.click("Put off")
    wait(1m)
    expect tab.count(css("dialog")) == 0 and test_days(center.head) == [14, 20, 28, 28]
    expect moves_read(joined("riya")) == [
      "Minor 1: Sun 7 Mar to Sun 14 Mar, Heat wave",
      "Major 1: Sun 21 Mar to Sun 28 Mar, Heat wave",
    ]
  })
}

test "the first press is refused if a test has been renamed, even once the form shows that" {
  play(() => {
    (center, series) = center_with_series()
    tab = filled_put_off_form(center)
    was = center.exam(series.minor_2).details
    renaming = Edit.of(was, ExamDetails { ..was, name: "Weekly 2" })
    _ = center.head.send(Server.exams.edit_draft(series.minor_2, renaming))
    expect becomes_true(15s, () => preview(tab)[1].starts_with("Weekly 2 "))

    tab.click("Put off")
    expect tab.has_text(css("dialog"), "changed") and test_days(center.head) == [7, 14, 21, 28]
    tab.click("Put off")
    expect not is_open(tab) and test_days(center.head) == [14, 21, 28, 28]
  })
}

fn is_open(tab: BrowserTab) -> Bool { tab.count(css("dialog")) > 0 }

// Returns once the page has given up on a reply.
fn press_if_open(tab: BrowserTab) {
  if is_open(tab) { tab.click("Put off") }
  wait(2m)
}

test "however often it's pressed while replies are lost, the tests move once and the form closes" {
  play(() => {
    (center, _) = center_with_series()
    tab = filled_put_off_form(center)
    tab.set_network(:lost_reply(1000), only: each("", "/_calls/"))
    for _ in 0..each(1, 3) { press_if_open(tab) }
    tab.set_network(:ok)
    expect becomes_true(1m, () => tab.is_visible("3 tests put off by 7 days."))
    for _ in 0..3 { press_if_open(tab) }
    expect not tab.screen().contains("may")
    expect test_days(center.head) == [14, 21, 28, 28] and not is_open(tab)
    expect moves_read(joined("riya")) == [
      "Minor 1: Sun 7 Mar to Sun 14 Mar, Heat wave",
      "Major 1: Sun 21 Mar to Sun 28 Mar, Heat wave",
    ]

    tab.click("Put off tests")
    tab.type("Days later", "1")
    tab.type("Reason", "It's still hot")
    tab.click("Put off")
    expect tab.is_visible("3 tests put off by 1 day.")
    expect test_days(center.head) == [15, 22, 29, 28]
  })
}

test "if no try got through, one press once the network is back puts the tests off" {
  play(() => {
    (center, _) = center_with_series()
    tab = filled_put_off_form(center)
    is_offline = each(true, false)
    tab.set_network(if is_offline { :offline } else { :lost_request(1000) })
    press_if_open(tab)
    expect is_open(tab) and test_days(center.head) == [7, 14, 21, 28]
    expect is_offline or tab.has_text(css("dialog"), "It's safe to press again")
    tab.set_network(:ok)
    wait(1m)
    tab.click("Put off")
    expect tab.is_visible("3 tests put off by 7 days.") and not is_open(tab)
    expect test_days(center.head) == [14, 21, 28, 28]
  })
}
