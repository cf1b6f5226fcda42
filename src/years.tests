// A day that isn't in the present year has its year.
import calls { ExportCall }
import test_tabs { css }
import zone
import server/scenarios { move_clock, TestClient, wait }
import ../share/calendar { march }
import ../share/changes { Addition }
import ./account { joined }
import ./batches
import ./center { Center, center_with_series, new_batch, putting_off, Teaching, unplanned_center }
import ./holidays
import ./main { play }
import ./screens { dates_ahead, first_screen_flag_lines, open_dates }

with scenarios, test_tabs

test "a mistyped year shows in the preview, the plan, the flag and the test's table" {
  set_time_limit(2m)
  play(() => {
    (center, series) = center_with_series()
    tab = open_dates(center.verma, "Optics")
    tab.type("Last day", "2028-03-20")
    expect tab.texts(css(".new-dates li")) == ["Optics Mon 15 Mar – Mon 20 Mar 2028"]
    tab.type("Tell the academic head why", "Floods")
    tab.click("Save")
    expect dates_ahead(tab)[2] == "Mon 15 Mar – Mon 20 Mar 2028 · 319 class days"
    expect first_screen_flag_lines(center.head)[1]
      == "It's on Major 1, Sun 21 Mar, but it finishes on Mon 20 Mar 2028."
    expect center.head.open_tab("/tests/{series.major}").texts(css("a.finish.late"))
      == ["Mon 20 Mar 2028"]
  })
}

test "a move to next year has that year, until it comes in Kota and the old day has its own" {
  play(() => {
    (center, series) = center_with_series()
    tab = center.head.open_tab("/tests/{series.major}/announce")
    tab.type("Test day", "2028-03-28")
    expect tab.texts(css(".differences p")) == ["Moving from Sun 21 Mar to Tue 28 Mar 2028"]
    tab.type("Why it's changing", "No hall")
    tab.click("Announce 3 chapters")
    tab.close()

    (hours, said) = each(
      (9, "Changed on Mon 1 Mar; Moved from Sun 21 Mar to Tue 28 Mar 2028; No hall"),
      (10, "Changed on Mon 1 Mar 2027; Moved from Sun 21 Mar 2027 to Tue 28 Mar; No hall"),
    )
    move_clock(24h * 305 + 1h * hours)  // Both are on 31 December in UTC.
    board = joined("riya").open_tab("/")
    expect board.texts(css(".notice .update b, .notice .update p")).join("; ") == said
    expect board.texts(css(".notice > small"))
      == ["First announced on Mon 1 Mar{if hours == 10 { " 2027" } else { "" }}"]
  })
}

// ## Every screen, and every refusal that has a day, around the new year

// Counted as the other helpers do, from 1 March 2027. It runs on, so that 32 is 1 January 2028.
fn december(day: Int) -> Int { 275 + day }

fn plan_from(teacher: Teaching, day: Int, chapters: [Text]) {
  teacher.change(:add(chapters.map(chapter => Addition { chapter, days: 6 }), march(day)))
}

// It's 19 December. The id is that of a test on 9 January, whose chapters a holiday has made late.
//
//     Arjuna   Units 20-25 December   Vectors 27 December-1 January   Optics 3-8 January
//     Bhima    Units 20-25 December   Optics 27 December-1 January    Vectors 3-8 January
//     Nakula   Units 3-8 January
fn center_in_december() -> (Center, Text) {
  move_clock(24h * (december(19) - 1))
  center = unplanned_center()
  (head, sitters) = (center.head, center.first_two_batches())
  plan_from(center.verma, december(20), center.all_three())
  plan_from(center.iyer, december(20), [center.units, center.optics, center.vectors])
  plan_from(new_batch(head, "Nakula", center.physics, "Rao"), december(34), [center.units])
  _ = center.announced("Minor", december(26), [center.units], batch_ids: sitters)
  id = center.announced("Weekly", december(30), [center.units], batch_ids: sitters)
  head.send(center.announcing(id, center.all_three(), reason: "More", day: december(40)))
  _ = center.add_exam("Weekly", december(47))
  head.send(Server.holidays.add("Cold wave", march(december(30)), march(december(34))))
  (center, id)
}

fn all_screens(center: Center, id: Str) -> List<Text> {
  (head, address) = (center.head, center.verma.address())
  announcing = head.open_tab("/tests/{id}/announce")
  announcing.type("Test day", "2029-01-07")
  plan = open_dates(center.verma, "Vectors")
  tip = plan.attribute(css(".lane-name[aria-current] + .lane .bar", text: "Vectors"), "data-tip")
    else never
  plan.type("Last day", "2028-01-20")
  ["/", "/tests", "/tests/{id}", address].map(it => head.open_tab(it).screen()) + [
    center.verma.client.open_tab("/").screen(),
    joined("riya").open_tab("/").screen(),
    announcing.screen(),
    plan.screen(),
    tip,
  ]
}

fn refusal(person: TestClient, call: ExportCall<()>) -> Text {
  person.send(call) catch error { return error.message }
  panic("it should have been refused")
}

fn all_refusals(center: Center, today: Int) -> List<Text> {
  (head, verma) = (center.head, center.verma)
  too_soon = march(december(21))
  var found: List<Text> = [
    refusal(head, Server.batches.remove(verma.batch)),
    refusal(head, putting_off(head, max(today, december(31)), 1)),
    refusal(verma.client, verma.changing(:reschedule(center.optics, too_soon, too_soon))),
  ]
  if today > december(25) {
    verma.change(:finish(center.units, march(december(25))))
    found.push(refusal(verma.client, verma.changing(:finish(center.vectors, too_soon))))
  }

  found
}

test "whatever shows a day of another year gives that year" {
  set_time_limit(5m)
  play(() => {
    (center, id) = center_in_december()
    today = december(each(19, 28, 34))
    wait(24h * (today - december(19)))
    shown = (all_screens(center, id) + all_refusals(center, today)).join("\n")

    // No two of these days share a weekday, a number and a month, so those tell their years apart.
    for day in march(0).through(march(730)) {
      if day.year == march(today).year { continue }
      short = zone.format("%a %-d %b", day.start_of_day())
      expect not shown.replace("{short} {day.year}", "").contains(short)
    }
  })
}
