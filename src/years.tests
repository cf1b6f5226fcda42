// A day that isn't in the present year has its year.
import test_tabs { css }
import server/scenarios { move_clock }
import ./account { joined }
import ./center { center_with_series }
import ./falling_behind { flags_for }
import ./main { play }
import ./planning { dates_ahead }

with scenarios, test_tabs

test "a mistyped year shows in the preview, the plan, the flag and the test's table" {
  set_time_limit(2m)
  play(() => {
    (center, series) = center_with_series()
    tab = center.verma.open_plan()
    tab.click("Manage Optics")
    tab.click("Change dates")
    tab.type("Last day", "2028-03-20")
    expect tab.texts(css(".new-dates li")) == ["Optics Mon 15 Mar – Mon 20 Mar 2028"]
    tab.type("Tell the academic head why", "Floods")
    tab.click("Save")
    expect dates_ahead(tab)[2] == "Mon 15 Mar – Mon 20 Mar 2028 · 319 class days"
    expect flags_for(center.head)[1]
      == "It's on Major 1, Sun 21 Mar, but it finishes on Mon 20 Mar 2028."
    expect center.head.open_tab("/tests/{series.major}").texts(css("a.finish.late"))
      == ["Mon 20 Mar 2028"]
  })
}

test "a move to next year has that year, until it comes in Kota and the old day has its own" {
  play(() => {
    (center, series) = center_with_series()
    tab = center.head.open_tab("/tests/{series.major}/announce")
    tab.type("Test day", "2028-03-28")
    expect tab.texts(css(".differences p")) == ["Moving from Sun 21 Mar to Tue 28 Mar 2028"]
    tab.type("Why it's changing", "No hall")
    tab.click("Announce 3 chapters")
    tab.close()

    (hours, said) = each(
      (9, "Changed on Mon 1 Mar; Moved from Sun 21 Mar to Tue 28 Mar 2028; No hall"),
      (10, "Changed on Mon 1 Mar 2027; Moved from Sun 21 Mar 2027 to Tue 28 Mar; No hall"),
    )
    move_clock(24h * 305 + 1h * hours)  // Both are on 31 December in UTC.
    board = joined("riya").open_tab("/")
    expect board.texts(css(".notice .update b, .notice .update p")).join("; ") == said
    expect board.texts(css(".notice > small"))
      == ["First announced on Mon 1 Mar{if hours == 10 { " 2027" } else { "" }}"]
  })
}
