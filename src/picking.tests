// The boxes in a form that pick batches or chapters.
import test_tabs { BrowserTab, css }
import server/scenarios
import ./account { joined }
import ./center { center_with_series, new_batch }
import ./main { play }
import ./notices { board_for }
import ./syllabus

with scenarios, test_tabs

fn enter(tab: BrowserTab, box: Str, text: Str) {
  tab.type(box, text)
  tab.press("enter")
}

fn chips(tab: BrowserTab) -> List<Text> { tab.texts(css(".chip")).map(it => it.replace(" ×", "")) }

test "Enter adds the batch that's typed, if there is one, and only the button announces" {
  set_time_limit(2m)
  play(() => {
    ((center, series), riya) = (center_with_series(), joined("riya"))
    new_batch(center.head, "Nakula", center.physics, "Rao").plan_in_order([(center.units, 6)])
    (tab, before) = (center.head.open_tab("/tests/{series.minor_2}/announce"), board_for(riya))
    for typed in ["Nakla", "Bhima"] {
      enter(tab, "Batches that sit it", typed)
      expect board_for(riya) == before and chips(tab) == ["Arjuna", "Bhima"]
    }

    enter(tab, "Batches that sit it", "Nakula ")
    tab.press("enter")
    expect board_for(riya) == before and chips(tab) == ["Arjuna", "Bhima", "Nakula"]

    tab.click("Announce 1 chapter")
    notice = board_for(riya).upcoming[1]
    expect (notice.name, notice.subjects[0].chapters) == ("Minor 2", ["Units"])
    expect notice.batches == ["Arjuna", "Bhima", "Nakula"]
  })
}

test "Enter adds the chapter that's typed, if there is one, and only the button saves" {
  set_time_limit(2m)
  play(() => {
    (center, _) = center_with_series()
    before = center.head.send(Server.syllabus.list())
    tab = center.head.open_tab("/syllabus")
    tab.click("Manage Optics")
    tab.click("Edit")
    enter(tab, "Builds on", "Wavs")
    expect tab.count(css("dialog")) == 1 and chips(tab).is_empty()
    enter(tab, "Builds on", "Waves ")
    expect tab.count(css("dialog")) == 1 and chips(tab) == ["Waves"]
    expect center.head.send(Server.syllabus.list()) == before

    tab.click("Save")
    expect tab.texts(css(".builds-on")) == ["Builds on Waves"]
  })
}
