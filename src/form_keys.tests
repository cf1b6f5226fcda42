// No key sends a form from a box that picks batches or chapters.
import test_tabs { BrowserTab, css }
import server/scenarios { checkpoint }
import ./account { joined }
import ./center { Center, center_with_series, new_batch, Series }
import ./main { play }
import ./replies { board_for }
import ./syllabus

with scenarios, test_tabs

fn enter(tab: BrowserTab, box: Str, text: Str) {
  tab.type(box, text)
  tab.press("enter")
}

fn chips(tab: BrowserTab) -> List<Text> { tab.texts(css(".chip")).map(it => it.replace(" ×", "")) }

test "Enter adds the batch that's typed, if there is one, and only the button announces" {
  set_time_limit(2m)
  play(() => {
    ((center, series), riya) = (center_with_series(), joined("riya"))
    new_batch(center.head, "Nakula", center.physics, "Rao").plan_in_order([(center.units, 6)])
    (tab, before) = (center.head.open_tab("/tests/{series.minor_2}/announce"), board_for(riya))
    for typed in ["Nakla", "Bhima"] {
      enter(tab, "Batches that sit it", typed)
      expect board_for(riya) == before and chips(tab) == ["Arjuna", "Bhima"]
    }

    enter(tab, "Batches that sit it", "Nakula ")
    tab.press("enter")
    expect board_for(riya) == before and chips(tab) == ["Arjuna", "Bhima", "Nakula"]

    tab.click("Announce 1 chapter")
    notice = board_for(riya).upcoming[1]
    expect (notice.name, notice.subjects[0].chapters) == ("Minor 2", ["Units"])
    expect notice.batches == ["Arjuna", "Bhima", "Nakula"]
  })
}

test "Enter adds the chapter that's typed, if there is one, and only the button saves" {
  set_time_limit(2m)
  play(() => {
    (center, _) = center_with_series()
    before = center.head.send(Server.syllabus.list())
    tab = center.head.open_tab("/syllabus")
    tab.click("Manage Optics")
    tab.click("Edit")
    enter(tab, "Builds on", "Wavs")
    expect tab.count(css("dialog")) == 1 and chips(tab).is_empty()
    enter(tab, "Builds on", "Waves ")
    expect tab.count(css("dialog")) == 1 and chips(tab) == ["Waves"]
    expect center.head.send(Server.syllabus.list()) == before

    tab.click("Save")
    expect tab.texts(css(".builds-on")) == ["Builds on Waves"]
  })
}

test "a second Enter adds no other option, and Enter still presses a chip's ×" {
  set_time_limit(2m)
  play(() => {
    (center, series) = center_with_series()
    (tab, box) = open_box(center, series, :builds_on)
    enter(tab, box, "\u{a0} Waves")
    tab.press("enter")
    expect chips(tab) == ["Waves"]
    tab.press_in(css(".chip-remove"), "enter")
    expect chips(tab).is_empty() and tab.count(css("dialog")) == 1
  })
}

// ## Any keys, in any of those boxes

type Box = sitters | chapter_tick | draft_sitters | all_batches_tick | builds_on | batch_to_copy

// A name is one that the box offers, or has already.
type Stroke = enter | shift_enter | ctrl_enter | down | space | backspace | name | misspelling

table key_of(stroke: Stroke) -> Str {
  :shift_enter => "shift+enter"
  :ctrl_enter  => "ctrl+enter"
  else         => stroke.name
}

// Opens the box's form, ready to be sent, and returns the box's label.
fn open_box(center: Center, series: Series, box: Box) -> (BrowserTab, Text) {
  match box {
    :sitters | :chapter_tick => {
      tab = center.head.open_tab("/tests/{series.minor_2}/announce")
      (tab, if box is :sitters { "Batches that sit it" } else { "Units" })
    }
    :draft_sitters | :all_batches_tick => {
      tab = center.head.open_tab("/tests/{series.minor_2}")
      tab.click("Manage Minor 2")
      tab.click("Change name, date or batches")
      is_tick = box is :all_batches_tick
      (tab, if is_tick { "For all batches, including later ones" } else { "Batches that sit it" })
    }
    :builds_on => {
      tab = center.head.open_tab("/syllabus")
      tab.click("Manage Optics")
      tab.click("Edit")
      (tab, "Builds on")
    }
    :batch_to_copy => {
      tab = new_batch(center.head, "Sahadeva", center.physics, "Sen").open_plan()
      tab.click("Plan all 4")
      (tab, "Order and lengths")
    }
  }
}

fn expect_unsent(box: Box, strokes: [Stroke]) {
  play(() => {
    (center, series) = center_with_series()
    new_batch(center.head, "Nakula", center.physics, "Rao").plan_in_order([(center.units, 6)])
    (tab, label) = open_box(center, series, box)
    (address, since) = (tab.address(), checkpoint())
    for stroke in strokes {
      if stroke is not :name | :misspelling {
        tab.press_in(label, key_of(stroke))
      } else if box is :sitters | :draft_sitters | :builds_on {
        name = if box is :builds_on { "Waves" } else { "Nakula" }
        tab.type(label, if stroke is :name { name } else { name[1..] + name })
      }

      // The server logs each mutation, even one that it refuses.
      expect not since.was_logged("audit: attempt")
      expect tab.address() == address and tab.count(css("form footer")) == 1
    }
  })
}

test "Enter sends no form from a box that picks batches or chapters, whatever is held with it" {
  set_time_limit(5m)
  expect_unsent(Box.all[each(0..Box.all.size)], [:enter, :shift_enter, :ctrl_enter, :enter])
}

test "nor does any other run of keys" (box: Box, strokes: [Stroke; 6]) {
  set_time_limit(5m)
  expect_unsent(box, strokes)
}
