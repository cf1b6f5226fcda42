// Two forms ask for something that would do harm if it were done twice: putting off tests, and a
// swap, which a second would undo. These press each again and again, on a bad network.
import test_server { every_time }
import test_tabs { BrowserTab, css }
import server/scenarios { wait }
import ./account { joined }
import ./center { center_with_series, planned_center }
import ./main { play }
import ./replies { moves_read, test_days }
import ./screens { filled_put_off_form }

with scenarios, test_tabs

// With `lost_answers`, the replies to queries are lost too.
type Network = ok | offline | lost_requests | lost_replies | lost_answers | late | repeated

// A long wait lasts until the page has given up on a reply.
data Press { network: Network, waits_long: Bool }

fn set_network(tab: BrowserTab, network: Network) {
  match network {
    :ok => tab.set_network(:ok)
    :offline => tab.set_network(:offline, optional: true)
    :lost_requests => tab.set_network(:lost_request(every_time), optional: true)
    :lost_replies => tab.set_network(:lost_reply(every_time), optional: true)
    :lost_answers => tab.set_network(:lost_reply(every_time), only: "/_calls/", optional: true)
    :late => tab.set_network(:late_request(50s), optional: true)
    :repeated => tab.set_network(:repeat(50s), optional: true)
  }
}

// After these presses the network is back, and three more have to be enough to close the form.
fn press_until_closed(tab: BrowserTab, button: Str, presses: [Press]) {
  for press in presses + List.filled(3, Press { network: :ok, waits_long: true }) {
    set_network(tab, press.network)
    if tab.count(css("dialog")) > 0 { tab.click(button) }
    wait(if press.waits_long { 1m } else { 1s })
  }

  expect tab.count(css("dialog")) == 0
}

test "one opening of the form puts the tests off just once" (presses: [Press; 3]) {
  set_time_limit(5m)
  play(() => {
    (center, _) = center_with_series()
    press_until_closed(filled_put_off_form(center), "Put off", presses)
    expect test_days(center.head) == [14, 21, 28, 28] and moves_read(joined("riya")).size == 2
  })
}

// A plan's screen needs Chromium, which is too slow for drawn runs. And after more presses, three
// swaps could pass for one.
test "one review of a swap makes it just once" {
  set_time_limit(5m)
  network = Network.all[each(0..Network.all.size)]
  press = Press { network, waits_long: each(true, false) }
  play(() => {
    center = planned_center()
    _ = center.add_exam("Minor 1", 11)
    tab = center.iyer.open_plan()
    tab.click("Review the swap")
    press_until_closed(tab, "Swap them", [press])
    expect center.iyer.plan().slots.map(it => it.chapter)
      == [center.units, center.vectors, center.optics, center.waves]
  })
}
