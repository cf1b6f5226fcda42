import test_tabs { css }
import server/scenarios { kill, start, wait }
import ../share/calendar { march }
import ./account { joined, signed_in }
import ./center { planned_center }
import ./main { play }
import ./old_release { play_upgraded }
import ./people { invited }
import ./exams
import ./replies { board_for }

with scenarios

test "the head adds, renames and removes batches" with test_tabs {
  play(() => {
    tab = signed_in("head").open_tab("/batches")
    expect tab.has_text(css(".empty"), "No batches yet")
    for name in ["Arjuna", " Bhima "] {
      tab.type("New batch", name)
      tab.click("Add batch")
    }

    tab.click("Manage Arjuna")
    tab.click("Rename")
    tab.type("Name", "bhima")
    tab.click("Save")
    expect tab.is_visible("There's already one called “bhima”.")
    tab.type("Name", "Alpha")
    tab.click("Save")
    expect tab.texts(css(".batch h2")) == ["Alpha", "Bhima"]

    tab.click("Manage Bhima")
    tab.click("Remove")
    tab.click("Remove batch")
    expect tab.texts(css(".batch h2")) == ["Alpha"]
  })
}

test "a teacher can see the batches but not change them, and a student can't see them" {
  play(() => {
    id = signed_in("head").send(Server.batches.add("Arjuna"))
    (teacher, _) = invited("Verma", :teacher)
    expect not teacher.send(Server.batches.list()).may_manage
    expect teacher.send(Server.batches.add("Bhima")) fails e and e.kind is :forbidden
    expect teacher.send(Server.batches.remove(id)) fails e and e.kind is :forbidden
    expect joined("riya").send(Server.batches.list()) fails e and e.kind is :forbidden
  })
}

test "a batch is added once, even if the call is sent again after a restart" {
  play(() => {
    head = signed_in("head")
    same_call = head.with_header("idempotency-key", "k1")
    id = same_call.send(Server.batches.add("Arjuna"))
    kill()
    start([])
    expect same_call.send(Server.batches.add("Arjuna")) == id
    expect head.send(Server.batches.list()).batches.size == 1
  })
}

test "each batch shows who teaches it, and how far they've got" with test_tabs {
  play(() => {
    center = planned_center()
    center.iyer.change(:remove(center.waves))
    wait(24h * 10)
    center.verma.change(:finish(center.units, march(6)))
    center.iyer.change(:finish_overdue)

    tab = center.head.open_tab("/batches")
    expect tab.texts(css(".course p span"))
      == ["1 of 4 taught", "1 to mark as taught", "1 of 4 taught", "1 not planned"]
    expect tab.attribute(css(".batch:last-child .taught"), "style") == "width: 25%;"
    expect tab.attribute(css(".batch:last-child .planned"), "style") == "width: 50%;"
    tab.click("Teacher of Physics in Bhima")
    tab.click(css("[role=option]", text: "Verma"))
    expect center.iyer.client.open_tab("/batches").texts(css(".teacher")) == ["Verma", "Verma"]
  })
}

test "an older release's test doesn't stop a batch's removal, and students read no change" {
  play_upgraded(center => {
    riya = joined("riya")
    before = board_for(riya)
    center.head.send(Server.batches.remove(center.batches[1]))
    expect center.head.send(Server.exams.page(center.major)).batches.map(it => it.name)
      == ["Arjuna", "Nakula"]
    expect board_for(riya) == before
  })
}
