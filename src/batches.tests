import test_tabs { css }
import server/scenarios { kill, start }
import ./account { joined, signed_in }
import ./main { play }
import ./people { invited }

with scenarios

test "the head adds, renames and removes batches" with test_tabs {
  play(() => {
    tab = signed_in("head").open_tab("/batches")
    expect tab.has_text(css(".empty"), "No batches yet")
    for name in ["Arjuna", " Bhima "] {
      tab.type("New batch", name)
      tab.click("Add batch")
    }

    tab.click("Manage Arjuna")
    tab.click("Rename")
    tab.type("Name", "bhima")
    tab.click("Save")
    expect tab.is_visible("There's already one called “bhima”.")
    tab.type("Name", "Alpha")
    tab.click("Save")
    expect tab.texts(css(".batch h2")) == ["Alpha", "Bhima"]

    tab.click("Manage Bhima")
    tab.click("Remove")
    tab.click("Remove batch")
    expect tab.texts(css(".batch h2")) == ["Alpha"]
  })
}

test "a teacher can see the batches but not change them, and a student can't see them" {
  play(() => {
    id = signed_in("head").send(Server.batches.add("Arjuna"))
    (teacher, _) = invited("Verma", :teacher)
    expect not teacher.send(Server.batches.list()).may_manage
    expect teacher.send(Server.batches.add("Bhima")) fails e and e.kind is :forbidden
    expect teacher.send(Server.batches.remove(id)) fails e and e.kind is :forbidden
    expect joined("riya").send(Server.batches.list()) fails e and e.kind is :forbidden
  })
}

test "a batch is added once, even if the call is sent again after a restart" {
  play(() => {
    head = signed_in("head")
    same_call = head.with_header("idempotency-key", "k1")
    id = same_call.send(Server.batches.add("Arjuna"))
    kill()
    start([])
    expect same_call.send(Server.batches.add("Arjuna")) == id
    expect head.send(Server.batches.list()).batches.size == 1
  })
}
