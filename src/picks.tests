// A student who picks their batch.
import calls { Seen }
import tasks
import test_tabs { BrowserTab, css }
import server/scenarios { TestClient, kill, start, wait }
import ./account { joined, signed_in }
import ./announcing
import ./center { phased_major, rename_batch }
import ./exams
import ./home
import ./main { play }
import ./old_release { play_upgraded }
import ./replies { board_for }

with scenarios, test_tabs

fn pick_on(tab: BrowserTab, name: Str) {
  tab.click(css(".own-batch"))
  tab.click(css("[role=option]", text: name))
}

fn student_in(name: Str, batch_id: Text) -> TestClient {
  student = joined(name)
  student.send(Server.picks.set(batch_id))
  student
}

fn names_offered(student: TestClient) -> List<Text> {
  board_for(student).choices.map(it => it.name)
}

fn tests_on(tab: BrowserTab) -> List<Text> { tab.texts(css(".notice h2")) }

test "a student picks an announced batch, and then sees just its tests until they change that" {
  set_time_limit(2m)
  play(() => {
    (center, rao, _) = phased_major()
    _ = center.announced("Phase Test", 21, [center.units], batch_ids: [rao.batch])
    _ = center.head.send(Server.batches.add("Sahadeva"))
    riya = joined("riya")
    tab = riya.open_tab("/")
    expect tab.texts(css(".own-batch, .notice h2, .sitters"))
      == ["Pick your batch", "Major 1", "For Arjuna and Bhima", "Phase Test", "For Nakula"]
    expect names_offered(riya) == ["Arjuna", "Bhima", "Nakula"]
    expect not riya.post_call(Server.home.page()).contains("Sahadeva")
    pick_on(tab, "Nakula")
    expect tests_on(tab) == ["Phase Test"]
    tab.close()

    kill()
    start([])
    elsewhere = signed_in("riya").open_tab("/")
    expect elsewhere.texts(css(".own-batch, .notice h2")) == ["Your batch: Nakula", "Phase Test"]
    expect board_for(joined("dev")).upcoming.size == 2

    wait(24h * 21)
    elsewhere.reload()
    expect elsewhere.texts(css(".own-batch, .empty, summary")) == [
      "Your batch: Nakula",
      "No coming test has been announced for your batch.",
      "Phase Test, Sun 21 Mar",
    ]
    expect names_offered(riya) == ["Nakula"]
    pick_on(elsewhere, "Nakula")
    pick_on(elsewhere, "Show every test")
    expect elsewhere.count(css("summary")) == 2 and elsewhere.count(css(".own-batch")) == 0
  })
}

test "a test that has dropped a student's batch says so, in place of its chapters" {
  play(() => {
    (center, _, id) = phased_major()
    (riya, dev) = (student_in("riya", center.iyer.batch), student_in("dev", center.verma.batch))
    reason: Text = "Bhima will sit it later"
    center.head.send(center.announcing(id, center.all_three(), reason: reason, batch_ids: [
      center.verma.batch,
    ]))

    shown = css(".notice h2, .update p, .dropped, .topics li")
    expect riya.open_tab("/").texts(shown)
      == ["Major 1", "Bhima was dropped from the test", reason, "Bhima no longer sits this test."]
    expect dev.open_tab("/").texts(shown)
      == ["Major 1", "Bhima was dropped from the test", reason, "Units", "Vectors", "Optics"]

    // Nothing that's done to the batch from here on has been announced.
    before = board_for(riya)
    rename_batch(center.head, center.iyer.batch, "Bhima", "Bhima East")
    center.head.send(Server.batches.remove(center.iyer.batch))
    expect board_for(riya) == before
    expect board_for(student_in("asha", center.iyer.batch)) == before
  })
}

test "a pick follows its batch to the name that it was last announced with" {
  play(() => {
    (center, _, id) = phased_major()
    other = center.announced("Major 2", 28, [center.units])
    riya = student_in("riya", center.iyer.batch)
    rename_batch(center.head, center.iyer.batch, "Bhima", "Bhima East")
    tab = riya.open_tab("/")
    expect tab.texts(css(".own-batch, .notice h2")) == ["Your batch: Bhima", "Major 1", "Major 2"]

    center.head.send(center.announcing(id, center.all_three(), reason: "A new name"))
    center.head.send(Server.announcing.cancel(Seen.of(center.exam(other)), "Floods"))
    tab.reload()
    expect tab.texts(css(".own-batch, .notice h2"))
      == ["Your batch: Bhima East", "Major 1", "Major 2"]
    expect names_offered(riya) == ["Arjuna", "Bhima East", "Nakula"]
  })
}

test "two batches that were announced with the same name are told apart by their tests" {
  play(() => {
    (center, rao, id) = phased_major()
    center.head.send(center.announcing(id, [center.units], reason: "Why", batch_ids: [
      center.verma.batch,
    ]))
    center.head.send(Server.batches.remove(center.iyer.batch))
    rename_batch(center.head, rao.batch, "Nakula", "Bhima")
    _ = center.announced("Phase Test", 21, [center.units], batch_ids: [rao.batch])
    expect names_offered(joined("riya"))
      == ["Arjuna", "Bhima (sits no coming test)", "Bhima (sits Phase Test)"]
  })
}

test "a batch that no coming test has named is refused in the same words as one that's made up" {
  play(() => {
    (center, rao, _) = phased_major()
    riya = joined("riya")
    _ = center.add_exam("Not announced", 28, batch_ids: [rao.batch])
    (batch_id, days) = each((rao.batch, 0), (Text("made-up"), 0), (center.verma.batch, 21))
    wait(24h * days)
    expect riya.send(Server.picks.set(batch_id)) fails e
      and e.message == "That batch hasn't been announced for any coming test."
    expect board_for(riya).pick is none
  })
}

test "students who pick at once each get their own" {
  play(() => {
    (center, _, _) = phased_major()
    (students, both) = ([joined("riya"), joined("dev")], center.first_two_batches())
    _ = tasks.map_index(2, i => students[i].post_call(Server.picks.set(both[i])))
    expect students.map(it => board_for(it).pick else never) == both
  })
}

test "every student sees an older release's test, even once it names other batches" {
  play_upgraded(center => {
    expect names_offered(joined("dev")).is_empty()
    center.announce_units(
      center.head.send(Server.exams.list()).upcoming[1].exam.id,
      center.batches[2..],
    )
    tab = student_in("riya", center.batches[2]).open_tab("/")
    expect tests_on(tab) == ["Major 1", "Major 2"] and tab.count(css(".dropped")) == 0

    center.announce_units(center.major, center.batches[..2])
    tab.reload()
    expect tests_on(tab) == ["Major 1", "Major 2"]
    expect tab.texts(css(".dropped")) == ["Nakula no longer sits this test."]
  })
}
