import test_tabs { css }
import server/scenarios { TestClient, anonymous, checkpoint }
import ./account { address_of, mailed_code, signed_in }
import ./batches
import ./center { center_with_series }
import ./main { play }
import ./people
import ./plans
import ./reset
import ./roles { Role }

// Returns someone whom the head has invited, and their account's id.
pub fn invited(name: Str, role: Role = :student) -> (TestClient, Text) {
  (head, since) = (signed_in("head"), checkpoint())
  head.send(Server.people.invite(name, address_of(name), role))
  anonymous().send(Server.reset.set_password(mailed_code(name, since), "a-password"))
  (signed_in(name), id_of(head, name))
}

fn id_of(head: TestClient, name: Str) -> Text {
  everyone = head.send(Server.people.list())
  copy (everyone.first_where(it => it.email == address_of(name)) else panic("not listed")).id
}

test "the head invites a teacher, makes them a student, and disables them"
    with scenarios, test_tabs {
  play(() => {
    (office, since) = (signed_in("head").open_tab("/account"), checkpoint())
    office.click("People")
    office.click("Invite someone")
    office.type("Their name", "ann")
    office.type("Their email", "ann@example.com")
    office.click("Send invitation")
    anonymous().send(Server.reset.set_password(mailed_code("ann", since), "a-password"))

    ann = signed_in("ann")
    expect ann.send(Server.account.me()).role is :teacher
    office.click("Manage ann@example.com")
    office.click("Make student")
    office.click("Change role")
    expect ann.send(Server.account.me()).role is :student
    office.click("Manage ann@example.com")
    office.click("Disable")
    office.click("Disable account")
    expect ann.send(Server.account.me()) fails e and e.kind is :signed_out
  })
}

test "a teacher can't invite anyone, give a role or disable an account" with scenarios {
  play(() => {
    (ann, _) = invited("ann", :teacher)
    _ = invited("bo")
    inviting = Server.people.invite("cy", "cy@example.com", :student)
    expect ann.send(inviting) fails e and e.kind is :forbidden
    for person in signed_in("head").send(Server.people.list()) {
      expect ann.send(Server.people.set_role(person.id, :teacher)) fails e and e.kind is :forbidden
      expect ann.send(Server.people.set_disabled(person.id, true)) fails e and e.kind is :forbidden
    }
  })
}

test "a head can disable another, even the first, but not themselves" with scenarios {
  play(() => {
    ((ann, ann_id), first) = (invited("ann", :head), signed_in("head"))
    ann.send(Server.people.set_disabled(id_of(ann, "head"), true))
    expect first.send(Server.people.list()) fails e and e.kind is :signed_out
    expect ann.send(Server.people.set_disabled(ann_id, true)) fails e and e.kind is :forbidden
  })
}

test "a teacher who is enabled again can sign in, but doesn't get their course back"
    with scenarios, test_tabs {
  set_time_limit(2m)
  play(() => {
    (center, _) = center_with_series()
    (before, office) = (center.verma.plan(), center.head.open_tab("/people"))
    office.click("Manage verma@example.com")
    office.click("Disable")
    office.click("Disable account")
    office.click("Manage verma@example.com")
    office.click("Enable")

    tab = signed_in("Verma").open_tab("/")
    expect tab.is_visible("The academic head hasn't given you a batch yet.")
    expect tab.texts(css(".exam-card h3")) == ["Minor 1", "Minor 2", "Major 1"]
    course = center.head.send(Server.plans.page(center.verma.batch, center.physics)).course
    expect course.teacher is none and course.plan == before
  })
}

test "a course can be given to someone who is only invited, and is free again if that's withdrawn"
    with scenarios, test_tabs {
  set_time_limit(2m)
  play(() => {
    (center, _) = center_with_series()
    (head, before) = (center.head, center.verma.plan())
    head.send(Server.people.invite("Sen", address_of("Sen"), :teacher))
    head.send(Server.batches.assign(center.verma.batch, center.physics, id_of(head, "Sen")))
    expect head.open_tab(center.verma.address()).is_visible("Only Sen can change this plan.")

    office = head.open_tab("/people")
    office.click("Manage sen@example.com")
    office.click("Withdraw invitation")
    expect office.is_visible("Verma") and not office.is_visible("Sen")
    expect head.open_tab(center.verma.address()).is_visible("This course has no teacher yet.")
    expect center.verma.plan() == before
  })
}
