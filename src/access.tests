import calls { Edit, Seen }
import server/access_test { Customer }
import server/scenarios { TestClient, anonymous, checkpoint }
import server/two_worlds
import ../share/calendar { march }
import ../share/changes { Addition }
import ../share/exam { ExamDetails }
import ../share/texts { Name }
import ./account { address_of, joined, mailed_code, signed_in }
import ./announcing { Proposal }
import ./batches
import ./center { new_batch, planned_center }
import ./exams
import ./holidays
import ./home
import ./main { play }
import ./people { invited }
import ./picks
import ./reset
import ./syllabus

// For tests that build a State by hand.
pub fn fake_head() -> Faculty {
  Faculty { id: "head", is_head: true, reader: private_rows.read_as(faculty_owner) }
}

pub fn fake_teacher(id: Str) -> Faculty {
  Faculty { id, is_head: false, reader: private_rows.read_as(faculty_owner) }
}

// two_worlds can't make up a working code, so each outsider uses one that's been mailed to them.
fn reset_a_password(outsiders: [TestClient]) {
  for at, outsider in outsiders {
    _ = joined("forgetful-{at}")
    since = checkpoint()
    outsider.send(Server.reset.send_link(address_of("forgetful-{at}")))
    outsider.send(Server.reset.set_password(mailed_code("forgetful-{at}", since), "a-new-password"))
  }
}

// This fails if a user can see or change what's another's, or use what's only for the head. It
// finds each export by itself.
test "each route keeps users apart" with scenarios {
  set_time_limit(5m)
  access_test.run(play, set_up_users, [
    :shared("/_calls/account/join"),
    :shared("/_calls/reset/*"),
    :shared("/_calls/home/page"),
    :shared_input("POST /_calls/picks/set", "batch_id"),  // Anyone may pick an announced batch.
  ])
}

// The test above lets a `:shared` route send anything. This one plays a scene twice, changing only
// a secret, and fails if any route then sends an outsider something different.
test "only the head can tell what a member's email address is" with scenarios {
  set_time_limit(5m)
  two_worlds.run(play, worlds => {
    (head, (bo, _)) = (signed_in("head"), invited("bo", :teacher))
    _ = worlds.secretly_either(
      owner: head,
      outsiders: [bo, anonymous()],
      () => head.post_call(Server.people.invite("Ann", "ann@example.com", :student)),
      () => head.post_call(Server.people.invite("Ann", "amy@example.com", :student)),
    )
  })
}

test "a student can't tell that a test has been set, until it's announced" with scenarios {
  set_time_limit(5m)
  two_worlds.run(play, worlds => {
    (head, riya) = (signed_in("head"), joined("riya"))
    batch_ids: List<Text> = [head.send(Server.batches.add("Arjuna"))]
    setting = Server.exams.add(ExamDetails { name: "A surprise", date: march(14), batch_ids })
    _ = worlds.secretly(owner: head, outsiders: [riya, anonymous()], () => head.post_call(setting))
    reset_a_password([riya, anonymous()])
  })
}

test "a student can't tell that their batch has been renamed, until that's announced"
    with scenarios {
  set_time_limit(5m)
  two_worlds.run(play, worlds => {
    (center, riya) = (planned_center(), joined("riya"))
    _ = center.announced("Major 1", 21, [center.waves])
    riya.send(Server.picks.set(center.iyer.batch))
    renaming = Server.batches.rename(center.iyer.batch, Edit.of("Bhima", "Sahadeva"))
    _ = worlds.secretly(
      owner: center.head,
      outsiders: [riya],
      () => center.head.post_call(renaming),
    )
  })
}

test "a student can't tell that an announced chapter has slipped" with scenarios {
  set_time_limit(5m)
  two_worlds.run(play, worlds => {
    (center, riya) = (planned_center(), joined("riya"))
    _ = center.announced("Major 1", 21, [center.waves])
    iyer = center.iyer.client
    slipping = center.iyer.changing(:remove(center.waves), reason: "I was ill")
    _ = worlds.secretly(owner: iyer, outsiders: [riya], () => iyer.post_call(slipping))
  })
}

test "no other teacher can tell what a reason says, even once the course is theirs" with scenarios {
  set_time_limit(5m)
  two_worlds.run(play, worlds => {
    center = planned_center()
    _ = center.announced("Major 1", 21, [center.waves])
    (verma, iyer) = (center.verma, center.iyer)
    ill = verma.changing(:remove(center.waves), reason: "I was ill")
    away = verma.changing(:remove(center.waves), reason: "I was away")
    _ = worlds.secretly_either(
      owner: verma.client,
      outsiders: [iyer.client],
      () => verma.client.post_call(ill),
      () => verma.client.post_call(away),
    )
    _ = verma.client.send(Server.home.page())
    center.head.send(Server.batches.assign(verma.batch, center.physics, iyer.id))
  })
}

// What a teacher may use comes after `except`, so that a route that's added later is refused too.
const only_for_the_head = """
  /_calls/* except /_calls/account/* /_calls/reset/* /_calls/session /_calls/sign_out
  /_calls/batches/list /_calls/syllabus/list /_calls/holidays/list /_calls/plans/* /_calls/picks/set
  /_calls/exams/list /_calls/exams/page /_calls/exams/qualifying /_calls/home/page /_calls/slips/count
  """

// This is called for each of two students, on one server.
fn set_up_users(name: Str) -> Customer {
  (student, signed_out, head) = (joined(name), joined("old-{name}"), signed_in("head"))
  expect signed_out.post("/_calls/sign_out", "").status() == 204
  (leaver, leaver_id) = invited("left-{name}", :head)
  teacher = busy_teacher(head, name)
  pick_announced_batch(head, student)
  lengthen_a_holiday(head)
  Customer {
    people: [student],
    staff: [copy head, copy teacher],
    staff_only: [
      "/_calls/people/*", "/_calls/batches/*", "/_calls/syllabus/*", "/_calls/plans/*",
      "/_calls/exams/*", "/_calls/jee/*", "/_calls/holidays/*", "/_calls/slips/*",
      "/_calls/announcing/*", "/_calls/postponing/*",
    ],
    refused: [(signed_out, "/_calls/account/me"), (teacher, only_for_the_head)],
    leavers: [(leaver, head.new_call(Server.people.set_disabled(leaver_id, true)))],
  }
}

// Announces a test for the newest batch, so that the test has a working request to pick one.
fn pick_announced_batch(head: TestClient, student: TestClient) {
  batch = head.send(Server.batches.list()).batches.last()?.id else never
  details = ExamDetails { name: "Minor 1", date: march(14), batch_ids: some([batch]) }
  exam = head.send(Server.exams.page(head.send(Server.exams.add(details)))).summary.exam
  chapters = head.send(Server.exams.qualifying(details.date, details.batch_ids))
  head.send(Server.announcing.announce(Seen.of(exam), Proposal { details, chapters, reason: "" }))
  student.send(Server.picks.set(batch))
}

fn lengthen_a_holiday(head: TestClient) {
  head.send(Server.holidays.add("Holi", march(22), none))
  holi = head.send(Server.holidays.list()).first_where(it => it.last == march(22)) else never
  _ = head.send(Server.holidays.set_last_day(holi.id, Edit.of(march(22), march(23))))
}

// Makes one change of each kind, so that the test has a working request for each.
fn busy_teacher(head: TestClient, name: Str) -> TestClient {
  subject = head.send(Server.syllabus.add_subject(Name("Subject {name}")))
  head.send(Server.syllabus.add_chapters(subject, "One\nTwo\nThree", 3))
  chapters =
    (head.send(Server.syllabus.list()).subjects.last() else never).chapters.map(it => it.id)
  head.send(Server.syllabus.move_chapter(subject, chapters[2], chapters[0]))
  teacher = new_batch(head, "Batch {name}", subject, "teacher-{name}")
  teacher.change(:add(chapters.map(chapter => Addition { chapter, days: 3 }), march(-6)))
  teacher.change(:move(chapters[1], none))
  teacher.change(:swap(chapters[1], chapters[2]))
  teacher.change(:reschedule(chapters[2], march(4), march(5)))
  head.send(Server.holidays.add("A fair", march(5), none))
  teacher.change(:give_up_days(chapters[2]))
  head.send(Server.holidays.remove(head.send(Server.holidays.list())[0].id))
  teacher.change(:finish(chapters[0], march(-4)))
  teacher.change(:reopen(chapters[0]))
  teacher.change(:finish_overdue)
  teacher.change(:remove(chapters[2]))
  teacher.client
}
