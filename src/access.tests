import server/access_test { Customer }
import server/scenarios { anonymous }
import server/two_worlds
import ./account { joined, signed_in }
import ./main { play }
import ./people { invited }

// This fails if a user can see or change what's another's, or use what's only for the head. It
// finds each export by itself.
test "each route keeps users apart" with scenarios {
  set_time_limit(5m)
  access_test.run(play, set_up_users, [
    :shared("/_calls/account/join"),
    :shared("/_calls/reset/*"),
    :shared("/_calls/home/page"),
  ])
}

// The test above lets a `:shared` route send anything. This one plays a scene twice, changing only
// a secret, and fails if any route then sends an outsider something different.
test "only the head can tell what a member's email address is" with scenarios {
  set_time_limit(5m)
  two_worlds.run(play, worlds => {
    (head, (bo, _)) = (signed_in("head"), invited("bo", :teacher))
    _ = worlds.secretly_either(
      owner: head,
      outsiders: [bo, anonymous()],
      () => head.post_call(Server.people.invite("Ann", "ann@example.com", :student)),
      () => head.post_call(Server.people.invite("Ann", "amy@example.com", :student)),
    )
  })
}

// What a teacher may use comes after `except`, so that a route that's added later is refused too.
const only_for_the_head = """
  /_calls/* except /_calls/account/* /_calls/reset/* /_calls/session /_calls/sign_out
  /_calls/batches/list /_calls/syllabus/list /_calls/holidays/list /_calls/plans/*
  /_calls/exams/list /_calls/exams/page /_calls/exams/qualifying /_calls/home/page /_calls/slips/count
  """

// This is called for each of two students, on one server.
fn set_up_users(name: Str) -> Customer {
  (student, signed_out, head) = (joined(name), joined("old-{name}"), signed_in("head"))
  expect signed_out.post("/_calls/sign_out", "").status() == 204
  (teacher, _) = invited("teacher-{name}", :teacher)
  (leaver, leaver_id) = invited("left-{name}", :head)
  Customer {
    people: [student],
    staff: [copy head, copy teacher],
    staff_only: [
      "/_calls/people/*", "/_calls/batches/*", "/_calls/syllabus/*", "/_calls/plans/*",
      "/_calls/exams/*", "/_calls/jee/*", "/_calls/holidays/*", "/_calls/slips/*",
      "/_calls/announcing/*",
    ],
    refused: [(signed_out, "/_calls/account/me"), (teacher, only_for_the_head)],
    leavers: [(leaver, head.new_call(Server.people.set_disabled(leaver_id, true)))],
  }
}
