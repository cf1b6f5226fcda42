// These tests break each rule in `State.rules` on purpose. The mutations never do, so nothing else
// would notice if a rule were weakened or removed.
import ../share/calendar { march }
import ../share/plan { slot, taught }

// Verma teaches physics to batch a, and Iyer teaches it to batch b. Batch a finishes Units on 6
// March, and batch b on the 13th.
pub fn sample_state() -> State {
  var sample = State {}
  for id in ["a", "b"] { sample.batches.insert(id, Batch { name: id }) }
  sample.subjects.insert("physics", physics(["units", "waves"]))
  sample.subjects.insert("maths", Subject { name: "Maths" })
  sample.teachers.insert(("a", "physics"), "verma")
  sample.teachers.insert(("b", "physics"), "iyer")
  put_plan(edit sample, "a", [slot("units", 1, 6)])
  put_plan(edit sample, "b", [slot("units", 1, 13)])
  sample.announcements.insert(("coming", 1), units_on(14))
  sample.announcements.insert(("over", 1), Announcement { ..units_on(7), topics: [] })
  sample.announcements.insert(("off", 1), Announcement { ..units_on(14), is_canceled: true })
  sample
}

fn physics(ids: [Text]) -> Subject {
  Subject { name: "Physics", chapters: ids.map(id => Chapter { id, name: "A chapter", days: 3 }) }
}

pub fn units_on(day: Int, reason: Reason = "") -> Announcement {
  Announcement {
    exam: SavedExam { name: "Minor 1", date: march(day) },
    topics: [SavedTopic { subject_id: "physics", subject: "", chapter_id: "units", chapter: "" }],
    is_canceled: false,
    reason,
    at: Moment.epoch(),
    batches: sitters(["a", "b"]),
  }
}

pub fn sitters(ids: [Text]) -> List<Sitter> { ids.map(id => Sitter { id, name: id }) }

pub fn put_plan(edit db: State, batch_id: Str, slots: [Slot], excuses: List<Excuse> = []) {
  db.plans.put((batch_id, "physics"), Private(faculty_owner, SavedPlan {
    plan: Plan { slots },
    excuses,
  }))
}

fn remove_batch(edit db: State, id: Str) {
  db.batches.remove(id)
  db.plans.remove((id, "physics"))
  db.teachers.remove((id, "physics"))
}

// Batch b is left only on the tests that are over or canceled, so it can be removed.
fn without_b_sitting() -> State {
  var db = sample_state()
  db.announcements.put(("coming", 2), Announcement { ..units_on(14), batches: sitters(["a"]) })
  db
}

// Returns whether the rules let this person make this edit to the sample, on 8 March.
fn is_allowed(user_id: Str, role: Role, make_edit: fn(edit State)) -> Bool {
  is_allowed_in(sample_state(), user_id, role, make_edit)
}

fn is_allowed_in(before: State, user_id: Str, role: Role, make_edit: fn(edit State)) -> Bool {
  var after = copy before, tx = saved_state.fake_tx(user_id, march(8).start_of_day(), role.rank())
  make_edit(edit after)
  saved_state.run_rules(before, after, edit tx)
  tx.broken_rule is none
}

test "only the head can set someone else's name" {
  expect is_allowed("ann", :student, db => db.names.put("ann", "Ann"))
  expect not is_allowed("bo", :teacher, db => db.names.put("ann", "Ann"))
  expect is_allowed("bo", :head, db => db.names.put("ann", "Ann"))
}

test "nobody changes someone else's pick, not even the head" {
  expect is_allowed("ann", :student, db => db.picks.put("ann", "a"))
  expect not is_allowed("bo", each(Role.student, Role.head), db => db.picks.put("ann", "a"))
}

test "only the head changes how the center is set up" {
  role = each(Role.student, Role.teacher, Role.head)
  expect is_allowed("ann", role, db => db.batches.put("c", Batch { name: "C" })) == (role is :head)
  expect is_allowed("ann", role, db => db.batches.put("b", Batch { name: "B" })) == (role is :head)
  expect is_allowed_in(without_b_sitting(), "ann", role, db => remove_batch(edit db, "b"))
    == (role is :head)
  expect is_allowed("ann", role, db => db.subjects.put("physics", physics(["units"])))
    == (role is :head)
  expect is_allowed("ann", role, db => db.subjects.remove("maths")) == (role is :head)
  expect is_allowed("ann", role, db => db.teachers.put(("a", "physics"), "ann")) == (role is :head)

  holi = Holiday { name: "Holi", first: march(22), last: march(23) }
  expect is_allowed("ann", role, db => db.holidays.put("holi", holi)) == (role is :head)
}

test "only its teacher changes a plan" {
  slots = [slot("units", 1, 9)]
  expect is_allowed("verma", :teacher, db => put_plan(edit db, "a", slots))
  expect not is_allowed("iyer", each(Role.teacher, Role.head), db => put_plan(edit db, "a", slots))
  expect not is_allowed("verma", :student, db => put_plan(edit db, "a", slots))
  expect not is_allowed("head", :head, db => db.plans.remove(("a", "physics")))
}

const fair = Holiday { name: "A fair", first: march(9), last: march(9) }

test "a holiday changes no plan or list, even if the head teaches the course" {
  expect is_allowed("verma", :head, db => db.holidays.put("fair", fair))
  changed = each(slot("units", 1, 9), taught("units", 1, 6), slot("units", 1, 6, days_off: [2]))
  expect not is_allowed(each("verma", "head"), :head, db => {
    db.holidays.put("fair", fair)
    put_plan(edit db, "a", [changed])
  })

  expect not is_allowed("head", :head, db => {
    db.holidays.put("fair", fair)
    db.announcements.put(("coming", 2), units_on(21, reason: "A fair"))
  })
}

test "an older plan's class days have to be written down when the holidays change" {
  var db = sample_state()
  put_plan(edit db, "b", [Slot { ..slot("units", 1, 13), days: none }])
  days = each(none, some(11), some(12))
  expect is_allowed_in(db, "head", :head, it => {
    it.holidays.put("fair", fair)
    put_plan(edit it, "b", [Slot { ..slot("units", 1, 13), days }])
  }) == (days == 12)
}

test "the head can drop a reason only along with a change of holidays, and can't add one" {
  var db = sample_state()
  excuse = Excuse { exam_id: "coming", chapter_id: "units", reason: "I was ill", version: 1 }
  put_plan(edit db, "b", [slot("units", 1, 13)], [excuse])
  (has_holiday, has_new_reason) = (each(true, false), each(true, false))
  expect is_allowed_in(db, "head", :head, it => {
    if has_holiday { it.holidays.put("fair", fair) }
    excuses: List<Excuse> = if has_new_reason { [Excuse { ..excuse, reason: "Lazy" }] } else { [] }
    put_plan(edit it, "b", [slot("units", 1, 13)], excuses)
  }) == (has_holiday and not has_new_reason)
}

test "a batch's plans and teachers go when it does" {
  keeps_plan = each(true, false)
  expect not is_allowed_in(without_b_sitting(), "head", :head, db => {
    db.batches.remove("b")
    if keeps_plan {
      db.teachers.remove(("b", "physics"))
    } else {
      db.plans.remove(("b", "physics"))
    }
  })
}

test "a plan teaches each chapter once, one after another" {
  overlapping = [slot("units", 1, 9), slot("waves", 8, 12)]
  expect not is_allowed("verma", :teacher, db => put_plan(edit db, "a", overlapping))
}

test "making an announced chapter late takes a reason, for that chapter and that test" {
  (exam_id, chapter_id, reason, is_enough) = each(
    ("coming", "units", Reason("I was ill"), true),
    ("coming", "units", " ", false),
    ("coming", "waves", "I was ill", false),
    ("off", "units", "I was ill", false),
  )
  (late, excuses) = ([slot("units", 1, 14)], [Excuse { exam_id, chapter_id, reason, version: 1 }])
  expect is_allowed("verma", :teacher, db => put_plan(edit db, "a", late, excuses)) == is_enough
  expect not is_allowed("verma", :teacher, db => put_plan(edit db, "a", []))
  expect is_allowed("verma", :teacher, db => put_plan(edit db, "a", [slot("units", 1, 13)]))
}

test "a plan with an announced chapter can't be removed without its batch" {
  expect not is_allowed("verma", :teacher, db => db.plans.remove(("a", "physics")))
}

test "a reason that a flag wouldn't show doesn't count" {
  var db = sample_state()
  db.announcements.put(("coming", 2), units_on(15, reason: "Holi"))
  version = each(some(1), some(2), none)
  excuses = [Excuse { exam_id: "coming", chapter_id: "units", reason: "I was ill", version }]
  late = [slot("units", 1, 15)]
  expect is_allowed_in(db, "verma", :teacher, it => put_plan(edit it, "a", late, excuses))
    == (version == 2)
}

test "only the head sets and announces tests" {
  role = each(Role.student, Role.teacher, Role.head)
  draft = Private(faculty_owner, SavedDraft { name: "Minor 1", date: march(14) })
  expect is_allowed("ann", role, db => db.drafts.put("minor", draft)) == (role is :head)
  expect is_allowed("ann", role, db => db.announcements.put(("new", 1), units_on(14)))
    == (role is :head)
  expect is_allowed("ann", role, db => db.put_offs.put(1, a_week)) == (role is :head)
}

const a_week = SavedPutOff { count: 3, days: 7 }

test "a putting off is never forgotten" {
  var db = sample_state()
  db.put_offs.put(1, a_week)
  expect not is_allowed_in(db, "head", :head, it => it.put_offs.remove(1))
  expect not is_allowed_in(db, "head", :head, it => {
    it.put_offs.put(1, SavedPutOff { ..a_week, days: 14 })
  })
}

fn may_announce(id: Str, number: Int, announcement: Announcement) -> Bool {
  is_allowed("head", :head, db => db.announcements.put((id, number), announcement))
}

test "an announcement is never edited or removed" {
  expect not may_announce("coming", 1, units_on(21, reason: "Holi"))
  expect not is_allowed("head", :head, db => db.announcements.remove(("coming", 1)))
}

test "a change to an announcement says why" {
  expect may_announce("coming", 2, units_on(21, reason: "Holi"))
  expect not may_announce("coming", 2, units_on(21, reason: " "))
}

test "a test that's over or canceled isn't announced" {
  expect not may_announce(each("over", "off", "new"), 2, units_on(21, reason: "Holi"))
  expect may_announce("new", 1, Announcement { ..units_on(8), topics: [] })
  expect not may_announce("new", 1, Announcement { ..units_on(7), topics: [] })
}

test "an announcement names batches that the center has, and a cancellation keeps the last ones" {
  renamed: List<Sitter> = [Sitter { id: "a", name: "Another name" }]
  batches = each(none, some(sitters([])), some(sitters(["a", "c"])), some(renamed))
  expect not may_announce("new", 1, Announcement { ..units_on(14), topics: [], batches })

  canceled = Announcement { ..units_on(14, reason: "Floods"), topics: [], is_canceled: true }
  expect may_announce("coming", 2, canceled)
  expect not may_announce("coming", 2, Announcement { ..canceled, batches })
}

test "a batch stays while it sits a coming test" {
  expect not is_allowed("head", :head, db => remove_batch(edit db, "b"))
  expect is_allowed_in(without_b_sitting(), "head", :head, db => remove_batch(edit db, "b"))
}

test "only a batch that sits a test owes it a reason" {
  var db = sample_state()
  (batches, is_owed): (List<Sitter>?, Bool) =
    each((some(sitters(["a"])), true), (some(sitters(["b"])), false), (none, true))
  db.announcements.put(("coming", 1), Announcement { ..units_on(14), batches })
  expect is_allowed_in(db, "verma", :teacher, it => put_plan(edit it, "a", [])) == not is_owed
}

test "each of its batches finishes what's announced in time" {
  expect may_announce("new", 1, units_on(14))
  expect not may_announce("new", 1, units_on(13))
  expect may_announce("new", 1, Announcement { ..units_on(13), batches: sitters(["a"]) })
  is_named = each(true, false)
  expect is_allowed("head", :head, db => {
    db.batches.put("c", Batch { name: "c" })  // It has no plan.
    batches = sitters(["a", if is_named { "c" } else { "b" }])
    db.announcements.put(("new", 1), Announcement { ..units_on(14), batches })
  }) == not is_named
}

test "nothing is announced while there are no batches" {
  var db = sample_state()
  for id in ["a", "b"] { db.batches.remove(id) }
  expect not is_allowed_in(db, "head", :head, it => it.announcements.put(("new", 1), units_on(14)))
}

test "on the test day, a chapter is announced only if every batch has marked it as taught" {
  (in_b, is_fair) = each((taught("units", 1, 6), true), (slot("units", 1, 6), false))
  var db = sample_state()
  put_plan(edit db, "a", [taught("units", 1, 6)])
  put_plan(edit db, "b", [in_b])
  expect is_allowed_in(db, "head", :head, it => it.announcements.put(("new", 1), units_on(8)))
    == is_fair
}

test "a chapter stays in the syllabus while it's on the list for a coming test" {
  var db = sample_state()
  expect not is_allowed("head", :head, it => it.subjects.put("physics", physics(["waves"])))
  expect not is_allowed("head", :head, it => it.subjects.remove("physics"))

  // It's still on this test's first list, and on that of one that's been canceled.
  db.announcements.put(("coming", 2), Announcement { ..units_on(14, reason: "Late"), topics: [] })
  expect is_allowed_in(db, "head", :head, it => it.subjects.put("physics", physics(["waves"])))
}

test "a chapter that isn't in the syllabus isn't announced, though every plan has it" {
  var db = sample_state()
  db.subjects.put("physics", physics(["waves"]))
  expect not is_allowed_in(db, "head", :head, it => it.announcements.put(("new", 1), units_on(14)))
}
