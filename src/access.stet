// Who may see and do what. An export that takes `Staff` is for the head alone. Every other one gets
// its rows from these functions, and doesn't test the user itself.
part specs/access

import calls
import time { Date }
import server/backend { Staff, User }
import server/private_rows { Reader }
import ../share/forecast { Forecast }
import ../share/plan { Plan, Slot }
import ./roles { Role }
import ./state {
  CourseKey, Excuse, faculty_owner, SavedDraft, SavedPlan, SavedTopic, Sitter, State,
}

// A teacher or the head. Only this module can make one, so a query can't skip the check.
pub check Faculty { pub readonly id: Text, pub readonly is_head: Bool, reader: Reader }

pub fn is_faculty(user: User) -> Bool { user.role >= Role.teacher.rank() }

pub fn faculty(user: User) -> Faculty {
  claim succeeds == (user.role >= Role.teacher.rank())
  claim if succeeds {
    result.id == user.id and result.is_head == (user.role >= Role.head.rank())
  }

  if not is_faculty(user) {
    fail calls.forbidden("Only teachers and the academic head can see that.")
  }

  reader = private_rows.read_as(faculty_owner)
  Faculty { id: user.id, is_head: user.role >= Role.head.rank(), reader }
}

pub fn head(staff: Staff) -> Faculty {
  Faculty { id: staff.id, is_head: true, reader: private_rows.read_as(faculty_owner) }
}

// Whether the page should offer what's only for the head.
pub fn Faculty.may_manage(self) -> Bool { @is_head }

// Whether what needs doing in a course is shown to this person: the head, and its own teacher.
pub fn Faculty.answers_for(self, is_own_course: Bool) -> Bool { @is_head or is_own_course }

// Whether their first screen goes by the center's tests, and not just those that their batches sit.
pub fn Faculty.follows_every_test(self, has_courses: Bool) -> Bool { @is_head or not has_courses }

// ## Plans

pub fn Faculty.teaches(self, db: State, key: CourseKey) -> Bool { db.teachers.get(key) == @id }

// Any teacher may read any plan, since they have to fit theirs around the others.
pub fn Faculty.plan(self, db: State, key: CourseKey) -> SavedPlan {
  claim result.plan.slots == @saved_slots(db, key) and result.excuses == @saved_excuses(db, key)
  claim db.plans.row(key) is none or identical(@stored_plan(db, key), some(result))

  stored = db.plans.get(key) else return SavedPlan { plan: Plan {} }
  stored.read(@reader) else panic("every plan belongs to the faculty")
}

// A reason stays with the plan when a course changes hands, but isn't for its next teacher.
pub fn Faculty.may_read(self, excuse: Excuse) -> Bool { @is_head or excuse.author == @id }

pub fn Faculty.plan_to_change(self, db: State, key: CourseKey) -> SavedPlan {
  if not @teaches(db, key) {
    fail calls.forbidden("Only its own teacher can change this plan.")
  }

  @plan(db, key)
}

pub fn Faculty.is_ready(
  self,
  db: State,
  batches: [Sitter],
  topic: SavedTopic,
  test_day: Date,
  today: Date,
) -> Bool {
  db.is_ready(@reader, batches, topic, test_day, today)
}

// ## Exams that haven't been announced

pub fn Faculty.draft(self, db: State, id: Str) -> SavedDraft? {
  stored = try db.drafts.get(id)
  stored.read(@reader) else panic("every draft belongs to the faculty")
}
