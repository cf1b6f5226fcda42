// Reading and changing a teacher's plan.
import calls { Seen }
import time { Date }
import server/backend { Now, User }
import server/private_rows { Private }
import ../share/calendar { Calendar, today_at }
import ../share/changes { Change }
import ../share/plan { Plan }
import ./access
import ./courses { Course }
import ./slips { Slip }
import ./snapshot { take_snapshot }
import ./state { faculty_owner, SavedPlan, State, Subject }
import ./syllabus { ListedSubject }

// `courses` has the same subject in every batch, including this one.
pub data PlanPage {
  course: Course,
  courses: List<Course>,
  subject: ListedSubject,
  slips: List<Slip>,
  today: Date,
}

export query page(user: User, db: State, now: Now, batch_id: Text, subject_id: Text) -> PlanPage {
  viewer = access.faculty(user)
  subject = syllabus.listed(subject_id, syllabus.find(db, subject_id))
  all = courses.of_subject(db, viewer, subject_id)
  course = all.first_where(it => it.batch_id == batch_id)
    else fail calls.not_found("That batch has been removed.")
  flagged = slips.flagged_for(viewer, take_snapshot(db, viewer, now))
    .filter(it => it.batch_id == batch_id and it.subject_id == subject_id)
  PlanPage { course, courses: all, subject, slips: flagged, today: today_at(now) }
}

// `seen` is the plan that the teacher was looking at, since a change means little without it.
export mutation change(
  user: User,
  edit db: State,
  now: Now,
  batch_id: Text,
  subject_id: Text,
  seen: Seen<Plan>,
  change: Change,
) {
  key = (batch_id, subject_id)
  saved = access.faculty(user).plan_to_change(db, key)
  seen.check_unchanged(saved.plan)
  plan = changes.apply(saved.plan, change, Calendar([]), today_at(now))
  check_in_syllabus(plan, syllabus.find(db, subject_id))
  if plan.slots.is_empty() { return db.plans.remove(key) }

  db.plans.put(key, Private(faculty_owner, SavedPlan { plan }))
}

fn check_in_syllabus(plan: Plan, subject: Subject) {
  if not plan.slots.all(slot => subject.chapters.any(chapter => chapter.id == slot.chapter)) {
    fail calls.invalid("One of those chapters isn't in the syllabus.")
  }
}
