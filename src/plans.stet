// Reading and changing a teacher's plan.
import calls { Seen }
import time { Date }
import server/backend { Now, User }
import server/private_rows { Private }
import ../share/calendar { Calendar, today_at }
import ../share/changes { Change }
import ../share/plan { Plan }
import ../share/stakes { Effect, Stake }
import ./access
import ./courses { Course }
import ./slips { Slip }
import ./snapshot { take_snapshot }
import ./state { Excuse, faculty_owner, SavedPlan, State, Subject }
import ./swaps { Swap }
import ./syllabus { ListedSubject }

pub type Reason = state.Reason

// `courses` has the same subject in every batch, including this one.
pub data PlanPage {
  course: Course,
  courses: List<Course>,
  subject: ListedSubject,
  stakes: List<Stake>,
  slips: List<Slip>,
  swaps: List<Swap>,
  days_off: List<Date>,
  today: Date,
}

export query page(user: User, db: State, now: Now, batch_id: Text, subject_id: Text) -> PlanPage {
  claim if succeeds and access.faculty(user) returns viewer {
    slips.are_all_real(result.slips, db, viewer, today_at(now)) and every exam_id: Text {
      slips.has_each_slip(result.slips, db, viewer, today_at(now), exam_id, (batch_id, subject_id))
    }
  }

  viewer = access.faculty(user)
  center = take_snapshot(db, viewer, now)
  strand = center.strand(subject_id)
  PlanPage {
    course: strand.courses.first_where(it => it.batch_id == batch_id)
      else fail calls.not_found("That batch has been removed."),
    courses: strand.courses,
    subject: syllabus.listed(subject_id, strand.subject),
    stakes: center.stakes(strand, batch_id),
    slips: slips.flagged_for(db, viewer, center)
      .filter(slip => slip.batch_id == batch_id and slip.subject_id == subject_id),
    swaps: swaps.find(
      center,
      center.exams,
      it => it.batch_id == batch_id and it.subject_id == subject_id,
    ),
    days_off: center.days_off,
    today: center.today,
  }
}

// `seen` is the plan that the teacher was looking at, since a change means little without it.
// `reason` is only needed if the change makes an announced chapter late. `shown` is what they were
// told that it leads to, which midnight or a new holiday may have altered since.
export mutation change(
  user: User,
  edit db: State,
  now: Now,
  batch_id: Text,
  subject_id: Text,
  seen: Seen<Plan>,
  change: Change,
  reason: Reason = "",
  shown: Plan? = none,
) {
  viewer = access.faculty(user)
  key = (batch_id, subject_id)
  saved = viewer.plan_to_change(db, key)
  seen.check_unchanged(saved.plan)
  center = take_snapshot(db, viewer, now)
  strand = center.strand(subject_id)
  plan = changes.apply(saved.plan, change, Calendar(center.days_off), center.today)
  if shown is some(expected) and expected != plan {
    fail calls.invalid("That would now give different dates. Check them, and try again.")
  }

  check_in_syllabus(plan, strand.subject)
  effects = stakes.effects(saved.plan, plan, center.stakes(strand, batch_id), center.today)
  excuses = excuses_after(saved.excuses, effects, reason, strand.subject)
  db.plans.put(key, Private(faculty_owner, SavedPlan { plan, excuses }))
}

// A slip is never refused, since the plan has to say what will really happen. But the teacher has
// to know of it, and say why.
fn excuses_after(
  take excuses: List<Excuse>,
  effects: [Effect],
  reason: Reason,
  subject: Subject,
) -> List<Excuse> {
  for Effect { exam_id, exam, chapter, impact } in effects {
    excuses.retain(it => it.exam_id != exam_id or it.chapter_id != chapter)
    if impact is not :slips { continue }
    if reason.is_blank() {
      fail calls.invalid(
        "That makes {subject.name_of(chapter)} late for {exam}, so it needs a reason."
      )
    }

    excuses.push(Excuse { exam_id, chapter_id: chapter, reason })
  }

  excuses
}

fn check_in_syllabus(plan: Plan, subject: Subject) {
  if not plan.slots.all(slot => subject.chapters.any(chapter => chapter.id == slot.chapter)) {
    fail calls.invalid("One of those chapters isn't in the syllabus.")
  }
}
