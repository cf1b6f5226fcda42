// Reading and changing a teacher's plan.
import calls { Seen }
import time { Date }
import server/backend { Now, Tx, User }
import server/private_rows { Private }
import ../share/calendar { today_at }
import ../share/changes { Change }
import ../share/plan { are_in_order, Plan }
import ../share/stakes { Effect, Stake }
import ../share/texts { Reason }
import ./access { Faculty }
import ./at_stake
import ./courses { Course }
import ./slips { Slip }
import ./snapshot { take_snapshot }
import ./state { CourseKey, Excuse, faculty_owner, SavedPlan, State, Subject }
import ./swaps { Swap }
import ./syllabus { ListedSubject }

// `courses` has the same subject in every batch, including this one.
pub data PlanPage {
  course: Course,
  courses: List<Course>,
  subject: ListedSubject,
  stakes: List<Stake>,
  slips: List<Slip>,
  swaps: List<Swap>,
  days_off: List<Date>,
  today: Date,
}

export query page(user: User, db: State, now: Now, batch_id: Text, subject_id: Text) -> PlanPage {
  claim if succeeds and access.faculty(user) returns viewer {
    slips.are_all_real(result.slips, db, viewer, today_at(now)) and every exam_id: Text {
      slips.has_each_slip(result.slips, db, viewer, today_at(now), exam_id, (batch_id, subject_id))
    }
  }

  viewer = access.faculty(user)
  center = take_snapshot(db, viewer, now)
  strand = center.strand(subject_id)
  PlanPage {
    course: strand.courses.first_where(it => it.batch_id == batch_id)
      else fail calls.not_found("That batch has been removed."),
    courses: strand.courses,
    subject: syllabus.listed(subject_id, strand.subject),
    stakes: at_stake.for_course(center, strand, batch_id),
    slips: slips.flagged_for(db, viewer, center)
      .filter(slip => slip.batch_id == batch_id and slip.subject_id == subject_id),
    swaps: swaps.find(
      center,
      center.exams,
      it => it.batch_id == batch_id and it.subject_id == subject_id,
    ),
    days_off: center.days_off,
    today: center.today,
  }
}

// `seen` is the plan that the teacher was looking at, since a change means little without it.
// `reason` is only needed if the change makes an announced chapter late. `shown` is what they were
// told that it leads to, which midnight or a new holiday may have altered since.
export mutation change(
  user: User,
  edit db: State,
  edit tx: Tx,
  batch_id: Text,
  subject_id: Text,
  seen: Seen<Plan>,
  change: Change,
  reason: Reason = "",
  shown: Plan? = none,
) {
  viewer = access.faculty(user)
  key = (batch_id, subject_id)
  saved = viewer.plan_to_change(db, key)
  seen.check_unchanged(saved.plan)
  changed = after_change(db, viewer, tx.now, key, saved, change, reason, shown)
  db.plans.put(key, Private(faculty_owner, changed))
}

fn after_change(
  db: State,
  viewer: Faculty,
  now: Moment,
  key: CourseKey,
  saved: SavedPlan,
  change: Change,
  reason: Reason,
  shown: Plan?,
) -> SavedPlan {
  claim if succeeds and shown is some(expected) { result.plan == expected }
  claim if succeeds and are_in_order(saved.plan.slots) { are_in_order(result.plan.slots) }
  claim if succeeds {
    db.explains_slips(key, saved.plan, result, db.calendar(), today_at(now))
  }

  center = take_snapshot(db, viewer, now)
  strand = center.strand(key.1)
  plan = changes.apply(saved.plan, change, center.calendar, center.today)
  if shown is some(expected) and expected != plan {
    fail calls.invalid("That would now give different dates. Check them, and try again.")
  }

  check_in_syllabus(plan, strand.subject)
  needs = at_stake.for_course(center, strand, key.0)
  proof at_stake.stakes_have_every_list(needs, center, strand, key.0, db)
  effects = stakes.of_change(saved.plan, plan, needs, center.calendar, center.today)
  SavedPlan {
    plan,
    excuses: excuses_after(db, saved.excuses, effects, reason, viewer.id, strand.subject),
  }
}

// A slip is never refused, since the plan has to say what will really happen. But the teacher has
// to know of it, and say why.
fn excuses_after(
  db: State,
  excuses: [Excuse],
  effects: [Effect],
  reason: Reason,
  author: Str,
  subject: Subject,
) -> List<Excuse> {
  claim fails == (reason.is_blank() and any effect in effects { effect.needs_reason() })
  claim if succeeds {
    every effect in effects {
      if effect.needs_reason() {
        any it in result {
          it.exam_id == effect.exam_id
            and it.chapter_id == effect.chapter
            and it.reason == reason
            and it.author == author
            and (not db.is_announced(effect.exam_id)
              or (it.version is some(version) and db.is_latest(effect.exam_id, version)))
        }
      }
    }
  }

  slipped = effects.filter(effect => effect.needs_reason())
  if reason.is_blank() and slipped.first() is some(slip) {
    fail calls.invalid(
      "That makes {subject.name_of(slip.chapter)} late for {slip.exam}, so it needs a reason."
    )
  }

  kept = excuses.filter(excuse => {
    not effects.any(it => it.exam_id == excuse.exam_id and it.chapter == excuse.chapter_id)
  })

  kept + slipped.map(slip => Excuse {
    exam_id: slip.exam_id,
    chapter_id: slip.chapter,
    reason,
    version: db.latest_announcement(slip.exam_id)?.0,
    author,
  })
}

fn check_in_syllabus(plan: Plan, subject: Subject) {
  if not plan.slots.all(slot => subject.chapters.any(chapter => chapter.id == slot.chapter)) {
    fail calls.invalid("One of those chapters isn't in the syllabus.")
  }
}
