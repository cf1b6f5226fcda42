// Flags each announced chapter that a batch will no longer finish in time. A flag is worked out
// whenever it's asked for, so it appears whatever the cause, and goes once that's put right.
import time { Date }
import server/backend { Now, User }
import ./access { Faculty }
import ./courses { Course }
import ./coverage { holding_back }
import ./snapshot { Exam, Snapshot, Strand, take_snapshot }
import ./state { Chapter, State }

// `unmarked` is a chapter that was planned in time, and wasn't marked as taught by the test day.
pub type Cause = finishes_on(Date) | unmarked | unplanned

pub data Slip {
  exam_id: Text,
  exam: Text,
  test_day: Date,
  chapter_id: Text,
  chapter: Text,
  subject_id: Text,
  batch_id: Text,
  batch: Text,
  teacher: Text?,
  is_mine: Bool,
  cause: Cause,
  reason: Text? = none,
}

// For the badge that's on every screen.
export query count(user: User, db: State, now: Now) -> Int {
  viewer = access.faculty(user)
  flagged_for(db, viewer, take_snapshot(db, viewer, now)).size
}

pub fn flagged_for(db: State, viewer: Faculty, center: Snapshot) -> List<Slip> {
  center.exams
    .flat_map(exam => of_exam(center, exam))
    .filter(slip => viewer.answers_for(slip.is_mine))
    .map(slip => Slip { ..slip, reason: reason_for(db, viewer, slip) })
}

fn reason_for(db: State, viewer: Faculty, slip: Slip) -> Text? {
  excuses = viewer.plan(db, (slip.batch_id, slip.subject_id)).excuses
  excuse =
    try excuses.first_where(it => it.exam_id == slip.exam_id and it.chapter_id == slip.chapter_id)
  Text(excuse.reason)
}

// How many of an exam's chapters have slipped, in one batch or more.
pub fn count_chapters(center: Snapshot, exam: Exam) -> Int {
  Set.of(of_exam(center, exam).map(slip => slip.chapter_id)).size
}

fn of_exam(center: Snapshot, exam: Exam) -> List<Slip> {
  if not exam.is_upcoming(center.today) { return [] }
  center.strands.flat_map(strand => of_strand(exam, strand, center.today))
}

fn of_strand(exam: Exam, strand: Strand, today: Date) -> List<Slip> {
  strand.subject.chapters.filter(chapter => exam.listed.has(chapter.id)).flat_map(chapter => {
    holding_back(strand.courses, chapter.id, exam.details.date, today)
      .map(course => describe(exam, chapter, course))
  })
}

fn describe(exam: Exam, chapter: Chapter, course: Course) -> Slip {
  Slip {
    exam_id: exam.id,
    exam: exam.details.name,
    test_day: exam.details.date,
    chapter_id: chapter.id,
    chapter: chapter.name,
    subject_id: course.subject_id,
    batch_id: course.batch_id,
    batch: course.batch,
    teacher: course.teacher,
    is_mine: course.is_mine,
    cause: match course.plan.slot_of(chapter.id) {
      none => :unplanned
      some(slot) if slot.ends < exam.details.date => :unmarked
      some(slot) => :finishes_on(slot.ends)
    },
  }
}
