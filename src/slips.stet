// Flags each announced chapter that a batch will no longer finish in time. A flag is worked out
// whenever it's asked for, so it appears whatever the cause, and goes once that's put right.
import time { Date }
import server/backend { Now, User }
import ./access { Faculty }
import ./courses { Course }
import ./coverage { holding_back }
import ./snapshot { Exam, Snapshot, Strand, take_snapshot }
import ./state { Chapter, State }

// `unmarked` is a chapter that was planned in time, and wasn't marked as taught by the test day.
pub type Cause = finishes_on(Date) | unmarked | unplanned

pub data Slip {
  exam_id: Text,
  exam: Text,
  test_day: Date,
  chapter_id: Text,
  chapter: Text,
  subject_id: Text,
  batch_id: Text,
  batch: Text,
  teacher: Text?,
  is_mine: Bool,
  cause: Cause,
  reason: Text? = none,
}

// For the badge that's on every screen.
export query count(user: User, db: State, now: Now) -> Int {
  viewer = access.faculty(user)
  flagged_for(db, viewer, take_snapshot(db, viewer, now)).size
}

pub fn flagged_for(db: State, viewer: Faculty, center: Snapshot) -> List<Slip> {
  // No slip is missed, for the head or for the teacher whose batch it is.
  claim every exam in center.exams {
    every strand in center.strands {
      every chapter in strand.subject.chapters {
        every course in strand.courses {
          if is_late(exam, chapter, course, center.today) and viewer.answers_for(course.is_mine) {
            any slip in result { is_about(slip, exam, chapter, course) }
          }
        }
      }
    }
  }

  all = center.exams.flat_map(exam => of_exam(center, exam))
  prove every exam in center.exams {
    every strand in center.strands { covers(all, exam, strand, center.today) }
  }

  all
    .filter(slip => viewer.answers_for(slip.is_mine))
    .map(slip => Slip { ..slip, reason: reason_for(db, viewer, slip) })
}

spec fn is_late(exam: Exam, chapter: Chapter, course: Course, today: Date) -> Bool {
  exam.status is :announced
    and today <= exam.details.date
    and exam.listed.has(chapter.id)
    and not course.plan.finishes_before(chapter.id, exam.details.date, today)
}

spec fn is_about(slip: Slip, exam: Exam, chapter: Chapter, course: Course) -> Bool {
  slip.exam_id == exam.id
    and slip.chapter_id == chapter.id
    and slip.batch_id == course.batch_id
    and slip.is_mine == course.is_mine
}

// Whether `slips` has one for each chapter of this subject and each batch that's late with it.
spec fn covers(slips: [Slip], exam: Exam, strand: Strand, today: Date) -> Bool {
  every chapter in strand.subject.chapters {
    every course in strand.courses {
      if is_late(exam, chapter, course, today) {
        any slip in slips { is_about(slip, exam, chapter, course) }
      }
    }
  }
}

fn reason_for(db: State, viewer: Faculty, slip: Slip) -> Text? {
  excuses = viewer.plan(db, (slip.batch_id, slip.subject_id)).excuses
  excuse =
    try excuses.first_where(it => it.exam_id == slip.exam_id and it.chapter_id == slip.chapter_id)
  Text(excuse.reason)
}

// How many of an exam's chapters have slipped, in one batch or more.
pub fn count_chapters(center: Snapshot, exam: Exam) -> Int {
  Set.of(of_exam(center, exam).map(slip => slip.chapter_id)).size
}

fn of_exam(center: Snapshot, exam: Exam) -> List<Slip> {
  claim every strand in center.strands { covers(result, exam, strand, center.today) }

  if not exam.is_upcoming(center.today) { return [] }
  center.strands.flat_map(strand => of_strand(exam, strand, center.today))
}

fn of_strand(exam: Exam, strand: Strand, today: Date) -> List<Slip> {
  claim covers(result, exam, strand, today)

  strand.subject.chapters.flat_map(chapter => of_chapter(exam, chapter, strand.courses, today))
}

fn of_chapter(exam: Exam, chapter: Chapter, courses: [Course], today: Date) -> List<Slip> {
  claim every course in courses {
    if is_late(exam, chapter, course, today) {
      any slip in result { is_about(slip, exam, chapter, course) }
    }
  }

  if not exam.listed.has(chapter.id) { return [] }
  holding_back(courses, chapter.id, exam.details.date, today).map(it => describe(exam, chapter, it))
}

fn describe(exam: Exam, chapter: Chapter, course: Course) -> Slip {
  Slip {
    exam_id: exam.id,
    exam: exam.details.name,
    test_day: exam.details.date,
    chapter_id: chapter.id,
    chapter: chapter.name,
    subject_id: course.subject_id,
    batch_id: course.batch_id,
    batch: course.batch,
    teacher: course.teacher,
    is_mine: course.is_mine,
    cause: match course.plan.slot_of(chapter.id) {
      none => :unplanned
      some(slot) if slot.ends < exam.details.date => :unmarked
      some(slot) => :finishes_on(slot.ends)
    },
  }
}
