// Flags each announced chapter that a batch is no longer expected to finish in time. A flag is
// worked out whenever it's asked for, so it appears whatever the cause, and goes once that's put
// right.
part specs/slips

import time { Date }
import server/backend { Now, User }
import ../share/exam { Exam }
import ../share/forecast { is_in_time }
import ./access { Faculty }
import ./account
import ./courses { Course }
import ./coverage { holding_back }
import ./saved_exams
import ./snapshot { Snapshot, Strand, take_snapshot }
import ./state { Chapter, CourseKey, Excuse, SavedPlan, State, Subject }

// `unmarked` is a chapter that was planned in time, and wasn't marked as taught by the test day.
// `delayed` is one that's expected later than planned, and has the name of any overdue chapter
// that's behind that.
pub type Cause =
  | finishes_on(Date)
  | delayed(Date, overdue: Text?, by_holiday: Bool)
  | unmarked
  | unplanned

// `reason_by` is the name of whoever gave the reason, unless an older release saved it.
pub data Slip {
  exam_id: Text,
  exam: Text,
  test_day: Date,
  chapter_id: Text,
  chapter: Text,
  subject_id: Text,
  batch_id: Text,
  batch: Text,
  teacher: Text?,
  is_mine: Bool,
  cause: Cause,
  reason: Text? = none,
  reason_by: Text? = none,
}

// For the badge that's on every screen.
export query count(user: User, db: State, now: Now) -> Int {
  viewer = access.faculty(user)
  flagged_for(db, viewer, take_snapshot(db, viewer, now)).size
}

pub fn flagged_for(db: State, viewer: Faculty, center: Snapshot) -> List<Slip> {
  proved require center.is_of(db, viewer)
  claim are_all_real(result, db, viewer, center.today)
  claim every exam_id: Text {
    every key: CourseKey {
      has_each_slip(result, db, viewer, center.today, exam_id, key)
    }
  }

  all = center.exams.flat_map(exam => of_exam(center, exam))
  prove every exam in center.exams {
    every strand in center.strands { covers(all, exam, strand, center.today) }
  }

  proof none_is_false(all, center, db, viewer)
  shown = all
    .filter(slip => viewer.answers_for(slip.is_mine))
    .map(slip => with_reason(db, viewer, slip, center.today))
  proof none_is_missed(shown, center, db, viewer)
  shown
}

fn with_reason(db: State, viewer: Faculty, slip: Slip, today: Date) -> Slip {
  claim result == Slip { ..slip, reason: result.reason, reason_by: result.reason_by }
  claim keeps_reason_private(result, db, viewer)

  excuse = excuse_for(db, viewer, slip, today)
  Slip {
    ..slip,
    reason: excuse.map(it => Text(it.reason)),
    reason_by: excuse?.author.map(id => account.name_of(db, id)),
  }
}

fn excuse_for(db: State, viewer: Faculty, slip: Slip, today: Date) -> Excuse? {
  SavedPlan { plan, excuses } = viewer.plan(db, (slip.batch_id, slip.subject_id))
  excuse =
    try excuses.first_where(it => it.exam_id == slip.exam_id and it.chapter_id == slip.chapter_id)

  // Every listed chapter qualified at the latest announcement, so an older reason is for another
  // slip. Without a version, it's safe only before the test day and if the plan's own dates are
  // late, since that needs a change of plan, which replaces the reason.
  latest = db.latest_announcement(slip.exam_id)?.0
  is_current = match excuse.version {
    some(version) => latest == version
    none => latest == 1
      or (today < slip.test_day
        and not plan.is_planned_before(slip.chapter_id, slip.test_day, today))
  }

  if is_current and viewer.may_read(excuse) { excuse } else { none }
}

// How many of an exam's chapters have slipped, in one batch or more.
pub fn count_chapters(center: Snapshot, exam: Exam) -> Int {
  Set.of(of_exam(center, exam).map(slip => slip.chapter_id)).size
}

fn of_exam(center: Snapshot, exam: Exam) -> List<Slip> {
  claim every strand in center.strands { covers(result, exam, strand, center.today) }
  claim every slip in result {
    exam.is_upcoming(center.today)
      and any strand in center.strands { is_founded(slip, exam, strand) }
  }

  if not exam.is_upcoming(center.today) { return [] }
  center.strands.flat_map(strand => of_strand(exam, strand, center.today))
}

fn of_strand(exam: Exam, strand: Strand, today: Date) -> List<Slip> {
  claim covers(result, exam, strand, today)
  claim every slip in result { is_founded(slip, exam, strand) }

  strand.subject.chapters.flat_map(chapter => of_chapter(exam, chapter, strand, today))
}

fn of_chapter(exam: Exam, chapter: Chapter, strand: Strand, today: Date) -> List<Slip> {
  claim every course in strand.courses {
    if is_late(exam, chapter, course, today) {
      any slip in result { is_about(slip, exam, chapter, course) }
    }
  }

  claim every slip in result {
    any course in strand.courses {
      is_about(slip, exam, chapter, course) and misses(exam, chapter, course)
    }
  }

  if not exam.listed.has(chapter.id) { return [] }
  holding_back(strand.courses, chapter.id, exam.details.date)
    .filter(course => exam.is_for(course.batch_id))
    .map(course => describe(exam, chapter, course, strand.subject))
}

fn describe(exam: Exam, chapter: Chapter, course: Course, subject: Subject) -> Slip {
  Slip {
    exam_id: exam.id,
    exam: exam.details.name,
    test_day: exam.details.date,
    chapter_id: chapter.id,
    chapter: chapter.name,
    subject_id: course.subject_id,
    batch_id: course.batch_id,
    batch: course.batch,
    teacher: course.teacher,
    is_mine: course.is_mine,
    cause: cause_of(course, chapter.id, subject),
  }
}

fn cause_of(course: Course, chapter_id: Str, subject: Subject) -> Cause {
  expected = course.forecast.of_chapter(chapter_id) else return :unplanned
  match expected.pace {
    :as_planned => :finishes_on(expected.ends)
    :overdue => :unmarked
    :delayed(delay) => {
      overdue = if delay.by_overdue { course.plan.current() } else { none }
      :delayed(expected.ends, overdue.map(it => subject.name_of(it.chapter)), delay.by_holiday)
    }
  }
}
