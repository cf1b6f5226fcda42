// The common tests, as the faculty see them. The head sets their dates.
import calls { Edit, Seen }
import time { Date }
import server/backend { Now, Staff, Tx, User }
import server/private_rows { Private }
import ../share/calendar { check_within_two_years, today_at }
import ../share/exam { Exam, ExamDetails }
import ./access { Faculty }
import ./batches { BatchName }
import ./coverage { SubjectCoverage }
import ./naming
import ./notices { Notice }
import ./saved_exams { find_exam }
import ./slips { Slip }
import ./snapshot { Snapshot, take_snapshot }
import ./state { CourseKey, faculty_owner, SavedDraft, SavedExam, State }
import ./swaps { Swap }

pub data ExamSummary { exam: Exam, qualifying: Int, held_back: Int, slipped: Int }

// The exams that are over or canceled are listed latest first.
pub data ExamList { upcoming: List<ExamSummary>, past: List<Exam>, today: Date, may_manage: Bool }

export query list(user: User, db: State, now: Now) -> ExamList {
  viewer = access.faculty(user)
  center = take_snapshot(db, viewer, now)
  ExamList {
    upcoming: center.exams
      .filter(it => it.is_upcoming(center.today))
      .map(it => summarize(center, it)),
    past: center.exams.filter(it => not it.is_upcoming(center.today)).reversed(),
    today: center.today,
    may_manage: viewer.may_manage(),
  }
}

pub fn summarize(center: Snapshot, exam: Exam) -> ExamSummary {
  strands = center.strands_for(exam.details.batch_ids)
  ExamSummary {
    exam,
    qualifying: coverage.count(strands, :qualifies, exam.details.date),
    held_back: coverage.count(strands, :held_back, exam.details.date),
    slipped: slips.count_chapters(center, exam),
  }
}

// `batches` has those that sit it.
pub data ExamPage {
  summary: ExamSummary,
  notice: Notice?,
  slips: List<Slip>,
  swaps: List<Swap>,
  batches: List<BatchName>,
  subjects: List<SubjectCoverage>,
  today: Date,
  may_manage: Bool,
}

export query page(user: User, db: State, now: Now, id: Text) -> ExamPage {
  claim if succeeds and access.faculty(user) returns viewer {
    slips.are_all_real(result.slips, db, viewer, today_at(now)) and every key: CourseKey {
      slips.has_each_slip(result.slips, db, viewer, today_at(now), id, key)
    }
  }

  viewer = access.faculty(user)
  (exam, center) = (find_exam(db, viewer, id), take_snapshot(db, viewer, now))
  ExamPage {
    summary: summarize(center, exam),
    notice: notices.find(db, id),
    slips: slips.flagged_for(db, viewer, center).filter(slip => slip.exam_id == id),
    swaps: swaps.find(center, [exam], _ => true),
    batches: batches.all_names(db).filter(batch => exam.is_for(batch.id)),
    subjects: center.strands_for(exam.details.batch_ids)
      .map(it => coverage.of_strand(it, exam.details.date, center.calendar, center.today)),
    today: center.today,
    may_manage: viewer.may_manage(),
  }
}

// The ids of the chapters that would qualify for a test on this day, for trying out a date or a
// choice of batches.
export query qualifying(
  user: User,
  db: State,
  now: Now,
  day: Date,
  batch_ids: List<Text>? = none,
) -> List<Text> {
  center = take_snapshot(db, access.faculty(user), now)
  center.strands_for(batch_ids).flat_map(strand => {
    strand.subject.chapters
      .map(chapter => chapter.id)
      .filter(id => coverage.verdict_on(strand.courses, id, day) is :qualifies)
  })
}

export mutation add(_: Staff, edit db: State, edit tx: Tx, details: ExamDetails) -> Text {
  id = tx.new_id()
  db.drafts.insert(id, Private(faculty_owner, checked_draft(db, details, today_at(tx.now))))
  id
}

export mutation edit_draft(
  staff: Staff,
  edit db: State,
  now: Now,
  id: Text,
  change: Edit<ExamDetails>,
) -> ExamDetails {
  draft =
    checked_draft(db, change.over(find_draft(db, access.head(staff), id).details), today_at(now))
  db.drafts.put(id, Private(faculty_owner, draft))
  ExamDetails { name: draft.name, date: draft.date, batch_ids: draft.batch_ids }
}

export mutation delete_draft(staff: Staff, edit db: State, seen: Seen<Exam>) {
  seen.check_unchanged(find_draft(db, access.head(staff), seen.value.id))
  db.drafts.remove(seen.value.id)
}

fn find_draft(db: State, viewer: Faculty, id: Str) -> Exam {
  exam = find_exam(db, viewer, id)
  if exam.status is not :draft {
    fail calls.invalid("That test has been announced, so students have to be told of any change.")
  }

  exam
}

// A batch that was removed while the form was open is lost, as it would be just afterward.
fn checked_draft(db: State, details: ExamDetails, today: Date) -> SavedDraft {
  SavedExam { name, date } = checked(details, today)
  batch_ids = details.batch_ids.map(ids => db.batches.all().keys().filter(id => ids.has(id)))
  if batch_ids?.is_empty() == true { fail calls.invalid("Choose at least one batch.") }
  SavedDraft { name, date, batch_ids }
}

// Names may repeat, since each year has its own first test.
pub fn checked(details: ExamDetails, today: Date) -> SavedExam {
  if details.date < today {
    fail calls.invalid("That day has already passed.", field: "date")
  }

  check_within_two_years(details.date, today, field: "date")

  SavedExam { name: naming.trimmed(details.name), date: details.date }
}
