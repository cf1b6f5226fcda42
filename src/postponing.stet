// Putting off the coming tests in one go, as when a heat wave closes the center.
import calls { CallError, Seen }
import time { Date }
import server/backend { Staff, Tx }
import server/private_rows { Private }
import ../share/calendar { day_and_year_text, day_text, is_within_two_years, today_at }
import ./access { Faculty }
import ./announcing { Proposal }
import ./snapshot { all_exams, Exam, ExamDetails }
import ./state { Announcement, faculty_owner, SavedDraft, State }

pub type Reason = state.Reason
pub type Days = Int where 1 <= it <= 60, "Enter a number of days from 1 to 60."

// What the head is shown of a test that would move. `date` is the day that it has now.
pub data Moving { key id: Text, name: Text, date: Date, is_announced: Bool }

// `seen` has the tests in order of date. A refusal partway through saves nothing.
export mutation put_off(
  staff: Staff,
  edit db: State,
  edit tx: Tx,
  seen: Seen<List<Moving>>,
  first_day: Date,
  days: Days,
  reason: Reason,
) {
  (viewer, today) = (access.head(staff), today_at(tx.now))
  if first_day < today {
    fail calls.invalid("That day has already passed.", field: "first_day")
  }

  exams = all_exams(db, viewer).filter(exam => exam.is_upcoming(first_day))
  seen.check_unchanged(
    exams.map(as_shown),
    message: "The tests have changed, so none was moved. Check them, and try again.",
  )
  check_movable(exams, days, today)
  for exam in exams {
    date = later(exam.details.date, days)
    if exam.status is :draft {
      draft = viewer.draft(db, exam.id) else panic("it has just been found")
      db.drafts.put(exam.id, Private(faculty_owner, SavedDraft { ..draft, date }))
    } else {
      announcing.add(edit db, exam.id, moved(db, viewer, exam, date, reason, tx.now), today)
    }
  }
}

fn as_shown(exam: Exam) -> Moving {
  ExamDetails { name, date, .. } = exam.details
  Moving { id: exam.id, name, date, is_announced: exam.status is :announced }
}

fn later(day: Date, days: Days) -> Date {
  day.plus_days(days) else panic("no test is set near the last date that there is")
}

fn check_movable(exams: [Exam], days: Days, today: Date) {
  if exams.is_empty() {
    fail calls.invalid("There's no test to move on or after that day.")
  }

  too_far = exams
    .filter(exam => not is_within_two_years(later(exam.details.date, days), today))
    .map(exam => "{exam.details.name} ({day_and_year_text(exam.details.date)})")
  if not too_far.is_empty() {
    fail calls.invalid("That would put {too_far.join(", ")} more than two years from today.")
  }
}

// It's a new announcement like any other, so each chapter has to qualify on the new day.
fn moved(
  db: State,
  viewer: Faculty,
  exam: Exam,
  date: Date,
  reason: Reason,
  now: Moment,
) -> Announcement {
  proposal = Proposal {
    details: ExamDetails { ..exam.details, date },
    chapters: exam.listed,
    reason,
  }

  announcing.checked(db, viewer, proposal, now) catch CallError(refusal) {
    fail calls.invalid("{exam.details.name} can't move to {day_text(date)}. {refusal.message}")
  }
}
