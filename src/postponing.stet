// Putting off the coming tests in one go, as when a heat wave closes the center.
import calls { CallError, Seen }
import time { Date }
import server/backend { Staff, Tx }
import server/private_rows { Private }
import ../share/calendar { day_and_year_text, day_text, is_within_two_years, today_at }
import ./access { Faculty }
import ./announcing { Proposal }
import ./snapshot { all_exams, Exam, ExamDetails }
import ./state { Announcement, faculty_owner, SavedDraft, State }

pub type Reason = state.Reason
pub type Days = Int where 1 <= it <= 60, "Enter a number of days from 1 to 60."

// What the head is shown of a test that would move. `date` is the day that it has now.
pub data Moving { key id: Text, name: Text, date: Date, is_announced: Bool }

// `seen` has the tests in order of date.
export mutation put_off(
  staff: Staff,
  edit db: State,
  edit tx: Tx,
  seen: Seen<List<Moving>>,
  first_day: Date,
  days: Days,
  reason: Reason,
) {
  (viewer, today) = (access.head(staff), today_at(tx.now))
  if first_day < today {
    fail calls.invalid("That day has already passed.", field: "first_day")
  }

  exams = all_exams(db, viewer).filter(exam => exam.is_upcoming(first_day))
  seen.check_unchanged(
    exams.map(as_shown),
    message: "The tests have changed, so none was moved. Check them, and try again.",
  )
  check_movable(exams, days, reason, today)
  announcements = exams
    .filter(exam => exam.status is :announced)
    .map(
      exam => (exam.id, exam.version + 1, announcement_for(db, viewer, exam, days, reason, tx.now))
    )
  drafts = exams
    .filter(exam => exam.status is :draft)
    .map(exam => (exam.id, draft_for(db, viewer, exam.id, days)))

  prove every (id, number, next) in announcements {
    follows(db, id, number, next, first_day, days)
      and next.reason == reason
      and not reason.is_blank()
      and announcing.is_sound(next, db, viewer, today)
  }

  for (id, number, next) in announcements {
    invariant every key: (Text, Int) {
      identical(db.announcements.row(key), (old db).announcements.row(key))
        or any it in announcements {
          (it.0, it.1) == key and identical(db.announcements.row(key), some(it.2))
        }
    }

    db.announcements.insert((id, number), next)
  }

  for (id, draft) in drafts { db.drafts.put(id, Private(faculty_owner, draft)) }
  prove every (_, _, next) in announcements { announcing.is_sound(next, db, viewer, today) }
}

fn as_shown(exam: Exam) -> Moving {
  ExamDetails { name, date, .. } = exam.details
  Moving { id: exam.id, name, date, is_announced: exam.status is :announced }
}

fn later(day: Date, days: Days) -> Date {
  day.plus_days(days) else panic("no test is set near the last date that there is")
}

fn check_movable(exams: [Exam], days: Days, reason: Reason, today: Date) {
  if exams.is_empty() {
    fail calls.invalid("There's no test to move on or after that day.")
  }

  too_far = exams
    .filter(exam => not is_within_two_years(later(exam.details.date, days), today))
    .map(exam => "{exam.details.name} ({day_and_year_text(exam.details.date)})")
  if not too_far.is_empty() {
    fail calls.invalid("That would put {too_far.join(", ")} more than two years from today.")
  }

  if reason.is_blank() and exams.any(exam => exam.status is :announced) {
    fail calls.invalid("Tell the students why it has changed.", field: "reason")
  }
}

// It's a new announcement like any other, so each chapter has to qualify on the new day.
fn announcement_for(
  db: State,
  viewer: Faculty,
  exam: Exam,
  days: Days,
  reason: Reason,
  now: Moment,
) -> Announcement {
  claim if succeeds {
    time.days_between(exam.details.date, result.exam.date) == days
      and result.reason == reason
      and announcing.is_sound(result, db, viewer, today_at(now))
  }

  details = ExamDetails { ..exam.details, date: later(exam.details.date, days) }
  proposal = Proposal { details, chapters: exam.listed, reason }
  announcing.checked(db, viewer, proposal, now) catch CallError(refusal) {
    fail calls.invalid("{details.name} can't move to {day_text(details.date)}. {refusal.message}")
  }
}

fn draft_for(db: State, viewer: Faculty, id: Str, days: Days) -> SavedDraft {
  draft = viewer.draft(db, id) else panic("it has just been found")
  SavedDraft { ..draft, date: later(draft.date, days) }
}

// Whether `next` comes straight after the announcement that stands for a test that's to move, and
// has it that many days later.
spec fn follows(
  db: State,
  id: Str,
  number: Int,
  next: Announcement,
  first_day: Date,
  days: Int,
) -> Bool {
  db.is_latest(id, number - 1)
    and db.announcements.row((id, number - 1)) is some(last)
    and not last.is_canceled
    and last.exam.date >= first_day
    and time.days_between(last.exam.date, next.exam.date) == days
}
