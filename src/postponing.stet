// Putting off the coming tests in one go, as when a heat wave closes the center.
part specs/postponing

import calls { CallError, Seen }
import time { Date }
import server/backend { Now, Staff }
import server/private_rows { Private }
import ../share/calendar { day_and_year_text, day_text, is_within_two_years, today_at }
import ../share/exam { Exam, ExamDetails, Moving }
import ../share/texts { Reason }
import ./access { Faculty }
import ./announcing { Proposal }
import ./saved_exams { all_exams }
import ./state { Announcement, faculty_owner, SavedDraft, SavedPutOff, State }

pub type Days = Int where 1 <= it <= 60, "Enter a number of days from 1 to 60."

// How many tests were moved, and by how many days.
pub data Outcome { count: Int, days: Int }

// None until a press of that opening of the form has been saved.
export query outcome(_: Staff, db: State, opening: Int) -> Outcome? {
  db.put_offs.get(opening).map(it => Outcome { count: it.count, days: it.days })
}

// `seen` has the tests in order of date. It can't tell a repeat from a new request, since a form
// whose reply was lost goes on to show the new days. So every press also sends `opening`, a number
// that the page draws when the form is opened.
export mutation put_off(
  staff: Staff,
  edit db: State,
  now: Now,
  opening: Int,
  seen: Seen<List<Moving>>,
  first_day: Date,
  days: Days,
  reason: Reason,
) {
  // One opening moves the tests once at most, whatever else a later press sends.
  spec is_repeat = (old db).put_offs.row(opening) is not none
  claim if is_repeat { succeeds and identical(db, old db) }
  claim if succeeds { db.put_offs.row(opening) is not none }

  claim if succeeds and not is_repeat {
    has_moved_announced(old db, db, first_day, days, reason)
      and has_moved_drafts(old db, db, access.head(staff), first_day, days)
      and identical(db, State {
        ..old db,
        drafts: db.drafts,
        announcements: db.announcements,
        put_offs: db.put_offs,
      })
  }

  // The rules' proofs know only what's claimed here, so they need this too.
  claim if succeeds and not is_repeat {
    first_day >= today_at(now)
      and adds_only_sound(old db, db, access.head(staff), today_at(now))
      and every other: Int {
        other == opening or identical(db.put_offs.row(other), (old db).put_offs.row(other))
      }
  }

  if db.put_offs.has(opening) { return }

  (viewer, today) = (access.head(staff), today_at(now))
  if first_day < today {
    fail calls.invalid("That day has already passed.", field: "first_day")
  }

  exams = to_move(db, viewer, first_day)
  seen.check_unchanged(
    exams.map(exam => exam.as_moving()),
    message: "The tests have changed, so none was moved. Check them, and try again.",
  )
  check_movable(exams, days, reason, today)
  announcements = exams
    .filter(exam => exam.status is :announced)
    .map(exam => (exam.id, exam.version + 1, announcement_for(db, viewer, exam, days, reason, now)))
  drafts = exams
    .filter(exam => exam.status is :draft)
    .map(exam => (exam.id, draft_for(db, viewer, exam.id, days)))
  prove every (id, number, next) in announcements {
    last_to_move(db, id, number, first_day) is some(last)
      and follows(last, next, days, reason)
      and announcing.is_sound(next, db, viewer, today)
  }

  save(edit db, viewer, announcements, drafts)
  prove has_moved_drafts(old db, db, viewer, first_day, days)
  db.put_offs.insert(opening, SavedPutOff { count: exams.size, days })
  prove every (_, _, next) in announcements { announcing.is_sound(next, db, viewer, today) }
}

fn to_move(db: State, viewer: Faculty, first_day: Date) -> List<Exam> {
  claim if succeeds { are_to_move(result, db, viewer, first_day) }

  all_exams(db, viewer).filter(exam => exam.is_held_from(first_day))
}

fn save(
  edit db: State,
  viewer: Faculty,
  announcements: [(Text, Int, Announcement)],
  drafts: [(Text, SavedDraft)],
) {
  proved require viewer.reads_as(faculty_owner)
  claim identical(db, State { ..old db, drafts: db.drafts, announcements: db.announcements })
  claim has_announcements(old db, db, announcements) and has_drafts(old db, db, viewer, drafts)

  for at, (id, number, announcement) in announcements {
    invariant has_announcements(old db, db, announcements[..at])

    db.announcements.insert((id, number), announcement)
  }

  for at, (id, draft) in drafts {
    invariant has_drafts(old db, db, viewer, drafts[..at])

    db.drafts.put(id, Private(faculty_owner, draft))
  }
}

fn later(day: Date, days: Days) -> Date {
  day.plus_days(days) else panic("no test is set near the last date that there is")
}

fn check_movable(exams: [Exam], days: Days, reason: Reason, today: Date) {
  if exams.is_empty() {
    fail calls.invalid("There's no test to move on or after that day.")
  }

  too_far = exams
    .filter(exam => not is_within_two_years(later(exam.details.date, days), today))
    .map(exam => "{exam.details.name} ({day_and_year_text(exam.details.date)})")
  if not too_far.is_empty() {
    fail calls.invalid("That would put {too_far.join(", ")} more than two years from today.")
  }

  if reason.is_blank() and exams.any(exam => exam.status is :announced) {
    fail calls.invalid("Tell the students why it has changed.", field: "reason")
  }
}

// It's a new announcement like any other, so each chapter has to qualify on the new day.
fn announcement_for(
  db: State,
  viewer: Faculty,
  exam: Exam,
  days: Days,
  reason: Reason,
  now: Moment,
) -> Announcement {
  claim if succeeds {
    time.days_between(exam.details.date, result.exam.date) == days
      and result.reason == reason
      and announcing.is_sound(result, db, viewer, today_at(now))
  }

  details = ExamDetails { ..exam.details, date: later(exam.details.date, days) }
  proposal = Proposal { details, chapters: exam.listed, reason }
  announcing.checked(db, viewer, proposal, now) catch CallError(refusal) {
    day = day_text(details.date, today_at(now))
    fail calls.invalid("{details.name} can't move to {day}. {refusal.message}")
  }
}

fn draft_for(db: State, viewer: Faculty, id: Str, days: Days) -> SavedDraft {
  claim is_moved_draft(db, viewer, id, result, days)

  draft = viewer.draft(db, id) else panic("it has just been found")
  SavedDraft { ..draft, date: later(draft.date, days) }
}
