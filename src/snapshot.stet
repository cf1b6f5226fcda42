// Everything that the faculty's screens are worked out from, as plain values. Which chapters
// qualify is never saved, so it can't fall out of step with the plans or the date.
import calls
import time { Date }
import ../share/calendar { today_at }
import ./access { Faculty }
import ./courses { Course }
import ./state { Name, State, Subject }

pub data ExamDetails { name: Name, date: Date }
pub data Exam { key id: Text, details: ExamDetails }

// One subject, and its course in every batch.
pub data Strand { id: Text, subject: Subject, courses: List<Course> }

// The exams are in order of date.
pub data Snapshot { today: Date, strands: List<Strand>, exams: List<Exam> }

pub fn take_snapshot(db: State, viewer: Faculty, now: Moment) -> Snapshot {
  strands = db.subjects.all().to_list().map(((id, subject)) => {
    Strand { id, subject, courses: courses.of_subject(db, viewer, id) }
  })

  exams = db.drafts.all().keys().map(id => find_exam(db, viewer, id))
  Snapshot { today: today_at(now), strands, exams: exams.sorted_by(exam => exam.details.date) }
}

pub fn find_exam(db: State, viewer: Faculty, id: Str) -> Exam {
  draft = viewer.draft(db, id) else fail calls.not_found("That test has been deleted.")
  Exam { id, details: ExamDetails { name: draft.name, date: draft.date } }
}

pub fn Exam.is_upcoming(self, today: Date) -> Bool { @details.date >= today }
