// Everything that the faculty's screens are worked out from, as plain values. Which chapters
// qualify is never saved, so it can't fall out of step with the plans or the date.
import calls
import time { Date }
import ../share/calendar { today_at }
import ./access { Faculty }
import ./courses { Course }
import ./state { Name, State, Subject }

pub data ExamDetails { name: Name, date: Date }
pub type Status = draft | announced | canceled

// `listed` has the ids of the chapters that students have been told of, and `version` counts the
// announcements.
pub data Exam {
  key id: Text,
  details: ExamDetails,
  status: Status = :draft,
  listed: List<Text> = [],
  version: Int = 0,
}

// One subject, and its course in every batch.
pub data Strand { id: Text, subject: Subject, courses: List<Course> }

// The exams are in order of date.
pub data Snapshot { today: Date, strands: List<Strand>, exams: List<Exam> }

pub fn take_snapshot(db: State, viewer: Faculty, now: Moment) -> Snapshot {
  strands = db.subjects.all().to_list().map(((id, subject)) => {
    Strand { id, subject, courses: courses.of_subject(db, viewer, id) }
  })

  exams = (db.announced_ids() + db.drafts.all().keys()).map(id => find_exam(db, viewer, id))
  Snapshot { today: today_at(now), strands, exams: exams.sorted_by(exam => exam.details.date) }
}

pub fn find_exam(db: State, viewer: Faculty, id: Str) -> Exam {
  if db.latest_announcement(id) is some((version, latest)) {
    return Exam {
      id,
      details: ExamDetails { name: latest.exam.name, date: latest.exam.date },
      status: if latest.is_canceled { :canceled } else { :announced },
      listed: latest.topics.map(topic => topic.chapter_id),
      version,
    }
  }

  draft = viewer.draft(db, id) else fail calls.not_found("That test has been deleted.")
  Exam { id, details: ExamDetails { name: draft.name, date: draft.date } }
}

pub fn Exam.is_upcoming(self, today: Date) -> Bool {
  @status is not :canceled and @details.date >= today
}
