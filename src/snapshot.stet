// Everything that the faculty's screens are worked out from, as plain values. Which chapters
// qualify is never saved, so it can't fall out of step with the plans or the date.
part specs/snapshot

import calls
import time { Date }
import ../share/calendar { Calendar, today_at }
import ../share/exam { Exam }
import ../share/sitting { sits }
import ./access { Faculty }
import ./courses { Course }
import ./saved_exams { all_exams }
import ./state { State, Subject }

// One subject, and its course in every batch.
pub data Strand { id: Text, subject: Subject, courses: List<Course> }

// The exams are in order of date.
pub data Snapshot {
  today: Date,
  days_off: List<Date>,
  calendar: Calendar,
  strands: List<Strand>,
  exams: List<Exam>,
}

pub fn take_snapshot(db: State, viewer: Faculty, now: Moment) -> Snapshot {
  claim if succeeds { result.is_of(db, viewer) and result.today == today_at(now) }

  today = today_at(now)
  strands = db.subjects.all().to_list().map(((id, subject)) => {
    Strand { id, subject, courses: courses.of_subject(db, viewer, id, today) }
  })

  Snapshot {
    today,
    days_off: db.days_off(),
    calendar: db.calendar(),
    strands,
    exams: all_exams(db, viewer),
  }
}

// The same subject, with only the courses of these batches.
pub fn Strand.for_batches(self, batch_ids: List<Text>?) -> Strand {
  Strand {
    id: @id,
    subject: @subject,
    courses: @courses.filter(it => sits(it.batch_id, batch_ids)),
  }
}

pub fn Snapshot.strands_for(self, batch_ids: List<Text>?) -> List<Strand> {
  @strands.map(strand => strand.for_batches(batch_ids))
}

pub fn Snapshot.strand(self, subject_id: Str) -> Strand {
  @strands.first_where(strand => strand.id == subject_id)
    else fail calls.not_found("That subject has been removed.")
}
