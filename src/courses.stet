// Gathers what's known about a course, which is one subject in one batch.
part specs/courses

import time { Date }
import ../share/calendar { Calendar }
import ../share/forecast { due_day, Forecast, overdue_chapters }
import ../share/plan { Plan }
import ./access { Faculty }
import ./account
import ./state { State, Subject }

pub data Course {
  key batch_id: Text,
  batch: Text,
  subject_id: Text,
  teacher: Text?,
  is_mine: Bool,
  plan: Plan,
  forecast: Forecast,
}

// Has a course for every batch, even one that has no teacher or plan yet.
pub fn of_subject(db: State, viewer: Faculty, subject_id: Str, today: Date) -> List<Course> {
  claim are_as_saved(result, db, viewer, subject_id, today)

  calendar = db.calendar()
  db.batches.all().to_list().map(((batch_id, batch)) => {
    plan = viewer.plan(db, (batch_id, subject_id)).plan
    Course {
      batch_id,
      batch: batch.name,
      subject_id,
      teacher: db.teachers.get((batch_id, subject_id)).map(id => account.name_of(db, id)),
      is_mine: viewer.teaches(db, (batch_id, subject_id)),
      forecast: Forecast(plan, calendar, today),
      plan,
    }
  })
}

pub data CurrentChapter { name: Text, starts: Date, due: Date }

// How far a course has got. `overdue` counts the chapters that should be over by now, and haven't
// been marked as taught.
pub data Progress {
  batch_id: Text,
  batch: Text,
  subject_id: Text,
  subject: Text,
  teacher_id: Text?,
  teacher: Text?,
  is_mine: Bool,
  chapters: Int,
  planned: Int,
  taught: Int,
  overdue: Int,
  current: CurrentChapter?,
}

pub fn all_progress(db: State, viewer: Faculty, today: Date) -> List<Progress> {
  calendar = db.calendar()
  db.subjects.all().to_list().flat_map(((id, subject)) => {
    of_subject(db, viewer, id, today).map(it => progress_of(db, it, subject, calendar, today))
  })
}

fn progress_of(
  db: State,
  course: Course,
  subject: Subject,
  calendar: Calendar,
  today: Date,
) -> Progress {
  Course { batch_id, batch, subject_id, teacher, is_mine, plan, .. } = course
  Progress {
    batch_id,
    batch,
    subject_id,
    subject: subject.name,
    teacher_id: db.teachers.get((batch_id, subject_id)),
    teacher,
    is_mine,
    chapters: subject.chapters.size,
    planned: plan.slots.size,
    taught: plan.slots.count(slot => slot.is_taught),
    overdue: overdue_chapters(plan, calendar, today).size,
    current: plan.current().map(slot => CurrentChapter {
      name: subject.name_of(slot.chapter),
      starts: slot.starts,
      due: due_day(plan, slot, calendar),
    }),
  }
}
