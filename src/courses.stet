// Gathers what's known about a course, which is one subject in one batch.
import ../share/plan { Plan }
import ./access { Faculty }
import ./account
import ./state { State }

pub data Course {
  key batch_id: Text,
  batch: Text,
  subject_id: Text,
  teacher: Text?,
  is_mine: Bool,
  plan: Plan,
}

// Has a course for every batch, even one that has no teacher or plan yet.
pub fn of_subject(db: State, viewer: Faculty, subject_id: Str) -> List<Course> {
  db.batches.all().to_list().map(((batch_id, batch)) => Course {
    batch_id,
    batch: batch.name,
    subject_id,
    teacher: db.teachers.get((batch_id, subject_id)).map(id => account.name_of(db, id)),
    is_mine: viewer.teaches(db, (batch_id, subject_id)),
    plan: viewer.plan(db, (batch_id, subject_id)).plan,
  })
}
