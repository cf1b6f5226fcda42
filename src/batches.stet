// The center's batches, and who teaches each of their subjects.
import calls { Edit }
import server/backend { Now, Staff, Tx, User }
import ../share/calendar { day_text, today_at }
import ../share/texts { Name }
import ./access
import ./courses { Progress }
import ./naming
import ./people
import ./state { Batch, CourseKey, State }
import ./syllabus

pub data BatchName { key id: Text, name: Text }
pub data BatchSummary { key id: Text, name: Name, courses: List<Progress> }
pub data BatchList { batches: List<BatchSummary>, may_manage: Bool }

export query list(user: User, db: State, now: Now) -> BatchList {
  viewer = access.faculty(user)
  progress = courses.all_progress(db, viewer, today_at(now))
  batches = db.batches.all().to_list().map(((id, batch)) => BatchSummary {
    id,
    name: batch.name,
    courses: progress.filter(course => course.batch_id == id),
  })

  BatchList { batches, may_manage: viewer.may_manage() }
}

export mutation add(_: Staff, edit db: State, edit tx: Tx, name: Name) -> Text {
  id = tx.new_id()
  db.batches.insert(id, Batch { name: naming.distinct(name, other_names(db, id)) })
  id
}

export mutation rename(_: Staff, edit db: State, id: Text, name: Edit<Name>) -> Name {
  new_name = naming.distinct(name.over(find(db, id).name), other_names(db, id))
  db.batches.put(id, Batch { name: new_name })
  new_name
}

export mutation remove(_: Staff, edit db: State, edit tx: Tx, id: Text) {
  today = today_at(tx.now)
  tests = db.coming_tests_of(id, today).map(exam => "{exam.name} ({day_text(exam.date, today)})")
  if not tests.is_empty() {
    fail calls.invalid(
      "Students have been told that it sits {tests.join(", ")}. Announce that it's dropped first."
    )
  }

  db.batches.remove(id)
  for subject_id in db.subjects.all().keys() {
    invariant every key: CourseKey {
      key.0 == id or identical(db.plans.row(key), (old db).plans.row(key))
    }

    db.teachers.remove((id, subject_id))
    db.plans.remove((id, subject_id))
  }
}

// The plan stays as it is, for the new teacher to carry on with.
export mutation assign(
  _: Staff,
  edit db: State,
  edit tx: Tx,
  batch_id: Text,
  subject_id: Text,
  teacher_id: Text?,
) {
  _ = (find(db, batch_id), syllabus.find(db, subject_id))
  id = teacher_id else return db.teachers.remove((batch_id, subject_id))
  if not (tx.members.get(id) is some(member) and people.can_teach(member)) {
    fail calls.invalid("That person isn't a teacher here.")
  }

  db.teachers.put((batch_id, subject_id), id)
}

pub fn all_names(db: State) -> List<BatchName> {
  db.batches.all().map(row => BatchName { id: row.key(), name: row.value().name })
}

pub fn find(db: State, id: Str) -> Batch {
  db.batches.get(id) else fail calls.not_found("That batch has been removed.")
}

fn other_names(db: State, id: Str) -> List<Text> {
  db.batches.all().to_list().filter(row => row.0 != id).map(row => Text(row.1.name))
}
