// What an exam that's found has to have.
part of saved_exams

pub spec fn has_every_exam(exams: [Exam], db: State) -> Bool {
  (every exam in exams { is_as_saved(exam, db) }) and every id: Text {
    (db.is_announced(id) or db.drafts.row(id) is not none) == any exam in exams { exam.id == id }
  }
}

// An exam that has been announced has the date, the batches and the chapters of its latest
// announcement.
pub spec fn is_as_saved(exam: Exam, db: State) -> Bool {
  if exam.status is :draft {
    return not db.is_announced(exam.id) and exam.listed.is_empty()
  }

  latest = db.announcements.row((exam.id, exam.version)) else return false
  db.is_latest(exam.id, exam.version)
    and exam.details.date == latest.exam.date
    and (exam.status is :canceled) == latest.is_canceled
    and exam.listed == latest.topics.map(topic => topic.chapter_id)
    and every batch_id: Text { exam.is_for(batch_id) == latest.is_for(batch_id) }
}

pub spec fn has_draft_date(exam: Exam, db: State, viewer: Faculty) -> Bool {
  exam.status is not :draft or viewer.saved_draft(db, exam.id)?.date == exam.details.date
}
