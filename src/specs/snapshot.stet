// What a snapshot has to have.
part of snapshot

// Whether it has just what's saved: every subject, with every batch's plan, every exam and the
// holidays.
pub spec fn Snapshot.is_of(self, db: State, viewer: Faculty) -> Bool {
  has_every_subject(@strands, db, viewer, @today)
    and saved_exams.has_every_exam(@exams, db)
    and identical(@calendar, db.calendar())
}

pub spec fn has_every_subject(strands: [Strand], db: State, viewer: Faculty, today: Date) -> Bool {
  strands.size == db.subjects.entries().size and every at, strand in strands {
    (strand.id, strand.subject) == db.subjects.entries()[at]
      and courses.are_as_saved(strand.courses, db, viewer, strand.id, today)
  }
}
