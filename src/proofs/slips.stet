// Goes from what the flags say of the snapshot to what they say of the saved rows.
part of slips

spec fn is_real(slip: Slip, db: State, viewer: Faculty, today: Date) -> Bool {
  key = (slip.batch_id, slip.subject_id)
  is_slipping(db, viewer, today, slip.exam_id, slip.chapter_id, key)
    and slip.is_mine == viewer.teaches(db, key)
}

proof fn none_is_false(slips: [Slip], center: Snapshot, db: State, viewer: Faculty) {
  require center.is_of(db, viewer)
  require every slip in slips {
    any exam in center.exams {
      exam.is_upcoming(center.today)
        and any strand in center.strands { is_founded(slip, exam, strand) }
    }
  }

  claim every slip in slips { is_real(slip, db, viewer, center.today) }

  prove every exam in center.exams {
    every strand in center.strands {
      every slip in slips {
        if exam.is_upcoming(center.today) and is_founded(slip, exam, strand) {
          is_real(slip, db, viewer, center.today)
        }
      }
    }
  } by {
    founded_is_real(slip, exam, strand, db, viewer, center.today)
  }
}

proof fn founded_is_real(
  slip: Slip,
  exam: Exam,
  strand: Strand,
  db: State,
  viewer: Faculty,
  today: Date,
) {
  require saved_exams.is_as_saved(exam, db), exam.is_upcoming(today), is_founded(slip, exam, strand)
  require db.subjects.row(strand.id) == strand.subject
  require courses.are_as_saved(strand.courses, db, viewer, strand.id, today)
  claim is_real(slip, db, viewer, today)
}

proof fn none_is_missed(slips: [Slip], center: Snapshot, db: State, viewer: Faculty) {
  require center.is_of(db, viewer)
  require every exam in center.exams {
    every strand in center.strands {
      every chapter in strand.subject.chapters {
        every course in strand.courses {
          if is_late(exam, chapter, course, center.today) and viewer.answers_for(course.is_mine) {
            any slip in slips { is_about(slip, exam, chapter, course) }
          }
        }
      }
    }
  }

  claim every exam_id: Text {
    every key: CourseKey { has_each_slip(slips, db, viewer, center.today, exam_id, key) }
  }

  prove every exam_id: Text {
    every key: CourseKey {
      every chapter_id: Text {
        if is_slipping(db, viewer, center.today, exam_id, chapter_id, key) {
          is_seen(center, exam_id, chapter_id, key, viewer.teaches(db, key))
        }
      }
    }
  } by {
    real_is_seen(center, db, viewer, exam_id, chapter_id, key)
  }
}

spec fn is_seen(
  center: Snapshot,
  exam_id: Str,
  chapter_id: Str,
  key: CourseKey,
  is_mine: Bool,
) -> Bool {
  exam = center.exams.first_where(it => it.id == exam_id) else return false
  strand = center.strands.first_where(it => it.id == key.1) else return false
  chapter = strand.subject.chapters.first_where(it => it.id == chapter_id) else return false
  course = strand.courses.first_where(it => it.batch_id == key.0) else return false
  is_late(exam, chapter, course, center.today)
    and course.is_mine == is_mine
    and course.subject_id == key.1
}

proof fn real_is_seen(
  center: Snapshot,
  db: State,
  viewer: Faculty,
  exam_id: Str,
  chapter_id: Str,
  key: CourseKey,
) {
  require center.is_of(db, viewer), is_slipping(db, viewer, center.today, exam_id, chapter_id, key)
  claim is_seen(center, exam_id, chapter_id, key, viewer.teaches(db, key))
}
