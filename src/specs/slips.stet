// What the claims about flags mean.
part of slips

// ## Which flags there have to be, by the snapshot

spec fn is_late(exam: Exam, chapter: Chapter, course: Course, today: Date) -> Bool {
  exam.status is :announced and today <= exam.details.date and misses(exam, chapter, course)
}

spec fn misses(exam: Exam, chapter: Chapter, course: Course) -> Bool {
  exam.is_for(course.batch_id)
    and exam.listed.has(chapter.id)
    and not is_in_time(course.forecast, chapter.id, exam.details.date)
}

spec fn is_about(slip: Slip, exam: Exam, chapter: Chapter, course: Course) -> Bool {
  slip.exam_id == exam.id
    and slip.chapter_id == chapter.id
    and slip.batch_id == course.batch_id
    and slip.subject_id == course.subject_id
    and slip.is_mine == course.is_mine
}

// Whether `slips` has one for each chapter of this subject and each batch that's late with it.
spec fn covers(slips: [Slip], exam: Exam, strand: Strand, today: Date) -> Bool {
  every chapter in strand.subject.chapters {
    every course in strand.courses {
      if is_late(exam, chapter, course, today) {
        any slip in slips { is_about(slip, exam, chapter, course) }
      }
    }
  }
}

// Whether this is about one of the subject's chapters, and a batch that's late with it.
spec fn is_founded(slip: Slip, exam: Exam, strand: Strand) -> Bool {
  any chapter in strand.subject.chapters {
    any course in strand.courses {
      is_about(slip, exam, chapter, course) and misses(exam, chapter, course)
    }
  }
}

// ## Which flags there have to be, by the saved rows

// Whether the announcement that stands for a coming test is for this course's batch, and lists a
// chapter that its saved plan isn't expected to finish in time.
pub spec fn is_slipping(
  db: State,
  viewer: Faculty,
  today: Date,
  exam_id: Str,
  chapter_id: Str,
  key: CourseKey,
) -> Bool {
  db.batches.row(key.0) is not none
    and db.is_sat_by(exam_id, key.0)
    and db.has_chapter(key.1, chapter_id)
    and any day: Date {
      db.lists(exam_id, chapter_id, day)
        and today <= day
        and not (viewer.saved_forecast(db, key, today) is some(forecast)
          and is_in_time(forecast, chapter_id, day))
    }
}

// Whether any reason on this flag was saved for its chapter and its test, has the name of whoever
// gave it, and is going to the head or to them.
spec fn keeps_reason_private(slip: Slip, db: State, viewer: Faculty) -> Bool {
  reason = slip.reason else return slip.reason_by is none
  any excuse in viewer.saved_excuses(db, (slip.batch_id, slip.subject_id)) {
    (excuse.exam_id, excuse.chapter_id) == (slip.exam_id, slip.chapter_id)
      and excuse.reason == reason
      and slip.reason_by == excuse.author.map(id => account.name_of(db, id))
      and (viewer.is_head or excuse.author == viewer.id)
  }
}

// Whether each flag is for a real slip, in a course that this person answers for, and has no reason
// that isn't theirs to read.
pub spec fn are_all_real(slips: [Slip], db: State, viewer: Faculty, today: Date) -> Bool {
  every slip in slips {
    is_slipping(db, viewer, today, slip.exam_id, slip.chapter_id, (slip.batch_id, slip.subject_id))
      and viewer.answers_for(viewer.teaches(db, (slip.batch_id, slip.subject_id)))
      and keeps_reason_private(slip, db, viewer)
  }
}

// Whether each slip in this course, for this test, has a flag if this person answers for it.
pub spec fn has_each_slip(
  slips: [Slip],
  db: State,
  viewer: Faculty,
  today: Date,
  exam_id: Str,
  key: CourseKey,
) -> Bool {
  every chapter_id: Text {
    if is_slipping(db, viewer, today, exam_id, chapter_id, key)
        and viewer.answers_for(viewer.teaches(db, key)) {
      any slip in slips {
        slip.exam_id == exam_id
          and slip.chapter_id == chapter_id
          and slip.batch_id == key.0
          and slip.subject_id == key.1
      }
    }
  }
}

// ## Lemmas, which go from the snapshot to the saved rows

spec fn is_real(slip: Slip, db: State, viewer: Faculty, today: Date) -> Bool {
  key = (slip.batch_id, slip.subject_id)
  is_slipping(db, viewer, today, slip.exam_id, slip.chapter_id, key)
    and slip.is_mine == viewer.teaches(db, key)
}

spec fn is_seen(
  center: Snapshot,
  exam_id: Str,
  chapter_id: Str,
  key: CourseKey,
  is_mine: Bool,
) -> Bool {
  exam = center.exams.first_where(it => it.id == exam_id) else return false
  strand = center.strands.first_where(it => it.id == key.1) else return false
  chapter = strand.subject.chapters.first_where(it => it.id == chapter_id) else return false
  course = strand.courses.first_where(it => it.batch_id == key.0) else return false
  is_late(exam, chapter, course, center.today)
    and course.is_mine == is_mine
    and course.subject_id == key.1
}

proof fn none_is_false(slips: [Slip], center: Snapshot, db: State, viewer: Faculty) {
  require center.is_of(db, viewer)
  require every slip in slips {
    any exam in center.exams {
      exam.is_upcoming(center.today)
        and any strand in center.strands { is_founded(slip, exam, strand) }
    }
  }

  claim every slip in slips { is_real(slip, db, viewer, center.today) }

  prove every exam in center.exams {
    every strand in center.strands {
      every slip in slips {
        if exam.is_upcoming(center.today) and is_founded(slip, exam, strand) {
          is_real(slip, db, viewer, center.today)
        }
      }
    }
  } by {
    founded_is_real(slip, exam, strand, db, viewer, center.today)
  }
}

proof fn founded_is_real(
  slip: Slip,
  exam: Exam,
  strand: Strand,
  db: State,
  viewer: Faculty,
  today: Date,
) {
  require saved_exams.is_as_saved(exam, db), exam.is_upcoming(today), is_founded(slip, exam, strand)
  require db.subjects.row(strand.id) == strand.subject
  require courses.are_as_saved(strand.courses, db, viewer, strand.id, today)
  claim is_real(slip, db, viewer, today)
}

proof fn none_is_missed(slips: [Slip], center: Snapshot, db: State, viewer: Faculty) {
  require center.is_of(db, viewer)
  require every exam in center.exams {
    every strand in center.strands {
      every chapter in strand.subject.chapters {
        every course in strand.courses {
          if is_late(exam, chapter, course, center.today) and viewer.answers_for(course.is_mine) {
            any slip in slips { is_about(slip, exam, chapter, course) }
          }
        }
      }
    }
  }

  claim every exam_id: Text {
    every key: CourseKey { has_each_slip(slips, db, viewer, center.today, exam_id, key) }
  }

  prove every exam_id: Text {
    every key: CourseKey {
      every chapter_id: Text {
        if is_slipping(db, viewer, center.today, exam_id, chapter_id, key) {
          is_seen(center, exam_id, chapter_id, key, viewer.teaches(db, key))
        }
      }
    }
  } by {
    real_is_seen(center, db, viewer, exam_id, chapter_id, key)
  }
}

proof fn real_is_seen(
  center: Snapshot,
  db: State,
  viewer: Faculty,
  exam_id: Str,
  chapter_id: Str,
  key: CourseKey,
) {
  require center.is_of(db, viewer), is_slipping(db, viewer, center.today, exam_id, chapter_id, key)
  claim is_seen(center, exam_id, chapter_id, key, viewer.teaches(db, key))
}
