// What a course's stakes have to have.
part of at_stake

// Whether each of the course's chapters that's announced for a coming test that its batch sits is
// in that test's stake.
pub spec fn has_every_list(stakes: [Stake], db: State, key: CourseKey, today: Date) -> Bool {
  every exam_id: Text {
    every chapter_id: Text {
      every day: Date {
        if db.lists(exam_id, chapter_id, day)
            and today <= day
            and db.is_sat_by(exam_id, key.0)
            and db.has_chapter(key.1, chapter_id) {
          any stake in stakes {
            stake.exam_id == exam_id and stake.date == day and stake.listed.has(chapter_id)
          }
        }
      }
    }
  }
}

// Whether it's this exam's stake, and has just those of the subject's chapters that are announced.
pub spec fn is_stake_in(stake: Stake, exam: Exam, strand: Strand) -> Bool {
  stake.exam_id == exam.id
    and stake.date == exam.details.date
    and (every chapter in stake.listed { exam.listed.has(chapter) })
    and every chapter in strand.subject.chapters {
      stake.listed.has(chapter.id) == exam.listed.has(chapter.id)
    }
}

// Whether `ready_elsewhere` has each other chapter that the exam's other batches have ready,
// and no more.
pub spec fn has_rest_right(stake: Stake, exam: Exam, strand: Strand, batch_id: Str) -> Bool {
  (every chapter in stake.ready_elsewhere { is_ready_apart_from(strand, batch_id, chapter, exam) })
    and every chapter in strand.subject.chapters {
      if not stake.listed.has(chapter.id)
          and is_ready_apart_from(strand, batch_id, chapter.id, exam) {
        stake.ready_elsewhere.has(chapter.id)
      }
    }
}

pub spec fn is_ready_apart_from(strand: Strand, batch_id: Str, chapter: Str, exam: Exam) -> Bool {
  every course in strand.courses {
    course.batch_id == batch_id
      or not exam.is_for(course.batch_id)
      or is_in_time(course.forecast, chapter, exam.details.date)
  }
}

// ## Lemmas

pub proof fn stakes_have_every_list(
  stakes: [Stake],
  center: Snapshot,
  strand: Strand,
  batch_id: Str,
  db: State,
) {
  require saved_exams.has_every_exam(center.exams, db), db.subjects.row(strand.id) == strand.subject
  require every exam in center.exams {
    if exam.is_upcoming(center.today) and exam.is_for(batch_id) {
      any stake in stakes { is_stake_in(stake, exam, strand) }
    }
  }

  claim has_every_list(stakes, db, (batch_id, strand.id), center.today)
}
