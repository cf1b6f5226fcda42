// Everything that the faculty's screens are worked out from, as plain values. Which chapters
// qualify is never saved, so it can't fall out of step with the plans or the date.
import calls
import time { Date }
import unicode
import ../share/calendar { Calendar, day_text, today_at }
import ../share/exam { Exam, ExamDetails }
import ../share/forecast { is_in_time }
import ../share/sitting { is_among }
import ../share/stakes { Stake }
import ./access { Faculty }
import ./batches
import ./courses { Course }
import ./saved_exams { all_exams }
import ./state { CourseKey, State, Subject }

// One subject, and its course in every batch.
pub data Strand { id: Text, subject: Subject, courses: List<Course> }

// The exams are in order of date.
pub data Snapshot {
  today: Date,
  days_off: List<Date>,
  calendar: Calendar,
  strands: List<Strand>,
  exams: List<Exam>,
}

pub fn take_snapshot(db: State, viewer: Faculty, now: Moment) -> Snapshot {
  claim if succeeds { result.is_of(db, viewer) and result.today == today_at(now) }

  today = today_at(now)
  strands = db.subjects.all().to_list().map(((id, subject)) => {
    Strand { id, subject, courses: courses.of_subject(db, viewer, id, today) }
  })

  Snapshot {
    today,
    days_off: db.days_off(),
    calendar: db.calendar(),
    strands,
    exams: all_exams(db, viewer),
  }
}

// The same subject, with only the courses of these batches.
pub fn Strand.for_batches(self, batch_ids: List<Text>?) -> Strand {
  Strand {
    id: @id,
    subject: @subject,
    courses: @courses.filter(it => is_among(it.batch_id, batch_ids)),
  }
}

pub fn Snapshot.strands_for(self, batch_ids: List<Text>?) -> List<Strand> {
  @strands.map(strand => strand.for_batches(batch_ids))
}

// What each coming exam that a batch sits needs from its plan for this subject.
pub fn Snapshot.stakes(self, strand: Strand, batch_id: Str) -> List<Stake> {
  claim every exam in @exams {
    if exam.is_upcoming(@today) and exam.is_for(batch_id) {
      any stake in result { is_stake_in(stake, exam, strand) }
    }
  }

  claim every stake in result {
    any exam in @exams {
      exam.is_upcoming(@today)
        and exam.is_for(batch_id)
        and is_stake_in(stake, exam, strand)
        and has_rest_right(stake, exam, strand, batch_id)
    }
  }

  name_keys =
    @exams.filter(exam => exam.is_upcoming(@today)).map(exam => unicode.name_key(exam.details.name))
  @exams
    .filter(exam => exam.is_upcoming(@today) and exam.is_for(batch_id))
    .map(exam => stake_in(exam, strand, batch_id, name_keys, @today))
}

fn stake_in(exam: Exam, strand: Strand, batch_id: Str, name_keys: [Text], today: Date) -> Stake {
  claim is_stake_in(result, exam, strand) and has_rest_right(result, exam, strand, batch_id)

  chapters = strand.subject.chapters.map(chapter => chapter.id)
  Stake {
    exam_id: exam.id,
    name: exam.details.name,
    exam: told_apart(exam.details, name_keys, today),
    date: exam.details.date,
    listed: chapters.filter(id => exam.listed.has(id)),
    ready_elsewhere: chapters.filter(id => {
      not exam.listed.has(id) and strand.courses.all(course => {
        course.batch_id == batch_id
          or course.forecast.finishes_before(id, exam.details.date)
          or not exam.is_for(course.batch_id)
      })
    }),
  }
}

fn told_apart(exam: ExamDetails, name_keys: [Text], today: Date) -> Text {
  own = unicode.name_key(exam.name)
  if name_keys.count(it => it == own) > 1 {
    "{exam.name} ({day_text(exam.date, today)})"
  } else {
    exam.name
  }
}

pub fn Snapshot.strand(self, subject_id: Str) -> Strand {
  @strands.first_where(strand => strand.id == subject_id)
    else fail calls.not_found("That subject has been removed.")
}

// ## What a snapshot has to have

// Whether it has just what's saved: every subject, with every batch's plan, every exam and the
// holidays.
pub spec fn Snapshot.is_of(self, db: State, viewer: Faculty) -> Bool {
  has_every_subject(@strands, db, viewer, @today)
    and saved_exams.has_every_exam(@exams, db)
    and identical(@calendar, db.calendar())
}

pub spec fn has_every_subject(strands: [Strand], db: State, viewer: Faculty, today: Date) -> Bool {
  strands.size == db.subjects.entries().size and every at, strand in strands {
    (strand.id, strand.subject) == db.subjects.entries()[at]
      and courses.are_as_saved(strand.courses, db, viewer, strand.id, today)
  }
}

// ## What the stakes have to have

// Whether each of the course's chapters that's announced for a coming test that its batch sits is
// in that test's stake.
pub spec fn has_every_list(stakes: [Stake], db: State, key: CourseKey, today: Date) -> Bool {
  every exam_id: Text {
    every chapter_id: Text {
      every day: Date {
        if db.lists(exam_id, chapter_id, day)
            and today <= day
            and db.is_sat_by(exam_id, key.0)
            and db.has_chapter(key.1, chapter_id) {
          any stake in stakes {
            stake.exam_id == exam_id and stake.date == day and stake.listed.has(chapter_id)
          }
        }
      }
    }
  }
}

pub proof fn stakes_have_every_list(
  stakes: [Stake],
  center: Snapshot,
  strand: Strand,
  batch_id: Str,
  db: State,
) {
  require saved_exams.has_every_exam(center.exams, db), db.subjects.row(strand.id) == strand.subject
  require every exam in center.exams {
    if exam.is_upcoming(center.today) and exam.is_for(batch_id) {
      any stake in stakes { is_stake_in(stake, exam, strand) }
    }
  }

  claim has_every_list(stakes, db, (batch_id, strand.id), center.today)
}

// Whether it's this exam's stake, and has just those of the subject's chapters that are announced.
pub spec fn is_stake_in(stake: Stake, exam: Exam, strand: Strand) -> Bool {
  stake.exam_id == exam.id
    and stake.date == exam.details.date
    and (every chapter in stake.listed { exam.listed.has(chapter) })
    and every chapter in strand.subject.chapters {
      stake.listed.has(chapter.id) == exam.listed.has(chapter.id)
    }
}

// Whether `ready_elsewhere` has each other chapter that the exam's other batches have ready,
// and no more.
pub spec fn has_rest_right(stake: Stake, exam: Exam, strand: Strand, batch_id: Str) -> Bool {
  (every chapter in stake.ready_elsewhere { strand.is_ready_apart_from(batch_id, chapter, exam) })
    and every chapter in strand.subject.chapters {
      if not stake.listed.has(chapter.id)
          and strand.is_ready_apart_from(batch_id, chapter.id, exam) {
        stake.ready_elsewhere.has(chapter.id)
      }
    }
}

pub spec fn Strand.is_ready_apart_from(self, batch_id: Str, chapter: Str, exam: Exam) -> Bool {
  every course in @courses {
    course.batch_id == batch_id
      or not exam.is_for(course.batch_id)
      or is_in_time(course.forecast, chapter, exam.details.date)
  }
}
