// Everything that the faculty's screens are worked out from, as plain values. Which chapters
// qualify is never saved, so it can't fall out of step with the plans or the date.
import calls
import time { Date }
import unicode
import ../share/calendar { Calendar, day_text, today_at }
import ../share/forecast { is_in_time }
import ../share/sitting { is_among }
import ../share/stakes { Stake }
import ../share/texts { Name }
import ./access { Faculty }
import ./batches
import ./courses { Course }
import ./state { CourseKey, State, Subject }

// `batch_ids` says who sits it, and is none for all batches, including any that are added later.
pub data ExamDetails { name: Name, date: Date, batch_ids: List<Text>? = none }

pub type Status = draft | announced | canceled

// `listed` has the ids of the chapters that students have been told of, and `version` counts the
// announcements. `batch_names` has what the batches in `details` are called now.
pub data Exam {
  key id: Text,
  details: ExamDetails,
  status: Status = :draft,
  listed: List<Text> = [],
  version: Int = 0,
  batch_names: List<Text>? = none,
}

// One subject, and its course in every batch.
pub data Strand { id: Text, subject: Subject, courses: List<Course> }

// The exams are in order of date.
pub data Snapshot {
  today: Date,
  days_off: List<Date>,
  calendar: Calendar,
  strands: List<Strand>,
  exams: List<Exam>,
}

pub fn take_snapshot(db: State, viewer: Faculty, now: Moment) -> Snapshot {
  claim if succeeds { result.is_of(db, viewer) and result.today == today_at(now) }

  today = today_at(now)
  strands = db.subjects.all().to_list().map(((id, subject)) => {
    Strand { id, subject, courses: courses.of_subject(db, viewer, id, today) }
  })

  Snapshot {
    today,
    days_off: db.days_off(),
    calendar: db.calendar(),
    strands,
    exams: all_exams(db, viewer),
  }
}

// In order of date.
pub fn all_exams(db: State, viewer: Faculty) -> List<Exam> {
  claim if succeeds {
    has_every_exam(result, db) and every exam in result { exam.has_draft_date(db, viewer) }
  }

  (db.announced_ids() + db.drafts.all().keys())
    .map(id => find_exam(db, viewer, id))
    .sorted_by(exam => exam.details.date)
}

pub fn find_exam(db: State, viewer: Faculty, id: Str) -> Exam {
  claim if succeeds {
    result.id == id and result.is_as_saved(db) and result.has_draft_date(db, viewer)
  }

  if db.latest_announcement(id) is some((version, latest)) {
    return Exam {
      id,
      details: ExamDetails {
        name: latest.exam.name,
        date: latest.exam.date,
        batch_ids: latest.batches.map(named => named.map(it => it.id)),
      },
      status: if latest.is_canceled { :canceled } else { :announced },
      listed: latest.topics.map(topic => topic.chapter_id),
      version,
      batch_names: latest.batches.map(
        named => named.map(it => db.batches.get(it.id)?.name else it.name)
      ),
    }
  }

  draft = viewer.draft(db, id) else fail calls.not_found("That test has been deleted.")
  picked = draft.batch_ids.map(ids => batches.all_names(db).filter(it => ids.has(it.id)))
  Exam {
    id,
    details: ExamDetails {
      name: draft.name,
      date: draft.date,
      batch_ids: picked.map(all => all.map(it => it.id)),
    },
    batch_names: picked.map(all => all.map(it => it.name)),
  }
}

pub fn Exam.is_upcoming(self, today: Date) -> Bool {
  @status is not :canceled and @details.date >= today
}

pub fn Exam.is_for(self, batch_id: Str) -> Bool { is_among(batch_id, @details.batch_ids) }

// The same subject, with only the courses of these batches.
pub fn Strand.for_batches(self, batch_ids: List<Text>?) -> Strand {
  Strand {
    id: @id,
    subject: @subject,
    courses: @courses.filter(it => is_among(it.batch_id, batch_ids)),
  }
}

pub fn Snapshot.strands_for(self, batch_ids: List<Text>?) -> List<Strand> {
  @strands.map(strand => strand.for_batches(batch_ids))
}

// What each coming exam that a batch sits needs from its plan for this subject.
pub fn Snapshot.stakes(self, strand: Strand, batch_id: Str) -> List<Stake> {
  claim every exam in @exams {
    if exam.is_upcoming(@today) and exam.is_for(batch_id) {
      any stake in result { is_stake_in(stake, exam, strand) }
    }
  }

  claim every stake in result {
    any exam in @exams {
      exam.is_upcoming(@today)
        and exam.is_for(batch_id)
        and is_stake_in(stake, exam, strand)
        and has_rest_right(stake, exam, strand, batch_id)
    }
  }

  name_keys =
    @exams.filter(exam => exam.is_upcoming(@today)).map(exam => unicode.name_key(exam.details.name))
  @exams
    .filter(exam => exam.is_upcoming(@today) and exam.is_for(batch_id))
    .map(exam => stake_in(exam, strand, batch_id, name_keys, @today))
}

fn stake_in(exam: Exam, strand: Strand, batch_id: Str, name_keys: [Text], today: Date) -> Stake {
  claim is_stake_in(result, exam, strand) and has_rest_right(result, exam, strand, batch_id)

  chapters = strand.subject.chapters.map(chapter => chapter.id)
  Stake {
    exam_id: exam.id,
    name: exam.details.name,
    exam: told_apart(exam.details, name_keys, today),
    date: exam.details.date,
    listed: chapters.filter(id => exam.listed.has(id)),
    ready_elsewhere: chapters.filter(id => {
      not exam.listed.has(id) and strand.courses.all(course => {
        course.batch_id == batch_id
          or course.forecast.finishes_before(id, exam.details.date)
          or not exam.is_for(course.batch_id)
      })
    }),
  }
}

fn told_apart(exam: ExamDetails, name_keys: [Text], today: Date) -> Text {
  own = unicode.name_key(exam.name)
  if name_keys.count(it => it == own) > 1 {
    "{exam.name} ({day_text(exam.date, today)})"
  } else {
    exam.name
  }
}

pub fn Snapshot.strand(self, subject_id: Str) -> Strand {
  @strands.first_where(strand => strand.id == subject_id)
    else fail calls.not_found("That subject has been removed.")
}

// ## What a snapshot has to have

// Whether it has just what's saved: every subject, with every batch's plan, every exam and the
// holidays.
pub spec fn Snapshot.is_of(self, db: State, viewer: Faculty) -> Bool {
  has_every_subject(@strands, db, viewer, @today)
    and has_every_exam(@exams, db)
    and identical(@calendar, db.calendar())
}

pub spec fn has_every_subject(strands: [Strand], db: State, viewer: Faculty, today: Date) -> Bool {
  strands.size == db.subjects.entries().size and every at, strand in strands {
    (strand.id, strand.subject) == db.subjects.entries()[at]
      and courses.are_as_saved(strand.courses, db, viewer, strand.id, today)
  }
}

pub spec fn has_every_exam(exams: [Exam], db: State) -> Bool {
  (every exam in exams { exam.is_as_saved(db) }) and every id: Text {
    (db.is_announced(id) or db.drafts.row(id) is not none) == any exam in exams { exam.id == id }
  }
}

// An exam that has been announced has the date, the batches and the chapters of its latest
// announcement.
pub spec fn Exam.is_as_saved(self, db: State) -> Bool {
  if @status is :draft { return not db.is_announced(@id) and @listed.is_empty() }
  latest = db.announcements.row((@id, @version)) else return false
  db.is_latest(@id, @version)
    and @details.date == latest.exam.date
    and (@status is :canceled) == latest.is_canceled
    and @listed == latest.topics.map(topic => topic.chapter_id)
    and every batch_id: Text { @is_for(batch_id) == latest.is_for(batch_id) }
}

pub spec fn Exam.has_draft_date(self, db: State, viewer: Faculty) -> Bool {
  @status is not :draft or viewer.saved_draft(db, @id)?.date == @details.date
}

// ## What the stakes have to have

// Whether each of the course's chapters that's announced for a coming test that its batch sits is
// in that test's stake.
pub spec fn has_every_list(stakes: [Stake], db: State, key: CourseKey, today: Date) -> Bool {
  every exam_id: Text {
    every chapter_id: Text {
      every day: Date {
        if db.lists(exam_id, chapter_id, day)
            and today <= day
            and db.is_sat_by(exam_id, key.0)
            and db.has_chapter(key.1, chapter_id) {
          any stake in stakes {
            stake.exam_id == exam_id and stake.date == day and stake.listed.has(chapter_id)
          }
        }
      }
    }
  }
}

pub proof fn stakes_have_every_list(
  stakes: [Stake],
  center: Snapshot,
  strand: Strand,
  batch_id: Str,
  db: State,
) {
  require has_every_exam(center.exams, db), db.subjects.row(strand.id) == strand.subject
  require every exam in center.exams {
    if exam.is_upcoming(center.today) and exam.is_for(batch_id) {
      any stake in stakes { is_stake_in(stake, exam, strand) }
    }
  }

  claim has_every_list(stakes, db, (batch_id, strand.id), center.today)
}

// Whether it's this exam's stake, and has just those of the subject's chapters that are announced.
pub spec fn is_stake_in(stake: Stake, exam: Exam, strand: Strand) -> Bool {
  stake.exam_id == exam.id
    and stake.date == exam.details.date
    and (every chapter in stake.listed { exam.listed.has(chapter) })
    and every chapter in strand.subject.chapters {
      stake.listed.has(chapter.id) == exam.listed.has(chapter.id)
    }
}

// Whether `ready_elsewhere` has each other chapter that the exam's other batches have ready,
// and no more.
pub spec fn has_rest_right(stake: Stake, exam: Exam, strand: Strand, batch_id: Str) -> Bool {
  (every chapter in stake.ready_elsewhere { strand.is_ready_apart_from(batch_id, chapter, exam) })
    and every chapter in strand.subject.chapters {
      if not stake.listed.has(chapter.id)
          and strand.is_ready_apart_from(batch_id, chapter.id, exam) {
        stake.ready_elsewhere.has(chapter.id)
      }
    }
}

pub spec fn Strand.is_ready_apart_from(self, batch_id: Str, chapter: Str, exam: Exam) -> Bool {
  every course in @courses {
    course.batch_id == batch_id
      or not exam.is_for(course.batch_id)
      or is_in_time(course.forecast, chapter, exam.details.date)
  }
}
