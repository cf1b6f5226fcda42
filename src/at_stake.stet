// Works out what the coming tests have at stake in one course's plan. share/stakes.stet then says
// what a change to that plan would do to them.
part specs/at_stake

import time { Date }
import unicode
import ../share/calendar { day_text }
import ../share/exam { Exam, ExamDetails }
import ../share/forecast { is_in_time }
import ../share/stakes { Stake }
import ./saved_exams
import ./snapshot { Snapshot, Strand }
import ./state { CourseKey, State }

// What each coming exam that a batch sits needs from its plan for this subject.
pub fn for_course(center: Snapshot, strand: Strand, batch_id: Str) -> List<Stake> {
  claim every exam in center.exams {
    if exam.is_upcoming(center.today) and exam.is_for(batch_id) {
      any stake in result { is_stake_in(stake, exam, strand) }
    }
  }

  claim every stake in result {
    any exam in center.exams {
      exam.is_upcoming(center.today)
        and exam.is_for(batch_id)
        and is_stake_in(stake, exam, strand)
        and has_rest_right(stake, exam, strand, batch_id)
    }
  }

  name_keys = center.exams
    .filter(exam => exam.is_upcoming(center.today))
    .map(exam => unicode.name_key(exam.details.name))
  center.exams
    .filter(exam => exam.is_upcoming(center.today) and exam.is_for(batch_id))
    .map(exam => stake_in(exam, strand, batch_id, name_keys, center.today))
}

fn stake_in(exam: Exam, strand: Strand, batch_id: Str, name_keys: [Text], today: Date) -> Stake {
  claim is_stake_in(result, exam, strand) and has_rest_right(result, exam, strand, batch_id)

  chapters = strand.subject.chapters.map(chapter => chapter.id)
  Stake {
    exam_id: exam.id,
    name: exam.details.name,
    exam: told_apart(exam.details, name_keys, today),
    date: exam.details.date,
    listed: chapters.filter(id => exam.listed.has(id)),
    ready_elsewhere: chapters.filter(id => {
      not exam.listed.has(id) and strand.courses.all(course => {
        course.batch_id == batch_id
          or course.forecast.finishes_before(id, exam.details.date)
          or not exam.is_for(course.batch_id)
      })
    }),
  }
}

fn told_apart(exam: ExamDetails, name_keys: [Text], today: Date) -> Text {
  own = unicode.name_key(exam.name)
  if name_keys.count(it => it == own) > 1 {
    "{exam.name} ({day_text(exam.date, today)})"
  } else {
    exam.name
  }
}
