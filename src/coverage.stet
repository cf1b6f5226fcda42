// Works out which chapters qualify for an exam, and which batches hold the others back.
part specs/coverage

import time { Date }
import ../share/calendar { Calendar }
import ../share/forecast { is_in_time, overdue_chapters, qualifies }
import ../share/sitting { sits }
import ./courses { Course }
import ./snapshot { Strand }

// A chapter is `held_back` if some batches finish it in time, and `not_reached` if none does.
pub type Verdict = qualifies | held_back | not_reached

// When one batch is expected to finish a chapter. `ends` is none if it hasn't been planned.
pub data Finish { batch_id: Text, ends: Date?, is_taught: Bool, is_overdue: Bool, is_in_time: Bool }

pub data Holder { batch_id: Text, batch: Text, teacher: Text? }

pub data ChapterCoverage {
  key id: Text,
  name: Text,
  verdict: Verdict,
  holders: List<Holder>,
  finishes: List<Finish>,
}

pub data SubjectCoverage { key id: Text, name: Text, chapters: List<ChapterCoverage> }

// Returns the courses that won't have finished the chapter before the test day.
pub fn holding_back(courses: [Course], chapter: Str, test_day: Date) -> List<Course> {
  claim result == courses.filter(it => not it.forecast.finishes_before(chapter, test_day))

  courses.filter(course => not course.forecast.finishes_before(chapter, test_day))
}

pub fn verdict_on(courses: [Course], chapter: Str, test_day: Date) -> Verdict {
  claim (result is :qualifies) == qualifies(courses.map(it => it.forecast), chapter, test_day)

  in_time = courses.count(course => course.forecast.finishes_before(chapter, test_day))
  if in_time == 0 { :not_reached } else if in_time < courses.size { :held_back } else { :qualifies }
}

pub fn of_strand(
  strand: Strand,
  test_day: Date,
  calendar: Calendar,
  today: Date,
) -> SubjectCoverage {
  overdue = Map.of(strand.courses, it => (it.batch_id, overdue_chapters(it.plan, calendar, today)))
  chapters = strand.subject.chapters.map(chapter => ChapterCoverage {
    id: chapter.id,
    name: chapter.name,
    verdict: verdict_on(strand.courses, chapter.id, test_day),
    holders: holding_back(strand.courses, chapter.id, test_day).map(course => {
      Holder { batch_id: course.batch_id, batch: course.batch, teacher: course.teacher }
    }),
    finishes: strand.courses.map(course => {
      finish_of(course, chapter.id, test_day, overdue[course.batch_id])
    }),
  })

  SubjectCoverage { id: strand.id, name: strand.subject.name, chapters }
}

fn finish_of(course: Course, chapter: Str, test_day: Date, overdue: [Text]) -> Finish {
  Finish {
    batch_id: course.batch_id,
    ends: course.forecast.of_chapter(chapter)?.ends,
    is_taught: course.plan.slot_of(chapter)?.is_taught else false,
    is_overdue: overdue.has(chapter),
    is_in_time: course.forecast.finishes_before(chapter, test_day),
  }
}

// How many chapters, of all the subjects, have this verdict.
pub fn count(strands: [Strand], verdict: Verdict, test_day: Date) -> Int {
  strands.sum(strand => {
    strand.subject.chapters.count(it => verdict_on(strand.courses, it.id, test_day) == verdict)
  })
}
