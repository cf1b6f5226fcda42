// What the first screen shows each kind of person.
import time { Date }
import server/backend { Now, User }
import ./access
import ./courses { Progress }
import ./exams { ExamSummary }
import ./notices { Board }
import ./slips { Slip }
import ./snapshot { take_snapshot }
import ./state { State }

// How far the head has got with setting the center up.
pub data Setup { has_syllabus: Bool, has_batches: Bool, has_teachers: Bool, has_tests: Bool }

// `setup` and `to_chase` are only for the head. The second has other people's courses that lack a
// teacher, or aren't fully planned or marked.
pub data Desk {
  today: Date,
  slips: List<Slip>,
  next_exams: List<ExamSummary>,
  my_courses: List<Progress>,
  to_chase: List<Progress>,
  setup: Setup?,
}

pub type Home = board(Board) | desk(Desk)

const exams_shown = 3

export query page(user: User, db: State, now: Now) -> Home {
  if not access.is_faculty(user) { return :board(notices.board(db, now)) }

  viewer = access.faculty(user)
  center = take_snapshot(db, viewer, now)
  progress = courses.all_progress(db, viewer, center.today)
  upcoming = center.exams.filter(exam => exam.is_upcoming(center.today))
  :desk(Desk {
    today: center.today,
    slips: slips.flagged_for(db, viewer, center),
    next_exams: upcoming[..min(exams_shown, upcoming.size)].map(it => exams.summarize(center, it)),
    my_courses: progress.filter(course => course.is_mine),
    to_chase: progress.filter(it => viewer.may_manage() and not it.is_mine and needs_chasing(it)),
    setup: if viewer.may_manage() { unfinished_setup(db, center.exams.size) } else { none },
  })
}

fn needs_chasing(course: Progress) -> Bool {
  course.teacher is none or course.overdue > 0 or course.planned < course.chapters
}

fn unfinished_setup(db: State, exam_count: Int) -> Setup? {
  setup = Setup {
    has_syllabus: db.subjects.all().values().any(subject => not subject.chapters.is_empty()),
    has_batches: db.batches.size() > 0,
    has_teachers: db.teachers.size() > 0,
    has_tests: exam_count > 0,
  }

  is_done = setup.has_syllabus and setup.has_batches and setup.has_teachers and setup.has_tests
  if is_done { none } else { setup }
}
