// What the first screen shows each kind of person.
import time { Date }
import server/backend { Now, User }
import ../share/calendar { today_at }
import ../share/exam { Exam }
import ./access
import ./courses { Progress }
import ./exams { ExamSummary }
import ./notices { Board }
import ./slips { Slip }
import ./snapshot { take_snapshot }
import ./state { CourseKey, State }
import ./swaps { Swap }

// How far the head has got with setting the center up.
pub data Setup { has_syllabus: Bool, has_batches: Bool, has_teachers: Bool, has_tests: Bool }

// `setup` and `to_chase` are only for the head. The second has other people's courses that lack a
// teacher, or aren't fully planned or marked.
pub data Desk {
  today: Date,
  slips: List<Slip>,
  swaps: List<Swap>,
  next_exams: List<ExamSummary>,
  my_courses: List<Progress>,
  to_chase: List<Progress>,
  setup: Setup?,
}

pub type Home = board(Board) | desk(Desk)

const exams_shown = 3

export query page(user: User, db: State, now: Now) -> Home {
  // Students are shown the latest announcement for each of their tests, and every change.
  claim if not access.is_faculty(user) {
    succeeds and result is :board(board) and board.is_of(db, db.picks.row(user.id), today_at(now))
  }

  // The faculty are shown each slip that they answer for, and no other flag.
  claim if succeeds and access.faculty(user) returns viewer {
    result is :desk(desk)
      and slips.are_all_real(desk.slips, db, viewer, today_at(now))
      and every exam_id: Text {
        every key: CourseKey {
          slips.has_each_slip(desk.slips, db, viewer, today_at(now), exam_id, key)
        }
      }
  }

  if not access.is_faculty(user) { return :board(notices.board(db, db.picks.get(user.id), now)) }

  viewer = access.faculty(user)
  center = take_snapshot(db, viewer, now)
  progress = courses.all_progress(db, viewer, center.today)
  my_courses = progress.filter(course => course.is_mine)
  upcoming = center.exams.filter(exam => {
    exam.is_upcoming(center.today)
      and (viewer.follows_every_test(has_courses: not my_courses.is_empty())
        or my_courses.any(course => exam.is_for(course.batch_id)))
  })

  next = upcoming[..min(exams_shown, upcoming.size)]
  :desk(Desk {
    today: center.today,
    slips: slips.flagged_for(db, viewer, center),
    swaps: swaps
      .find(center, next, course => viewer.answers_for(course.is_mine))
      .filter(swap => is_pressing(swap, next)),
    next_exams: next.map(it => exams.summarize(center, it)),
    my_courses,
    to_chase: progress.filter(it => viewer.may_manage() and not it.is_mine and needs_chasing(it)),
    setup: if viewer.may_manage() { unfinished_setup(db, center.exams.size) } else { none },
  })
}

// Once a list has gone out, a swap that would only lengthen it is left to the test's own screen.
fn is_pressing(swap: Swap, exams: [Exam]) -> Bool {
  not swap.rescues.is_empty() or exams.any(it => it.id == swap.exam_id and it.status is :draft)
}

fn needs_chasing(course: Progress) -> Bool {
  course.teacher is none or course.overdue > 0 or course.planned < course.chapters
}

fn unfinished_setup(db: State, exam_count: Int) -> Setup? {
  setup = Setup {
    has_syllabus: db.subjects.all().values().any(subject => not subject.chapters.is_empty()),
    has_batches: db.batches.size() > 0,
    has_teachers: db.teachers.size() > 0,
    has_tests: exam_count > 0,
  }

  is_done = setup.has_syllabus and setup.has_batches and setup.has_teachers and setup.has_tests
  if is_done { none } else { setup }
}
