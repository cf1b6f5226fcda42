// The first screen. Students get their tests, and the faculty get whatever needs their attention.
import icons { Icon }
import ../../share/calendar { day_text }
import ../../src/account
import ../../src/courses { Progress }
import ../../src/home { Desk, Setup }
import ./exams_screen { ExamCards }
import ./layout { Shell }
import ./notice_board { NoticeBoard }
import ./progress { CourseProgress }
import ./slip_list { SlipList }
import ./swap_list { SwapList }
import ./words { long_day_text }

view HomeScreen() at "/" in Shell {
  live page = await Server.home.page()
  live me = await Server.account.me()

  match @page {
    :board(board) => <NoticeBoard board={board}/>
    :desk(desk) => <FacultyDesk desk={desk} may_manage={@me.role is :head}/>
  }
}

view FacultyDesk(desk: Desk, may_manage: Bool) {
  <hgroup><h1>"Today"</h1><p>{long_day_text(desk.today)}</p></hgroup>
  if desk.setup is some(setup) { <SetupSteps setup={setup}/> }
  <SlipList slips={desk.slips} today={desk.today} may_manage={may_manage}/>
  <SwapList swaps={desk.swaps}/>
  if not desk.my_courses.is_empty() {
    <section><h2>"Your courses"</h2> <CourseCards courses={desk.my_courses} desk={desk}/></section>
  } else if not may_manage {
    <p class="empty">"The academic head hasn't given you a batch yet."</p>
  }
  <section>
    <h2>"Next tests"</h2>
    <ExamCards summaries={desk.next_exams} today={desk.today}/>
  </section>
  if not desk.to_chase.is_empty() {
    <section>
      <h2>"Plans that aren't up to date"</h2>
      <CourseCards courses={desk.to_chase} desk={desk}/>
    </section>
  }
}

view CourseCards(courses: [Progress], desk: Desk) {
  <div class="cards">
    for course in courses key (course.batch_id, course.subject_id) {
      <article class="card course">
        <div class="row spread">
          <a href="/batches/{course.batch_id}/{course.subject_id}">
            "{course.subject} in {course.batch}"
          </a>
          if not course.is_mine {
            <span class="muted">{course.teacher else "No teacher"}</span>
          }
        </div>
        if course.current is some(chapter) {
          <p class="current">
            if chapter.starts > desk.today {
              "{chapter.name} starts on {day_text(chapter.starts, desk.today)}"
            } else if chapter.due < desk.today {
              "{chapter.name} was due on {day_text(chapter.due, desk.today)}"
            } else {
              "{chapter.name}, until {day_text(chapter.due, desk.today)}"
            }
          </p>
        }
        <CourseProgress course={course}/>
      </article>
    }
  </div>
}

view SetupSteps(setup: Setup) {
  <section class="card stack">
    <h2>"Set up your center"</h2>
    <ol class="list steps">
      <Step is_done={setup.has_syllabus}><a href="/syllabus">"Enter the syllabus"</a></Step>
      <Step is_done={setup.has_batches}><a href="/batches">"Add the batches"</a></Step>
      <Step is_done={setup.has_teachers}>
        <a href="/people">"Invite the teachers"</a>
        ", and give each their batches to plan"
      </Step>
      <Step is_done={setup.has_tests}><a href="/tests">"Set a test's date"</a></Step>
    </ol>
  </section>
}

view Step(is_done: Bool, children: view()) {
  <li class.done={is_done}>
    if is_done {
      <Icon name={icons.circle_check} aria-label="Done"/>
    } else {
      <Icon name={icons.circle}/>
    }
    <div>children()</div>
  </li>
}
