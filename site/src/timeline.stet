// A chart of one subject's chapters in every batch, with a line for each coming test. A chapter has
// the same color in each batch, so that it can be followed from one to the next.
import time { Date }
import ../../share/calendar { day_text }
import ../../share/plan { Slot }
import ../../src/courses { Course }
import ../../src/plans { PlanPage }
import ./plan_page { chapter_name }
import ./words { span_text }

// The chart covers a hundred days, so each is 1% of its width.
const days_shown = 100
const days_before_today = 10

pub view Timeline(page: PlanPage) {
  live exams = page.stakes.filter(stake => column_of(stake.date, page.today) < days_shown)

  <section>
    <h2>"{page.subject.name} in every batch"</h2>
    <div class="timeline" role="group" aria-label="The next three months" tabindex="0">
      <div class="lanes" class.has-years={@exams.any(it => it.date.year != page.today.year)}>
        for course in page.courses { <Lane page={page} course={course}/> }
        <div class="marks">
          <span class="mark today" style.left="{days_before_today}%"><span>"Today"</span></span>
          for exam in @exams {
            <span class="mark exam" style.left="{column_of(exam.date, page.today)}%">
              <span><b>"{exam.name} "</b><span>{day_text(exam.date, page.today)}</span></span>
            </span>
          }
        </div>
      </div>
    </div>
  </section>
}

view Lane(page: PlanPage, course: Course) {
  <a
    class="lane-name"
    href="/batches/{course.batch_id}/{course.subject_id}"
    aria-current={if course.batch_id == page.course.batch_id { "page" }}
  >
    {course.batch}
  </a>
  <div class="lane">
    for slot in course.plan.slots { <Bar page={page} slot={slot}/> }
  </div>
}

view Bar(page: PlanPage, slot: Slot) {
  live left = max(0, column_of(slot.starts, page.today))
  live right = min(days_shown, column_of(slot.ends, page.today) + 1)
  live name = chapter_name(page, slot.chapter)
  live place = page.subject.chapters.find_where(chapter => chapter.id == slot.chapter) else 0

  if @left < @right {
    <span
      class="bar badge hue-{@place % 6 + 1}"
      style.left="{@left}%"
      style.width="{@right - @left}%"
      data-tip="{@name}: {span_text(slot.starts, slot.ends, page.today)}"
    >
      <span>{@name}</span>
    </span>
  }
}

fn column_of(day: Date, today: Date) -> Int { time.days_between(today, day) + days_before_today }
