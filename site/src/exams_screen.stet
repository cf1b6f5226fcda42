// The list of common tests.
import time { Date }
import ../../share/exam { Exam }
import ../../src/exams { ExamSummary }
import ../../src/holidays
import ./exam_forms { NewExamDialog }
import ./holiday_list { HolidayList }
import ./layout { Shell }
import ./parts { DateTile }
import ./put_off_form { PutOffDialog }
import ./words { long_day_text, sitters_text, when_text }

view ExamsScreen() at "/tests" in Shell {
  live list = await Server.exams.list()
  live days_off = await Server.holidays.list()
  var is_adding = false
  var is_putting_off = false

  <title>"Tests"</title>
  <header>
    <hgroup>
      <h1>"Common tests"</h1>
      <p>
        "A chapter qualifies only if every batch that sits the test finishes it before the test day."
      </p>
    </hgroup>
    if @list.may_manage {
      <div class="row">
        <button on.click={@is_putting_off = true}>"Put off tests"</button>
        <button class="primary" on.click={@is_adding = true}>"Set a test"</button>
      </div>
    }
  </header>
  <div class="columns">
    <section class="wide">
      <h2>"Coming up"</h2>
      <ExamCards summaries={@list.upcoming} today={@list.today}/>
    </section>
    <HolidayList holidays={@days_off} today={@list.today} may_manage={@list.may_manage}/>
  </div>
  if not @list.past.is_empty() { <PastExams exams={@list.past}/> }
  if @is_adding { <NewExamDialog on.close={@is_adding = false}/> }
  if @is_putting_off {
    <PutOffDialog list={@list} on.close={@is_putting_off = false}/>
  }
}

view PastExams(exams: [Exam]) {
  <section>
    <h2>"Past and canceled tests"</h2>
    <ul class="list past">
      for exam in exams {
        <li>
          <div>
            <a href="/tests/{exam.id}">{exam.details.name}</a>
            <small>"{long_day_text(exam.details.date)} · {sitters_text(exam.batch_names)}"</small>
          </div>
          <StatusBadge exam={exam}/>
        </li>
      }
    </ul>
  </section>
}

pub view ExamCards(summaries: [ExamSummary], today: Date) {
  if summaries.is_empty() { <p class="empty">"No tests are coming up."</p> }
  <div class="stack">
    for summary in summaries key summary.exam.id { <ExamCard summary={summary} today={today}/> }
  </div>
}

view ExamCard(summary: ExamSummary, today: Date) {
  live exam = summary.exam

  <article class="card exam-card">
    <div class="titled">
      <DateTile day={@exam.details.date}/>
      <hgroup>
        <h3><a href="/tests/{@exam.id}">{@exam.details.name}</a></h3>
        <p>{when_text(@exam.details.date, today)}</p>
        <p class="sat-by">{sitters_text(@exam.batch_names)}</p>
      </hgroup>
    </div>
    <div class="row figures">
      <span class="badge success">"{summary.qualifying} ready"</span>
      if summary.held_back > 0 {
        <span class="badge warning">"{summary.held_back} held back"</span>
      }
      if summary.slipped > 0 {
        <span class="badge danger">"{summary.slipped} slipping"</span>
      }
      <StatusBadge exam={@exam}/>
    </div>
  </article>
}

pub view StatusBadge(exam: Exam) {
  match exam.status {
    :draft => <span class="badge">"Not announced"</span>
    :announced => <span class="badge primary">"Announced"</span>
    :canceled => <span class="badge danger">"Canceled"</span>
  }
}
