// One test: which chapters qualify for it, and which batches hold the rest back.
import calls
import router
import widgets/dialog
import widgets/menus
import ../../src/exams { ExamPage }
import ../../src/snapshot { Exam }
import ./coverage_table { Coverage }
import ./exam_forms { EditExamDialog }
import ./layout { Shell }
import ./parts { DateTile, MoreMenu }
import ./words { when_text }

view ExamScreen(id: Text, edit subject: Text = "") at "/tests/{id}" in Shell {
  live page = await Server.exams.page(id)
  live exam = @page.summary.exam

  <title>{@exam.details.name}</title>
  <header>
    <div class="titled">
      <DateTile day={@exam.details.date}/>
      <hgroup>
        <h1>{@exam.details.name}</h1>
        <p>{when_text(@exam.details.date, @page.today)}</p>
      </hgroup>
    </div>
    if @page.may_manage { <DraftButtons exam={@exam}/> }
  </header>
  if @exam.details.date >= @page.today {
    <Figures page={@page}/>
    <Coverage page={@page} subject_id={edit @subject}/>
  }
}

view Figures(page: ExamPage) {
  live summary = page.summary
  live total = page.subjects.sum(subject => subject.chapters.size)

  <dl class="stats">
    <div>
      <dt>"Ready in every batch"</dt>
      <dd>"{@summary.qualifying}"</dd>
      <dd>"of {@total} in the syllabus"</dd>
    </div>
    <div>
      <dt>"Held back"</dt>
      <dd>"{@summary.held_back}"</dd>
      <dd>"ready in some batches"</dd>
    </div>
  </dl>
}

view DraftButtons(exam: Exam) {
  live decision = calls.deciding_on(exam)
  var is_editing = false

  action delete() {
    skip if running

    if await dialog.confirm(
      "Delete {exam.details.name}?",
      accept: "Delete test",
      is_destructive: true,
    ) {
      await Server.exams.delete_draft(@decision.seen)
      router.push("/tests")
    }
  }

  <div class="row">
    <MoreMenu name={exam.details.name}>
      <menus.MenuItem on.click={@is_editing = true}>"Change name or date"</menus.MenuItem>
      <menus.MenuItem on.click={delete()}>"Delete"</menus.MenuItem>
    </MoreMenu>
  </div>
  if @is_editing {
    <EditExamDialog exam={exam} on.close={@is_editing = false}/>
  }
}
