// One test: which chapters qualify for it, and which batches hold the rest back.
import calls
import router
import widgets/dialog
import widgets/menus
import ../../share/exam { Exam }
import ../../src/announcing
import ../../src/exams { ExamPage }
import ./coverage_table { Coverage }
import ./exam_forms { EditExamDialog }
import ./exams_screen { StatusBadge }
import ./layout { Shell }
import ./notice_board { NoticeBody }
import ./parts { DateTile, Field, MoreMenu, TitledDialog }
import ./slip_list { SlipList }
import ./swap_list { SwapList }
import ./words { sitters_text, when_text }

view ExamScreen(id: Text, edit subject: Text = "") at "/tests/{id}" in Shell {
  live page = await Server.exams.page(id)
  live exam = @page.summary.exam
  live is_upcoming = @exam.is_upcoming(@page.today)

  <title>{@exam.details.name}</title>
  <header>
    <div class="titled">
      <DateTile day={@exam.details.date}/>
      <hgroup>
        <h1>{@exam.details.name}</h1>
        <p>{when_text(@exam.details.date, @page.today)}</p>
        <p class="sat-by">{sitters_text(@exam.batch_names)}</p>
      </hgroup>
    </div>
    <div class="row end">
      <StatusBadge exam={@exam}/>
      if @page.may_manage and @exam.status is :draft { <DraftButtons exam={@exam}/> }
      if @page.may_manage and @exam.status is :announced and @is_upcoming {
        <AnnouncedButtons exam={@exam}/>
      }
    </div>
  </header>
  if @is_upcoming {
    if @exam.batch_names?.is_empty() == true {
      <p class="alert warning">
        "Its batches have been removed, so nothing qualifies until the academic head picks again."
      </p>
    }
    <Figures page={@page}/>
    <SlipList slips={@page.slips} today={@page.today} may_manage={@page.may_manage}/>
    <SwapList swaps={@page.swaps}/>
    <Coverage page={@page} subject_id={edit @subject}/>
  } else if @exam.status is :draft {
    <p class="empty">"This day has passed, and the test was never announced."</p>
  }
  if @page.notice is some(notice) {
    <section class="stack">
      <h2>"What students see"</h2> <NoticeBody notice={notice} today={@page.today}/>
    </section>
  }
}

view Figures(page: ExamPage) {
  live summary = page.summary
  live total = page.subjects.sum(subject => subject.chapters.size)

  <dl class="stats">
    if @summary.exam.status is :announced {
      <div>
        <dt>"On the list"</dt>
        <dd>"{@summary.exam.listed.size}"</dd>
        if @summary.slipped > 0 {
          <dd class="danger">"{@summary.slipped} slipping"</dd>
        } else {
          <dd>"all on time"</dd>
        }
      </div>
    }
    <div>
      <dt>"Ready in every batch"</dt>
      <dd>"{@summary.qualifying}"</dd>
      <dd>"of {@total} in the syllabus"</dd>
    </div>
    <div>
      <dt>"Held back"</dt>
      <dd>"{@summary.held_back}"</dd>
      <dd>"ready in some batches"</dd>
    </div>
    <div>
      <dt>"One swap away"</dt>
      <dd>
        "{Set.of(page.swaps.flat_map(swap => swap.adds.map(name => (swap.subject_id, name)))).size}"
      </dd>
      <dd>"could still qualify"</dd>
    </div>
  </dl>
}

view DraftButtons(exam: Exam) {
  live decision = calls.deciding_on(exam)
  var is_editing = false

  action delete() {
    skip if running

    if await dialog.confirm(
      "Delete {exam.details.name}?",
      accept: "Delete test",
      is_destructive: true,
    ) {
      await Server.exams.delete_draft(@decision.seen)
      router.push("/tests")
    }
  }

  <a class="button primary" href="/tests/{exam.id}/announce">"Announce…"</a>
  <MoreMenu name={exam.details.name}>
    <menus.MenuItem on.click={@is_editing = true}>"Change name, date or batches"</menus.MenuItem>
    <menus.MenuItem on.click={delete()}>"Delete"</menus.MenuItem>
  </MoreMenu>
  if @is_editing {
    <EditExamDialog exam={exam} on.close={@is_editing = false}/>
  }
}

view AnnouncedButtons(exam: Exam) {
  live decision = calls.deciding_on(exam)
  var is_canceling = false

  <a class="button" href="/tests/{exam.id}/announce">"Announce a change…"</a>
  <MoreMenu name={exam.details.name}>
    <menus.MenuItem on.click={@is_canceling = true}>"Cancel the test"</menus.MenuItem>
  </MoreMenu>
  if @is_canceling {
    <TitledDialog title="Cancel {exam.details.name}?" on.close={@is_canceling = false}>
      <form on.submit={await Server.announcing.cancel(@decision.seen, form)}>
        <p>"Students will see that it's canceled, and why. This can't be undone."</p>
        <Field label="Reason" name="reason" required autofocus/>
        <footer>
          <button type="button" on.click={@is_canceling = false}>"Keep it"</button>
          <button class="danger">"Tell students it's canceled"</button>
        </footer>
      </form>
    </TitledDialog>
  }
}
