// The dialogs in which the head sets a test, and changes it until it's announced.
import editing { Draft }
import router
import time { Date }
import ../../share/exam { Exam, ExamDetails }
import ../../src/batches { BatchName }
import ../../src/exams
import ../../src/syllabus
import ./parts { Field, FormButtons, TitledDialog }
import ./pickers { BatchSelect, keep_form_unsent }
import ./words { chapter_count, long_day_text }

pub view NewExamDialog(on.close) {
  var draft = Draft<ExamDetails>.blank()

  <TitledDialog title="Set a test" on.close={on.close()}>
    <form
      edits={edit @draft}
      key={1}
      on.submit={
        id = await Server.exams.add(form)
        router.push("/tests/{id}")
      }
    >
      <ExamFields details={edit @draft}/>
      <FormButtons accept="Set test" on.cancel={on.close()}/>
    </form>
  </TitledDialog>
}

pub view EditExamDialog(exam: Exam, on.close) {
  var draft = Draft.of(exam.details)

  <TitledDialog title="Edit the test" on.close={on.close()}>
    <form
      edits={edit @draft}
      key={exam.id}
      on.submit={
        await Server.exams.edit_draft(exam.id, form)
        on.close()
      }
    >
      <ExamFields details={edit @draft}/>
      <FormButtons on.cancel={on.close()}/>
    </form>
  </TitledDialog>
}

view ExamFields(edit details: Draft<ExamDetails>) {
  live list = Server.batches.list()
  live has_picked = @details.batch_ids.is_on()
  live picked: List<Text> = @details.batch_ids.value() else []

  <Field label="Name" value={edit @details.name} placeholder="Minor Test 4" required autofocus/>
  <Field label="Test day" type="date" value={edit @details.date} required/>
  <div class="outlook" role="status">
    if @has_picked and @picked.is_empty() {
      <p class="muted">"Nothing qualifies until you pick a batch."</p>
    } else if @details.date.value() is some(day) {
      <WouldQualify day={day} batch_ids={if @has_picked { some(@picked) } else { none }}/>
    } else {
      <p class="muted">"Students won't see it until you announce it."</p>
    }
  </div>
  <label>
    <input
      type="checkbox"
      checked={not @has_picked}
      on.keydown={keep_form_unsent(event)}
      on.change={@details.batch_ids.switch(not checked)}
    />
    "For all batches, including later ones"
  </label>
  if @has_picked and @list is some(list) {
    <BatchSelect
      batches={list.batches.map(it => BatchName { id: it.id, name: it.name })}
      chosen={@picked}
      on.change={@details.batch_ids.set(value)}
    />
  }
}

view WouldQualify(day: Date, batch_ids: List<Text>?) {
  live ids = Server.exams.qualifying(day, batch_ids)
  live syllabus = Server.syllabus.list()
  live chapters = @syllabus?.subjects.flat_map(subject => subject.chapters) else []

  if @ids is some(ids) {
    <p>"{chapter_count(ids.size)} would qualify on {long_day_text(day)}."</p>
    <p class="muted">
      {@chapters.filter(it => ids.has(it.id)).map(it => it.details.name).join("; ")}
    </p>
  }
}
