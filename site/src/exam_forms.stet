// The dialogs in which the head sets a test, and changes it until it's announced.
import editing { Draft }
import router
import time { Date }
import ../../src/exams
import ../../src/snapshot { Exam, ExamDetails }
import ./parts { Field, FormButtons, TitledDialog }
import ./words { chapter_count, long_day_text }

pub view NewExamDialog(on.close) {
  var draft = Draft<ExamDetails>.blank()

  <TitledDialog title="Set a test" on.close={on.close()}>
    <form
      edits={edit @draft}
      key={1}
      on.submit={
        id = await Server.exams.add(form)
        router.push("/tests/{id}")
      }
    >
      <ExamFields details={edit @draft}/>
      <FormButtons accept="Set test" on.cancel={on.close()}/>
    </form>
  </TitledDialog>
}

pub view EditExamDialog(exam: Exam, on.close) {
  var draft = Draft.of(exam.details)

  <TitledDialog title="Edit the test" on.close={on.close()}>
    <form
      edits={edit @draft}
      key={exam.id}
      on.submit={
        await Server.exams.edit_draft(exam.id, form)
        on.close()
      }
    >
      <ExamFields details={edit @draft}/>
      <FormButtons on.cancel={on.close()}/>
    </form>
  </TitledDialog>
}

view ExamFields(edit details: Draft<ExamDetails>) {
  <Field label="Name" value={edit @details.name} placeholder="Minor Test 4" required autofocus/>
  <Field label="Test day" type="date" value={edit @details.date} required/>
  <p class="muted" role="status">
    if @details.date.value() is some(day) {
      <Forecast day={day}/>
    } else {
      "Students won't see it until you announce it."
    }
  </p>
}

view Forecast(day: Date) {
  live ids = Server.exams.qualifying(day)

  if @ids is some(ids) {
    "{chapter_count(ids.size)} would qualify on {long_day_text(day)}."
  }
}
