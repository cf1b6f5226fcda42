// The center's batches.
import editing { Draft }
import widgets/dialog
import widgets/menus
import ../../src/batches { BatchSummary }
import ../../src/courses { Progress }
import ../../src/people
import ./layout { Shell }
import ./parts { Field, FormButtons, MoreMenu, TitledDialog }
import ./progress { CourseProgress }

view BatchesScreen() at "/batches" in Shell {
  live list = await Server.batches.list()

  <title>"Batches"</title>
  <header>
    <hgroup>
      <h1>"Batches"</h1>
      <p>"Every batch is taught the whole syllabus. Each test says which batches sit it."</p>
    </hgroup>
    if @list.may_manage { <NewBatchForm/> }
  </header>
  if @list.batches.is_empty() {
    <p class="empty">"No batches yet. The academic head adds them here."</p>
  }
  if @list.may_manage and not @list.batches.is_empty() {
    <p class="muted">
      "Until its teachers have made their plans, a new batch holds back every chapter of a test that's for all batches."
    </p>
  }
  <div class="cards">
    for batch in @list.batches { <BatchCard batch={batch} may_manage={@list.may_manage}/> }
  </div>
}

view NewBatchForm() {
  <form
    class="row"
    on.submit={
      _ = await Server.batches.add(form)
      form.reset()
    }
  >
    <div><input name="name" aria-label="New batch" placeholder="Name of a batch" required/></div>
    <button class="primary">"Add batch"</button>
  </form>
}

view BatchCard(batch: BatchSummary, may_manage: Bool) {
  var is_renaming = false

  action remove() {
    skip if running

    detail = "Its plans go with it, and it will no longer hold any chapter back."
    title = "Remove {batch.name}?"
    if await dialog.confirm(title, detail: detail, accept: "Remove batch", is_destructive: true) {
      await Server.batches.remove(batch.id)
    }
  }

  <article class="card stack batch">
    <div class="row spread">
      <h2>{batch.name}</h2>
      if may_manage {
        <MoreMenu name={batch.name}>
          <menus.MenuItem on.click={@is_renaming = true}>"Rename"</menus.MenuItem>
          <menus.MenuItem on.click={remove()}>"Remove"</menus.MenuItem>
        </MoreMenu>
      }
    </div>
    for course in batch.courses key course.subject_id {
      <div class="course">
        <div class="row spread">
          <a
            href="/batches/{batch.id}/{course.subject_id}"
            aria-label="{course.subject} in {batch.name}"
          >
            {course.subject}
          </a>
          if may_manage {
            <TeacherPicker course={course}/>
          } else {
            <span class="muted teacher">{course.teacher else "No teacher"}</span>
          }
        </div>
        <CourseProgress course={course}/>
      </div>
    }
    if @is_renaming {
      <RenameDialog batch={batch} on.close={@is_renaming = false}/>
    }
  </article>
}

view TeacherPicker(course: Progress) {
  live teachers = Server.people.teachers()

  action assign(teacher_id: Text?) {
    queue if running

    await Server.batches.assign(course.batch_id, course.subject_id, teacher_id)
  }

  <menus.Select class="small teacher" aria-label="Teacher of {course.subject} in {course.batch}">
    view label() { {course.teacher else "Choose a teacher"} }
    for teacher in @teachers else [] {
      <menus.Option selected={course.teacher_id == teacher.id} on.click={assign(teacher.id)}>
        {teacher.name}
      </menus.Option>
    }
    <menus.Option selected={course.teacher_id is none} on.click={assign(none)}>
      "Nobody"
    </menus.Option>
  </menus.Select>
}

view RenameDialog(batch: BatchSummary, on.close) {
  var draft = Draft.of(batch.name)

  <TitledDialog title="Rename the batch" on.close={on.close()}>
    <form
      edits={edit @draft}
      key={batch.id}
      on.submit={
        await Server.batches.rename(batch.id, form)
        on.close()
      }
    >
      <Field label="Name" value={edit @draft} required autofocus/>
      <FormButtons on.cancel={on.close()}/>
    </form>
  </TitledDialog>
}
