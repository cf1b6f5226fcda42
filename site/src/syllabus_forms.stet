// The forms with which the head edits the syllabus.
import editing { Draft }
import widgets/combobox { Option }
import ../../src/syllabus { ListedChapter, ListedSubject }
import ./parts { Field, FormButtons, TitledDialog }
import ./pickers { Picker }

pub view NewSubjectForm() {
  <form
    class="row"
    on.submit={
      _ = await Server.syllabus.add_subject(form)
      form.reset()
    }
  >
    <div>
      <input name="name" aria-label="New subject" placeholder="Name of a subject" required/>
    </div>
    <button class="primary">"Add subject"</button>
  </form>
}

pub view SubjectDialog(subject: ListedSubject, on.close) {
  var draft = Draft.of(subject.name)

  <TitledDialog title="Rename the subject" on.close={on.close()}>
    <form
      edits={edit @draft}
      key={subject.id}
      on.submit={
        await Server.syllabus.rename_subject(subject.id, form)
        on.close()
      }
    >
      <Field label="Name" value={edit @draft} required autofocus/>
      <FormButtons on.cancel={on.close()}/>
    </form>
  </TitledDialog>
}

pub view AddChaptersDialog(subject: ListedSubject, on.close) {
  <TitledDialog title="Add to {subject.name}" on.close={on.close()}>
    <form
      on.submit={
        await Server.syllabus.add_chapters(subject.id, form)
        on.close()
      }
    >
      <div>
        <label>
          "Chapters, one on each line" <textarea name="names" required autofocus></textarea>
        </label>
      </div>
      <Field label="Class days for each" name="days" type="number" value="8" required/>
      <FormButtons accept="Add" on.cancel={on.close()}/>
    </form>
  </TitledDialog>
}

pub view ChapterDialog(subject: ListedSubject, chapter: ListedChapter, on.close) {
  var draft = Draft.of(chapter.details)
  live others = subject.chapters
    .filter(it => it.id != chapter.id)
    .map(it => Option { value: it.id, label: it.details.name })

  <TitledDialog title="Edit the chapter" on.close={on.close()}>
    <form
      edits={edit @draft}
      key={chapter.id}
      on.submit={
        await Server.syllabus.edit_chapter(subject.id, chapter.id, form)
        on.close()
      }
    >
      <Field label="Name" value={edit @draft.name} required autofocus/>
      <Field label="Usual class days" type="number" value={edit @draft.days} required/>
      <Picker
        id="builds-on"
        label="Builds on"
        options={@others}
        chosen={@draft.builds_on.value() else []}
        on.change={@draft.builds_on.set(value)}
      >
        <small class="muted">"No suggested swap will put this chapter ahead of these."</small>
      </Picker>
      <p class="muted">"Plans keep their dates, and announcements keep the name that they had."</p>
      <FormButtons on.cancel={on.close()}/>
    </form>
  </TitledDialog>
}
