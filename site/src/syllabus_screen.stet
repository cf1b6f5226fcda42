// The subjects and their chapters. The head edits them, and teachers read them.
import icons { Icon }
import extra/sortable { Sortable }
import widgets/dialog
import widgets/menus
import ../../src/jee
import ../../src/syllabus { ListedChapter, ListedSubject }
import ./layout { Shell }
import ./parts { MoreMenu }
import ./syllabus_forms { AddChaptersDialog, ChapterDialog, NewSubjectForm, SubjectDialog }
import ./words { chapter_count, class_days }

view SyllabusScreen() at "/syllabus" in Shell {
  live list = await Server.syllabus.list()

  <title>"Syllabus"</title>
  <header>
    <hgroup>
      <h1>"Syllabus"</h1>
      <p>"The usual order and length of each chapter. Teachers adapt them for their batches."</p>
    </hgroup>
    if @list.may_manage { <NewSubjectForm/> }
  </header>
  if @list.subjects.is_empty() {
    <div class="empty">
      <p>"No subjects yet. The academic head adds them here."</p>
      if @list.may_manage {
        <button on.click={await Server.jee.load()}>"Start from the Class 11 JEE syllabus"</button>
      }
    </div>
  }
  <div class="cards">
    for subject in @list.subjects {
      <SubjectCard subject={subject} may_manage={@list.may_manage}/>
    }
  </div>
}

view SubjectCard(subject: ListedSubject, may_manage: Bool) {
  var is_renaming = false
  var is_adding = false
  live days = subject.chapters.sum(chapter => chapter.details.days)

  <article class="card stack">
    <div class="row spread">
      <hgroup>
        <h2>{subject.name}</h2>
        <p>"{chapter_count(subject.chapters.size)}, {class_days(@days)}"</p>
      </hgroup>
      if may_manage {
        <MoreMenu name={subject.name}>
          <menus.MenuItem on.click={@is_renaming = true}>"Rename"</menus.MenuItem>
          <menus.MenuItem on.click={Server.syllabus.remove_subject(subject.id)}>
            "Remove"
          </menus.MenuItem>
        </MoreMenu>
      }
    </div>
    if may_manage {
      <SortableChapters subject={subject}/>
      <button aria-label="Add chapters to {subject.name}" on.click={@is_adding = true}>
        <Icon name={icons.plus}/>
        "Add chapters"
      </button>
    } else {
      <ul class="list">
        for chapter in subject.chapters {
          <li><ChapterRow subject={subject} chapter={chapter}/></li>
        }
      </ul>
    }
    if @is_renaming {
      <SubjectDialog subject={subject} on.close={@is_renaming = false}/>
    }
    if @is_adding {
      <AddChaptersDialog subject={subject} on.close={@is_adding = false}/>
    }
  </article>
}

view SortableChapters(subject: ListedSubject) {
  // A move shows at once, and goes back if it isn't saved.
  live chapters = with_pending_moves(
    subject.chapters,
    Server.syllabus.move_chapter.pending.map(call => (call.args.id, call.args.before)),
  )

  <Sortable
    items={@chapters}
    id={chapter => chapter.id}
    name={chapter => Text(chapter.details.name)}
    label="Chapters of {subject.name}"
    on.move={Server.syllabus.move_chapter(subject.id, value.id, value.before)}
  >
    view row(chapter) {
      <ChapterRow subject={subject} chapter={chapter}>
        <ChapterMenu subject={subject} chapter={chapter}/>
      </ChapterRow>
    }
  </Sortable>
}

fn with_pending_moves(
  take chapters: List<ListedChapter>,
  moves: [(Text, Text?)],
) -> List<ListedChapter> {
  for (id, before) in moves {
    chapter = chapters.remove(chapters.find_where(it => it.id == id) else continue)
    chapters.insert(chapters.find_where(it => it.id == before) else chapters.size, chapter)
  }

  chapters
}

view ChapterRow(subject: ListedSubject, chapter: ListedChapter, children: view()) {
  live bases = subject.chapters.filter(it => chapter.details.builds_on.has(it.id))

  <div class="chapter-row">
    <div>
      <span class="chapter-name">{chapter.details.name}</span> if not @bases.is_empty() {
        <small class="builds-on">
          "Builds on {@bases.map(it => Text(it.details.name)).join("; ")}"
        </small>
      }
    </div>
    <small>{chapter.details.days.with_noun("day", "days")}</small>
    children()
  </div>
}

view ChapterMenu(subject: ListedSubject, chapter: ListedChapter) {
  var is_editing = false

  action remove() {
    skip if running

    title = "Remove {chapter.details.name} from the syllabus?"
    if await dialog.confirm(title, accept: "Remove chapter", is_destructive: true) {
      await Server.syllabus.remove_chapter(subject.id, chapter.id)
    }
  }

  <MoreMenu name={chapter.details.name}>
    <menus.MenuItem on.click={@is_editing = true}>"Edit"</menus.MenuItem>
    <menus.MenuItem on.click={remove()}>"Remove"</menus.MenuItem>
  </MoreMenu>
  if @is_editing {
    <ChapterDialog subject={subject} chapter={chapter} on.close={@is_editing = false}/>
  }
}
