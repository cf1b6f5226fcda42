// The subjects and their chapters, which are the same for every batch.
import calls { Edit }
import server/backend { Staff, Tx, User }
import ../share/calendar { today_at }
import ../share/changes { ClassDays, max_chapters }
import ../share/texts { Name }
import ./access
import ./naming
import ./snapshot { Snapshot, take_snapshot }
import ./state { Chapter, CourseKey, State, Subject }

pub data ChapterDetails { name: Name, days: ClassDays, builds_on: List<Text> = [] }
pub data ListedChapter { key id: Text, details: ChapterDetails }
pub data ListedSubject { key id: Text, name: Name, chapters: List<ListedChapter> }
pub data Syllabus { subjects: List<ListedSubject>, may_manage: Bool }

export query list(user: User, db: State) -> Syllabus {
  viewer = access.faculty(user)
  subjects = db.subjects.all().map(row => listed(row.key(), row.value()))
  Syllabus { subjects, may_manage: viewer.may_manage() }
}

pub fn listed(id: Text, subject: Subject) -> ListedSubject {
  chapters = subject.chapters.map(it => ListedChapter { id: it.id, details: details_of(it) })
  ListedSubject { id, name: subject.name, chapters }
}

fn details_of(chapter: Chapter) -> ChapterDetails {
  ChapterDetails { name: chapter.name, days: chapter.days, builds_on: chapter.builds_on }
}

pub fn find(db: State, id: Str) -> Subject {
  db.subjects.get(id) else fail calls.not_found("That subject has been removed.")
}

// ## Subjects

export mutation add_subject(_: Staff, edit db: State, edit tx: Tx, name: Name) -> Text {
  id = tx.new_id()
  db.subjects.insert(id, Subject { name: naming.distinct(name, other_subjects(db, id)) })
  id
}

export mutation rename_subject(_: Staff, edit db: State, id: Text, name: Edit<Name>) -> Name {
  saved = find(db, id)
  new_name = naming.distinct(name.over(saved.name), other_subjects(db, id))
  db.subjects.put(id, Subject { ..saved, name: new_name })
  new_name
}

export mutation remove_subject(_: Staff, edit db: State, id: Text) {
  if not find(db, id).chapters.is_empty() { fail calls.invalid("Remove its chapters first.") }
  db.subjects.remove(id)
  for batch_id in db.batches.all().keys() {
    invariant every key: CourseKey {
      key.1 == id or identical(db.plans.row(key), (old db).plans.row(key))
    }

    db.teachers.remove((batch_id, id))
    db.plans.remove((batch_id, id))
  }
}

fn other_subjects(db: State, id: Str) -> List<Text> {
  db.subjects.all().to_list().filter(row => row.0 != id).map(row => Text(row.1.name))
}

// ## Chapters

// `names` has one on each line, so that a syllabus can be pasted in.
export mutation add_chapters(
  _: Staff,
  edit db: State,
  edit tx: Tx,
  subject_id: Text,
  names: Text,
  days: ClassDays,
) {
  if names.is_blank() {
    fail calls.invalid("Enter at least one chapter.", field: "names")
  }

  var subject = find(db, subject_id)
  for line in names.lines() {
    if line.is_blank() { continue }
    if subject.chapters.size >= max_chapters {
      fail calls.invalid("A subject can have up to {max_chapters} chapters.", field: "names")
    }

    id = tx.new_id()
    name = naming.distinct(line, other_chapters(subject, id), field: "names")
    subject.chapters.push(Chapter { id, name, days })
  }

  db.subjects.put(subject_id, subject)
}

export mutation edit_chapter(
  _: Staff,
  edit db: State,
  subject_id: Text,
  id: Text,
  change: Edit<ChapterDetails>,
) -> ChapterDetails {
  var subject = find(db, subject_id)
  at = position_of(subject, id)
  typed = change.over(details_of(subject.chapters[at]))
  name = naming.distinct(typed.name, other_chapters(subject, id))
  builds_on = subject.chapters.map(it => it.id).filter(it => it != id and typed.builds_on.has(it))
  chapter = Chapter { id, name, days: typed.days, builds_on }
  subject.chapters[at] = chapter
  db.subjects.put(subject_id, subject)
  details_of(chapter)
}

// Puts a chapter just ahead of the one called `before`, or last. No plan changes.
export mutation move_chapter(_: Staff, edit db: State, subject_id: Text, id: Text, before: Text?) {
  var subject = find(db, subject_id)
  chapter = subject.chapters.remove(position_of(subject, id))
  at = if before is some(next) { position_of(subject, next) } else { subject.chapters.size }
  subject.chapters.insert(at, chapter)
  db.subjects.put(subject_id, subject)
}

export mutation remove_chapter(
  staff: Staff,
  edit db: State,
  edit tx: Tx,
  subject_id: Text,
  id: Text,
) {
  subject = find(db, subject_id)
  check_unplanned(take_snapshot(db, access.head(staff), tx.now), id)
  if db.next_listing(id, today_at(tx.now)) is some(exam) {
    fail calls.invalid("It's on the list for {exam.name}.")
  }

  db.subjects.put(subject_id, without_chapter(subject, id))
}

fn without_chapter(take subject: Subject, id: Str) -> Subject {
  claim if succeeds {
    every was in (old subject).chapters {
      was.id == id or any it in result.chapters { it.id == was.id }
    }
  }

  _ = subject.chapters.remove(position_of(subject, id))
  for edit chapter in subject.chapters { chapter.builds_on.retain(it => it != id) }
  subject
}

// Only a plan's teacher may change it, so the head has to wait for them to take the chapter out.
fn check_unplanned(center: Snapshot, id: Str) {
  for course in center.strands.flat_map(strand => strand.courses) {
    if course.plan.slot_of(id) is not none {
      fail calls.invalid(
        "It's in the plan for {course.batch}. Its teacher has to take it out first."
      )
    }
  }
}

fn position_of(subject: Subject, id: Str) -> Size {
  subject.chapters.find_where(chapter => chapter.id == id)
    else fail calls.not_found("That chapter has been removed from the syllabus.")
}

fn other_chapters(subject: Subject, id: Str) -> List<Text> {
  subject.chapters.filter(chapter => chapter.id != id).map(chapter => Text(chapter.name))
}
