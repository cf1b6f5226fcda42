// The table of when each batch finishes each chapter, with a tab for each subject.
import fields
import icons { Icon }
import time { Date }
import extra/data_table
import widgets/tabs
import ../../share/calendar { day_text }
import ../../share/changes { max_chapters }
import ../../src/coverage { ChapterCoverage, Finish, SubjectCoverage }
import ../../src/exams { ExamPage }

pub view Coverage(page: ExamPage, edit subject_id: Text) {
  live chosen = page.subjects.first_where(it => it.id == @subject_id) else page.subjects.first()
  var shows_all = false

  <section>
    <h2>"When each batch finishes each chapter"</h2>
    if @chosen is some(subject) {
      <tabs.Tabs
        id="subjects"
        aria-label="Subjects"
        items={page.subjects.map(it => it.id)}
        selected={subject.id}
        on.select={@subject_id = value}
      >
        view label(id) {
          if page.subjects.first_where(it => it.id == id) is some(labeled) {
            <TabLabel subject={labeled}/>
          }
        }
      </tabs.Tabs>
      <tabs.Panel id="subjects" class="stack">
        <SubjectTable key={subject.id} page={page} subject={subject} shows_all={@shows_all}/>
        <div class="row spread">
          <Legend/>
          distant = subject.chapters.count(it => is_distant(it, page.summary.exam.listed))
          if distant > 0 {
            <label>
              <input type="checkbox" checked={edit @shows_all}/>
              "Show the {distant} that no batch reaches"
            </label>
          }
        </div>
      </tabs.Panel>
    } else {
      <p class="empty">"The syllabus has no subjects yet."</p>
    }
  </section>
}

view TabLabel(subject: SubjectCoverage) {
  live count = subject.chapters.count(chapter => chapter.verdict is :held_back)

  {subject.name}
  if @count > 0 {
    " "
    <span class="badge warning tab-count">
      "{@count}" <span class="wide-only">" held back"</span>
    </span>
  }
}

data Row { name: Text, verdict: Text, tone: Tone, finishes: List<Finish>, id: Text }
type Tone = success | warning | danger | muted

Row is fields.Fields

view SubjectTable(page: ExamPage, subject: SubjectCoverage, shows_all: Bool) {
  live listed = page.summary.exam.listed
  live rows = subject.chapters
    .filter(it => shows_all or not is_distant(it, @listed))
    .map(chapter => row_for(chapter, @listed.has(chapter.id)))
  live columns = [data_table.column("name", "Chapter"), data_table.column("verdict", "Verdict")]
    + page.batches.map(batch => data_table.column(batch.id, batch.name, has_data: false))

  // The whole subject is on one page.
  var query = data_table.Query { page_size: max_chapters }
  live table = data_table.table(@rows, row => row.id, @columns, @query, on.query: @query = value)

  <data_table.Table
    table={@table}
    label="Chapters of {subject.name}"
    empty="No batch finishes a chapter of {subject.name} before this test."
    class="pin-first coverage"
  >
    view cell(row, field) {
      match field {
        "name" => "{row.name}"
        "verdict" => <span class="status verdict {row.tone.name}">{row.verdict}</span>
        else => if row.finishes.first_where(it => it.batch_id == field) is some(finish) {
          <FinishCell finish={finish} subject_id={subject.id} today={page.today}/>
        }
      }
    }
  </data_table.Table>
}

// A chapter that's been announced is always shown, even if every batch is now late with it.
fn is_distant(chapter: ChapterCoverage, listed: [Text]) -> Bool {
  chapter.verdict is :not_reached and not listed.has(chapter.id)
}

fn row_for(chapter: ChapterCoverage, is_listed: Bool) -> Row {
  (verdict, tone): (Text, Tone) = match chapter.verdict {
    :qualifies if is_listed => ("On the list", :success)
    :qualifies => ("Qualifies", :success)
    _ if is_listed and chapter.finishes.is_empty() => ("Listed, but there are no batches", :danger)
    _ if is_listed => ("Listed, but late in {holders_text(chapter)}", :danger)
    :held_back => ("Held back by {holders_text(chapter)}", :warning)
    :not_reached => ("No batch reaches it", :muted)
  }

  Row { id: chapter.id, name: chapter.name, verdict, tone, finishes: chapter.finishes }
}

// If there are many, the row's own cells say which.
fn holders_text(chapter: ChapterCoverage) -> Text {
  match chapter.holders {
    [only] => "{only.batch} ({only.teacher else "no teacher"})"
    [first, second] => "{first.batch} and {second.batch}"
    else => "{chapter.holders.size} batches"
  }
}

view FinishCell(finish: Finish, subject_id: Str, today: Date) {
  <a
    class="finish"
    class.late={not finish.is_in_time}
    href="/batches/{finish.batch_id}/{subject_id}"
  >
    if finish.is_taught {
      <Icon name={icons.check} aria-label="Taught"/>
    } else if finish.is_overdue {
      <Icon name={icons.clock_alert} aria-label="Not marked as taught"/>
    } else if not finish.is_in_time {
      <Icon name={icons.x} aria-label="Too late"/>
    }
    {finish.ends.map(day => day_text(day, today)) else "Not planned"}
  </a>
}

view Legend() {
  <p class="row legend">
    <span class="finish"><Icon name={icons.check}/>"Taught"</span>
    <span class="finish"><Icon name={icons.clock_alert}/>"Overdue, and not marked as taught"</span>
    <span class="finish late"><Icon name={icons.x}/>"Too late for this test"</span>
  </p>
}
