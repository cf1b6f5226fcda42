// The small center that most scenes start from, and the calls that change it. Scenes read it with
// replies.tests and screens.tests. Each begins on Monday 1 March 2027, and these are the days of
// March on which its physics is taught:
//
//     Arjuna (Verma)   Units 1-6   Vectors 8-10   Optics 11-17   Waves 18-20
//     Bhima (Iyer)     Units 1-6   Optics 8-13    Vectors 15-17  Waves 18-20
import calls { Edit, ExportCall, Seen }
import test_tabs { BrowserTab }
import server/scenarios { TestClient }
import ../share/calendar { march }
import ../share/changes { Addition, Change }
import ../share/exam { Exam, ExamDetails }
import ../share/plan { Plan }
import ../share/texts { Name, Reason }
import ./account { signed_in }
import ./announcing { Proposal }
import ./batches
import ./exams
import ./holidays
import ./people { invited }
import ./plans
import ./postponing { Days }
import ./syllabus

// A teacher, and the batch to which they teach physics.
pub data Teaching { client: TestClient, id: Text, batch: Text, subject: Text }

pub data Center {
  head: TestClient,
  verma: Teaching,
  iyer: Teaching,
  physics: Text,
  units: Text,
  vectors: Text,
  optics: Text,
  waves: Text,
}

pub fn unplanned_center() -> Center {
  head = signed_in("head")
  physics = head.send(Server.syllabus.add_subject("Physics"))
  for (name, days) in [("Units", 6), ("Vectors", 3), ("Optics", 6), ("Waves", 3)] {
    head.send(Server.syllabus.add_chapters(physics, name, days))
  }

  ids = head.send(Server.syllabus.list()).subjects[0].chapters.map(chapter => chapter.id)
  verma = new_batch(head, "Arjuna", physics, "Verma")
  iyer = new_batch(head, "Bhima", physics, "Iyer")
  Center {
    head,
    verma,
    iyer,
    physics,
    units: ids[0],
    vectors: ids[1],
    optics: ids[2],
    waves: ids[3],
  }
}

pub fn planned_center() -> Center {
  center = unplanned_center()
  center.verma.plan_in_order([
    (center.units, 6),
    (center.vectors, 3),
    (center.optics, 6),
    (center.waves, 3),
  ])
  center.iyer.plan_in_order([
    (center.units, 6),
    (center.optics, 6),
    (center.vectors, 3),
    (center.waves, 3),
  ])
  center
}

// Arjuna is the only batch, and has Units on 1-6, Vectors on 8-13 and Optics on 15-20.
pub fn one_batch_center() -> Center {
  center = unplanned_center()
  center.head.send(Server.batches.remove(center.iyer.batch))
  center.verma.plan_in_order([(center.units, 6), (center.vectors, 6), (center.optics, 6)])
  center
}

// Batches that opened in phases. Each chapter has six class days.
//
//     Arjuna (Verma)   Units 1-6     Vectors 8-13    Optics 15-20
//     Bhima (Iyer)     Units 1-6     Optics 8-13     Vectors 15-20
//     Nakula (Rao)     Units 15-20   Vectors 22-27   Optics 29-34
pub fn phased_center() -> (Center, Teaching) {
  center = unplanned_center()
  center.head.send(Server.syllabus.remove_chapter(center.physics, center.waves))
  rao = new_batch(center.head, "Nakula", center.physics, "Rao")
  center.verma.plan_in_order([(center.units, 6), (center.vectors, 6), (center.optics, 6)])
  center.iyer.plan_in_order([(center.units, 6), (center.optics, 6), (center.vectors, 6)])
  rao.change(:add(center.all_three().map(chapter => Addition { chapter, days: 6 }), march(15)))
  (center, rao)
}

pub fn Center.all_three(self) -> List<Text> { [@units, @vectors, @optics] }
pub fn Center.first_two_batches(self) -> List<Text> { [@verma.batch, @iyer.batch] }

// The same, with all three chapters announced for Arjuna and Bhima. The id is that of Major 1, on
// Sunday 21 March.
pub fn phased_major() -> (Center, Teaching, Text) {
  (center, rao) = phased_center()
  id = center.announced("Major 1", 21, center.all_three(), batch_ids: center.first_two_batches())
  (center, rao, id)
}

// The ids of a series of tests, which are all for Arjuna and Bhima.
pub data Series { minor_1: Text, minor_2: Text, major: Text, mock: Text }

// Those two batches have the plans of `phased_center`, and neither has planned Waves.
//
//     Minor 1    7 March   Units is announced
//     Minor 2   14 March   Not announced
//     Major 1   21 March   Units, Vectors and Optics are announced
//     Mock      28 March   Units was announced, and then it was canceled
pub fn center_with_series() -> (Center, Series) {
  center = unplanned_center()
  center.verma.plan_in_order([(center.units, 6), (center.vectors, 6), (center.optics, 6)])
  center.iyer.plan_in_order([(center.units, 6), (center.optics, 6), (center.vectors, 6)])
  series = Series {
    minor_1: center.announced("Minor 1", 7, [center.units]),
    minor_2: center.add_exam("Minor 2", 14, batch_ids: center.first_two_batches()),
    major: center.announced_all_three(),
    mock: center.announced("Mock", 28, [center.units]),
  }

  center.head.send(Server.announcing.cancel(Seen.of(center.exam(series.mock)), "No hall"))
  (center, series)
}

// Announces Units, Vectors and Optics for a test on Sunday 21 March, and returns its id.
pub fn Center.announced_all_three(self) -> Text { @announced("Major 1", 21, @all_three()) }

// Sets a test on this day of March, and returns its id.
pub fn Center.add_exam(self, name: Name, day: Int, batch_ids: List<Text>? = none) -> Text {
  @head.send(Server.exams.add(ExamDetails { name, date: march(day), batch_ids }))
}

pub fn Center.exam(self, id: Str) -> Exam { @head.send(Server.exams.page(id)).summary.exam }

// Gives a test that hasn't been announced another day of March.
pub fn Center.move_draft(self, id: Str, day: Int) {
  was = @exam(id).details
  moving = Edit.of(was, ExamDetails { ..was, date: march(day) })
  _ = @head.send(Server.exams.edit_draft(id, moving))
}

// The call that announces these chapters for a test as it is now. `day` moves the test, and
// `batch_ids` changes who sits it.
pub fn Center.announcing(
  self,
  id: Str,
  chapters: List<Text>,
  reason: Reason = "",
  day: Int? = none,
  batch_ids: List<Text>? = none,
) -> ExportCall<()> {
  exam = @exam(id)
  details = ExamDetails {
    ..exam.details,
    date: day.map(it => march(it)) else exam.details.date,
    batch_ids: if batch_ids is none { exam.details.batch_ids } else { batch_ids },
  }

  Server.announcing.announce(Seen.of(exam), Proposal { details, chapters, reason })
}

// Sets a test and announces it, and returns its id.
pub fn Center.announced(
  self,
  name: Name,
  day: Int,
  chapters: List<Text>,
  batch_ids: List<Text>? = none,
) -> Text {
  id = @add_exam(name, day)
  @head.send(@announcing(id, chapters, batch_ids: batch_ids))
  id
}

// The call that puts off the tests as they are now, from this day of March, for anyone to send.
// Unless it's given an `opening`, it's from a form that has just been opened.
pub fn putting_off(
  head: TestClient,
  first: Int,
  days: Days,
  reason: Reason = "Heat wave",
  opening: Int? = none,
) -> ExportCall<()> {
  shown = head.send(Server.exams.list()).upcoming
    .filter(it => it.exam.details.date >= march(first))
    .map(it => it.exam.as_moving())
  number = opening else Random.below(1 << 50)
  Server.postponing.put_off(number, Seen.of(shown), march(first), days, reason)
}

// Closes the center on these days of March.
pub fn Center.add_holiday(self, first: Int, last: Int) {
  @head.send(Server.holidays.add("Floods", march(first), march(last)))
}

pub fn Center.remove_first_holiday(self) {
  @head.send(Server.holidays.remove(@head.send(Server.holidays.list())[0].id))
}

// Both teachers take the chapter out of their plans, and then the head removes it.
pub fn Center.drop_from_syllabus(self, chapter: Str) {
  for teacher in [copy @verma, copy @iyer] { teacher.change(:remove(chapter)) }
  @head.send(Server.syllabus.remove_chapter(@physics, chapter))
}

// Adds a batch, and invites a teacher for its subject.
pub fn new_batch(head: TestClient, name: Str, subject: Str, teacher: Str) -> Teaching {
  batch = head.send(Server.batches.add(name))
  (client, id) = invited(teacher, :teacher)
  head.send(Server.batches.assign(batch, subject, id))
  Teaching { client, id, batch, subject }
}

pub fn rename_batch(head: TestClient, id: Str, was: Name, now: Name) {
  _ = head.send(Server.batches.rename(id, Edit.of(was, now)))
}

pub fn Teaching.plan_in_order(self, chapters: [(Text, Int)]) {
  @change(:add(chapters.map(((chapter, days)) => Addition { chapter, days }), march(1)))
}

pub fn Teaching.plan(self) -> Plan {
  @client.send(Server.plans.page(@batch, @subject)).course.plan
}

// The call that changes this plan as it is now, for anyone to send.
pub fn Teaching.changing(self, change: Change, reason: Reason = "") -> ExportCall<()> {
  Server.plans.change(@batch, @subject, Seen.of(@plan()), change, reason)
}

pub fn Teaching.change(self, change: Change) { @client.send(@changing(change)) }

// Makes a change that leaves an announced chapter late.
pub fn Teaching.slip(self, change: Change) { @client.send(@changing(change, reason: "I was ill")) }

pub fn Teaching.address(self) -> Text { "/batches/{@batch}/{@subject}" }
pub fn Teaching.open_plan(self) -> BrowserTab { @client.open_tab(@address()) }
