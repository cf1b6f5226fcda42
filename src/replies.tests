// What scenes read from the server's replies, with no page. screens.tests reads the page.
import time
import server/scenarios { TestClient }
import ../share/calendar { day_text, march }
import ./center { Center }
import ./exams
import ./home
import ./notices { Board }
import ./plans

// ## The faculty's

// The chapter and the batch of each flag that this person is sent, as in "Optics in Arjuna".
pub fn flagged_chapters(person: TestClient) -> List<Text> {
  :desk(desk) = person.send(Server.home.page()) else panic("they're one of the faculty")
  desk.slips.map(slip => "{slip.chapter} in {slip.batch}")
}

// Each chapter that doesn't qualify, with the batches that hold it back.
pub fn not_qualifying(center: Center, id: Str) -> List<Text> {
  center.head.send(Server.exams.page(id)).subjects[0].chapters
    .filter(chapter => chapter.verdict is not :qualifies)
    .map(chapter => "{chapter.name}: {chapter.holders.map(it => it.batch).join(", ")}")
}

// The days of March on which Arjuna's chapters are expected to end.
pub fn expected_days(center: Center) -> List<Int> {
  center.head.send(Server.plans.page(center.verma.batch, center.physics)).course.forecast.chapters
    .map(it => time.days_between(march(0), it.ends))
}

// Each test's day, counted as a day of March. The coming tests are first.
pub fn test_days(head: TestClient) -> List<Int> {
  list = head.send(Server.exams.list())
  (list.upcoming.map(it => it.exam) + list.past).map(
    exam => time.days_between(march(0), exam.details.date)
  )
}

// ## A student's

pub fn board_for(student: TestClient) -> Board {
  :board(shown) = student.send(Server.home.page()) else panic("that isn't a student")
  shown
}

// Each change that a student reads, other than a cancellation.
pub fn moves_read(student: TestClient) -> List<Text> {
  board_for(student).upcoming.flat_map(notice => {
    notice.updates.filter(it => not it.is_cancellation).map(update => {
      (from, to) = update.moved else panic("it should have moved")
      "{notice.name}: {day_text(from, march(1))} to {day_text(to, march(1))}, {update.reason}"
    })
  })
}
