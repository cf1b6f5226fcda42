// A center of a realistic size, seven weeks into its term. It's for the scenes that need more than
// center.tests has, and for looking at the screens with `stet eval`.
import calls { Seen }
import server/scenarios { TestClient }
import ../share/calendar { march }
import ../share/changes { Addition }
import ../share/exam { ExamDetails }
import ../share/texts { Name, Reason }
import ./account { signed_in }
import ./announcing { Proposal }
import ./batches
import ./center { Teaching }
import ./exams
import ./jee
import ./main { play }
import ./people { invited }
import ./syllabus { ListedSubject }

pub data Kota { head: TestClient, courses: List<Teaching>, exams: List<Text> }

const batch_names: [Str] = ["Arjuna", "Bhima", "Nakula", "Sahadeva"]

// There are two for each subject, who take alternate batches.
const teacher_names: [Str] = [
  "Anil Verma", "Meera Iyer", "Farhan Qureshi", "Kavita Joshi", "Suresh Rao", "Pooja Gupta",
]

pub fn kota() -> Kota {
  head = signed_in("head")
  head.send(Server.jee.load())
  batch_ids = batch_names.map(name => head.send(Server.batches.add(name)))
  teachers = teacher_names.map(name => invited(name, :teacher))
  var courses = List<Teaching>()
  for subject_at, subject in head.send(Server.syllabus.list()).subjects {
    for batch_at, batch in batch_ids {
      (client, id) = teachers[subject_at * 2 + batch_at % 2]
      head.send(Server.batches.assign(batch, subject.id, id))
      course = Teaching { client, id, batch, subject: subject.id }
      course.change(:add(own_order(subject, subject_at + batch_at), march(-48)))
      course.change(:finish_overdue)
      courses.push(course)
    }
  }

  exams = [("Minor Test 2", 14), ("Minor Test 3", 42), ("Major Test 1", 70)].map(((name, day)) => {
    head.send(Server.exams.add(ExamDetails { name: Name(name), date: march(day) }))
  })

  Kota { head, courses, exams }
}

// Announces every chapter that qualifies.
pub fn Kota.announce(self, id: Str, reason: Reason = "") {
  exam = @head.send(Server.exams.page(id)).summary.exam
  chapters = @head.send(Server.exams.qualifying(exam.details.date))
  proposal = Proposal { details: exam.details, chapters, reason }
  @head.send(Server.announcing.announce(Seen.of(exam), proposal))
}

// The chapter that a course is on runs this many days over.
pub fn run_over(course: Teaching, days: Int) {
  slot = course.plan().current() else panic("the term isn't over")
  course.slip(:reschedule(slot.chapter, slot.starts, slot.ends.plus_days(days) else never))
}

// Each teacher goes at their own pace, and most swap a pair of the usual chapters.
fn own_order(subject: ListedSubject, quirk: Int) -> List<Addition> {
  var chapters = subject.chapters.map(it => Addition { chapter: it.id, days: it.details.days })
  chapters[quirk % 4].days += quirk % 3
  if quirk % 3 != 0 { chapters.swap(4 + quirk % 3 * 2, 5 + quirk % 3 * 2) }
  chapters
}

test "each suggested swap, once it's made, adds just what it promised" with scenarios {
  play(() => {
    center = kota()
    var made = 0
    for id in center.exams {
      while center.head.send(Server.exams.page(id)).swaps.first() is some(swap) {
        before = qualifying_names(center, id)
        course = center.courses.first_where(
          it => it.batch == swap.batch_id and it.subject == swap.subject_id
        )
        (course else never).change(:swap(swap.put_off.id, swap.brought_up.id))
        expect qualifying_names(center, id).sorted() == (before + swap.adds).sorted()
        made += 1
      }
    }

    expect made >= 3
  })
}

fn qualifying_names(center: Kota, id: Str) -> List<Text> {
  center.head.send(Server.exams.page(id)).subjects
    .flat_map(subject => subject.chapters.filter(it => it.verdict is :qualifies))
    .map(chapter => chapter.name)
}
