// Telling students what's on a test, and of each later change.
part specs/announcing

import calls { Seen }
import time { Date }
import server/backend { Now, Staff, Tx }
import ../share/calendar { today_at }
import ../share/exam { Exam, ExamDetails }
import ../share/sitting { sits }
import ../share/texts { Reason }
import ./access { Faculty }
import ./batches { BatchName }
import ./courses
import ./coverage
import ./exams
import ./saved_exams { find_exam }
import ./snapshot { take_snapshot }
import ./state { Announcement, SavedTopic, Sitter, State }

// `other_tests` has the others that the chapter is announced for, in order of date.
pub data Candidate { key id: Text, name: Text, qualifies: Bool, other_tests: List<ExamDetails> }

pub data Candidates { key id: Text, name: Text, chapters: List<Candidate> }
pub data Choices { exam: Exam, batches: List<BatchName>, subjects: List<Candidates>, today: Date }

// What the head has to choose from.
export query choices(staff: Staff, db: State, now: Now, id: Text) -> Choices {
  viewer = access.head(staff)
  (exam, center) = (find_exam(db, viewer, id), take_snapshot(db, viewer, now))
  if exam.status is not :draft and not exam.is_upcoming(center.today) {
    fail calls.invalid("That test is over, or has been canceled.")
  }

  day = exam.details.date
  others = center.exams.filter(it => it.id != id)
  subjects = center.strands_for(exam.details.batch_ids).map(strand => Candidates {
    id: strand.id,
    name: strand.subject.name,
    chapters: strand.subject.chapters.map(chapter => Candidate {
      id: chapter.id,
      name: chapter.name,
      qualifies: coverage.verdict_on(strand.courses, chapter.id, day) is :qualifies,
      other_tests: others.filter(it => it.listed.has(chapter.id)).map(it => it.details),
    }),
  })

  Choices { exam, batches: batches.all_names(db), subjects, today: center.today }
}

// The names of those of the batches that wouldn't finish all of these chapters before this day.
export query late_batches(
  staff: Staff,
  db: State,
  now: Now,
  day: Date,
  batch_ids: List<Text>,
  chapters: List<Text>,
) -> List<Text> {
  strands = take_snapshot(db, access.head(staff), now).strands_for(batch_ids)
  late = strands.flat_map(strand => {
    strand.subject.chapters
      .filter(chapter => chapters.has(chapter.id))
      .flat_map(
        chapter => coverage.holding_back(strand.courses, chapter.id, day).map(it => it.batch)
      )
  })

  Set.of(late).into_list()
}

// `chapters` has their ids. If `details` is for all batches, those that there are now are named.
pub data Proposal { details: ExamDetails, chapters: List<Text>, reason: Reason }

// This makes a test's first announcement, and any later one.
export mutation announce(
  staff: Staff,
  edit db: State,
  edit tx: Tx,
  seen: Seen<Exam>,
  proposal: Proposal,
) {
  (viewer, id) = (access.head(staff), seen.value.id)
  seen.check_unchanged(find_exam(db, viewer, id))
  add(edit db, id, checked(db, viewer, proposal, tx.now), today_at(tx.now))
  db.drafts.remove(id)
}

// Returns what students would be told, under today's names, if every chapter qualifies.
pub fn checked(db: State, viewer: Faculty, proposal: Proposal, now: Moment) -> Announcement {
  claim if succeeds {
    result.exam.date == proposal.details.date
      and result.reason == proposal.reason
      and is_sound(result, db, viewer, today_at(now))
  }

  today = today_at(now)
  exam = exams.checked(proposal.details, today)
  topics = topics_for(db, proposal.chapters)
  sitters = sitters_for(db, proposal.details.batch_ids)
  if topics.first_where(it => not viewer.is_ready(db, sitters, it, exam.date, today))
      is some(late) {
    fail calls.invalid(why_not(db, viewer, late, proposal.details, today))
  }

  Announcement {
    exam,
    topics,
    is_canceled: false,
    reason: proposal.reason,
    at: now,
    batches: sitters,
  }
}

export mutation cancel(
  staff: Staff,
  edit db: State,
  edit tx: Tx,
  seen: Seen<Exam>,
  reason: Reason,
) {
  id = seen.value.id
  seen.check_unchanged(find_exam(db, access.head(staff), id))
  (_, last) = db.latest_announcement(id)
    else fail calls.invalid("That test hasn't been announced, so you can simply delete it.")
  announcement = Announcement { ..last, topics: [], is_canceled: true, reason, at: tx.now }
  add(edit db, id, announcement, today_at(tx.now))
}

fn add(edit db: State, id: Str, take announcement: Announcement, today: Date) {
  (number, last) =
    db.latest_announcement(id) else return db.announcements.insert((id, 1), announcement)
  if not last.is_open(today) {
    fail calls.invalid("That test is over, or has been canceled.")
  }

  if announcement.exam == last.exam
      and Set.of(announcement.topics) == Set.of(last.topics)
      and announcement.batches == last.batches {
    fail calls.invalid("That's what has already been announced.")
  }

  if announcement.reason.is_blank() {
    fail calls.invalid("Tell the students why it has changed.", field: "reason")
  }

  db.announcements.insert((id, number + 1), announcement)
}

// Returns the chapters in the syllabus's order.
fn topics_for(db: State, chapter_ids: [Text]) -> List<SavedTopic> {
  claim if succeeds {
    every topic in result {
      chapter_ids.has(topic.chapter_id) and db.has_chapter(topic.subject_id, topic.chapter_id)
    }
  }

  if chapter_ids.is_empty() { fail calls.invalid("Choose at least one chapter.") }
  wanted = Set.of(chapter_ids)
  topics = db.subjects.all().to_list().flat_map(((subject_id, subject)) => {
    subject.chapters.filter(it => wanted.has(it.id)).map(it => {
      SavedTopic { subject_id, subject: subject.name, chapter_id: it.id, chapter: it.name }
    })
  })

  if topics.size < wanted.size {
    fail calls.invalid("One of those chapters isn't in the syllabus.")
  }

  topics
}

// Returns the batches in the center's order.
fn sitters_for(db: State, batch_ids: List<Text>?) -> List<Sitter> {
  claim if succeeds {
    result.size > 0 and every it in result {
      sits(it.id, batch_ids) and db.batches.row(it.id) is some(batch) and batch.name == it.name
    }
  }

  if batch_ids?.is_empty() == true { fail calls.invalid("Choose at least one batch.") }
  if batch_ids is some(ids) and not ids.all(id => db.batches.has(id)) {
    fail calls.invalid("One of those batches has been removed.")
  }

  sitters = db.batches.all()
    .to_list()
    .filter(((id, _)) => sits(id, batch_ids))
    .map(((id, batch)) => Sitter { id, name: batch.name })
  if sitters.is_empty() {
    fail calls.invalid("No chapter qualifies until there are batches.")
  }

  sitters
}

fn why_not(db: State, viewer: Faculty, topic: SavedTopic, exam: ExamDetails, today: Date) -> Text {
  sitting = courses.of_subject(db, viewer, topic.subject_id, today)
    .filter(it => sits(it.batch_id, exam.batch_ids))
  late = coverage.holding_back(sitting, topic.chapter_id, exam.date).map(it => it.batch)
  "{topic.chapter} doesn't qualify. It won't be finished before the test day in {late.join(", ")}."
}
