// What the server saves, and the rules that every change has to follow. Rows are held in memory,
// and each change is synced to a log on disk before the reply is sent. rules.stet says what each
// rule tests, and announced.stet reads the announcements.
part announced
part rules
part specs/state

import time { Date }
import server/members
import server/private_rows { Private, Reader }
import server/saved_state
import server/store
import ../share/calendar { Calendar, today_at }
import ../share/changes { ClassDays }
import ../share/forecast { Forecast, is_in_time, qualifies }
import ../share/plan { are_in_order, is_planned_in_time, Plan, Slot }
import ../share/stakes { takes_reason }
import ../share/texts { Name, Reason }
import ./roles { Role }

// A form shows the message that follows the `where`.
pub type UserName = Text
  where not it.is_blank() and it.char_count() <= 100, "Enter a name of up to 100 characters."

pub data Batch { name: Name }
pub data Holiday { name: Name, first: Date, last: Date } where first <= last

// `days` is how long a chapter usually takes, which is where each teacher's plan starts from.
// `builds_on` has the ids of the subject's chapters that have to be taught before it.
pub data Chapter { id: Text, name: Name, days: ClassDays, builds_on: List<Text> = [] }

pub data Subject { name: Name, chapters: List<Chapter> = [] }

pub fn Subject.name_of(self, chapter_id: Str) -> Text {
  @chapters.first_where(chapter => chapter.id == chapter_id)?.name
    else panic("a chapter isn't removed while it's in use")
}

// A course is one subject in one batch. Its key is the batch's id and then the subject's.
pub type CourseKey = (Text, Text)

// Why a teacher has made an announced chapter late. `version` is the number of the announcement
// that stood then, and `author` is the teacher's id. Older releases saved neither.
pub data Excuse {
  exam_id: Text,
  chapter_id: Text,
  reason: Reason,
  version: Int? = none,
  author: Text? = none,
}

pub data SavedPlan { plan: Plan, excuses: List<Excuse> = [] }

// Whether it's `was` with the same chapters, dates and marks, and no new reason.
pub fn SavedPlan.is_carried_over(self, was: SavedPlan) -> Bool {
  claim never panics
  claim result == is_carried(self, was)

  @plan.slots.map(it => Slot { ..it, days: none })
      == was.plan.slots.map(it => Slot { ..it, days: none })
    and @excuses.all(it => was.excuses.has(it))
}

// The code calls a common test an exam, since `test` is one of Stet's own words.
pub data SavedExam { name: Name, date: Date }

// An exam that hasn't been announced. `batch_ids` has those that the head picked, even if they've
// since been removed, and is none for all batches.
pub data SavedDraft { name: Name, date: Date, batch_ids: List<Text>? = none }

// A chapter on an announced list. It keeps the names that students were given, so that editing the
// syllabus doesn't change the list.
pub data SavedTopic { subject_id: Text, subject: Text, chapter_id: Text, chapter: Text }

// A batch that an announcement names. It too keeps the name that students were given.
pub data Sitter { id: Text, name: Text }

// What students were told about an exam at one time. The first for each exam needs no `reason`.
// Older releases named no `batches`, and their announcements are for all of them.
pub data Announcement {
  exam: SavedExam,
  topics: List<SavedTopic>,
  is_canceled: Bool,
  reason: Reason,
  at: Moment,
  batches: List<Sitter>? = none,
}

// What one opening of the form for putting off tests did: how many it moved, and by how many days.
pub data SavedPutOff { count: Int, days: Int }

// The owner of every private row. Teachers and the head share them, and students never see one.
pub const faculty_owner = "faculty"

pub type State {
  // By user id. Others are shown these, and not email addresses.
  pub names: store.Table<Text, UserName> = store.Table(),
  pub batches: store.Table<Text, Batch> = store.Table(),       // by id
  pub subjects: store.Table<Text, Subject> = store.Table(),    // by id
  pub holidays: store.Table<Text, Holiday> = store.Table(),    // by id
  pub teachers: store.Table<CourseKey, Text> = store.Table(),  // who teaches each course
  pub plans: store.Table<CourseKey, Private<SavedPlan>> = store.Table(),

  // The exams that haven't been announced, by id.
  pub drafts: store.Table<Text, Private<SavedDraft>> = store.Table(),

  // By the exam's id and a number, which counts from 1. The highest is the one that stands.
  pub announcements: store.Table<(Text, Int), Announcement> = store.Table(),

  // By user id, the id of the batch that a student has picked. It stays if that batch is removed.
  pub picks: store.Table<Text, Text> = store.Table(),

  // By the number that the page drew when that form was opened.
  pub put_offs: store.Table<Int, SavedPutOff> = store.Table(),
}

pub State is store.Tables

pub const database = saved_state.Database<State>.new()

// Users sign in with an email address that they've shown is theirs. Their session is in a cookie.
pub const store_options: saved_state.Options = saved_state.Options {
  members: members.Options {
    token_transport: :cookie,
    names: :confirmed_emails,
    top_role: Role.head.rank(),  // so that a head who leaves can be removed by another
  },
}

pub State is saved_state.Stored {
  keeps_members = true
  keeps_jobs = true
  staff_role = Role.head.rank()  // The lowest rank for an export that takes `Staff`.

  // This runs after every change. If a rule is broken, nothing is saved. Each `proved require` also
  // has `stet prove` show that no mutation can break its rule.
  fn rules(before: State, after: State, edit tx: saved_state.Tx) {
    transaction = Transaction {
      before,
      after,
      user_id: tx.user_id,
      rank: tx.role,
      today: today_at(tx.now),
    }

    reader = private_rows.read_as(faculty_owner)
    calendar = before.calendar()

    names = tx.keeps_rule("only the head can set someone else's name", transaction.sets_own_name())
    proved require names
    picks = tx.keeps_rule("nobody changes someone else's pick", transaction.sets_own_pick())
    proved require picks
    setup =
      tx.keeps_rule("only the head changes how the center is set up", transaction.may_set_up())
    proved require setup
    exams = tx.keeps_rule("only the head sets and announces tests", transaction.may_set_exams())
    proved require exams

    // A change of holidays has its own rule for plans, in place of those about teachers and
    // reasons.
    is_holiday = transaction.alters_holidays()
    holidays = tx.keeps_rule(
      "a holiday changes no plan or list",
      not is_holiday or transaction.only_carries_over(reader),
    )
    proved require holidays
    tx.guard_rule(
      "a holiday alters no chapter's class days",
      not is_holiday or transaction.keeps_class_days(reader, calendar),
    )
    plans =
      tx.keeps_rule("only its teacher changes a plan", is_holiday or transaction.edits_own_plans())
    proved require plans
    tx.guard_rule("a batch's plans and teachers go when it does", transaction.leaves_no_courses())
    if not tx.skips_proof {
      proved require is_holiday or transaction.explains_every_slip(reader, calendar)
    }

    excuses = tx.keeps_rule(
      "making an announced chapter late takes a reason",
      is_holiday or transaction.gives_reasons(reader, calendar),
    )
    proved require excuses

    // This one's proof starts from plans that are in order, which `invariants` sees to.
    order = keeps_order(before, after, reader)
    tx.guard_rule("a plan teaches each chapter once, one after another", order)
    if not tx.skips_proof {
      proved require if before.has_orderly_plans(reader) { order }
    }

    history =
      tx.keeps_rule("an announcement is never edited or removed", transaction.keeps_history())
    proved require history
    put_offs = tx.keeps_rule("a putting off is never forgotten", transaction.keeps_put_offs())
    proved require put_offs
    reasons = tx.keeps_rule("a change to an announcement says why", transaction.says_why())
    proved require reasons
    timing = tx.keeps_rule(
      "a test that's over or canceled isn't announced",
      transaction.announces_only_coming_tests(),
    )
    proved require timing
    sitters = tx.keeps_rule("an announcement names its batches", transaction.names_batches())
    proved require sitters
    sitting =
      tx.keeps_rule("a batch stays while it sits a coming test", transaction.keeps_sitters())
    proved require sitting
    fairness = tx.keeps_rule(
      "each of its batches finishes what's announced in time",
      transaction.is_fair(reader),
    )
    proved require fairness

    // Flags and swaps go through the syllabus, so they'd miss a listed chapter that wasn't in it.
    listed =
      tx.keeps_rule("a coming test's chapters are in the syllabus", transaction.keeps_listed())
    proved require listed
  }

  // What's true of all the rows. A start also tests these, on rows that another release saved.
  fn invariants(before: State, after: State, edit checks: saved_state.Checks) {
    reader = private_rows.read_as(faculty_owner)
    checks.guard_rule("every plan is in order", keeps_order(before, after, reader))
    proved require if before.has_orderly_plans(reader) and checks.have_passed() {
      after.has_orderly_plans(reader)
    }
  }
}

pub fn State.days_off(self) -> List<Date> { days_in(@holidays) }
pub fn State.calendar(self) -> Calendar { Calendar(@days_off()) }

fn days_in(holidays: store.Table<Text, Holiday>) -> List<Date> {
  holidays.all().values().flat_map(holiday => holiday.first.through(holiday.last))
}

// Whether `batches` has any, and every one is expected to finish this chapter before the test day.
pub fn State.is_ready(
  self,
  reader: Reader,
  batches: [Sitter],
  topic: SavedTopic,
  test_day: Date,
  today: Date,
) -> Bool {
  // The rule and the mutation both call this, so only this claim would notice a mistake in it.
  claim result
    == (batches.size > 0 and every batch in batches {
      @saved_forecast(reader, (batch.id, topic.subject_id), today) is some(forecast)
        and is_in_time(forecast, topic.chapter_id, test_day)
    })

  // Whatever is expected, every plan's own dates are in time, and on the test day it's marked.
  claim if result {
    every batch in batches {
      is_planned_in_time(
        @saved_slots(reader, (batch.id, topic.subject_id)),
        topic.chapter_id,
        test_day,
        today,
      )
    }
  }

  calendar = @calendar()
  forecasts = batches.map(batch => {
    plan = @plans.get((batch.id, topic.subject_id))?.read(reader)?.plan else Plan {}
    Forecast(plan, calendar, today)
  })

  qualifies(forecasts, topic.chapter_id, test_day)
}

pub fn State.has_chapter(self, subject_id: Str, chapter_id: Str) -> Bool {
  claim result
    == (@subjects.row(subject_id) is some(it)
      and any chapter in it.chapters { chapter.id == chapter_id })

  @subjects.get(subject_id) is some(subject) and subject.chapters.any(it => it.id == chapter_id)
}
