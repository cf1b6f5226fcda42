// Plays a run of drawn steps on the real server, and compares it with a plain model after each. So
// it also shows that a valid request is accepted, which no rule does. The model is written from
// NOTES.md, and takes only a plan's new dates from the program.
import calls { Edit, ExportCall, Seen }
import time { Date }
import server/scenarios { TestClient, kill, start, wait }
import ../share/calendar { Calendar, march }
import ../share/changes { Addition, Change }
import ../share/plan { Plan, Slot }
import ../share/texts { Reason }
import ./account { joined }
import ./announcing
import ./batches
import ./center { Center, planned_center, putting_off, Teaching }
import ./exams
import ./holidays
import ./home
import ./main { play }
import ./picks
import ./slips

with scenarios

type Topic = units | vectors | optics | waves
type Teacher = verma | iyer
type Paper = minor | major
type Days = Int where 1 <= it <= 8
type DaysAgo = Int where 1 <= it <= 61
type Shift = Int where -8 <= it <= 8
type Day = Int where 1 <= it <= 28

type Replanning =
  | delay(Days)
  | save_untouched
  | give_up_days
  | put_last
  | take_out
  | put_back
  | finish
  | catch_up
  | reopen

type Audience = all | arjuna | bhima | first_two | nobody

// With `is_careful`, the head leaves out the chapters that don't qualify.
type Step =
  | announce(Paper, left_out: Topic?, day: Day, is_careful: Bool, audience: Audience)
  | cancel(Paper)
  | put_off(first: Day, by: Days, gives_reason: Bool)
  | replan(Teacher, Topic, Replanning, gives_reason: Bool)
  | exchange_courses
  | add_or_remove_batch
  | pick(Audience)  // The student picks its first batch, or clears their pick.
  | add_holiday(in_days: Days, length: Days)
  | record_holiday(ended: DaysAgo, length: Days)
  | move_last_day(by: Shift)
  | remove_holiday
  | pass(Days)
  | pass_to_test_day(Paper)
  | restart

type Steps = List<Step> where it.size <= 16

const put_back_days = 2

// ## The model

// `batches` has their numbers.
data Told { day: Int, topics: List<Topic>, batches: List<Int>, is_canceled: Bool, reason: Text }

data Model {
  ids: List<Text>,  // of the chapters
  plans: List<Plan>,  // Arjuna's, Bhima's, and that of any third batch, which has no teacher
  lengths: List<Map<Text, Int>>,  // each chapter's class days, in each of those plans
  holidays: List<(Int, Int)> = [],  // each one's first and last day, oldest first
  told: List<List<Told>> = [[], []],  // for each test
  set_days: List<Int> = [14, 21],  // each test's day, until it's announced
  teachers: List<Teacher> = [:verma, :iyer],  // of the first two batches
  reasons: Map<(Paper, Topic, Int), (Text, Teacher)> = Map(),
  pick: Int? = none,
  today: Int = 1,
}

fn Model.batch_of(self, teacher: Teacher) -> Int { @teachers.find(teacher) else never }

fn Model.days_off(self) -> List<Date> {
  @holidays.flat_map(((first, last)) => march(first).through(march(last)))
}

// Whether a holiday with this last day is on the head's list.
fn Model.is_listed(self, last: Int) -> Bool { @today - last <= 60 }

fn Model.is_class_day(self, day: Date) -> Bool { day.weekday() != 7 and not @days_off().has(day) }

// Counts off this many class days, one at a time, and returns the last.
fn Model.last_of(self, count: Int, from: Date) -> Date {
  var day = from, left = count
  loop {
    if @is_class_day(day) { left -= 1 }
    if left == 0 { return day }
    day = day.plus_days(1) else never
  }
}

// The expected last day of each chapter in this batch's plan.
fn Model.expected_ends(self, batch: Int) -> Map<Text, Date> {
  var found = Map<Text, Date>(), free_from: Date? = none
  for slot in @plans[batch].slots {
    var ends = slot.ends
    length = @lengths[batch].get(slot.chapter) else never
    if not slot.is_taught and length > 0 { ends = max(ends, @last_of(length, slot.starts)) }
    if free_from.take() is some(start) and start > slot.starts {
      ends = max(ends, @last_of(max(1, length), start))
    }

    if not slot.is_taught and ends < march(@today) {
      ends = march(@today)
      free_from = @last_of(1, ends)
    } else if ends > slot.ends {
      free_from = @last_of(1, ends.plus_days(1) else never)
    }

    found[slot.chapter] = ends
  }

  found
}

// The chapters whose last day has passed, once each has been given the days that holidays took.
fn Model.overdue(self, batch: Int) -> List<Text> {
  due = Model { ..self, today: -999 }.expected_ends(batch)
  @plans[batch].slots
    .filter(it => not it.is_taught and (due.get(it.chapter) else never) < march(@today))
    .map(it => it.chapter)
}

fn Model.class_days_in(self, slot: Slot) -> Int {
  slot.starts.through(slot.ends).count(day => @is_class_day(day))
}

// A chapter that's finished, has other dates typed or gives days up has the class days that its
// dates give it. Any other that's given dates has to get just as many as it had, or were asked for.
fn Model.take_plan(edit self, batch: Int, take plan: Plan, change: Change) {
  for slot in plan.slots {
    (class_days, was) = (@class_days_in(slot), @plans[batch].slot_of(slot.chapter))
    is_counted_afresh = match change {
      :reschedule(typed, starts, ends) =>
        typed == slot.chapter and (was?.starts != starts or was?.ends != ends)
      :finish(chapter, _) | :give_up_days(chapter) => chapter == slot.chapter
      else => false
    }

    if is_counted_afresh {
      @lengths[batch][slot.chapter] = class_days
    } else if was.map(it => Slot { ..it, is_taught: slot.is_taught }) != slot {
      length = if was is none {
        put_back_days
      } else {
        @lengths[batch].get(slot.chapter) else never
      }

      expect class_days == max(1, length)
      @lengths[batch][slot.chapter] = class_days
    }
  }

  @plans[batch] = plan
}

fn Model.is_done(self, batch: Int, topic: Topic, day: Int) -> Bool {
  @expected_ends(batch).get(@ids[Int(topic)]) is some(ends) and ends < march(day)
}

fn Model.is_done_as_planned(self, plan: Plan, topic: Topic, day: Int) -> Bool {
  plan.slots.any(
    it => it.chapter == @ids[Int(topic)] and it.ends < march(day) and (it.is_taught or @today < day)
  )
}

fn Model.all_batches(self) -> List<Int> { List.filled_by(@plans.size, at => at) }

fn Model.batches_in(self, audience: Audience) -> List<Int> {
  match audience {
    :all => @all_batches()
    :arjuna => [0]
    :bhima => [1]
    :first_two => [0, 1]
    :nobody => []
  }
}

fn Model.qualifying(self, day: Int, batches: [Int]) -> List<Topic> {
  Topic.all.filter(topic => not batches.is_empty() and batches.all(at => @is_done(at, topic, day)))
}

// Returns what stands for a test that's still to come.
fn Model.coming(self, paper: Paper) -> Told? {
  last = try @told[Int(paper)].last()
  if last.is_canceled or last.day < @today { none } else { last }
}

// The day of a test that hasn't been canceled.
fn Model.day_of(self, paper: Paper) -> Int? {
  last = @told[Int(paper)].last() else return @set_days[Int(paper)]
  if last.is_canceled { none } else { last.day }
}

fn Model.is_offered(self, batch: Int) -> Bool {
  @pick == batch or @told.any(history => {
    history.last() is some(last) and last.day >= @today and history.any(it => it.batches.has(batch))
  })
}

// Each is a test, a chapter and the number of a batch that's late with it.
fn Model.slips(self) -> List<(Paper, Topic, Int)> {
  var found = List<(Paper, Topic, Int)>()
  for paper in Paper.all {
    told = @coming(paper) else continue
    for topic in told.topics {
      for at in told.batches {
        if not @is_done(at, topic, told.day) { found.push((paper, topic, at)) }
      }
    }
  }

  found
}

// Those that are late by the plan's own dates.
fn Model.planned_slips(self) -> List<(Paper, Topic, Int)> {
  @slips().filter(((paper, topic, at)) => {
    not @is_done_as_planned(@plans[at], topic, @coming(paper)?.day else never)
  })
}

// ## Taking each step in both

data Term {
  center: Center,
  student: TestClient,
  exam_ids: List<Text>,
  third_batch: Text? = none,
  holiday_ids: List<Text> = [],
  model: Model,
}

fn is_accepted<T: Owned>(person: TestClient, call: ExportCall<T>) -> Bool {
  _ = person.send(call) catch refusal {
    expect refusal.kind is :invalid
    return false
  }

  true
}

fn Term.batch_ids(self, batches: [Int]) -> List<Text> {
  batches.map(at => if at < 2 { @center.first_two_batches()[at] } else { @third_batch else never })
}

fn Term.announce(edit self, paper: Paper, take told: Told, reason: Reason) {
  history = copy @model.told[Int(paper)]
  is_news = history.is_empty()
    or (@model.coming(paper) is some(last)
      and (last.day, last.topics, last.batches) != (told.day, told.topics, told.batches))
  is_fair = not told.topics.is_empty()
    and told.topics.all(it => @model.qualifying(told.day, told.batches).has(it))
  is_valid = is_news and is_fair and told.day >= @model.today
  chapters = told.topics.map(it => @model.ids[Int(it)])
  call = @center.announcing(
    @exam_ids[Int(paper)],
    chapters,
    reason: reason,
    day: told.day,
    batch_ids: @batch_ids(told.batches),
  )
  expect is_accepted(@center.head, call) == is_valid
  if is_valid { @model.told[Int(paper)].push(told) }
}

fn Term.cancel(edit self, paper: Paper, reason: Reason) {
  call = Server.announcing.cancel(Seen.of(@center.exam(@exam_ids[Int(paper)])), reason)
  coming = @model.coming(paper)
  expect is_accepted(@center.head, call) == (coming is not none)
  if coming is some(last) {
    @model.told[Int(paper)].push(Told { ..last, topics: [], is_canceled: true, reason })
  }
}

fn Term.put_off(edit self, first: Int, days: Days, reason: Reason) {
  moving = Paper.all.filter(paper => @model.day_of(paper) is some(day) and day >= first)
  var after = copy @model, is_valid = first >= @model.today and not moving.is_empty()
  for paper in moving {
    if @model.told[Int(paper)].last() is some(last) {
      told = Told { ..last, day: last.day + days, reason }
      is_fair = told.topics.all(it => @model.qualifying(told.day, told.batches).has(it))
      if reason == "" or not is_fair { is_valid = false }
      after.told[Int(paper)].push(told)
    } else {
      after.set_days[Int(paper)] += days
    }
  }

  call = putting_off(@center.head, first, days, reason: reason)
  expect is_accepted(@center.head, call) == is_valid
  if is_valid { @model = after }
}

fn Model.change_for(self, plan: Plan, topic: Topic, replanning: Replanning) -> Change? {
  id = @ids[Int(topic)]
  match replanning {
    :delay(days) =>
      :reschedule(id, try plan.slot_of(id)?.starts, try plan.slot_of(id)?.ends.plus_days(days))
    :save_untouched => :reschedule(id, try plan.slot_of(id)?.starts, try plan.slot_of(id)?.ends)
    :give_up_days => :give_up_days(id)
    :put_last => :move(id, none)
    :take_out => :remove(id)
    :put_back =>
      :add([Addition { chapter: id, days: put_back_days }], plan.slots.last()?.ends else march(1))
    :finish => :finish(id, march(@today))
    :catch_up => :finish_overdue
    :reopen => :reopen(id)
  }
}

// The teacher, with the batch that's theirs now.
fn Term.teaching(self, teacher: Teacher) -> Teaching {
  at_first = [copy @center.verma, copy @center.iyer]
  Teaching { ..at_first[Int(teacher)], batch: at_first[@model.batch_of(teacher)].batch }
}

fn Term.exchange_courses(edit self) {
  @model.teachers.reverse()
  for teacher in Teacher.all {
    Teaching { batch, subject, id, .. } = @teaching(teacher)
    @center.head.send(Server.batches.assign(batch, subject, id))
  }
}

fn Term.replan(edit self, teacher: Teacher, change: Change, reason: Reason) {
  (teaching, batch) = (@teaching(teacher), @model.batch_of(teacher))
  call = teaching.changing(change, reason: reason)
  calendar = Calendar(@model.days_off())
  plan = changes.apply(@model.plans[batch], change, calendar, march(@model.today)) catch _ {
    expect not is_accepted(teaching.client, call)
    return
  }

  var after = copy @model
  after.take_plan(batch, plan, change)
  new_slips = after.slips().filter(it => not @model.slips().has(it))
    + after.planned_slips().filter(it => not @model.planned_slips().has(it))
  is_valid = new_slips.is_empty() or reason != ""
  expect is_accepted(teaching.client, call) == is_valid
  for slip in new_slips { after.reasons[slip] = (reason, teacher) }
  if is_valid { @model = after }
}

fn Term.add_or_remove_batch(edit self) {
  // It has no plan, so no announcement names it, and it can always be removed.
  if @third_batch.take() is some(id) {
    @center.head.send(Server.batches.remove(id))
    _ = @model.plans.pop()
  } else {
    @third_batch = @center.head.send(Server.batches.add("Nakula"))
    @model.plans.push(Plan {})
  }
}

fn Term.pick(edit self, batch: Int?) {
  is_valid = batch.map(it => @model.is_offered(it)) else true
  expect is_accepted(@student, Server.picks.set(batch.map(it => @batch_ids([it])[0]))) == is_valid
  if is_valid { @model.pick = batch }
}

fn Term.add_holiday(edit self, first: Int, last: Int) {
  is_valid = @model.is_listed(last)
  call = Server.holidays.add("Floods", march(first), march(last))
  expect is_accepted(@center.head, call) == is_valid
  if not is_valid { return }

  added = @center.head.send(Server.holidays.list()).first_where(it => not @holiday_ids.has(it.id))
  @holiday_ids.push(added?.id else panic("it should be listed"))
  @model.holidays.push((first, last))
}

// These two act on the holiday that was added last.
fn Term.move_last_day(edit self, days: Int) {
  (first, was) = @model.holidays.last() else return
  last = was + days
  is_valid = @model.is_listed(was) and @model.is_listed(last) and 1 <= last - first + 1 <= 60
  id = @holiday_ids.last() else never
  call = Server.holidays.set_last_day(id, Edit.of(march(was), march(last)))
  expect is_accepted(@center.head, call) == is_valid
  if is_valid { @model.holidays[@model.holidays.size - 1] = (first, last) }
}

fn Term.remove_holiday(edit self) {
  (_, last) = @model.holidays.last() else return
  call = Server.holidays.remove(@holiday_ids.last() else never)
  expect is_accepted(@center.head, call) == @model.is_listed(last)
  if @model.is_listed(last) { _ = (@model.holidays.pop(), @holiday_ids.pop()) }
}

// Time stops on the 29th, since a sign-in lasts only 30 days.
fn Term.pass(edit self, days: Int) {
  later = min(@model.today + days, 29)
  wait(24h * (later - @model.today))
  @model.today = later
}

fn Term.play_step(edit self, step: Step, reason: Reason) {
  match step {
    :announce(paper, left_out, day, is_careful, audience) => {
      batches = @model.batches_in(audience)
      offered = if is_careful {
        @model.qualifying(day, batches)
      } else {
        Topic.all.filter(_ => true)
      }

      topics = offered.filter(it => it != left_out)
      @announce(paper, Told { day, topics, batches, is_canceled: false, reason }, reason)
    }
    :cancel(paper) => @cancel(paper, reason)
    :put_off(first, days, gives_reason) =>
      @put_off(first, days, if gives_reason { reason } else { "" })
    :replan(teacher, topic, replanning, gives_reason) => {
      change =
        @model.change_for(@model.plans[@model.batch_of(teacher)], topic, replanning) else return
      @replan(teacher, change, if gives_reason { reason } else { "" })
    }
    :exchange_courses => @exchange_courses()
    :add_or_remove_batch => @add_or_remove_batch()
    :pick(audience) => @pick(@model.batches_in(audience).first())
    :add_holiday(in_days, length) =>
      @add_holiday(@model.today + in_days - 1, @model.today + in_days + length - 2)
    :record_holiday(ended, length) =>
      @add_holiday(@model.today - ended - length + 1, @model.today - ended)
    :move_last_day(days) => @move_last_day(days)
    :remove_holiday => @remove_holiday()
    :pass(days) => @pass(days)
    :pass_to_test_day(paper) => if @model.coming(paper) is some(told) {
      @pass(told.day - @model.today)
    }
    :restart => {
      kill()
      start([])
    }
  }

  // A reason is for one slip, and goes with it.
  slipping = @model.slips()
  @model.reasons.retain((slip, _) => slipping.has(slip))
}

// ## What everyone then sees

const batch_names: List<Text> = ["Arjuna", "Bhima", "Nakula"]
const teacher_names: List<Text> = ["Verma", "Iyer"]

fn names_of(batches: [Int]) -> List<Text> { batches.map(at => batch_names[at]) }

// `teacher` is none for the head.
fn Term.check_flags(self, teacher: Teacher?) {
  person = teacher.map(it => @teaching(it).client) else copy @center.head
  own_batch = teacher.map(it => @model.batch_of(it))
  expected = @model.slips().filter(slip => own_batch is none or own_batch == slip.2).map(slip => {
    given = @model.reasons.get(slip)
    readable = if teacher is none or teacher == given?.1 { given } else { none }
    (
      @exam_ids[Int(slip.0)],
      @model.ids[Int(slip.1)],
      batch_names[slip.2],
      readable?.0,
      readable.map(it => Text(teacher_names[Int(it.1)])),
    )
  })

  :desk(desk) = person.send(Server.home.page()) else panic("they're one of the faculty")
  expect Set.of(
    desk.slips.map(it => (it.exam_id, it.chapter_id, it.batch, it.reason, it.reason_by))
  ) == Set.of(expected)
  expect person.send(Server.slips.count()) == expected.size
}

fn Term.check_board(self) {
  :board(board) = @student.send(Server.home.page()) else panic("they're a student")
  notices = board.upcoming + board.past
  pick = @model.pick
  expect board.pick == pick.map(it => @batch_ids([it])[0])
  expect board.choices.map(it => it.name)
    == names_of(@model.all_batches().filter(it => @model.is_offered(it)))
  expect notices.all(it => @exam_ids.has(it.id))
  for at, history in @model.told {
    is_shown = history.any(told => pick.map(it => told.batches.has(it)) else true)
    expect notices.count(it => it.id == @exam_ids[at]) == if is_shown { 1 } else { 0 }
    notice = notices.first_where(it => it.id == @exam_ids[at]) else continue
    last = history[history.size - 1]
    expect notice.batches == names_of(last.batches)
    expect (notice.dropped is not none) == (pick is some(own) and not last.batches.has(own))
    for i, update in notice.updates.reversed() {
      (was, now) = (history[i].batches, history[i + 1].batches)
      expect update.batches.added == names_of(now.filter(it => not was.has(it)))
      expect update.batches.dropped == names_of(was.filter(it => not now.has(it)))
    }

    expect (notice.date, notice.is_canceled) == (march(last.day), last.is_canceled)
    expect notice.subjects.flat_map(it => it.chapters).map(it => it.lower_ascii())
      == last.topics.map(it => Text(it.name))
    expect notice.updates.reversed().map(it => it.reason) == history[1..].map(it => it.reason)
  }
}

fn Term.check(self) {
  expect [@center.verma.plan(), @center.iyer.plan()] == @model.plans[..2]
  @check_flags(none)
  for teacher in Teacher.all { @check_flags(teacher) }
  @check_board()
  listed = @model.holidays.filter(it => @model.is_listed(it.1)).sorted_by(it => it.0)
  expect @center.head.send(Server.holidays.list()).map(it => (it.first, it.last))
    == listed.map(it => (march(it.0), march(it.1)))
  for at, batch in @center.head.send(Server.batches.list()).batches {
    expect batch.courses[0].overdue == @model.overdue(at).size
  }

  for day in [@model.today, 14, 21] {
    expect @center.head.send(Server.exams.qualifying(march(day)))
      == @model.qualifying(day, @model.all_batches()).map(it => @model.ids[Int(it)])
  }

  for paper in Paper.all {
    day = @model.day_of(paper) else continue
    expect @center.exam(@exam_ids[Int(paper)]).details.date == march(day)
  }

  for summary in @center.head.send(Server.exams.list()).upcoming {
    told = @model.told[@exam_ids.find(summary.exam.id) else never].last() else continue
    expect summary.qualifying == @model.qualifying(told.day, told.batches).size
  }
}

// Every chapter is announced for the major test, on the 21st, before the steps begin.
fn play_term(steps: [Step]) {
  play(() => {
    center = planned_center()
    lengths = Map.of(
      [(center.units, 6), (center.vectors, 3), (center.optics, 6), (center.waves, 3)],
      it => it,
    )
    model = Model {
      ids: [center.units, center.vectors, center.optics, center.waves],
      plans: [center.verma.plan(), center.iyer.plan()],
      lengths: [copy lengths, copy lengths, Map()],
    }

    exam_ids = [center.add_exam("Minor", 14), center.add_exam("Major", 21)]
    var term = Term { center, student: joined("riya"), exam_ids, model }
    term.play_step(:announce(:major, none, 21, false, :all), "")
    for at, step in steps {
      term.play_step(step, Reason("Step {at}"))
      term.check()
    }
  })
}

test "the server agrees with a plain model of a term" (steps: Steps) {
  set_time_limit(5m)
  play_term(steps)
}

test "a flag doesn't show the reason for an earlier slip, which a later test day put right" {
  play_term([
    :replan(:iyer, :waves, :delay(2), true),
    :announce(:major, none, 25, false, :all),
    :pass_to_test_day(:major),
  ])
}

test "a chapter that slips for two tests in turn keeps the reason that was given for each" {
  play_term([
    :announce(:minor, none, 23, false, :all),
    :replan(:iyer, :waves, :delay(2), true),
    :replan(:iyer, :waves, :delay(2), true),
  ])
}

test "a flag doesn't show the reason for an earlier slip, which removing a holiday put right" {
  play_term([
    :announce(:major, none, 24, false, :all),
    :add_holiday(2, 1),
    :replan(:iyer, :waves, :delay(3), true),
    :remove_holiday,
    :add_holiday(3, 1),
  ])
}

test "a reason stays on its flag if the chapter is still late once a holiday is removed" {
  play_term([:add_holiday(2, 1), :replan(:iyer, :waves, :delay(3), true), :remove_holiday])
}

test "a chapter that's finished early and then reopened doesn't get its old length back" {
  play_term([
    :pass(1),
    :replan(:iyer, :units, :finish, false),
    :replan(:iyer, :units, :reopen, false),
  ])
}

test "a reason is only its giver's to read, as a course goes to another teacher and comes back" {
  play_term([:replan(:iyer, :waves, :delay(2), true), :exchange_courses, :exchange_courses])
}

test "a student keeps a test as their batch is dropped and added back, and a slip follows it" {
  play_term([
    :pick(:bhima),
    :announce(:minor, none, 14, true, :arjuna),
    :replan(:iyer, :waves, :delay(2), true),
    :announce(:major, none, 21, false, :arjuna),
    :replan(:iyer, :optics, :take_out, false),
    :announce(:major, none, 21, true, :first_two),
    :replan(:iyer, :units, :take_out, false),
    :cancel(:major),
    :pass(8),
  ])
}

test "putting tests off far enough puts a slip right, and its reason isn't shown for the next" {
  play_term([
    :replan(:iyer, :waves, :delay(3), true),
    :put_off(1, 2, true),
    :put_off(1, 3, false),
    :put_off(1, 3, true),
    :add_holiday(2, 1),
    :cancel(:major),
    :put_off(17, 8, false),
  ])
}

test "lost days survive an untouched save, and once given up, don't come back with the holiday" {
  play_term([
    :add_holiday(2, 2),
    :replan(:verma, :units, :save_untouched, false),
    :replan(:verma, :units, :give_up_days, false),
    :remove_holiday,
    :replan(:verma, :units, :save_untouched, false),
    :add_holiday(2, 3),
  ])
}

test "a reason stays while a shorter holiday leaves its chapter late, and goes once it doesn't" {
  play_term([
    :announce(:major, none, 26, false, :all),
    :add_holiday(2, 3),
    :replan(:iyer, :waves, :delay(4), true),
    :pass(5),
    :move_last_day(-1),
    :move_last_day(-1),
    :move_last_day(2),
  ])
}

test "days that have gone delay a chapter that's still to teach, and not one that's been taught" {
  play_term([
    :pass(5),
    :replan(:verma, :units, :finish, false),
    :record_holiday(2, 2),
    :move_last_day(1),
    :replan(:verma, :units, :reopen, true),
    :record_holiday(60, 1),
    :pass(1),
    :move_last_day(8),
    :remove_holiday,
  ])
}
