// What each rule in `State.rules` tests. Each looks only at the rows that have changed.
part of state

// One transaction, and who made it.
type Change { before: read State, after: read State, user_id: Text, rank: Int, today: Date }

fn Change.is_by_head(self) -> Bool { @rank >= Role.head.rank() }

fn Change.sets_own_name(self) -> Bool {
  @after.names.all_changes(@before.names, (id, _, _) => id == @user_id or @is_by_head())
}

fn Change.may_set_up(self) -> Bool {
  // Every table is named here, so that a new one won't compile until it has been given a rule.
  State { batches, subjects, holidays, teachers, names: _, plans: _, drafts: _, announcements: _ } =
    @after
  batches.all_changes(@before.batches, (_, _, _) => @is_by_head())
    and subjects.all_changes(@before.subjects, (_, _, _) => @is_by_head())
    and holidays.all_changes(@before.holidays, (_, _, _) => @is_by_head())
    and teachers.all_changes(@before.teachers, (_, _, _) => @is_by_head())
}

fn Change.may_set_exams(self) -> Bool {
  @after.drafts.all_changes(@before.drafts, (_, _, _) => @is_by_head())
    and @after.announcements.all_changes(@before.announcements, (_, _, _) => @is_by_head())
}

// A plan also goes when its batch or its subject does.
fn Change.edits_own_plans(self, reader: Reader) -> Bool {
  @after.plans.all_changes(@before.plans, (key, old_plan, new_plan) => {
    (@before.teachers.get(key) == @user_id and @rank >= Role.teacher.rank())
      or (new_plan is none and not (@after.batches.has(key.0) and @after.subjects.has(key.1)))
      or @carries_over(old_plan?.read(reader), new_plan?.read(reader))
  })
}

fn Change.keeps_holidays(self) -> Bool {
  @after.holidays.all_changes(@before.holidays, (_, _, _) => false)
}

// Whether the holidays have changed, and that's all that has happened to this plan.
fn Change.carries_over(self, old_plan: SavedPlan?, new_plan: SavedPlan?) -> Bool {
  not @keeps_holidays()
    and old_plan is some(was)
    and new_plan is some(now)
    and now.is_carried_over(was, @before.calendar())
}

// This holds of the head's own plans too.
fn Change.only_takes_days_off(self, reader: Reader) -> Bool {
  if @keeps_holidays() { return true }
  @after.announcements.all_changes(@before.announcements, (_, _, _) => false)
    and @after.plans.all_changes(@before.plans, (_, old_plan, new_plan) => {
      @carries_over(old_plan?.read(reader), new_plan?.read(reader))
    })
}

// A chapter whose class days weren't written down would have them counted afresh.
fn Change.keeps_class_days(self, reader: Reader) -> Bool {
  @keeps_holidays() or @after.plans.all().values().all(stored => {
    stored.read(reader) is some(saved) and saved.plan.slots.all(slot => slot.days is not none)
  })
}

// No screen shows what a removed batch leaves behind, so nothing else would notice it.
fn Change.leaves_no_courses(self) -> Bool {
  @after.batches.all_changes(@before.batches, (id, _, new_batch) => {
    new_batch is not none
      or (@after.plans.count_under(id) == 0 and @after.teachers.count_under(id) == 0)
  })
}

fn keeps_order(before: State, after: State, reader: Reader) -> Bool {
  after.plans.all_changes(before.plans, (_, _, new_plan) => {
    stored = new_plan else return true
    stored.read(reader) is some(saved) and saved.plan.is_in_order()
  })
}

// What `gives_reasons` is for. However a course's row changes, even by going, each announced
// chapter that it makes late has a reason. A holiday needs none, and changes no plan.
spec fn Change.explains_every_slip(self, reader: Reader) -> Bool {
  every key: CourseKey {
    if @keeps_holidays() and @after.batches.has(key.0) and @after.subjects.has(key.1) {
      @before.explains_slips(
        key.1,
        @before.saved_plan(reader, key).plan,
        @after.saved_plan(reader, key),
        @today,
      )
    }
  }
}

fn Change.gives_reasons(self, reader: Reader) -> Bool {
  if not @keeps_holidays() { return true }
  coming = @before.coming_lists(@today)
  @after.plans.all_changes(@before.plans, (key, old_plan, new_plan) => {
    was = old_plan?.read(reader) else return true
    stored = new_plan
      else return not (@after.batches.has(key.0) and @after.subjects.has(key.1))
        or has_reasons(@before, coming, key.1, was.plan, SavedPlan { plan: Plan {} }, @today)

    changed = stored.read(reader) else return false
    has_reasons(@before, coming, key.1, was.plan, changed, @today)
  })
}

fn has_reasons(
  db: State,
  coming: [(Text, Int, Announcement)],
  subject_id: Str,
  was: Plan,
  changed: SavedPlan,
  today: Date,
) -> Bool {
  claim never panics
  claim if db.are_coming_lists(coming, today) {
    result == db.explains_slips(subject_id, was, changed, today)
  }

  calendar = db.calendar()
  (before, after) = (Forecast(was, calendar, today), Forecast(changed.plan, calendar, today))
  coming.all(((id, version, latest)) => latest.topics.all(topic => {
    (chapter, day) = (topic.chapter_id, latest.exam.date)
    is_expected_late =
      before.finishes_before(chapter, day) and not after.finishes_before(chapter, day)
    is_planned_late = was.is_planned_before(chapter, day, today)
      and not changed.plan.is_planned_before(chapter, day, today)
    not (is_expected_late or is_planned_late)
      or not db.has_chapter(subject_id, chapter)
      or changed.excuses.any(it => {
        it.exam_id == id
          and it.chapter_id == chapter
          and it.version == version
          and not it.reason.is_blank()
      })
  }))
}

fn Change.keeps_history(self) -> Bool {
  @after.announcements.all_old_rows(@before.announcements, _ => false)
}

fn Change.says_why(self) -> Bool {
  @after.announcements.all_changes(@before.announcements, ((_, number), _, added) => {
    announcement = added else return true
    number == 1 or not announcement.reason.is_blank()
  })
}

fn Change.is_in_time(self) -> Bool {
  @after.announcements.all_changes(@before.announcements, ((id, number), _, added) => {
    announcement = added else return true
    if announcement.exam.date < @today { return false }
    if number == 1 { return true }
    @before.announcements.get((id, number - 1)) is some(last)
      and not last.is_canceled
      and last.exam.date >= @today
  })
}

fn Change.is_fair(self, reader: Reader) -> Bool {
  @after.announcements.all_changes(@before.announcements, (_, _, added) => {
    announcement = added else return true
    announcement.topics.all(topic => @after.is_ready(reader, topic, announcement.exam.date, @today))
  })
}

fn Change.keeps_listed(self) -> Bool {
  are_known = @after.announcements.all_changes(@before.announcements, (_, _, added) => {
    announcement = added else return true
    announcement.topics.all(topic => @after.has_chapter(topic.subject_id, topic.chapter_id))
  })

  are_known and @after.subjects.all_changes(@before.subjects, (_, old_subject, new_subject) => {
    was = old_subject else return true
    was.chapters.all(chapter => {
      (new_subject is some(now) and now.chapters.any(it => it.id == chapter.id))
        or @before.next_listing(chapter.id, @today) is none
    })
  })
}
