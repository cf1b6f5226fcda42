// What each rule in `State.rules` tests. Each looks only at the rows that have changed.
part of state

// The rows before and after one mutation, and who made it.
type Transaction { before: read State, after: read State, user_id: Text, rank: Int, today: Date }

fn Transaction.is_by_head(self) -> Bool { @rank >= Role.head.rank() }

fn Transaction.sets_own_name(self) -> Bool {
  @after.names.all_changes(@before.names, (id, _, _) => id == @user_id or @is_by_head())
}

fn Transaction.sets_own_pick(self) -> Bool {
  @after.picks.all_changes(@before.picks, (id, _, _) => id == @user_id)
}

fn Transaction.may_set_up(self) -> Bool {
  // Every table is named here, so that a new one won't compile until it has been given a rule.
  State {
    batches,
    subjects,
    holidays,
    teachers,
    names: _,
    picks: _,
    plans: _,
    drafts: _,
    announcements: _,
    put_offs: _,
  } = @after

  batches.all_changes(@before.batches, (_, _, _) => @is_by_head())
    and subjects.all_changes(@before.subjects, (_, _, _) => @is_by_head())
    and holidays.all_changes(@before.holidays, (_, _, _) => @is_by_head())
    and teachers.all_changes(@before.teachers, (_, _, _) => @is_by_head())
}

fn Transaction.may_set_exams(self) -> Bool {
  @after.drafts.all_changes(@before.drafts, (_, _, _) => @is_by_head())
    and @after.announcements.all_changes(@before.announcements, (_, _, _) => @is_by_head())
    and @after.put_offs.all_changes(@before.put_offs, (_, _, _) => @is_by_head())
}

// A plan also goes when its batch or its subject does.
fn Transaction.edits_own_plans(self) -> Bool {
  @after.plans.all_changes(@before.plans, (key, _, new_plan) => {
    (@before.teachers.get(key) == @user_id and @rank >= Role.teacher.rank())
      or (new_plan is none and not (@after.batches.has(key.0) and @after.subjects.has(key.1)))
  })
}

fn Transaction.alters_holidays(self) -> Bool {
  not @after.holidays.all_changes(@before.holidays, (_, _, _) => false)
}

// All that a change of holidays may do to plans, even the head's own, and to lists.
fn Transaction.only_carries_over(self, reader: Reader) -> Bool {
  @after.announcements.all_changes(@before.announcements, (_, _, _) => false)
    and @after.plans.all_changes(@before.plans, (_, old_plan, new_plan) => {
      old_plan?.read(reader) is some(was)
        and new_plan?.read(reader) is some(now)
        and now.is_carried_over(was)
    })
}

// Whether every chapter now has written down the class days that it had by the old calendar. One
// that didn't would have them counted afresh.
fn Transaction.keeps_class_days(self, reader: Reader, calendar: Calendar) -> Bool {
  @before.plans.all().keys().all(key => {
    was = @before.plans.get(key)?.read(reader)?.plan
    @after.plans.get(key)?.read(reader)?.plan == was.map(plan => plan.with_class_days(calendar))
  })
}

// No screen shows what a removed batch leaves behind, so nothing else would notice it.
fn Transaction.leaves_no_courses(self) -> Bool {
  @after.batches.all_changes(@before.batches, (id, _, new_batch) => {
    new_batch is not none
      or (@after.plans.count_under(id) == 0 and @after.teachers.count_under(id) == 0)
  })
}

fn keeps_order(before: State, after: State, reader: Reader) -> Bool {
  after.plans.all_changes(before.plans, (_, _, new_plan) => {
    stored = new_plan else return true
    stored.read(reader) is some(saved) and saved.plan.is_in_order()
  })
}

// This walks the plans, since a proof can't follow a forecast that's made inside `all_changes`.
fn Transaction.gives_reasons(self, reader: Reader, calendar: Calendar) -> Bool {
  claim if @explains_every_slip(reader, calendar) { result }

  if @after.plans.all_changes(@before.plans, (_, _, _) => false) { return true }
  coming = @before.coming_lists(@today)
  for key in @before.plans.all().keys() {
    if not (@after.batches.has(key.0) and @after.subjects.has(key.1)) { continue }

    was = @before.plans.get(key)?.read(reader)?.plan else Plan {}
    changed = @after.plans.get(key)?.read(reader) else SavedPlan { plan: Plan {} }
    if changed.plan != was
        and not has_reasons(@before, coming, key, was, changed, calendar, @today) {
      return false
    }
  }

  true
}

fn has_reasons(
  db: State,
  coming: [(Text, Int, Announcement)],
  key: CourseKey,
  was: Plan,
  changed: SavedPlan,
  calendar: Calendar,
  today: Date,
) -> Bool {
  claim if db.are_coming_lists(coming, today) {
    result == db.explains_slips(key, was, changed, calendar, today)
  }

  (before, after) = (Forecast(was, calendar, today), Forecast(changed.plan, calendar, today))
  coming.all(((id, version, latest)) => latest.topics.all(topic => {
    (chapter, day) = (topic.chapter_id, latest.exam.date)
    is_expected_late =
      before.finishes_before(chapter, day) and not after.finishes_before(chapter, day)
    is_planned_late = was.is_planned_before(chapter, day, today)
      and not changed.plan.is_planned_before(chapter, day, today)
    not (is_expected_late or is_planned_late)
      or not latest.is_for(key.0)
      or not db.has_chapter(key.1, chapter)
      or changed.excuses.any(it => {
        it.exam_id == id
          and it.chapter_id == chapter
          and it.version == version
          and not it.reason.is_blank()
      })
  }))
}

fn Transaction.keeps_history(self) -> Bool {
  @after.announcements.all_old_rows(@before.announcements, _ => false)
}

fn Transaction.keeps_put_offs(self) -> Bool {
  @after.put_offs.all_old_rows(@before.put_offs, _ => false)
}

fn Transaction.says_why(self) -> Bool {
  @after.announcements.all_changes(@before.announcements, ((_, number), _, added) => {
    announcement = added else return true
    number == 1 or not announcement.reason.is_blank()
  })
}

fn Transaction.announces_only_coming_tests(self) -> Bool {
  @after.announcements.all_changes(@before.announcements, ((id, number), _, added) => {
    announcement = added else return true
    if announcement.exam.date < @today { return false }
    if number == 1 { return true }
    @before.announcements.get((id, number - 1)) is some(last)
      and not last.is_canceled
      and last.exam.date >= @today
  })
}

// A cancellation keeps the batches that the test had. Any other names some, as they're called now.
fn Transaction.names_batches(self) -> Bool {
  @after.announcements.all_changes(@before.announcements, ((id, number), _, added) => {
    announcement = added else return true
    if announcement.is_canceled {
      return @before.announcements.get((id, number - 1)) is some(last)
        and last.batches == announcement.batches
    }

    batches = announcement.batches else return false
    not batches.is_empty()
      and batches.all(it => @after.batches.get(it.id) is some(batch) and batch.name == it.name)
  })
}

fn Transaction.keeps_sitters(self) -> Bool {
  @after.batches.all_changes(@before.batches, (id, _, new_batch) => {
    new_batch is not none or @before.coming_tests_of(id, @today).is_empty()
  })
}

fn Transaction.is_fair(self, reader: Reader) -> Bool {
  @after.announcements.all_changes(@before.announcements, (_, _, added) => {
    announcement = added else return true
    (batches, day) = (announcement.batches else [], announcement.exam.date)
    announcement.topics.all(topic => @after.is_ready(reader, batches, topic, day, @today))
  })
}

fn Transaction.keeps_listed(self) -> Bool {
  are_known = @after.announcements.all_changes(@before.announcements, (_, _, added) => {
    announcement = added else return true
    announcement.topics.all(topic => @after.has_chapter(topic.subject_id, topic.chapter_id))
  })

  are_known and @after.subjects.all_changes(@before.subjects, (_, old_subject, new_subject) => {
    was = old_subject else return true
    was.chapters.all(chapter => {
      (new_subject is some(now) and now.chapters.any(it => it.id == chapter.id))
        or @before.next_listing(chapter.id, @today) is none
    })
  })
}
