// What the rules, and the claims about saved rows, mean.
part of state

// ## Plans

pub spec fn is_carried(now: SavedPlan, was: SavedPlan) -> Bool {
  now.plan.slots.size == was.plan.slots.size
    and (every at, slot in was.plan.slots {
      it = now.plan.slots[at]
      (it.chapter, it.starts, it.ends, it.is_taught)
        == (slot.chapter, slot.starts, slot.ends, slot.is_taught)
    })
    and every excuse in now.excuses { was.excuses.has(excuse) }
}

// What's saved of a course's plan. A course that has no plan has no slots.
pub spec fn State.saved_slots(self, reader: Reader, key: CourseKey) -> [Slot] {
  stored = @plans.row(key) else return []
  saved = stored.read(reader) else return []
  saved.plan.slots
}

// The same, with its reasons.
pub spec fn State.saved_plan(self, reader: Reader, key: CourseKey) -> SavedPlan {
  stored = @plans.row(key) else return SavedPlan { plan: Plan {} }
  stored.read(reader) else SavedPlan { plan: Plan {} }
}

// What's expected of it today, given the holidays that are saved.
pub spec fn State.saved_forecast(self, reader: Reader, key: CourseKey, today: Date) -> Forecast? {
  Forecast.of(@saved_plan(reader, key).plan, @calendar(), today)
}

pub spec fn State.has_orderly_plans(self, reader: Reader) -> Bool {
  every key: CourseKey { are_in_order(@saved_slots(reader, key)) }
}

// ## Announcements

pub spec fn State.is_announced(self, exam_id: Str) -> Bool {
  any number: Int { @announcements.row((exam_id, number)) is not none }
}

// Whether this is the announcement that stands for an exam, since none has a higher number.
pub spec fn State.is_latest(self, exam_id: Str, number: Int) -> Bool {
  @announcements.row((exam_id, number)) is not none and every later: Int {
    later <= number or @announcements.row((exam_id, later)) is none
  }
}

spec fn State.are_coming_lists(self, lists: [(Text, Int, Announcement)], today: Date) -> Bool {
  (every (id, number, latest) in lists {
    latest.is_open(today) and @is_latest(id, number) and @announcements.row((id, number)) == latest
  })
    and every id: Text {
      every number: Int {
        if @is_latest(id, number)
            and @announcements.row((id, number)) is some(latest)
            and latest.is_open(today) {
          any it in lists { it.0 == id and it.1 == number and it.2 == latest }
        }
      }
    }
}

// Whether the announcement that stands says that the test is on this day, and has this chapter.
pub spec fn State.lists(self, exam_id: Str, chapter_id: Str, test_day: Date) -> Bool {
  any number: Int {
    @is_latest(exam_id, number)
      and @announcements.row((exam_id, number)) is some(latest)
      and not latest.is_canceled
      and latest.exam.date == test_day
      and any topic in latest.topics { topic.chapter_id == chapter_id }
  }
}

// Whether the announcement that stands for a test is for this batch.
pub spec fn State.is_sat_by(self, exam_id: Str, batch_id: Str) -> Bool {
  any number: Int {
    @is_latest(exam_id, number)
      and @announcements.row((exam_id, number)) is some(latest)
      and latest.is_for(batch_id)
  }
}

// ## Reasons

// Whether `changed` has a reason for each chapter that's announced for this course and that it
// makes late, which was given under the announcement that stands.
pub spec fn State.explains_slips(
  self,
  key: CourseKey,
  was: Plan,
  changed: SavedPlan,
  calendar: Calendar,
  today: Date,
) -> Bool {
  opaque
  every exam_id: Text {
    every chapter_id: Text {
      every day: Date {
        if @lists(exam_id, chapter_id, day)
            and today <= day
            and @is_sat_by(exam_id, key.0)
            and @has_chapter(key.1, chapter_id)
            and takes_reason(was, changed.plan, chapter_id, day, calendar, today) {
          any it in changed.excuses {
            it.exam_id == exam_id
              and it.chapter_id == chapter_id
              and not it.reason.is_blank()
              and it.version is some(version)
              and @is_latest(exam_id, version)
          }
        }
      }
    }
  }
}

// What `gives_reasons` is for. However a course's row changes, even by going, each announced
// chapter that it makes late has a reason.
spec fn Transaction.explains_every_slip(self, reader: Reader, calendar: Calendar) -> Bool {
  every key: CourseKey {
    (was, changed) = (@before.saved_plan(reader, key).plan, @after.saved_plan(reader, key))
    if @after.batches.has(key.0) and @after.subjects.has(key.1) and changed.plan != was {
      @before.explains_slips(key, was, changed, calendar, @today)
    }
  }
}

// ## Lemmas

pub proof fn new_state_is_valid(reader: Reader) { claim State {}.has_orderly_plans(reader) }
