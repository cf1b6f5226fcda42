// Reads what has been announced. Each function's claims say what it gives in terms of the rows.
part of state

pub fn Announcement.is_open(self, today: Date) -> Bool { not @is_canceled and @exam.date >= today }

pub fn Announcement.names(self, batch_id: Str) -> Bool {
  claim result == (@batches is some(named) and any it in named { it.id == batch_id })

  @batches is some(named) and named.any(it => it.id == batch_id)
}

pub fn Announcement.name_of(self, batch_id: Str) -> Text? {
  (try @batches).first_where(it => it.id == batch_id)?.name
}

pub fn Announcement.is_for(self, batch_id: Str) -> Bool { @batches is none or @names(batch_id) }

pub spec fn State.is_announced(self, exam_id: Str) -> Bool {
  any number: Int { @announcements.row((exam_id, number)) is not none }
}

// Whether this is the announcement that stands for an exam, since none has a higher number.
pub spec fn State.is_latest(self, exam_id: Str, number: Int) -> Bool {
  @announcements.row((exam_id, number)) is not none and every later: Int {
    later <= number or @announcements.row((exam_id, later)) is none
  }
}

// Returns the announcement that stands for an exam, and its number.
pub fn State.latest_announcement(self, exam_id: Str) -> (Int, Announcement)? {
  claim (result is none) == not @is_announced(exam_id)
  claim if result is some((number, latest)) {
    @is_latest(exam_id, number) and @announcements.row((exam_id, number)) == latest
  }

  key = try @announcements.all().under(exam_id).keys().last()
  (key.1, try @announcements.get(key))
}

// Returns each of an exam's announcements and its number, oldest first.
pub fn State.history(self, exam_id: Str) -> List<(Int, Announcement)> {
  claim every (number, announcement) in result {
    @announcements.row((exam_id, number)) == announcement
  }

  claim every number: Int {
    if @announcements.row((exam_id, number)) is not none {
      any it in result { it.0 == number }
    }
  }

  claim every i in 0..result.size {
    every j in 0..i { result[j].0 < result[i].0 }
  }

  @announcements.all().under(exam_id).to_list().map(((key, announcement)) => (key.1, announcement))
}

// Whether any of a test's announcements was for this batch.
pub fn State.was_ever_for(self, exam_id: Str, batch_id: Str) -> Bool {
  claim result == any number: Int {
    @announcements.row((exam_id, number)) is some(it)
      and (it.batches is none
        or (it.batches is some(named) and any one in named { one.id == batch_id }))
  }

  @history(exam_id).any(((_, announcement)) => announcement.is_for(batch_id))
}

pub fn State.announced_ids(self) -> List<Text> {
  claim every id: Text { result.has(id) == @is_announced(id) }
  claim result.all_distinct(id => id)

  keys = @announcements.all().keys()
  prove every key in keys {
    @announcements.row((key.0, key.1)) is not none and @is_announced(key.0)
  }

  Set.of(keys.map(key => key.0)).into_list()
}

// Returns the announcement that stands for each coming test, after the test's id and its own
// number.
pub fn State.coming_lists(self, today: Date) -> List<(Text, Int, Announcement)> {
  claim @are_coming_lists(result, today)

  @announced_ids()
    .map(id => {
      (number, latest) = @latest_announcement(id) else panic("it has been announced")
      (id, number, latest)
    })
    .filter(((_, _, latest)) => latest.is_open(today))
}

spec fn State.are_coming_lists(self, lists: [(Text, Int, Announcement)], today: Date) -> Bool {
  (every (id, number, latest) in lists {
    latest.is_open(today) and @is_latest(id, number) and @announcements.row((id, number)) == latest
  })
    and every id: Text {
      every number: Int {
        if @is_latest(id, number)
            and @announcements.row((id, number)) is some(latest)
            and latest.is_open(today) {
          any it in lists { it.0 == id and it.1 == number and it.2 == latest }
        }
      }
    }
}

// Returns the soonest of the coming tests whose list has this chapter.
pub fn State.next_listing(self, chapter_id: Str, today: Date) -> SavedExam? {
  claim (result is none) == every id: Text {
    every day: Date { day < today or not @lists(id, chapter_id, day) }
  }

  @coming_lists(today)
    .filter(((_, _, latest)) => latest.topics.any(topic => topic.chapter_id == chapter_id))
    .map(((_, _, latest)) => latest.exam)
    .min_by(exam => exam.date)
}

// Returns the coming tests whose announcement names this batch, soonest first.
pub fn State.coming_tests_of(self, batch_id: Str, today: Date) -> List<SavedExam> {
  claim result.is_empty() == every id: Text {
    every number: Int {
      if @is_latest(id, number) and @announcements.row((id, number)) is some(latest) {
        not (latest.is_open(today) and latest.names(batch_id))
      }
    }
  }

  @coming_lists(today)
    .filter(((_, _, latest)) => latest.names(batch_id))
    .map(((_, _, latest)) => latest.exam)
    .sorted_by(exam => exam.date)
}

// Whether the announcement that stands says that the test is on this day, and has this chapter.
pub spec fn State.lists(self, exam_id: Str, chapter_id: Str, test_day: Date) -> Bool {
  any number: Int {
    @is_latest(exam_id, number)
      and @announcements.row((exam_id, number)) is some(latest)
      and not latest.is_canceled
      and latest.exam.date == test_day
      and any topic in latest.topics { topic.chapter_id == chapter_id }
  }
}

// Whether the announcement that stands for a test is for this batch.
pub spec fn State.is_sat_by(self, exam_id: Str, batch_id: Str) -> Bool {
  any number: Int {
    @is_latest(exam_id, number)
      and @announcements.row((exam_id, number)) is some(latest)
      and latest.is_for(batch_id)
  }
}

// Whether `changed` has a reason for each chapter that's announced for this course and that it
// makes late, which was given under the announcement that stands.
pub spec fn State.explains_slips(
  self,
  key: CourseKey,
  was: Plan,
  changed: SavedPlan,
  calendar: Calendar,
  today: Date,
) -> Bool {
  opaque
  every exam_id: Text {
    every chapter_id: Text {
      every day: Date {
        if @lists(exam_id, chapter_id, day)
            and today <= day
            and @is_sat_by(exam_id, key.0)
            and @has_chapter(key.1, chapter_id)
            and takes_reason(was, changed.plan, chapter_id, day, calendar, today) {
          any it in changed.excuses {
            it.exam_id == exam_id
              and it.chapter_id == chapter_id
              and not it.reason.is_blank()
              and it.version is some(version)
              and @is_latest(exam_id, version)
          }
        }
      }
    }
  }
}
