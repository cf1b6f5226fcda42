// Reads what has been announced. Each function's claims say what it gives in terms of the rows.
part of state

pub fn Announcement.is_open(self, today: Date) -> Bool { not @is_canceled and @exam.date >= today }

pub fn Announcement.names(self, batch_id: Str) -> Bool {
  claim result == (@batches is some(named) and any it in named { it.id == batch_id })

  @batches is some(named) and named.any(it => it.id == batch_id)
}

pub fn Announcement.name_of(self, batch_id: Str) -> Text? {
  (try @batches).first_where(it => it.id == batch_id)?.name
}

pub fn Announcement.is_for(self, batch_id: Str) -> Bool { @batches is none or @names(batch_id) }

// Returns the announcement that stands for an exam, and its number.
pub fn State.latest_announcement(self, exam_id: Str) -> (Int, Announcement)? {
  claim (result is none) == not @is_announced(exam_id)
  claim if result is some((number, latest)) {
    @is_latest(exam_id, number) and @announcements.row((exam_id, number)) == latest
  }

  key = try @announcements.all().under(exam_id).keys().last()
  (key.1, try @announcements.get(key))
}

// Returns each of an exam's announcements and its number, oldest first.
pub fn State.history(self, exam_id: Str) -> List<(Int, Announcement)> {
  claim every (number, announcement) in result {
    @announcements.row((exam_id, number)) == announcement
  }

  claim every number: Int {
    if @announcements.row((exam_id, number)) is not none {
      any it in result { it.0 == number }
    }
  }

  claim every i in 0..result.size {
    every j in 0..i { result[j].0 < result[i].0 }
  }

  @announcements.all().under(exam_id).to_list().map(((key, announcement)) => (key.1, announcement))
}

// Whether any of a test's announcements was for this batch.
pub fn State.was_ever_for(self, exam_id: Str, batch_id: Str) -> Bool {
  claim result == any number: Int {
    @announcements.row((exam_id, number)) is some(it)
      and (it.batches is none
        or (it.batches is some(named) and any one in named { one.id == batch_id }))
  }

  @history(exam_id).any(((_, announcement)) => announcement.is_for(batch_id))
}

pub fn State.announced_ids(self) -> List<Text> {
  claim every id: Text { result.has(id) == @is_announced(id) }
  claim result.all_distinct(id => id)

  keys = @announcements.all().keys()
  prove every key in keys {
    @announcements.row((key.0, key.1)) is not none and @is_announced(key.0)
  }

  Set.of(keys.map(key => key.0)).into_list()
}

// Returns the announcement that stands for each coming test, after the test's id and its own
// number.
pub fn State.coming_lists(self, today: Date) -> List<(Text, Int, Announcement)> {
  claim @are_coming_lists(result, today)

  @announced_ids()
    .map(id => {
      (number, latest) = @latest_announcement(id) else panic("it has been announced")
      (id, number, latest)
    })
    .filter(((_, _, latest)) => latest.is_open(today))
}

// Returns the soonest of the coming tests whose list has this chapter.
pub fn State.next_listing(self, chapter_id: Str, today: Date) -> SavedExam? {
  claim (result is none) == every id: Text {
    every day: Date { day < today or not @lists(id, chapter_id, day) }
  }

  @coming_lists(today)
    .filter(((_, _, latest)) => latest.topics.any(topic => topic.chapter_id == chapter_id))
    .map(((_, _, latest)) => latest.exam)
    .min_by(exam => exam.date)
}

// Returns the coming tests whose announcement names this batch, soonest first.
pub fn State.coming_tests_of(self, batch_id: Str, today: Date) -> List<SavedExam> {
  claim result.is_empty() == every id: Text {
    every number: Int {
      if @is_latest(id, number) and @announcements.row((id, number)) is some(latest) {
        not (latest.is_open(today) and latest.names(batch_id))
      }
    }
  }

  @coming_lists(today)
    .filter(((_, _, latest)) => latest.names(batch_id))
    .map(((_, _, latest)) => latest.exam)
    .sorted_by(exam => exam.date)
}
