// What putting off tests has to do to the saved rows.
part of postponing

// Whether each announced test that's to move has one more announcement, which gives the reason and
// has it just that many days later, and every other row is as it was.
spec fn has_moved_announced(
  before: State,
  after: State,
  first_day: Date,
  days: Int,
  reason: Str,
) -> Bool {
  every id: Text {
    every number: Int {
      if last_to_move(before, id, number, first_day) is some(last) {
        after.announcements.row((id, number)) is some(next) and follows(last, next, days, reason)
      } else {
        identical(after.announcements.row((id, number)), before.announcements.row((id, number)))
      }
    }
  }
}

// The announcement just before this number, if it stands for a test that's on or after the first
// day, and hasn't been canceled.
spec fn last_to_move(db: State, id: Str, number: Int, first_day: Date) -> Announcement? {
  if number <= Int.min_value() or not db.is_latest(id, number - 1) { return none }
  last = try db.announcements.row((id, number - 1))
  if last.is_canceled or last.exam.date < first_day { none } else { last }
}

spec fn follows(last: Announcement, next: Announcement, days: Int, reason: Str) -> Bool {
  time.days_between(last.exam.date, next.exam.date) == days
    and not next.is_canceled
    and next.reason == reason
    and not next.reason.is_blank()
}

// Whether each other test that's on or after the first day is just that many days later, and
// nothing else about any of them has changed.
spec fn has_moved_drafts(
  before: State,
  after: State,
  viewer: Faculty,
  first_day: Date,
  days: Int,
) -> Bool {
  every id: Text {
    if is_draft_to_move(before, viewer, id, first_day) {
      viewer.saved_draft(after, id) is some(now) and is_moved_draft(before, viewer, id, now, days)
    } else {
      identical(after.drafts.row(id), before.drafts.row(id))
    }
  }
}

spec fn is_draft_to_move(db: State, viewer: Faculty, id: Str, first_day: Date) -> Bool {
  not db.is_announced(id) and viewer.saved_draft(db, id) is some(draft) and draft.date >= first_day
}

spec fn is_moved_draft(db: State, viewer: Faculty, id: Str, now: SavedDraft, days: Int) -> Bool {
  viewer.saved_draft(db, id) is some(was)
    and identical(now, SavedDraft { ..was, date: now.date })
    and time.days_between(was.date, now.date) == days
}

spec fn adds_only_sound(before: State, after: State, viewer: Faculty, today: Date) -> Bool {
  every key: (Text, Int) {
    identical(after.announcements.row(key), before.announcements.row(key))
      or (after.announcements.row(key) is some(it)
        and announcing.is_sound(it, after, viewer, today))
  }
}

// Whether these are just the tests that are on or after the first day, and haven't been canceled.
spec fn are_to_move(exams: [Exam], db: State, viewer: Faculty, first_day: Date) -> Bool {
  (every exam in exams {
    if exam.status is :draft {
      is_draft_to_move(db, viewer, exam.id, first_day)
    } else {
      saved_exams.is_as_saved(exam, db)
        and exam.status is :announced
        and exam.details.date >= first_day
    }
  })
    and (every id: Text {
      if is_draft_to_move(db, viewer, id, first_day) {
        any exam in exams { exam.id == id and exam.status is :draft }
      }
    })
    and every id: Text {
      every number: Int {
        if last_to_move(db, id, number, first_day) is not none {
          any exam in exams {
            exam.id == id and exam.status is :announced and exam.version + 1 == number
          }
        }
      }
    }
}

// Whether each key in `added` has its row, and no other row has changed.
spec fn has_announcements(before: State, after: State, added: [(Text, Int, Announcement)]) -> Bool {
  (every it in added { identical(after.announcements.row((it.0, it.1)), some(it.2)) })
    and every key: (Text, Int) {
      identical(after.announcements.row(key), before.announcements.row(key))
        or any it in added { (it.0, it.1) == key }
    }
}

// The same, for tests that haven't been announced.
spec fn has_drafts(
  before: State,
  after: State,
  viewer: Faculty,
  put: [(Text, SavedDraft)],
) -> Bool {
  every id: Text {
    if any it in put { it.0 == id } {
      any it in put {
        it.0 == id and identical(viewer.saved_draft(after, id), some(it.1))
      }
    } else {
      identical(after.drafts.row(id), before.drafts.row(id))
    }
  }
}
