// What students have to be told.
part of notices

// A student who has picked a batch has just the tests that were ever announced for it.
spec fn is_shown(db: State, exam_id: Str, pick: Text?) -> Bool {
  batch_id = pick else return db.is_announced(exam_id)
  db.was_ever_for(exam_id, batch_id)
}

// Whether the board has each of the student's tests, on the right side of today, and nothing else.
pub spec fn Board.is_of(self, db: State, pick: Text?, today: Date) -> Bool {
  @pick == pick
    and (every notice in @upcoming {
      notice.is_of(db, pick) and is_shown(db, notice.id, pick) and notice.date >= today
    })
    and (every notice in @past {
      notice.is_of(db, pick) and is_shown(db, notice.id, pick) and notice.date < today
    })
    and every id: Text {
      if is_shown(db, id, pick) {
        (any notice in @upcoming { notice.id == id }) or (any notice in @past { notice.id == id })
      }
    }
}

pub spec fn Notice.is_of(self, db: State, pick: Text?) -> Bool {
  opaque
  db.is_announced(@id) and @shows_latest(db, pick) and @shows_changes(db)
}

spec fn Notice.shows_latest(self, db: State, pick: Text?) -> Bool {
  every number: Int {
    if db.is_latest(@id, number) and db.announcements.row((@id, number)) is some(latest) {
      @name == latest.exam.name
        and @date == latest.exam.date
        and @is_canceled == latest.is_canceled
        and @batches == latest.batches.map(named => named.map(it => it.name))
        and (@dropped is not none) == (pick is some(batch_id) and not latest.is_for(batch_id))
        and has_just(@subjects, latest.topics)
    }
  }
}

// Whether each topic is listed under its subject, and no other chapter is.
spec fn has_just(subjects: [SubjectTopics], topics: [SavedTopic]) -> Bool {
  (every topic in topics {
    any it in subjects {
      it.subject == topic.subject and it.chapters.has(topic.chapter)
    }
  })
    and every it in subjects {
      every chapter in it.chapters {
        any topic in topics { topic.subject == it.subject and topic.chapter == chapter }
      }
    }
}

// Whether each announcement that follows another has an update.
spec fn Notice.shows_changes(self, db: State) -> Bool {
  every number: Int {
    if db.announcements.row((@id, number)) is some(after)
        and number > 1
        and db.announcements.row((@id, number - 1)) is some(before) {
      any update in @updates { update.number == number and update.tells(before, after) }
    }
  }
}

spec fn Update.tells(self, before: Announcement, after: Announcement) -> Bool {
  opaque
  (was, now) = (before.exam, after.exam)
  @reason == after.reason
    and @is_cancellation == after.is_canceled
    and (if was.name == now.name {
      @old_name is none
    } else {
      @old_name is some(name) and name == was.name
    })
    and (if was.date == now.date { @moved is none } else { @moved == (was.date, now.date) })
    and names_just_renamed(@renamed_subjects, before.topics, after.topics)
    and names_just_new(@added, before.topics, after.topics)
    and (after.is_canceled or names_just_new(@removed, after.topics, before.topics))
    and @leaves_no_surprise(before, after)
    and @batches.tells(before, after)
}

// Whether it has just the batches that came or went, and any new name of one that stays.
spec fn BatchUpdate.tells(self, before: Announcement, after: Announcement) -> Bool {
  opaque
  named = after.batches else return self == BatchUpdate {}
  were_named = before.batches else return @now_for == named.map(it => it.name)
  @now_for.is_empty()
    and names_just_missing(@added, named, before)
    and names_just_missing(@dropped, were_named, after)
    and every now in named {
      @added.has(now.name) or any was in were_named {
        was.id == now.id and (was.name == now.name or @renamed.has((was.name, now.name)))
      }
    }
}

// Whether `names` has each of the batches that `other` doesn't name, and nothing else.
spec fn names_just_missing(names: [Text], batches: [Sitter], other: Announcement) -> Bool {
  (every it in batches { other.names(it.id) or names.has(it.name) }) and every name in names {
    any it in batches { it.name == name and not other.names(it.id) }
  }
}

// Whether a student who knew the old list can work out the new one from this update. It goes by the
// words that they read, and knows nothing of ids.
spec fn Update.leaves_no_surprise(self, before: Announcement, after: Announcement) -> Bool {
  (every now in after.topics {
    @added.has(label(now)) or any was in before.topics { @reads_as(was, now) }
  })
    and (after.is_canceled or every was in before.topics {
      @removed.has(label(was)) or any now in after.topics { @reads_as(was, now) }
    })
}

spec fn Update.reads_as(self, was: SavedTopic, now: SavedTopic) -> Bool {
  was.chapter == now.chapter
    and (was.subject == now.subject or @renamed_subjects.has((was.subject, now.subject)))
}

// Whether `names` has the old and new heading of each chapter whose heading changed, and no others.
spec fn names_just_renamed(
  names: [(Text, Text)],
  before: [SavedTopic],
  after: [SavedTopic],
) -> Bool {
  (every now in after {
    every was in before {
      if was.chapter_id == now.chapter_id and was.subject != now.subject {
        names.has((was.subject, now.subject))
      }
    }
  })
    and every (old_name, new_name) in names {
      old_name != new_name and any now in after {
        any was in before {
          was.chapter_id == now.chapter_id and was.subject == old_name and now.subject == new_name
        }
      }
    }
}

// Whether `names` has each of the topics that isn't among the others, and nothing else.
spec fn names_just_new(names: [Text], others: [SavedTopic], topics: [SavedTopic]) -> Bool {
  (every topic in topics { is_on_list(topic, others) or names.has(label(topic)) })
    and every name in names {
      any topic in topics { not is_on_list(topic, others) and name == label(topic) }
    }
}

spec fn is_on_list(topic: SavedTopic, others: [SavedTopic]) -> Bool {
  any it in others {
    it.chapter_id == topic.chapter_id and it.chapter == topic.chapter
  }
}

spec fn label(topic: SavedTopic) -> [u8] { topic.chapter + " (" + topic.subject + ")" }
