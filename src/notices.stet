// What students see. It's all read from the announcements and their own pick of batch, so nothing
// else can change it.
part specs/notices

import time { Date }
import ../share/calendar { today_at }
import ./batches { BatchName }
import ./picks
import ./state { Announcement, SavedTopic, Sitter, State }

pub data SubjectTopics { subject: Text, chapters: List<Text> }

// How who sits a test has changed. `now_for` has the batches, the first time that they're named for
// a test that an older release announced. Each of `renamed` is an old name and then the new one.
pub data BatchUpdate {
  now_for: List<Text> = [],
  added: List<Text> = [],
  dropped: List<Text> = [],
  renamed: List<(Text, Text)> = [],
}

// How an announcement differs from the one before it. Each of `renamed_subjects` is an old name and
// then the new one.
pub data Update {
  key number: Int,
  on: Date,
  reason: Text,
  is_cancellation: Bool,
  old_name: Text?,
  moved: (Date, Date)?,
  renamed_subjects: List<(Text, Text)>,
  added: List<Text>,
  removed: List<Text>,
  batches: BatchUpdate,
}

// A test as it stands. `batches` is none if it's for all of them. Its updates are newest first.
// `dropped` has the name of the reader's own batch, if that no longer sits it.
pub data Notice {
  key id: Text,
  name: Text,
  date: Date,
  is_canceled: Bool,
  batches: List<Text>?,
  dropped: Text?,
  subjects: List<SubjectTopics>,
  announced_on: Date,
  updates: List<Update>,
}

// A canceled test stays in `upcoming` until its day has passed, so that students find out. `pick`
// is the id of one of `choices`.
pub data Board {
  upcoming: List<Notice>,
  past: List<Notice>,
  today: Date,
  pick: Text?,
  choices: List<BatchName>,
}

pub fn board(db: State, pick: Text?, now: Moment) -> Board {
  claim result.is_of(db, pick, today_at(now))

  today = today_at(now)
  choices = picks.choices(db, pick, today)
  own = pick.map(id => choices.first_where(it => it.id == id) else panic("it has been announced"))
  notices = find_all(db, own).sorted_by(notice => notice.date)
  prove every notice in notices { notice.is_of(db, pick) and is_shown(db, notice.id, pick) }
  prove every id: Text {
    if is_shown(db, id, pick) {
      any notice in notices { notice.id == id }
    }
  }

  Board {
    upcoming: notices.filter(notice => notice.date >= today),
    past: notices.filter(notice => notice.date < today).reversed(),
    today,
    pick,
    choices,
  }
}

fn find_all(db: State, pick: BatchName?) -> List<Notice> {
  claim every notice in result {
    notice.is_of(db, pick?.id) and is_shown(db, notice.id, pick?.id)
  }

  claim every id: Text {
    if is_shown(db, id, pick?.id) {
      any notice in result { notice.id == id }
    }
  }

  db.announced_ids()
    .filter(id => pick.map(batch => db.was_ever_for(id, batch.id)) else true)
    .map(id => find(db, id, pick) else panic("it has been announced"))
}

// Returns none if the test hasn't been announced.
pub fn find(db: State, id: Str, pick: BatchName? = none) -> Notice? {
  claim (result is none) == not db.is_announced(id)
  claim if result is some(notice) { notice.id == id and notice.is_of(db, pick?.id) }

  history = db.history(id)
  (_, latest) = try history.last()
  updates = updates_in(history)
  prove every i in 1..history.size { history[i - 1].0 < history[i].0 }
  prove every j, earlier in history {
    every i, later in history {
      if later.0 == earlier.0 + 1 { i == j + 1 }
    }
  }

  prove db.is_latest(id, history[history.size - 1].0)
  Notice {
    id,
    name: latest.exam.name,
    date: latest.exam.date,
    is_canceled: latest.is_canceled,
    batches: latest.batches.map(named => named.map(it => it.name)),
    dropped: if pick is some(batch) and not latest.is_for(batch.id) {
      last_name(history, batch.id) else batch.name
    } else {
      none
    },
    subjects: by_subject(latest.topics),
    announced_on: today_at(history[0].1.at),
    updates,
  }
}

fn updates_in(history: [(Int, Announcement)]) -> List<Update> {
  claim every i in 1..history.size {
    any update in result {
      update.number == history[i].0 and update.tells(history[i - 1].1, history[i].1)
    }
  }

  var updates = List<Update>()
  for at in reverse 1..history.size {
    invariant every i in at..history.size {
      any update in updates {
        update.number == history[i].0 and update.tells(history[i - 1].1, history[i].1)
      }
    }

    updates.push(compare(history[at - 1].1, history[at].1, history[at].0, history[..at]))
  }

  updates
}

fn by_subject(topics: [SavedTopic]) -> List<SubjectTopics> {
  claim has_just(result, topics)

  var chapters = Map<Text, List<Text>>()
  for at, topic in topics {
    invariant every done in topics[..at] {
      chapters.get(done.subject) is some(names) and names.has(done.chapter)
    }

    invariant every subject, names in chapters {
      every name in names {
        any it in topics { it.subject == subject and it.chapter == name }
      }
    }

    chapters.get_or_insert(topic.subject, []).push(topic.chapter)
  }

  chapters.map((subject, names) => SubjectTopics { subject, chapters: names })
}

fn compare(
  before: Announcement,
  after: Announcement,
  number: Int,
  earlier: [(Int, Announcement)],
) -> Update {
  claim result.number == number and result.tells(before, after)

  (was, now) = (before.exam, after.exam)
  Update {
    number,
    on: today_at(after.at),
    reason: after.reason,
    is_cancellation: after.is_canceled,
    old_name: if was.name != now.name { Text(was.name) } else { none },
    moved: if was.date != now.date { (was.date, now.date) } else { none },
    renamed_subjects: renamed_subjects(before.topics, after.topics),
    added: missing_from(before.topics, after.topics),
    removed: if after.is_canceled { [] } else { missing_from(after.topics, before.topics) },
    batches: compare_batches(before, after, earlier),
  }
}

// A batch that comes back under a new name has that pointed out too, which takes `earlier`.
fn compare_batches(
  before: Announcement,
  after: Announcement,
  earlier: [(Int, Announcement)],
) -> BatchUpdate {
  claim result.tells(before, after)

  named = after.batches else return BatchUpdate {}
  were_named = before.batches else return BatchUpdate { now_for: named.map(it => it.name) }
  BatchUpdate {
    added: named.filter(it => not before.names(it.id)).map(it => it.name),
    dropped: were_named.filter(it => not after.names(it.id)).map(it => it.name),
    renamed: named
      .map(it => (before.name_of(it.id) else last_name(earlier, it.id) else it.name, it.name))
      .filter(((was, now)) => was != now),
  }
}

// Returns the name that a batch was last given in a test's announcements.
fn last_name(history: [(Int, Announcement)], batch_id: Str) -> Text? {
  history.last_where(((_, it)) => it.names(batch_id))?.1.name_of(batch_id)
}

// Only those with a chapter on both lists matter, since any other chapter is named with its
// subject.
fn renamed_subjects(before: [SavedTopic], after: [SavedTopic]) -> List<(Text, Text)> {
  claim names_just_renamed(result, before, after)

  var renamed = List<(Text, Text)>()
  for now in after {
    for was in before {
      names = (was.subject, now.subject)
      if was.chapter_id == now.chapter_id
          and was.subject != now.subject
          and not renamed.has(names) {
        renamed.push(names)
      }
    }
  }

  renamed
}

// A chapter that has been renamed counts as a different one, since that's how it looks to students.
fn missing_from(others: [SavedTopic], topics: [SavedTopic]) -> List<Text> {
  claim names_just_new(result, others, topics)

  topics
    .filter(
      topic => not others.any(
        it => it.chapter_id == topic.chapter_id and it.chapter == topic.chapter
      )
    )
    .map(topic => "{topic.chapter} ({topic.subject})")
}
