// What students see. It's all read from the announcements, so nothing else can change it.
import time { Date }
import ../share/calendar { today_at }
import ./state { Announcement, SavedTopic, State }

pub data SubjectTopics { subject: Text, chapters: List<Text> }

// How an announcement differs from the one before it.
pub data Update {
  key number: Int,
  on: Date,
  reason: Text,
  is_cancellation: Bool,
  old_name: Text?,
  moved: (Date, Date)?,
  added: List<Text>,
  removed: List<Text>,
}

// A test as it stands. Its updates are newest first.
pub data Notice {
  key id: Text,
  name: Text,
  date: Date,
  is_canceled: Bool,
  subjects: List<SubjectTopics>,
  announced_on: Date,
  updates: List<Update>,
}

// A canceled test stays in `upcoming` until its day has passed, so that students find out.
pub data Board { upcoming: List<Notice>, past: List<Notice>, today: Date }

pub fn board(db: State, now: Moment) -> Board {
  today = today_at(now)
  notices = db.announced_ids().filter_map(id => find(db, id)).sorted_by(notice => notice.date)
  Board {
    upcoming: notices.filter(notice => notice.date >= today),
    past: notices.filter(notice => notice.date < today).reversed(),
    today,
  }
}

// Returns none if the test hasn't been announced.
pub fn find(db: State, id: Str) -> Notice? {
  history = db.announcements.all().under(id).values()
  latest = try history.last()
  var updates = List<Update>()
  for at in reverse 1..history.size { updates.push(compare(history[at - 1], history[at], at + 1)) }

  Notice {
    id,
    name: latest.exam.name,
    date: latest.exam.date,
    is_canceled: latest.is_canceled,
    subjects: by_subject(latest.topics),
    announced_on: today_at(history[0].at),
    updates,
  }
}

fn by_subject(topics: [SavedTopic]) -> List<SubjectTopics> {
  var chapters = Map<Text, List<Text>>()
  for topic in topics {
    chapters.get_or_insert(topic.subject, []).push(topic.chapter)
  }

  chapters.map((subject, names) => SubjectTopics { subject, chapters: names })
}

fn compare(before: Announcement, after: Announcement, number: Int) -> Update {
  (was, now) = (before.exam, after.exam)
  Update {
    number,
    on: today_at(after.at),
    reason: after.reason,
    is_cancellation: after.is_canceled,
    old_name: if was.name != now.name { Text(was.name) } else { none },
    moved: if was.date != now.date { (was.date, now.date) } else { none },
    added: missing_from(before.topics, after.topics),
    removed: if after.is_canceled { [] } else { missing_from(after.topics, before.topics) },
  }
}

// A chapter that has been renamed counts as a different one, since that's how it looks to students.
fn missing_from(others: [SavedTopic], topics: [SavedTopic]) -> List<Text> {
  topics
    .filter(
      topic => not others.any(
        it => it.chapter_id == topic.chapter_id and it.chapter == topic.chapter
      )
    )
    .map(topic => "{topic.chapter} ({topic.subject})")
}
