// What an announcement has to be.
part of announcing

// What the rules ask of an announcement that isn't a cancellation, whatever came before it.
pub spec fn is_sound(it: Announcement, db: State, viewer: Faculty, today: Date) -> Bool {
  not it.is_canceled
    and it.exam.date >= today
    and it.batches is some(named)
    and named.size > 0
    and (every one in named {
      db.batches.row(one.id) is some(batch) and batch.name == one.name
    })
    and every topic in it.topics {
      db.has_chapter(topic.subject_id, topic.chapter_id)
        and viewer.is_ready(db, named, topic, it.exam.date, today)
    }
}
