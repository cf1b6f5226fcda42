// The batch that a student has picked. All that they're told of batches comes from announcements,
// so a name that hasn't been announced, or a batch's removal, never shows here.
import calls
import time { Date }
import unicode
import server/backend { Tx, User }
import ../share/calendar { today_at }
import ./batches { BatchName }
import ./state { State }

// None clears the pick.
export mutation set(user: User, edit db: State, edit tx: Tx, batch_id: Text?) {
  id = batch_id else return db.picks.remove(user.id)
  if db.picks.get(user.id) != id and not offered(db, today_at(tx.now)).has(id) {
    fail calls.invalid("That batch hasn't been announced for any coming test.")
  }

  db.picks.put(user.id, id)
}

// The ids of the batches that any announcement of a coming test has named. A canceled test counts
// for as long as students see it as coming.
fn offered(db: State, today: Date) -> List<Text> {
  db.announced_ids()
    .filter(id => db.latest_announcement(id) is some((_, latest)) and latest.exam.date >= today)
    .flat_map(id => db.history(id))
    .flat_map(((_, announcement)) => (announcement.batches else []).map(it => it.id))
}

// The batches that a student may pick, and their own even if it's no longer offered, by name.
pub fn choices(db: State, pick: Text?, today: Date) -> List<BatchName> {
  ids = Set.of(offered(db, today))
  named = last_names(db)
    .filter((id, _) => ids.has(id) or pick == id)
    .map((id, name) => BatchName { id, name })
  named
    .map(batch => BatchName { id: batch.id, name: told_apart(db, batch, named, today) })
    .sorted_by(batch => unicode.name_key(batch.name))
}

// A cancellation repeats the names that its test had, which may be out of date.
fn last_names(db: State) -> Map<Text, Text> {
  var names = Map<Text, Text>()
  for announcement in db.announcements.all().values().sorted_by(it => it.at) {
    if announcement.is_canceled { continue }
    for batch in announcement.batches else [] { names[batch.id] = batch.name }
  }

  names
}

// A new batch may be given the name that another was announced with.
fn told_apart(db: State, batch: BatchName, all: [BatchName], today: Date) -> Text {
  own = unicode.name_key(batch.name)
  if all.count(it => unicode.name_key(it.name) == own) == 1 { return batch.name }
  tests = db.coming_tests_of(batch.id, today).map(exam => Text(exam.name))
  "{batch.name} (sits {if tests.is_empty() { "no coming test" } else { tests.join(", ") }})"
}
