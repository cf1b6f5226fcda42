// The days on which the center is closed. Dates that are worked out from then on skip them, but no
// plan moves by itself, since only its teacher may change it. A chapter that loses days is expected
// to run on.
import calls
import time { Date }
import server/backend { Now, Staff, Tx, User }
import ../share/calendar { is_within_two_years, today_at }
import ./access
import ./naming
import ./state { Holiday, Name, State }

pub data ListedHoliday { key id: Text, name: Text, first: Date, last: Date }

const max_days = 60

// Leaves out the holidays that are over.
export query list(user: User, db: State, now: Now) -> List<ListedHoliday> {
  _ = access.faculty(user)
  db.holidays.all()
    .to_list()
    .map(((id, it)) => ListedHoliday { id, name: it.name, first: it.first, last: it.last })
    .filter(holiday => holiday.last >= today_at(now))
    .sorted_by(holiday => holiday.first)
}

export mutation add(_: Staff, edit db: State, edit tx: Tx, name: Name, first: Date, last: Date?) {
  end = last else first
  if not is_within_two_years(first, today_at(tx.now)) {
    fail calls.invalid("Choose a day within two years of today.", field: "first")
  }

  if end < first {
    fail calls.invalid("A holiday can't end before it starts.", field: "last")
  }

  if end < today_at(tx.now) { fail calls.invalid("That's already over.", field: "first") }
  if time.days_between(first, end) >= max_days {
    fail calls.invalid("A holiday can last up to {max_days} days.", field: "last")
  }

  db.holidays.insert(tx.new_id(), Holiday { name: naming.trimmed(name), first, last: end })
}

export mutation remove(_: Staff, edit db: State, id: Text) { db.holidays.remove(id) }
