// The days on which the center is closed. Dates that are worked out from then on skip them, but no
// plan moves by itself, since only its teacher may change it. A chapter that loses days is expected
// to run on.
part specs/holidays

import calls { Edit }
import time { Date }
import server/backend { Now, Staff, Tx, User }
import server/private_rows { Private }
import server/store
import ../share/calendar { Calendar, check_within_two_years, today_at }
import ../share/forecast { Forecast }
import ../share/plan { are_in_order }
import ../share/texts { Name }
import ./access { Faculty }
import ./naming
import ./state { CourseKey, faculty_owner, Holiday, is_carried, SavedPlan, State }

pub data ListedHoliday { key id: Text, name: Text, first: Date, last: Date }

const max_days = 60

// How long after its last day a holiday is still listed, and can be added, changed or removed.
const days_listed = 60

fn is_listed(last: Date, today: Date) -> Bool { time.days_between(last, today) <= days_listed }

export query list(user: User, db: State, now: Now) -> List<ListedHoliday> {
  _ = access.faculty(user)
  db.holidays.all()
    .to_list()
    .map(((id, it)) => ListedHoliday { id, name: it.name, first: it.first, last: it.last })
    .filter(holiday => is_listed(holiday.last, today_at(now)))
    .sorted_by(holiday => holiday.first)
}

export mutation add(
  staff: Staff,
  edit db: State,
  edit tx: Tx,
  name: Name,
  first: Date,
  last: Date?,
) {
  end = last else first
  check_within_two_years(first, today_at(tx.now), field: "first")

  check_days(first, end, today_at(tx.now), field: "last")
  (id, holiday) = (tx.new_id(), Holiday { name: naming.trimmed(name), first, last: end })
  change_holidays(edit db, access.head(staff), today_at(tx.now), it => it.insert(id, holiday))
}

export mutation set_last_day(
  staff: Staff,
  edit db: State,
  now: Now,
  id: Text,
  change: Edit<Date>,
) -> Date {
  holiday = db.holidays.get(id) else fail calls.not_found("That holiday has been removed.")
  check_listed(holiday, today_at(now))
  last = change.over(holiday.last)
  if last == holiday.last { return last }

  check_days(holiday.first, last, today_at(now))
  changed = Holiday { ..holiday, last }
  change_holidays(edit db, access.head(staff), today_at(now), it => it.put(id, changed))
  last
}

export mutation remove(staff: Staff, edit db: State, now: Now, id: Text) {
  check_listed(db.holidays.get(id) else return, today_at(now))
  change_holidays(edit db, access.head(staff), today_at(now), it => it.remove(id))
}

fn check_days(first: Date, last: Date, today: Date, field: Str? = none) {
  if last < first {
    fail calls.invalid("A holiday can't end before it starts.", field: field)
  }

  if not is_listed(last, today) {
    fail calls.invalid("A holiday can't end more than {days_listed} days ago.", field: field)
  }

  if time.days_between(first, last) >= max_days {
    fail calls.invalid("A holiday can last up to {max_days} days.", field: field)
  }
}

fn check_listed(holiday: Holiday, today: Date) {
  if not is_listed(holiday.last, today) {
    fail calls.invalid("That holiday ended more than {days_listed} days ago, so it stays as it is.")
  }
}

// Every change of holidays goes through here, since the plans have to be carried over with it.
fn change_holidays(
  edit db: State,
  viewer: Faculty,
  today: Date,
  make_edit: fn(edit store.Table<Text, Holiday>),
) {
  proved require viewer.reads_as(faculty_owner)

  was = db.calendar()
  make_edit(edit db.holidays)
  carry_plans_over(edit db, viewer, was, today)
}

// `was` is the calendar before the holidays changed. A plan from a release that saved no numbers of
// class days has been counted by it, so those numbers are written down now.
fn carry_plans_over(edit db: State, viewer: Faculty, was: Calendar, today: Date) {
  proved require viewer.reads_as(faculty_owner)
  claim identical(db, State { ..old db, plans: db.plans })
  claim every key: CourseKey { is_kept(db, old db, viewer, key) }

  for key in db.plans.all().keys() {
    invariant every it: CourseKey { is_kept(db, old db, viewer, it) }

    saved = viewer.plan(db, key)
    carried = carried_over(db, saved, was, today)
    if carried != saved { db.plans.put(key, Private(faculty_owner, carried)) }
  }
}

// A reason is for one slip, so it goes if its chapter is back on time.
fn carried_over(db: State, saved: SavedPlan, was: Calendar, today: Date) -> SavedPlan {
  claim is_carried(result, saved)
  claim if are_in_order(saved.plan.slots) { are_in_order(result.plan.slots) }

  plan = saved.plan.with_class_days(was)
  forecast = Forecast(plan, db.calendar(), today)
  excuses = saved.excuses.filter(excuse => {
    db.latest_announcement(excuse.exam_id) is some((_, latest))
      and not forecast.finishes_before(excuse.chapter_id, latest.exam.date)
  })

  SavedPlan { plan, excuses }
}
