// Proves that students learn nothing of plans, flags or tests that haven't been announced. Nothing
// calls this code, and main.stet imports it so that it's proved.
import calls { CallError }
import time { Date }
import server/backend { User }
import ./batches
import ./exams
import ./holidays
import ./home
import ./plans
import ./roles { Role }
import ./slips
import ./state { State }
import ./syllabus

// Any two centers that have announced the same things give a student the same first screen, if
// they've picked the same batch in both.
pub fn board_has_only_announcements(
  user: User,
  db: State,
  edit other: State,
  now: Moment,
) -> ProofOnly<Bool> fails nothing {
  claim result

  if user.role >= Role.teacher.rank() { return proof_only(true) }
  if other.picks.get(user.id) != db.picks.get(user.id) { return proof_only(true) }
  other.announcements = copy db.announcements
  first = home.page(user, db, now) catch _ { return proof_only(false) }
  second = home.page(user, other, now) catch _ { return proof_only(false) }
  proof_only(identical(first, second))
}

// Each other query that reads the center's data and takes a `User`. Add a case for each new one.
pub type Query =
  | batch_list
  | holiday_list
  | syllabus_list
  | exam_list
  | exam_page(id: Text)
  | qualifying(day: Date, batch_ids: List<Text>?)
  | plan_page(batch_id: Text, subject_id: Text)
  | slip_count

fn refusal_of(query: Query, user: User, db: State, now: Moment) -> CallError? {
  match query {
    :batch_list => { _ = batches.list(user, db, now) }
    :holiday_list => { _ = holidays.list(user, db, now) }
    :syllabus_list => { _ = syllabus.list(user, db) }
    :exam_list => { _ = exams.list(user, db, now) }
    :exam_page(id) => { _ = exams.page(user, db, now, id) }
    :qualifying(day, batch_ids) => { _ = exams.qualifying(user, db, now, day, batch_ids) }
    :plan_page(batch_id, subject_id) => { _ = plans.page(user, db, now, batch_id, subject_id) }
    :slip_count => { _ = slips.count(user, db, now) }
  } catch failure {
    return match failure {
      CallError(refusal) => some(refusal)
      else => none
    }
  }

  none
}

// A student is refused each of them, in the same words whatever has been saved.
pub fn refusals_tell_nothing(
  query: Query,
  user: User,
  db: State,
  other: State,
  now: Moment,
) -> ProofOnly<Bool> fails nothing {
  claim result

  if user.role >= Role.teacher.rank() { return proof_only(true) }
  (first, second) = (refusal_of(query, user, db, now), refusal_of(query, user, other, now))
  proof_only(first is not none and identical(first, second))
}
