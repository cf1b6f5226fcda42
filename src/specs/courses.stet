// What a subject's courses have to have.
part of courses

// Whether there's one course for each batch, in order, with its saved plan, what's expected of
// that, and its teacher.
pub spec fn are_as_saved(
  courses: [Course],
  db: State,
  viewer: Faculty,
  subject_id: Str,
  today: Date,
) -> Bool {
  courses.size == db.batches.entries().size and every at, course in courses {
    course.batch_id == db.batches.entries()[at].0
      and course.subject_id == subject_id
      and course.plan.slots == viewer.saved_slots(db, (course.batch_id, subject_id))
      and db.calendar() returns _
      and course.forecast == viewer.saved_forecast(db, (course.batch_id, subject_id), today)
      and course.is_mine == viewer.teaches(db, (course.batch_id, subject_id))
  }
}
