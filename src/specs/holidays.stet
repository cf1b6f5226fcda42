// What a change of holidays may do to a plan.
part of holidays

spec fn is_kept(db: State, old_db: State, viewer: Faculty, key: CourseKey) -> Bool {
  identical(db.plans.row(key), old_db.plans.row(key))
    or (viewer.stored_plan(old_db, key) is some(was)
      and viewer.stored_plan(db, key) is some(now)
      and is_carried(now, was)
      and (not are_in_order(was.plan.slots) or are_in_order(now.plan.slots)))
}
