// The saved rows as one of the faculty can read them, for claims.
part of access

pub spec fn Faculty.saved_slots(self, db: State, key: CourseKey) -> [Slot] {
  db.saved_slots(@reader, key)
}

pub spec fn Faculty.saved_excuses(self, db: State, key: CourseKey) -> [Excuse] {
  db.saved_plan(@reader, key).excuses
}

pub spec fn Faculty.saved_forecast(self, db: State, key: CourseKey, today: Date) -> Forecast? {
  db.saved_forecast(@reader, key, today)
}

pub spec fn Faculty.reads_as(self, owner: Str) -> Bool { @reader.owner == owner }

pub spec fn Faculty.stored_plan(self, db: State, key: CourseKey) -> SavedPlan? {
  db.plans.row(key)?.read(@reader)
}

pub spec fn Faculty.saved_draft(self, db: State, id: Str) -> SavedDraft? {
  db.drafts.row(id)?.read(@reader)
}
