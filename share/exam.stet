// A common test, as the faculty see it. The code calls it an exam, since `test` is one of Stet's
// own words.
import time { Date }
import ./sitting { is_among }
import ./texts { Name }

// `batch_ids` says who sits it, and is none for all batches, including any that are added later.
pub data ExamDetails { name: Name, date: Date, batch_ids: List<Text>? = none }

pub type Status = draft | announced | canceled

// `listed` has the ids of the chapters that students have been told of, and `version` counts the
// announcements. `batch_names` has what the batches in `details` are called now.
pub data Exam {
  key id: Text,
  details: ExamDetails,
  status: Status = :draft,
  listed: List<Text> = [],
  version: Int = 0,
  batch_names: List<Text>? = none,
}

pub fn Exam.is_upcoming(self, today: Date) -> Bool {
  @status is not :canceled and @details.date >= today
}

pub fn Exam.is_for(self, batch_id: Str) -> Bool { is_among(batch_id, @details.batch_ids) }
