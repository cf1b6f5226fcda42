// A common test, as the faculty see it. The code calls it an exam, since `test` is one of Stet's
// own words.
import time { Date }
import ./sitting { sits }
import ./texts { Name }

// `batch_ids` says who sits it, and is none for all batches, including any that are added later.
pub data ExamDetails { name: Name, date: Date, batch_ids: List<Text>? = none }

pub type Status = draft | announced | canceled

// `listed` has the ids of the chapters that students have been told of, and `version` counts the
// announcements. `batch_names` has what the batches in `details` are called now.
pub data Exam {
  key id: Text,
  details: ExamDetails,
  status: Status = :draft,
  listed: List<Text> = [],
  version: Int = 0,
  batch_names: List<Text>? = none,
}

// Whether it's to be held on this day or a later one.
pub fn Exam.is_held_from(self, day: Date) -> Bool {
  @status is not :canceled and @details.date >= day
}

pub fn Exam.is_upcoming(self, today: Date) -> Bool { @is_held_from(today) }

pub fn Exam.is_for(self, batch_id: Str) -> Bool { sits(batch_id, @details.batch_ids) }

// What the head is shown of a test that would be put off. `date` is the day that it has now.
pub data Moving { key id: Text, name: Text, date: Date, is_announced: Bool }

// The page sends back what it showed, and the server refuses unless it works out just the same.
pub fn Exam.as_moving(self) -> Moving {
  Moving { id: @id, name: @details.name, date: @details.date, is_announced: @status is :announced }
}
