// Finds an exam among the saved rows: its latest announcement, or else its draft.
part specs/saved_exams

import calls
import ../share/exam { Exam, ExamDetails }
import ./access { Faculty }
import ./batches
import ./state { State }

// In order of date.
pub fn all_exams(db: State, viewer: Faculty) -> List<Exam> {
  claim if succeeds {
    has_every_exam(result, db) and every exam in result { has_draft_date(exam, db, viewer) }
  }

  (db.announced_ids() + db.drafts.all().keys())
    .map(id => find_exam(db, viewer, id))
    .sorted_by(exam => exam.details.date)
}

pub fn find_exam(db: State, viewer: Faculty, id: Str) -> Exam {
  claim if succeeds {
    result.id == id and is_as_saved(result, db) and has_draft_date(result, db, viewer)
  }

  if db.latest_announcement(id) is some((version, latest)) {
    return Exam {
      id,
      details: ExamDetails {
        name: latest.exam.name,
        date: latest.exam.date,
        batch_ids: latest.batches.map(named => named.map(it => it.id)),
      },
      status: if latest.is_canceled { :canceled } else { :announced },
      listed: latest.topics.map(topic => topic.chapter_id),
      version,
      batch_names: latest.batches.map(
        named => named.map(it => db.batches.get(it.id)?.name else it.name)
      ),
    }
  }

  draft = viewer.draft(db, id) else fail calls.not_found("That test has been deleted.")
  picked = draft.batch_ids.map(ids => batches.all_names(db).filter(it => ids.has(it.id)))
  Exam {
    id,
    details: ExamDetails {
      name: draft.name,
      date: draft.date,
      batch_ids: picked.map(all => all.map(it => it.id)),
    },
    batch_names: picked.map(all => all.map(it => it.name)),
  }
}
