// Puts the swaps that swap_search finds into words, for the screens.
import ../share/calendar { Calendar }
import ../share/stakes { Stake }
import ./courses { Course }
import ./snapshot { Exam, Snapshot, Strand }
import ./swap_search { Situation, Trial }

pub data Named { id: Text, name: Text }

// `rescues` has the announced chapters that it puts back on time, and `adds` has the others that it
// makes qualify. Each of `costs` is a chapter and the test that it would no longer qualify for.
pub data Swap {
  exam_id: Text,
  exam: Text,
  subject_id: Text,
  subject: Text,
  batch_id: Text,
  batch: Text,
  teacher: Text?,
  is_mine: Bool,
  put_off: Named,
  brought_up: Named,
  rescues: List<Text>,
  adds: List<Text>,
  costs: List<(Text, Text)>,
}

// Searches every course that `is_wanted`, for these exams. The swaps are in the order of the exams.
pub fn find(center: Snapshot, exams: [Exam], is_wanted: fn(Course) -> Bool) -> List<Swap> {
  var swaps = List<Swap>()
  for strand in center.strands {
    for course in strand.courses {
      if is_wanted(course) { swaps.append(in_course(center, exams, strand, course)) }
    }
  }

  exams.flat_map(exam => swaps.filter(swap => swap.exam_id == exam.id))
}

fn in_course(center: Snapshot, exams: [Exam], strand: Strand, course: Course) -> List<Swap> {
  situation = Situation {
    plan: course.plan,
    stakes: center.stakes(strand, course.batch_id),
    prerequisites: strand.subject.chapters.flat_map(
      it => it.builds_on.map(basis => (basis, it.id))
    ),
    calendar: Calendar(center.days_off),
    today: center.today,
  }

  situation.stakes.filter(stake => exams.any(exam => exam.id == stake.exam_id)).flat_map(stake => {
    swap_search.best_swaps(situation, stake)
      .map(it => describe(situation, it, stake, strand, course))
  })
}

fn describe(
  situation: Situation,
  trial: Trial,
  stake: Stake,
  strand: Strand,
  course: Course,
) -> Swap {
  subject = strand.subject
  gains = swap_search.gains(situation, trial.after, stake)
  effects = stakes.effects(situation.plan, trial.after, situation.stakes, situation.today)
  Swap {
    exam_id: stake.exam_id,
    exam: stake.exam,
    subject_id: strand.id,
    subject: subject.name,
    batch_id: course.batch_id,
    batch: course.batch,
    teacher: course.teacher,
    is_mine: course.is_mine,
    put_off: Named { id: trial.put_off, name: subject.name_of(trial.put_off) },
    brought_up: Named { id: trial.brought_up, name: subject.name_of(trial.brought_up) },
    rescues: gains.filter(id => stake.listed.has(id)).map(id => subject.name_of(id)),
    adds: gains.filter(id => not stake.listed.has(id)).map(id => subject.name_of(id)),
    costs: effects.filter(it => it.is_harmful()).map(it => (subject.name_of(it.chapter), it.exam)),
  }
}
