// Puts the swaps that swap_search finds into words, for the screens.
part specs/swaps

import ../share/changes
import ../share/exam { Exam }
import ../share/forecast { Forecast, is_in_time }
import ../share/plan { are_in_order, Plan }
import ../share/stakes { is_made_late, Stake }
import ./at_stake
import ./courses { Course }
import ./snapshot { Snapshot, Strand }
import ./swap_search { is_ahead, is_to_come, Situation, Trial }

pub data Named { id: Text, name: Text }

// `rescues` has the announced chapters that it puts back on time, and `adds` has the others that it
// makes qualify. Each of `costs` is a chapter and the test that it would no longer qualify for.
pub data Swap {
  exam_id: Text,
  exam: Text,
  subject_id: Text,
  subject: Text,
  batch_id: Text,
  batch: Text,
  teacher: Text?,
  is_mine: Bool,
  put_off: Named,
  brought_up: Named,
  rescues: List<Text>,
  adds: List<Text>,
  costs: List<(Text, Text)>,
}

// Searches every course that `is_wanted`, for these exams. The swaps are in the order of the exams.
pub fn find(center: Snapshot, exams: [Exam], is_wanted: fn(Course) -> Bool) -> List<Swap> {
  claim every swap in result { swap.is_sound_somewhere(center) }

  var swaps = List<Swap>()
  for strand in center.strands {
    invariant every swap in swaps { swap.is_sound_somewhere(center) }

    for course in strand.courses {
      invariant every swap in swaps { swap.is_sound_somewhere(center) }

      if is_wanted(course) { swaps.append(in_course(center, exams, strand, course)) }
    }
  }

  exams.flat_map(exam => swaps.filter(swap => swap.exam_id == exam.id))
}

fn in_course(center: Snapshot, exams: [Exam], strand: Strand, course: Course) -> List<Swap> {
  claim every swap in result { swap.is_sound(center, strand, course) }

  situation = situation_of(center, strand, course)
  situation.stakes
    .filter(stake => exams.any(exam => exam.id == stake.exam_id))
    .flat_map(stake => for_stake(situation, stake, center, strand, course))
}

fn situation_of(center: Snapshot, strand: Strand, course: Course) -> Situation {
  claim is_situation_of(result, center, strand, course)

  Situation {
    plan: course.plan,
    forecast: course.forecast,
    stakes: at_stake.for_course(center, strand, course.batch_id),
    prerequisites: strand.subject.chapters.flat_map(
      it => it.builds_on.map(basis => (basis, it.id))
    ),
    calendar: center.calendar,
    today: center.today,
  }
}

fn for_stake(
  situation: Situation,
  stake: Stake,
  center: Snapshot,
  strand: Strand,
  course: Course,
) -> List<Swap> {
  proved require is_situation_of(situation, center, strand, course) and situation.stakes.has(stake)
  claim every swap in result { swap.is_sound(center, strand, course) }

  acceptable_trials(situation, stake, center, strand, course)
    .map(it => describe(situation, it, stake, strand, course))
}

fn acceptable_trials(
  situation: Situation,
  stake: Stake,
  center: Snapshot,
  strand: Strand,
  course: Course,
) -> List<Trial> {
  proved require is_situation_of(situation, center, strand, course) and situation.stakes.has(stake)
  claim every trial in result {
    trial.is_swap_in(situation)
      and is_acceptable(trial.after, trial.forecast, stake.exam_id, center, strand, course)
  }

  trials = swap_search.best_swaps(situation, stake)
  prove every exam in center.exams {
    if at_stake.is_stake_in(stake, exam, strand)
        and at_stake.has_rest_right(stake, exam, strand, course.batch_id) {
      (stake.listed.is_empty() or not exam.listed.is_empty()) and every trial in trials {
        helps(exam, strand, course, trial.forecast)
          and costs_nothing(exam, strand, course, trial.forecast)
      }
    }
  }

  prove every trial in trials { keeps_lists(center, strand, course, trial.forecast) }
  prove every trial in trials { keeps_syllabus_order(strand, course.plan, trial.after) }
  trials
}

fn describe(
  situation: Situation,
  trial: Trial,
  stake: Stake,
  strand: Strand,
  course: Course,
) -> Swap {
  subject = strand.subject
  gains = swap_search.gains(situation, trial.forecast, stake)
  effects = stakes.effects(situation.forecast, trial.forecast, situation.stakes)
  Swap {
    exam_id: stake.exam_id,
    exam: stake.exam,
    subject_id: strand.id,
    subject: subject.name,
    batch_id: course.batch_id,
    batch: course.batch,
    teacher: course.teacher,
    is_mine: course.is_mine,
    put_off: Named { id: trial.put_off, name: subject.name_of(trial.put_off) },
    brought_up: Named { id: trial.brought_up, name: subject.name_of(trial.brought_up) },
    rescues: gains.filter(id => stake.listed.has(id)).map(id => subject.name_of(id)),
    adds: gains.filter(id => not stake.listed.has(id)).map(id => subject.name_of(id)),
    costs: effects.filter(it => it.is_harmful()).map(it => (subject.name_of(it.chapter), it.exam)),
  }
}
