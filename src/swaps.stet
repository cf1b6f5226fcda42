// Puts the swaps that swap_search finds into words, for the screens.
import ../share/changes
import ../share/exam { Exam }
import ../share/forecast { Forecast, is_in_time }
import ../share/plan { are_in_order, Plan }
import ../share/stakes { is_made_late, Stake }
import ./at_stake
import ./courses { Course }
import ./snapshot { Snapshot, Strand }
import ./swap_search { is_ahead, is_to_come, Situation, Trial }

pub data Named { id: Text, name: Text }

// `rescues` has the announced chapters that it puts back on time, and `adds` has the others that it
// makes qualify. Each of `costs` is a chapter and the test that it would no longer qualify for.
pub data Swap {
  exam_id: Text,
  exam: Text,
  subject_id: Text,
  subject: Text,
  batch_id: Text,
  batch: Text,
  teacher: Text?,
  is_mine: Bool,
  put_off: Named,
  brought_up: Named,
  rescues: List<Text>,
  adds: List<Text>,
  costs: List<(Text, Text)>,
}

// Searches every course that `is_wanted`, for these exams. The swaps are in the order of the exams.
pub fn find(center: Snapshot, exams: [Exam], is_wanted: fn(Course) -> Bool) -> List<Swap> {
  claim every swap in result { swap.is_sound_somewhere(center) }

  var swaps = List<Swap>()
  for strand in center.strands {
    invariant every swap in swaps { swap.is_sound_somewhere(center) }

    for course in strand.courses {
      invariant every swap in swaps { swap.is_sound_somewhere(center) }

      if is_wanted(course) { swaps.append(in_course(center, exams, strand, course)) }
    }
  }

  exams.flat_map(exam => swaps.filter(swap => swap.exam_id == exam.id))
}

fn in_course(center: Snapshot, exams: [Exam], strand: Strand, course: Course) -> List<Swap> {
  claim every swap in result { swap.is_sound(center, strand, course) }

  situation = situation_of(center, strand, course)
  situation.stakes
    .filter(stake => exams.any(exam => exam.id == stake.exam_id))
    .flat_map(stake => for_stake(situation, stake, center, strand, course))
}

fn situation_of(center: Snapshot, strand: Strand, course: Course) -> Situation {
  claim is_situation_of(result, center, strand, course)

  Situation {
    plan: course.plan,
    forecast: course.forecast,
    stakes: at_stake.for_course(center, strand, course.batch_id),
    prerequisites: strand.subject.chapters.flat_map(
      it => it.builds_on.map(basis => (basis, it.id))
    ),
    calendar: center.calendar,
    today: center.today,
  }
}

fn for_stake(
  situation: Situation,
  stake: Stake,
  center: Snapshot,
  strand: Strand,
  course: Course,
) -> List<Swap> {
  proved require is_situation_of(situation, center, strand, course) and situation.stakes.has(stake)
  claim every swap in result { swap.is_sound(center, strand, course) }

  acceptable_trials(situation, stake, center, strand, course)
    .map(it => describe(situation, it, stake, strand, course))
}

fn acceptable_trials(
  situation: Situation,
  stake: Stake,
  center: Snapshot,
  strand: Strand,
  course: Course,
) -> List<Trial> {
  proved require is_situation_of(situation, center, strand, course) and situation.stakes.has(stake)
  claim every trial in result {
    trial.is_swap_in(situation)
      and is_acceptable(trial.after, trial.forecast, stake.exam_id, center, strand, course)
  }

  trials = swap_search.best_swaps(situation, stake)
  prove every exam in center.exams {
    if at_stake.is_stake_in(stake, exam, strand)
        and at_stake.has_rest_right(stake, exam, strand, course.batch_id) {
      (stake.listed.is_empty() or not exam.listed.is_empty()) and every trial in trials {
        helps(exam, strand, course, trial.forecast)
          and costs_nothing(exam, strand, course, trial.forecast)
      }
    }
  }

  prove every trial in trials { keeps_lists(center, strand, course, trial.forecast) }
  prove every trial in trials { keeps_syllabus_order(strand, course.plan, trial.after) }
  trials
}

fn describe(
  situation: Situation,
  trial: Trial,
  stake: Stake,
  strand: Strand,
  course: Course,
) -> Swap {
  subject = strand.subject
  gains = swap_search.gains(situation, trial.forecast, stake)
  effects = stakes.effects(situation.forecast, trial.forecast, situation.stakes)
  Swap {
    exam_id: stake.exam_id,
    exam: stake.exam,
    subject_id: strand.id,
    subject: subject.name,
    batch_id: course.batch_id,
    batch: course.batch,
    teacher: course.teacher,
    is_mine: course.is_mine,
    put_off: Named { id: trial.put_off, name: subject.name_of(trial.put_off) },
    brought_up: Named { id: trial.brought_up, name: subject.name_of(trial.brought_up) },
    rescues: gains.filter(id => stake.listed.has(id)).map(id => subject.name_of(id)),
    adds: gains.filter(id => not stake.listed.has(id)).map(id => subject.name_of(id)),
    costs: effects.filter(it => it.is_harmful()).map(it => (subject.name_of(it.chapter), it.exam)),
  }
}

// ## What a suggestion promises

spec fn Swap.is_sound_somewhere(self, center: Snapshot) -> Bool {
  any strand in center.strands {
    any course in strand.courses { @is_sound(center, strand, course) }
  }
}

// This makes the swap that the teacher is told of, as saving it would, and judges what it gives.
spec fn Swap.is_sound(self, center: Snapshot, strand: Strand, course: Course) -> Bool {
  opaque
  @subject_id == strand.id
    and @batch_id == course.batch_id
    and (not are_in_order(course.plan.slots)
      or (is_to_come(course.plan, @put_off.id, center.today)
        and is_to_come(course.plan, @brought_up.id, center.today)))
    and changes.apply(
      course.plan,
      :swap(@put_off.id, @brought_up.id),
      center.calendar,
      center.today,
    ) returns after
    and Forecast.of(after, center.calendar, center.today) is some(forecast)
    and is_acceptable(after, forecast, @exam_id, center, strand, course)
}

spec fn is_acceptable(
  after: Plan,
  forecast: Forecast,
  exam_id: Str,
  center: Snapshot,
  strand: Strand,
  course: Course,
) -> Bool {
  opaque
  keeps_lists(center, strand, course, forecast)
    and keeps_syllabus_order(strand, course.plan, after)
    and any exam in center.exams {
      exam.id == exam_id
        and exam.is_upcoming(center.today)
        and exam.is_for(course.batch_id)
        and helps(exam, strand, course, forecast)
        and costs_nothing(exam, strand, course, forecast)
    }
}

// It brings into time a chapter that's announced for the test, or that none of its other
// batches holds back.
spec fn helps(exam: Exam, strand: Strand, course: Course, after: Forecast) -> Bool {
  day = exam.details.date
  any it in after.chapters {
    is_in_time(after, it.chapter, day)
      and not is_in_time(course.forecast, it.chapter, day)
      and (exam.listed.has(it.chapter)
        or at_stake.is_ready_apart_from(strand, course.batch_id, it.chapter, exam))
  }
}

// Unless the test has been announced, each chapter that qualified for it still does.
spec fn costs_nothing(exam: Exam, strand: Strand, course: Course, after: Forecast) -> Bool {
  day = exam.details.date
  every chapter in strand.subject.chapters {
    if exam.listed.is_empty()
        and at_stake.is_ready_apart_from(strand, course.batch_id, chapter.id, exam) {
      not is_made_late(course.forecast, after, chapter.id, day)
    }
  }
}

spec fn keeps_lists(center: Snapshot, strand: Strand, course: Course, after: Forecast) -> Bool {
  every exam in center.exams {
    every chapter in strand.subject.chapters {
      if exam.is_upcoming(center.today)
          and exam.is_for(course.batch_id)
          and exam.listed.has(chapter.id) {
        not is_made_late(course.forecast, after, chapter.id, exam.details.date)
      }
    }
  }
}

spec fn keeps_syllabus_order(strand: Strand, before: Plan, after: Plan) -> Bool {
  every chapter in strand.subject.chapters {
    every basis in chapter.builds_on {
      if is_ahead(after, chapter.id, basis) { is_ahead(before, chapter.id, basis) }
    }
  }
}

spec fn is_situation_of(
  situation: Situation,
  center: Snapshot,
  strand: Strand,
  course: Course,
) -> Bool {
  identical(situation.plan, course.plan)
    and identical(situation.forecast, course.forecast)
    and situation.today == center.today
    and identical(situation.calendar, center.calendar)
    and (every exam in center.exams {
      if exam.is_upcoming(center.today) and exam.is_for(course.batch_id) {
        any stake in situation.stakes { at_stake.is_stake_in(stake, exam, strand) }
      }
    })
    and (every stake in situation.stakes {
      any exam in center.exams {
        exam.is_upcoming(center.today)
          and exam.is_for(course.batch_id)
          and at_stake.is_stake_in(stake, exam, strand)
          and at_stake.has_rest_right(stake, exam, strand, course.batch_id)
      }
    })
    and every chapter in strand.subject.chapters {
      every basis in chapter.builds_on { situation.prerequisites.has((basis, chapter.id)) }
    }
}
