// What a suggested swap promises.
part of swaps

spec fn Swap.is_sound_somewhere(self, center: Snapshot) -> Bool {
  any strand in center.strands {
    any course in strand.courses { @is_sound(center, strand, course) }
  }
}

// This makes the swap that the teacher is told of, as saving it would, and judges what it gives.
spec fn Swap.is_sound(self, center: Snapshot, strand: Strand, course: Course) -> Bool {
  opaque
  @subject_id == strand.id
    and @batch_id == course.batch_id
    and (not are_in_order(course.plan.slots)
      or (is_to_come(course.plan, @put_off.id, center.today)
        and is_to_come(course.plan, @brought_up.id, center.today)))
    and changes.apply(
      course.plan,
      :swap(@put_off.id, @brought_up.id),
      center.calendar,
      center.today,
    ) returns after
    and Forecast.of(after, center.calendar, center.today) is some(forecast)
    and is_acceptable(after, forecast, @exam_id, center, strand, course)
}

spec fn is_acceptable(
  after: Plan,
  forecast: Forecast,
  exam_id: Str,
  center: Snapshot,
  strand: Strand,
  course: Course,
) -> Bool {
  opaque
  keeps_lists(center, strand, course, forecast)
    and keeps_syllabus_order(strand, course.plan, after)
    and any exam in center.exams {
      exam.id == exam_id
        and exam.is_upcoming(center.today)
        and exam.is_for(course.batch_id)
        and helps(exam, strand, course, forecast)
        and costs_nothing(exam, strand, course, forecast)
    }
}

// It brings into time a chapter that's announced for the test, or that none of its other
// batches holds back.
spec fn helps(exam: Exam, strand: Strand, course: Course, after: Forecast) -> Bool {
  day = exam.details.date
  any it in after.chapters {
    is_in_time(after, it.chapter, day)
      and not is_in_time(course.forecast, it.chapter, day)
      and (exam.listed.has(it.chapter)
        or at_stake.is_ready_apart_from(strand, course.batch_id, it.chapter, exam))
  }
}

// Unless the test has been announced, each chapter that qualified for it still does.
spec fn costs_nothing(exam: Exam, strand: Strand, course: Course, after: Forecast) -> Bool {
  day = exam.details.date
  every chapter in strand.subject.chapters {
    if exam.listed.is_empty()
        and at_stake.is_ready_apart_from(strand, course.batch_id, chapter.id, exam) {
      not is_made_late(course.forecast, after, chapter.id, day)
    }
  }
}

spec fn keeps_lists(center: Snapshot, strand: Strand, course: Course, after: Forecast) -> Bool {
  every exam in center.exams {
    every chapter in strand.subject.chapters {
      if exam.is_upcoming(center.today)
          and exam.is_for(course.batch_id)
          and exam.listed.has(chapter.id) {
        not is_made_late(course.forecast, after, chapter.id, exam.details.date)
      }
    }
  }
}

spec fn keeps_syllabus_order(strand: Strand, before: Plan, after: Plan) -> Bool {
  every chapter in strand.subject.chapters {
    every basis in chapter.builds_on {
      if is_ahead(after, chapter.id, basis) { is_ahead(before, chapter.id, basis) }
    }
  }
}

spec fn is_situation_of(
  situation: Situation,
  center: Snapshot,
  strand: Strand,
  course: Course,
) -> Bool {
  identical(situation.plan, course.plan)
    and identical(situation.forecast, course.forecast)
    and situation.today == center.today
    and identical(situation.calendar, center.calendar)
    and (every exam in center.exams {
      if exam.is_upcoming(center.today) and exam.is_for(course.batch_id) {
        any stake in situation.stakes { at_stake.is_stake_in(stake, exam, strand) }
      }
    })
    and (every stake in situation.stakes {
      any exam in center.exams {
        exam.is_upcoming(center.today)
          and exam.is_for(course.batch_id)
          and at_stake.is_stake_in(stake, exam, strand)
          and at_stake.has_rest_right(stake, exam, strand, course.batch_id)
      }
    })
    and every chapter in strand.subject.chapters {
      every basis in chapter.builds_on { situation.prerequisites.has((basis, chapter.id)) }
    }
}
