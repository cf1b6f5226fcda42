// What a verdict promises.
part of coverage

// A test's verdict goes by each of its own batches, and no other's plan makes any difference.
pub proof fn only_sitters_count(
  strand: Strand,
  batch_ids: List<Text>?,
  chapter: Str,
  test_day: Date,
) {
  claim (verdict_on(strand.for_batches(batch_ids).courses, chapter, test_day) is :qualifies)
    == ((any course in strand.courses { sits(course.batch_id, batch_ids) })
      and every course in strand.courses {
        if sits(course.batch_id, batch_ids) { is_in_time(course.forecast, chapter, test_day) }
      })
}
