// How far a course has got.
import ../../src/courses { Progress }

pub view CourseProgress(course: Progress) {
  <div class="progress" aria-hidden="true">
    <span class="taught" style.width="{percent(course.taught, course.chapters)}%"></span>
    <span
      class="planned"
      style.width="{percent(course.planned - course.taught, course.chapters)}%"
    ></span>
  </div>
  <p>
    <span class="muted">"{course.taught} of {course.chapters} taught"</span>
    if course.overdue > 0 {
      <span class="badge warning">"{course.overdue} to mark as taught"</span>
    }
    if course.planned < course.chapters {
      <span class="badge">"{course.chapters - course.planned} not planned"</span>
    }
  </p>
}

fn percent(part: Int, whole: Int) -> F64 {
  if whole == 0 { 0.0 } else { 100.0 * F64(part) / F64(whole) }
}
