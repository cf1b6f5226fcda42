// The dialog in which the head puts off the coming tests.
import calls
import time { Date }
import widgets/toasts
import ../../share/calendar { day_and_year_text }
import ../../src/exams { ExamList }
import ../../src/postponing { Days, Moving, Reason }
import ./parts { Field, FormButtons, TitledDialog }

pub view PutOffDialog(list: ExamList, on.close) {
  // Until a day is typed it's today, even if midnight comes while the form is open.
  var typed_first: Text? = none
  live first = if @typed_first is some(text) { Date.parse(text) } else { list.today }
  var typed_days = ""
  live days = @typed_days.to_int().map(it => Days.of(it)) else none
  live moving = @first.map(day => moving_from(list, day)) else []
  live decision = calls.deciding_on(@moving)
  live needs_reason = @moving.any(it => it.is_announced)

  action put_off(first_day: Date, days_later: Days, reason: Reason?) {
    skip if running

    count = @moving.size
    await Server.postponing.put_off(@decision.seen, first_day, days_later, reason else "")
    toasts.show(
      "{count.with_noun("test", "tests")} put off by {days_later.with_noun("day", "days")}.",
      kind: :success,
    )
    await on.close()
  }

  <TitledDialog class="change-dialog" title="Put off tests" on.close={on.close()}>
    <form data-never-store="" on.submit={put_off(form)}>
      <div class="pair">
        <Field
          label="First day"
          name="first_day"
          type="date"
          value="{list.today}"
          on.input={@typed_first = value}
          required
        />
        <Field
          label="Days later"
          name="days_later"
          type="number"
          on.input={@typed_days = value}
          required
          autofocus
        />
      </div>
      <div class="preview" aria-live="polite">
        if @first is some(day) and day < list.today {
          <p class="alert danger">"That day has already passed."</p>
        } else if @first is not none and @moving.is_empty() {
          <p class="alert danger">"There's no test to move on or after that day."</p>
        } else {
          <MovingList tests={@moving} days={@days}/>
        }
      </div>

      // This is hidden and not removed, so that it keeps what was typed while the day is edited.
      <div hidden={not @needs_reason}>
        <Field
          label="Reason"
          name="reason"
          placeholder="Students will read this on each announced test"
          required
          disabled={not @needs_reason}
        />
      </div>
      <FormButtons accept="Put off" is_disabled={@moving.is_empty()} on.cancel={on.close()}/>
    </form>
  </TitledDialog>
}

fn moving_from(list: ExamList, first: Date) -> List<Moving> {
  if first < list.today { return [] }
  list.upcoming.map(it => it.exam).filter(exam => exam.details.date >= first).map(exam => Moving {
    id: exam.id,
    name: exam.details.name,
    date: exam.details.date,
    is_announced: exam.status is :announced,
  })
}

view MovingList(tests: [Moving], days: Days?) {
  if not tests.is_empty() {
    <span class="muted">
      "{tests.size.with_noun("test", "tests")} on or after that day would move."
    </span>
    <ul class="new-dates" aria-label="Tests that would move">
      for it in tests {
        <li>
          <span>
            "{it.name} "
            if not it.is_announced { <span class="badge">"Not announced"</span> " " }
          </span>
          <span>
            {day_and_year_text(it.date)}
            if days is some(count) and it.date.plus_days(count) is some(day) {
              " → " <b>{day_and_year_text(day)}</b>
            }
          </span>
        </li>
      }
    </ul>
  }
}
