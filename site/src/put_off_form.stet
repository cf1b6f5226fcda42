// The dialog in which the head puts off the coming tests.
import calls
import time { Date }
import widgets/toasts
import ../../share/calendar { day_and_year_text }
import ../../share/exam { Moving }
import ../../share/texts { Reason }
import ../../src/exams { ExamList }
import ../../src/postponing { Days, Outcome }
import ./parts { Field, FormButtons, ReasonField, TitledDialog }

pub view PutOffDialog(list: ExamList, on.close) {
  // Until a day is typed it's today, even if midnight comes while the form is open.
  var typed_first: Text? = none
  live first = if @typed_first is some(text) { Date.parse(text) } else { list.today }
  var typed_days = ""
  live days = @typed_days.to_int().map(it => Days.of(it)) else none
  live moving = @first.map(day => moving_from(list, day)) else []
  live decision = calls.deciding_on(@moving)
  live needs_reason = @moving.any(it => it.is_announced)

  // The server moves the tests once at most for this number.
  var opening = Random.below(1 << 50)
  live latest = Server.postponing.outcome(@opening)
  live outcome = @latest else none
  var is_in_doubt = false

  action put_off(first_day: Date, days_later: Days, reason: Reason?) {
    skip if running

    @is_in_doubt = false
    (seen, why) = (@decision.seen, reason else "")
    await Server.postponing.put_off(@opening, seen, first_day, days_later, why) catch error {
      // Stet's own notice of a doubt would stay on the screen once the doubt was over.
      if error.kind is not :uncertain { fail error }
      @is_in_doubt = true
      return
    }

    toasts.show(outcome_text(@outcome), kind: :success)
    await on.close()
  }

  // If every reply is lost, it's the query that tells the page. The head may have looked away by
  // then, so this toast stays.
  task close_once_saved {
    run while @outcome is not none and not put_off.running

    await sleep(100ms)  // Stet would call the typing unsaved if the query's answer closed the form.
    toasts.show(outcome_text(@outcome), kind: :success, duration: 0s)
    on.close()
  }

  <TitledDialog class="change-dialog" title="Put off tests" on.close={on.close()}>
    <form data-never-store="" on.submit={put_off(form)}>
      <div class="pair">
        <Field
          label="First day"
          name="first_day"
          type="date"
          value="{list.today}"
          on.input={@typed_first = value}
          required
        />
        <Field
          label="Days later"
          name="days_later"
          type="number"
          on.input={@typed_days = value}
          required
          autofocus
        />
      </div>
      <div class="preview" aria-live="polite">
        if @first is some(day) and day < list.today {
          <p class="alert danger">"That day has already passed."</p>
        } else if @first is not none and @moving.is_empty() {
          <p class="alert danger">"There's no test to move on or after that day."</p>
        } else {
          <MovingList tests={@moving} days={@days}/>
        }
      </div>
      <ReasonField
        label="Reason"
        placeholder="Students will read this on each announced test"
        is_needed={@needs_reason}
      />
      if @is_in_doubt {
        <p class="alert warning" role="alert">
          "No reply came. It's safe to press again, since this form moves the tests once at most."
        </p>
      }
      <FormButtons accept="Put off" is_disabled={@moving.is_empty()} on.cancel={on.close()}/>
    </form>
  </TitledDialog>
}

fn outcome_text(outcome: Outcome?) -> Text {
  Outcome { count, days } = outcome else return "The tests were put off."
  "{count.with_noun("test", "tests")} put off by {days.with_noun("day", "days")}."
}

fn moving_from(list: ExamList, first: Date) -> List<Moving> {
  if first < list.today { return [] }
  list.upcoming.filter(it => it.exam.is_held_from(first)).map(it => it.exam.as_moving())
}

view MovingList(tests: [Moving], days: Days?) {
  if not tests.is_empty() {
    <span class="muted">
      "{tests.size.with_noun("test", "tests")} on or after that day would move."
    </span>
    <ul class="new-dates" aria-label="Tests that would move">
      for it in tests {
        <li>
          <span>
            "{it.name} "
            if not it.is_announced { <span class="badge">"Not announced"</span> " " }
          </span>
          <span>
            {day_and_year_text(it.date)}
            if days is some(count) and it.date.plus_days(count) is some(day) {
              " → " <b>{day_and_year_text(day)}</b>
            }
          </span>
        </li>
      }
    </ul>
  }
}
