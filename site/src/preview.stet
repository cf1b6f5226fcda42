// Shows a teacher what a change would do to their plan, before it's saved.
import calls
import ../../share/calendar { Calendar }
import ../../share/changes { Change }
import ../../share/plan { Plan }
import ../../src/plans { PlanPage }
import ./parts { FormButtons, TitledDialog }
import ./words { span_text }

pub type Outcome = accepted(Plan) | refused(Text)

pub fn calendar_of(_page: PlanPage) -> Calendar { Calendar([]) }

pub fn outcome_of(page: PlanPage, plan: Plan, change: Change) -> Outcome {
  :accepted(changes.apply(plan, change, calendar_of(page), page.today) catch error {
    return :refused(error.message)
  })
}

pub fn chapter_name(page: PlanPage, id: Str) -> Text {
  page.subject.chapters.first_where(chapter => chapter.id == id)?.details.name else "A chapter"
}

// `children` has the fields that `change` is made from. It's none while any of them is blank.
pub view ChangeDialog(
  page: PlanPage,
  title: Str,
  change: Change?,
  accept: Str = "Save",
  on.close,
  children: view(),
) {
  live course = page.course
  live decision = calls.deciding_on(@course.plan)
  live outcome = change.map(it => outcome_of(page, @course.plan, it))

  <TitledDialog title={title} on.close={on.close()}>
    <form
      on.submit={
        chosen = change else return
        await Server.plans.change(@course.batch_id, @course.subject_id, @decision.seen, chosen)
        on.close()
      }
    >
      children()
      <div class="preview" aria-live="polite">
        match @outcome {
          some(:accepted(plan)) => <NewDates page={page} plan={plan}/>
          some(:refused(reason)) => <p class="alert danger">{reason}</p>
          none => {}
        }
      </div>
      <FormButtons
        accept={accept}
        is_disabled={@outcome is not some(:accepted(_))}
        on.cancel={on.close()}
      />
    </form>
  </TitledDialog>
}

view NewDates(page: PlanPage, plan: Plan) {
  live moved = plan.slots.filter(slot => {
    page.course.plan.slot_of(slot.chapter).map(it => (it.starts, it.ends))
      != (slot.starts, slot.ends)
  })

  if @moved.is_empty() {
    <p class="muted">"No dates change."</p>
  } else {
    <ul class="new-dates" aria-label="New dates">
      for slot in @moved {
        <li>
          <span>"{chapter_name(page, slot.chapter)} "</span>
          <span>{span_text(slot.starts, slot.ends)}</span>
        </li>
      }
    </ul>
  }
}
