// The dialog that saves a change to a plan, once its teacher has seen the preview.
import calls
import ../../share/changes { Change }
import ../../share/plan { Plan }
import ../../share/texts { Reason }
import ../../src/plans { PlanPage }
import ./parts { FormButtons, ReasonField, TitledDialog }
import ./preview { attempt_of, effects_of, Preview }

// `children` has the fields that `change` is made from. It's none while any of them is blank.
pub view ChangeDialog(
  page: PlanPage,
  title: Str,
  change: Change?,
  accept: Str = "Save",
  shows_lengths: Bool = false,
  on.close,
  children: view(),
) {
  live course = page.course
  live decision = calls.deciding_on(@course.plan)
  live attempt = change.map(it => attempt_of(page, @course.plan, it))
  live effects = change.map(it => effects_of(page, @course.plan, it)) else []
  live needs_reason = @effects.any(effect => effect.needs_reason())
  var in_doubt: Plan? = none  // What a save that got no reply would have made of the plan.

  action save(reason: Reason?) {
    skip if running

    chosen = change else return
    (seen, shown) = (@decision.seen, @attempt?.plan())
    await Server.plans.change(
      @course.batch_id,
      @course.subject_id,
      seen,
      chosen,
      reason else "",
      shown,
    ) catch error {
      if error.kind is :uncertain { @in_doubt = shown }
      fail error
    }

    await on.close()
  }

  // The form mustn't stay to be pressed again, since that would undo a swap.
  task close_once_saved {
    run while @in_doubt == @course.plan

    on.close()
  }

  <TitledDialog class="change-dialog" title={title} on.close={on.close()}>
    <form on.submit={save(form)}>
      children()
      <Preview page={page} attempt={@attempt} effects={@effects} shows_lengths={shows_lengths}/>
      <ReasonField label="Tell the academic head why" is_needed={@needs_reason}/>
      <FormButtons
        accept={accept}
        is_disabled={@attempt is not some(:accepted(_))}
        on.cancel={on.close()}
      />
    </form>
  </TitledDialog>
}
