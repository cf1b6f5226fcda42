// Shows a teacher what a change would do to their plan, before it's saved.
import calls
import ../../share/calendar { Calendar }
import ../../share/changes { Change }
import ../../share/forecast { Forecast }
import ../../share/plan { Plan }
import ../../share/stakes { Effect, Impact }
import ../../share/texts { Reason }
import ../../src/plans { PlanPage }
import ./parts { Field, FormButtons, TitledDialog }
import ./words { class_days, dates_text }

pub type Outcome = accepted(Plan) | refused(Text)

pub fn Outcome.plan(self) -> Plan? {
  :accepted(plan) = self else return none
  plan
}

pub fn calendar_of(page: PlanPage) -> Calendar { Calendar(page.days_off) }

pub fn forecast_of(page: PlanPage, plan: Plan) -> Forecast {
  Forecast(plan, calendar_of(page), page.today)
}

pub fn outcome_of(page: PlanPage, plan: Plan, change: Change) -> Outcome {
  :accepted(changes.apply(plan, change, calendar_of(page), page.today) catch error {
    return :refused(error.message)
  })
}

// A change that's refused has none.
pub fn effects_of(page: PlanPage, plan: Plan, change: Change) -> List<Effect> {
  :accepted(changed) = outcome_of(page, plan, change) else return []
  stakes.of_change(plan, changed, page.stakes, calendar_of(page), page.today)
}

pub fn chapter_name(page: PlanPage, id: Str) -> Text {
  page.subject.chapters.first_where(chapter => chapter.id == id)?.details.name else "A chapter"
}

// `children` has the fields that `change` is made from. It's none while any of them is blank.
pub view ChangeDialog(
  page: PlanPage,
  title: Str,
  change: Change?,
  accept: Str = "Save",
  on.close,
  children: view(),
) {
  live course = page.course
  live decision = calls.deciding_on(@course.plan)
  live outcome = change.map(it => outcome_of(page, @course.plan, it))
  live effects = change.map(it => effects_of(page, @course.plan, it)) else []
  live needs_reason = @effects.any(effect => effect.needs_reason())
  var in_doubt: Plan? = none  // What a save that got no reply would have made of the plan.

  action save(reason: Reason?) {
    skip if running

    chosen = change else return
    (seen, shown) = (@decision.seen, @outcome?.plan())
    await Server.plans.change(
      @course.batch_id,
      @course.subject_id,
      seen,
      chosen,
      reason else "",
      shown,
    ) catch error {
      if error.kind is :uncertain { @in_doubt = shown }
      fail error
    }

    await on.close()
  }

  // The form mustn't stay to be pressed again, since that would undo a swap.
  task close_once_saved {
    run while @in_doubt == @course.plan

    on.close()
  }

  <TitledDialog class="change-dialog" title={title} on.close={on.close()}>
    <form on.submit={save(form)}>
      children()
      <div class="preview" aria-live="polite">
        match @outcome {
          some(:accepted(plan)) => {
            <AlteredSlots page={page} plan={plan}/>
            if change is some(:reschedule(_, _, _) | :give_up_days(_)) {
              <AlteredLengths page={page} plan={plan}/>
            }
          }
          some(:refused(reason)) => <p class="alert danger">{reason}</p>
          none => {}
        }
        <EffectList page={page} effects={@effects}/>
      </div>

      // This is hidden and not removed, so that it keeps what was typed while the dates are edited.
      <div hidden={not @needs_reason}>
        <Field
          label="Tell the academic head why"
          name="reason"
          required
          disabled={not @needs_reason}
        />
      </div>
      <FormButtons
        accept={accept}
        is_disabled={@outcome is not some(:accepted(_))}
        on.cancel={on.close()}
      />
    </form>
  </TitledDialog>
}

view AlteredSlots(page: PlanPage, plan: Plan) {
  live altered = plan.altered_since(page.course.plan)
  live forecast = forecast_of(page, plan)

  if @altered.is_empty() {
    <p class="muted">"No dates change."</p>
  } else {
    <ul class="new-dates" aria-label="Chapters that change">
      for slot in @altered {
        <li>
          <span>
            "{chapter_name(page, slot.chapter)} "
            if slot.is_taught {
              <span class="badge success">"Taught"</span> " "
            } else if page.course.plan.slot_of(slot.chapter)?.is_taught == true {
              <span class="badge">"Reopened"</span> " "
            }
          </span>
          <span>{dates_text(slot, @forecast, page.today)}</span>
        </li>
      }
    </ul>
  }
}

view AlteredLengths(page: PlanPage, plan: Plan) {
  live calendar = calendar_of(page)

  for slot in plan.slots {
    was = page.course.plan.slot_of(slot.chapter)?.class_days(@calendar) else continue
    now = slot.class_days(@calendar)
    if now != was {
      <p class="new-length alert" class.warning={now < was}>
        "{chapter_name(page, slot.chapter)} goes from {class_days(was)} to {now}."
      </p>
    }
  }
}

view EffectList(page: PlanPage, effects: [Effect]) {
  for stake in page.stakes {
    for impact in Impact.all {
      chapters = effects.filter(it => it.exam_id == stake.exam_id and it.impact == impact)
      if not chapters.is_empty() {
        <p class="effect alert {tone_of(impact)}">
          "{label_of(impact)} {stake.exam}: {chapters.map(it => chapter_name(page, it.chapter)).join("; ")}"
        </p>
      }
    }
  }
}

table label_of(impact: Impact) -> Str {
  :slips        => "Announced, and would be late for"
  :planned_late => "Already flagged, and would now be planned too late for"
  :recovers     => "Back on time for"
  :lost         => "Would no longer qualify for"
  :gained       => "Would now qualify for"
}

table tone_of(impact: Impact) -> Literal {
  :slips or :planned_late => "danger"
  :lost                   => "warning"
  :recovers or :gained    => "success"
}
