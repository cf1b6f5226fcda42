// Shows a teacher what a change would do to their plan, before it's saved.
import ../../share/changes { Change }
import ../../share/plan { Plan }
import ../../share/stakes { Effect, Impact }
import ../../src/plans { PlanPage }
import ./plan_page { calendar_of, chapter_name, forecast_of }
import ./words { class_days, dates_text }

// What the server would make of a change: the new plan, or the words of its refusal.
pub type Attempt = accepted(Plan) | refused(Text)

pub fn Attempt.plan(self) -> Plan? {
  :accepted(plan) = self else return none
  plan
}

pub fn attempt_of(page: PlanPage, plan: Plan, change: Change) -> Attempt {
  :accepted(changes.apply(plan, change, calendar_of(page), page.today) catch error {
    return :refused(error.message)
  })
}

// A change that's refused has none.
pub fn effects_of(page: PlanPage, plan: Plan, change: Change) -> List<Effect> {
  :accepted(changed) = attempt_of(page, plan, change) else return []
  stakes.of_change(plan, changed, page.stakes, calendar_of(page), page.today)
}

// `attempt` is none until there's a change to try. `shows_lengths` adds each number of class days
// that it alters.
pub view Preview(page: PlanPage, attempt: Attempt?, effects: [Effect], shows_lengths: Bool) {
  <div class="preview" aria-live="polite">
    match attempt {
      some(:accepted(plan)) => {
        <AlteredSlots page={page} plan={plan}/>
        if shows_lengths { <AlteredLengths page={page} plan={plan}/> }
      }
      some(:refused(reason)) => <p class="alert danger">{reason}</p>
      none => {}
    }
    <EffectList page={page} effects={effects}/>
  </div>
}

view AlteredSlots(page: PlanPage, plan: Plan) {
  live altered = plan.altered_since(page.course.plan)
  live forecast = forecast_of(page, plan)

  if @altered.is_empty() {
    <p class="muted">"No dates change."</p>
  } else {
    <ul class="new-dates" aria-label="Chapters that change">
      for slot in @altered {
        <li>
          <span>
            "{chapter_name(page, slot.chapter)} "
            if slot.is_taught {
              <span class="badge success">"Taught"</span> " "
            } else if page.course.plan.slot_of(slot.chapter)?.is_taught == true {
              <span class="badge">"Reopened"</span> " "
            }
          </span>
          <span>{dates_text(slot, @forecast, page.today)}</span>
        </li>
      }
    </ul>
  }
}

view AlteredLengths(page: PlanPage, plan: Plan) {
  live calendar = calendar_of(page)

  for slot in plan.slots {
    was = page.course.plan.slot_of(slot.chapter)?.class_days(@calendar) else continue
    now = slot.class_days(@calendar)
    if now != was {
      <p class="new-length alert" class.warning={now < was}>
        "{chapter_name(page, slot.chapter)} goes from {class_days(was)} to {now}."
      </p>
    }
  }
}

view EffectList(page: PlanPage, effects: [Effect]) {
  for stake in page.stakes {
    for impact in Impact.all {
      chapters = effects.filter(it => it.exam_id == stake.exam_id and it.impact == impact)
      if not chapters.is_empty() {
        <p class="effect alert {tone_of(impact)}">
          "{label_of(impact)} {stake.exam}: {chapters.map(it => chapter_name(page, it.chapter)).join("; ")}"
        </p>
      }
    }
  }
}

table label_of(impact: Impact) -> Str {
  :slips        => "Announced, and would be late for"
  :planned_late => "Already flagged, and would now be planned too late for"
  :recovers     => "Back on time for"
  :lost         => "Would no longer qualify for"
  :gained       => "Would now qualify for"
}

table tone_of(impact: Impact) -> Literal {
  :slips or :planned_late => "danger"
  :lost                   => "warning"
  :recovers or :gained    => "success"
}
