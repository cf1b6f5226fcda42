// A plan's chapters: those that are still to teach, and those that have been taught.
import calls { Seen }
import icons { Icon }
import extra/sortable { Sortable }
import widgets/menus
import ../../share/changes { Change }
import ../../share/forecast { Forecast, overdue_chapters }
import ../../share/plan { length_of, Plan, Slot }
import ../../src/plans { PlanPage }
import ./parts { MoreMenu }
import ./plan_forms { Request }
import ./plan_page { calendar_of, chapter_name, forecast_of }
import ./preview { attempt_of, effects_of }
import ./words { class_days, dates_text }

pub view SlotsAhead(page: PlanPage, on.request: Request) {
  live course = page.course

  // A move shows at once, and goes back if it isn't saved.
  live plan = with_moves(page, Server.plans.change.pending.map(call => call.args.change))
  live slots = @plan.slots.filter(slot => not slot.is_taught)
  live forecast = forecast_of(page, @plan)
  live overdue = overdue_chapters(@plan, calendar_of(page), page.today)

  fn move(chapter: Str, before: Text?) {
    change = Change.move(chapter, before)
    shown = attempt_of(page, @plan, change).plan()

    // Dragging back wouldn't give the chapter that's under way its old dates again.
    if shown?.delays_begun_chapter(@plan, page.today) == true
        or effects_of(page, @plan, change).any(effect => effect.is_harmful()) {
      return on.request(:confirm("Move {chapter_name(page, chapter)}?", "Move it", change))
    }

    // allow(unchecked-edit): A drag is made among the rows as they're drawn at that moment.
    Server.plans.change(@course.batch_id, @course.subject_id, Seen.of(@plan), change, shown: shown)
  }

  if @slots.is_empty() {
    <p class="muted">"Nothing is planned from here on."</p>
  } else if @course.is_mine {
    <Sortable
      items={@slots}
      id={slot => slot.chapter}
      name={slot => chapter_name(page, slot.chapter)}
      label="Chapters to teach"
      class="slots-ahead"
      on.move={move(value.id, value.before)}
    >
      view row(slot) {
        <SlotRow page={page} slot={slot} forecast={@forecast} overdue={@overdue}>
          <SlotButtons page={page} slot={slot} on.request={on.request(value)}/>
        </SlotRow>
      }
    </Sortable>
  } else {
    <ul class="list slots-ahead">
      for slot in @slots {
        <li><SlotRow page={page} slot={slot} forecast={@forecast} overdue={@overdue}/></li>
      }
    </ul>
  }
}

fn with_moves(page: PlanPage, pending: [Change]) -> Plan {
  var plan = copy page.course.plan
  for change in pending {
    if change is :move(_, _) and attempt_of(page, plan, change) is :accepted(moved) { plan = moved }
  }

  plan
}

view SlotRow(
  page: PlanPage,
  slot: Slot,
  forecast: Forecast,
  overdue: [Text] = [],
  children: view(),
) {
  <div class="slot">
    <div class="slot-facts">
      <div>
        <b>{chapter_name(page, slot.chapter)}</b>
        <small>
          "{dates_text(slot, forecast, page.today)} · "
          {class_days(length_of(slot, calendar_of(page)))}
        </small>
      </div>
      if overdue.has(slot.chapter) {
        <span class="badge warning">"Overdue"</span>
      } else if slot.has_begun(page.today) and not slot.is_taught {
        <span class="badge">"Under way"</span>
      }
      if not slot.is_taught {
        <NextExam page={page} slot={slot} forecast={forecast}/>
      }
    </div>
    children()
  </div>
}

// The first coming test that is counting on this chapter, or that it's holding back.
view NextExam(page: PlanPage, slot: Slot, forecast: Forecast) {
  live stake = page.stakes.first_where(
    it => it.listed.has(slot.chapter) or it.ready_elsewhere.has(slot.chapter)
  )

  if @stake is some(stake) {
    is_in_time = forecast.finishes_before(slot.chapter, stake.date)
    match (stake.listed.has(slot.chapter), is_in_time) {
      (true, true) => <span class="badge primary stake">"Announced for {stake.exam}"</span>
      (true, false) => <span class="badge danger stake">"Late for {stake.exam}"</span>
      (false, true) => <span class="badge success stake">"Qualifies for {stake.exam}"</span>
      (false, false) => <span class="badge warning stake">
        "Only this batch misses {stake.exam}"
      </span>
    }
  }
}

view SlotButtons(page: PlanPage, slot: Slot, on.request: Request) {
  live name = chapter_name(page, slot.chapter)

  if page.course.plan.current()?.chapter == slot.chapter {
    <button class="small" aria-label="Finish {@name}" on.click={on.request(:finish(slot))}>
      <Icon name={icons.check}/>
      "Finish"
    </button>
  }
  <MoreMenu name={@name}>
    <menus.MenuItem on.click={on.request(:reschedule(slot))}>"Change dates"</menus.MenuItem>
    <menus.MenuItem
      on.click={on.request(:confirm("Take {@name} out?", "Take it out", :remove(slot.chapter)))}
    >
      "Take out of the plan"
    </menus.MenuItem>
  </MoreMenu>
}

pub view SlotsTaught(page: PlanPage, on.request: Request) {
  live slots = page.course.plan.slots.filter(slot => slot.is_taught).reversed()

  <section>
    <h2>"Taught"</h2>
    if @slots.is_empty() { <p class="muted">"Nothing yet."</p> }
    <ul class="list taught-slots">
      for at, slot in @slots {
        name = chapter_name(page, slot.chapter)
        <li>
          <SlotRow page={page} slot={slot} forecast={page.course.forecast}>
            if page.course.is_mine and at == 0 {
              <button
                class="link small"
                aria-label="Reopen {name}"
                on.click={on.request(
                  :confirm("Is {name} unfinished?", "Reopen it", :reopen(slot.chapter))
                )}
              >
                "Reopen"
              </button>
            }
          </SlotRow>
        </li>
      }
    </ul>
  </section>
}
