// One batch's plan for one subject. Its teacher edits it, and the rest of the faculty read it.
import calls { Seen }
import icons { Icon }
import extra/sortable { Sortable }
import widgets/menus
import ../../share/changes { Addition, Change, length_of }
import ../../share/plan { Plan, Slot }
import ../../src/plans { PlanPage }
import ../../src/swaps { Swap }
import ./layout { Shell }
import ./parts { MoreMenu }
import ./plan_forms { Request, RequestDialog }
import ./preview { calendar_of, chapter_name, effects_of, outcome_of }
import ./slip_list { SlipList }
import ./swap_list { SwapList }
import ./timeline { Timeline }
import ./words { chapter_count, class_days, span_text }

view PlanScreen(batch_id: Text, subject_id: Text) at "/batches/{batch_id}/{subject_id}" in Shell {
  live page = await Server.plans.page(batch_id, subject_id)
  live course = @page.course
  var request: Request? = none

  <title>"{@page.subject.name} in {@course.batch}"</title>
  <hgroup>
    <h1>"{@page.subject.name} in {@course.batch}"</h1>
    <p>{ownership(@page)}</p>
  </hgroup>
  <SlipList slips={@page.slips} may_manage={false} links_to_plan={false}/>
  <SwapList swaps={@page.swaps}>
    view button(swap) {
      if @course.is_mine {
        <button class="small" on.click={@request = swapping(swap)}>"Review the swap"</button>
      }
    }
  </SwapList>
  if @page.courses.any(it => not it.plan.slots.is_empty()) { <Timeline page={@page}/> }
  <div class="columns">
    <section class="wide">
      <h2>"Still to teach"</h2>
      <OverdueNotice page={@page} on.request={@request = value}/>
      <SlotsAhead page={@page} on.request={@request = value}/>
      <Unplanned page={@page} on.request={@request = value}/>
    </section>
    <SlotsTaught page={@page} on.request={@request = value}/>
  </div>
  if @request is some(request) {
    <RequestDialog page={@page} request={request} on.close={@request = none}/>
  }
}

fn ownership(page: PlanPage) -> Text {
  if page.course.is_mine {
    return "This is your plan. Drag a chapter to move it, and the dates follow."
  }

  teacher = page.course.teacher else return "This course has no teacher yet."
  "Only {teacher} can change this plan."
}

fn swapping(swap: Swap) -> Request {
  title = "Swap {swap.put_off.name} with {swap.brought_up.name}?"
  :confirm(title, "Swap them", :swap(swap.put_off.id, swap.brought_up.id))
}

view OverdueNotice(page: PlanPage, on.request: Request) {
  live count = page.course.plan.slots.count(slot => slot.is_overdue(page.today))

  if page.course.is_mine and @count > 1 {
    <div class="alert warning row spread">
      <p>"{chapter_count(@count)} should be over by now."</p>
      <button
        class="small"
        on.click={
          title = "Were all {@count} finished on the days that you planned?"
          on.request(:confirm(title, "Mark as taught", :finish_overdue))
        }
      >
        "All taught as planned"
      </button>
    </div>
  }
}

view SlotsAhead(page: PlanPage, on.request: Request) {
  live course = page.course

  // A move shows at once, and goes back if it isn't saved.
  live plan = with_moves(page, Server.plans.change.pending.map(call => call.args.change))
  live slots = @plan.slots.filter(slot => not slot.is_taught)

  fn move(chapter: Str, before: Text?) {
    change = Change.move(chapter, before)
    if effects_of(page, @plan, change).any(effect => effect.is_harmful()) {
      return on.request(:confirm("Move {chapter_name(page, chapter)}?", "Move it", change))
    }

    // allow(unchecked-edit): A drag is made among the rows as they're drawn at that moment.
    Server.plans.change(@course.batch_id, @course.subject_id, Seen.of(@plan), change)
  }

  if @slots.is_empty() {
    <p class="muted">"Nothing is planned from here on."</p>
  } else if @course.is_mine {
    <Sortable
      items={@slots}
      id={slot => slot.chapter}
      name={slot => chapter_name(page, slot.chapter)}
      label="Chapters to teach"
      class="slots-ahead"
      on.move={move(value.id, value.before)}
    >
      view row(slot) {
        <SlotRow page={page} slot={slot}>
          <SlotButtons page={page} slot={slot} on.request={on.request(value)}/>
        </SlotRow>
      }
    </Sortable>
  } else {
    <ul class="list slots-ahead">
      for slot in @slots {
        <li><SlotRow page={page} slot={slot}/></li>
      }
    </ul>
  }
}

fn with_moves(page: PlanPage, pending: [Change]) -> Plan {
  var plan = copy page.course.plan
  for change in pending {
    if change is :move(_, _) and outcome_of(page, plan, change) is :accepted(moved) { plan = moved }
  }

  plan
}

view SlotRow(page: PlanPage, slot: Slot, children: view()) {
  <div class="slot">
    <div class="slot-facts">
      <div>
        <b>{chapter_name(page, slot.chapter)}</b>
        <small>
          "{span_text(slot.starts, slot.ends)} · {class_days(length_of(slot, calendar_of(page)))}"
        </small>
      </div>
      if slot.is_overdue(page.today) {
        <span class="badge warning">"Overdue"</span>
      } else if slot.has_begun(page.today) and not slot.is_taught {
        <span class="badge">"Under way"</span>
      }
      if not slot.is_taught { <NextExam page={page} slot={slot}/> }
    </div>
    children()
  </div>
}

// The first coming test that is counting on this chapter, or that it's holding back.
view NextExam(page: PlanPage, slot: Slot) {
  live stake = page.stakes.first_where(
    it => it.listed.has(slot.chapter) or it.ready_elsewhere.has(slot.chapter)
  )

  if @stake is some(stake) {
    is_in_time = slot.expected_end(page.today) < stake.date
    match (stake.listed.has(slot.chapter), is_in_time) {
      (true, true) => <span class="badge primary stake">"Announced for {stake.exam}"</span>
      (true, false) => <span class="badge danger stake">"Late for {stake.exam}"</span>
      (false, true) => <span class="badge success stake">"Qualifies for {stake.exam}"</span>
      (false, false) => <span class="badge warning stake">
        "Only this batch misses {stake.exam}"
      </span>
    }
  }
}

view SlotButtons(page: PlanPage, slot: Slot, on.request: Request) {
  live name = chapter_name(page, slot.chapter)

  if page.course.plan.current()?.chapter == slot.chapter {
    <button class="small" aria-label="Finish {@name}" on.click={on.request(:finish(slot))}>
      <Icon name={icons.check}/>
      "Finish"
    </button>
  }
  <MoreMenu name={@name}>
    <menus.MenuItem on.click={on.request(:reschedule(slot))}>"Change dates"</menus.MenuItem>
    <menus.MenuItem
      on.click={on.request(:confirm("Take {@name} out?", "Take it out", :remove(slot.chapter)))}
    >
      "Take out of the plan"
    </menus.MenuItem>
  </MoreMenu>
}

view Unplanned(page: PlanPage, on.request: Request) {
  live chapters = page.subject.chapters
    .filter(it => page.course.plan.slot_of(it.id) is none)
    .map(it => Addition { chapter: it.id, days: it.details.days })

  if not @chapters.is_empty() {
    <section class="card stack">
      <div class="row spread">
        <hgroup>
          <h2>"Not planned yet"</h2>
          <p>"No test can have a chapter that isn't in this plan."</p>
        </hgroup>
        if page.course.is_mine and @chapters.size > 1 {
          <button class="primary" on.click={on.request(:add(@chapters))}>
            "Plan all {@chapters.size}"
          </button>
        }
      </div>
      <ul class="list unplanned">
        for addition in @chapters key addition.chapter {
          name = chapter_name(page, addition.chapter)
          <li>
            <div>{name}</div>
            if page.course.is_mine {
              <button
                class="ghost icon small"
                aria-label="Plan {name}"
                on.click={on.request(:add([addition]))}
              >
                <Icon name={icons.plus}/>
              </button>
            }
          </li>
        }
      </ul>
    </section>
  }
}

view SlotsTaught(page: PlanPage, on.request: Request) {
  live slots = page.course.plan.slots.filter(slot => slot.is_taught).reversed()

  <section>
    <h2>"Taught"</h2>
    if @slots.is_empty() { <p class="muted">"Nothing yet."</p> }
    <ul class="list taught-slots">
      for at, slot in @slots {
        name = chapter_name(page, slot.chapter)
        <li>
          <SlotRow page={page} slot={slot}>
            if page.course.is_mine and at == 0 {
              <button
                class="link small"
                aria-label="Reopen {name}"
                on.click={on.request(
                  :confirm("Is {name} unfinished?", "Reopen it", :reopen(slot.chapter))
                )}
              >
                "Reopen"
              </button>
            }
          </SlotRow>
        </li>
      }
    </ul>
  </section>
}
