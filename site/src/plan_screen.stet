// One batch's plan for one subject. Its teacher edits it, and the rest of the faculty read it.
import icons { Icon }
import ../../share/changes { Addition }
import ../../share/forecast { overdue_chapters }
import ../../src/plans { PlanPage }
import ../../src/swaps { Swap }
import ./layout { Shell }
import ./plan_forms { Request, RequestDialog }
import ./plan_page { calendar_of, chapter_name }
import ./slip_list { SlipList }
import ./slot_lists { SlotsAhead, SlotsTaught }
import ./swap_list { SwapList }
import ./timeline { Timeline }
import ./words { chapter_count }

view PlanScreen(batch_id: Text, subject_id: Text) at "/batches/{batch_id}/{subject_id}" in Shell {
  live page = await Server.plans.page(batch_id, subject_id)
  live course = @page.course
  var request: Request? = none

  <title>"{@page.subject.name} in {@course.batch}"</title>
  <hgroup>
    <h1>"{@page.subject.name} in {@course.batch}"</h1>
    <p>{ownership(@page)}</p>
  </hgroup>
  <SlipList slips={@page.slips} today={@page.today} may_manage={false} links_to_plan={false}/>
  <SwapList swaps={@page.swaps}>
    view button(swap) {
      if @course.is_mine {
        <button class="small" on.click={@request = swapping(swap)}>"Review the swap"</button>
      }
    }
  </SwapList>
  if @page.courses.any(it => not it.plan.slots.is_empty()) { <Timeline page={@page}/> }
  <div class="columns">
    <section class="wide">
      <h2>"Still to teach"</h2>
      <OverdueNotice page={@page} on.request={@request = value}/>
      <SlotsAhead page={@page} on.request={@request = value}/>
      <Unplanned page={@page} on.request={@request = value}/>
    </section>
    <SlotsTaught page={@page} on.request={@request = value}/>
  </div>
  if @request is some(request) {
    <RequestDialog page={@page} request={request} on.close={@request = none}/>
  }
}

fn ownership(page: PlanPage) -> Text {
  if page.course.is_mine {
    return "This is your plan. Drag a chapter to move it, and the dates follow."
  }

  teacher = page.course.teacher else return "This course has no teacher yet."
  "Only {teacher} can change this plan."
}

fn swapping(swap: Swap) -> Request {
  title = "Swap {swap.put_off.name} with {swap.brought_up.name}?"
  :confirm(title, "Swap them", :swap(swap.put_off.id, swap.brought_up.id))
}

view OverdueNotice(page: PlanPage, on.request: Request) {
  live calendar = calendar_of(page)
  live count = overdue_chapters(page.course.plan, @calendar, page.today).size

  if page.course.is_mine and @count > 1 {
    <div class="alert warning row spread">
      <p>"{chapter_count(@count)} should be over by now."</p>
      if page.course.plan.current()?.may_have_gone_to_plan(@calendar, page.today) == true {
        <button
          class="small"
          on.click={
            title = "Were these finished on the days that you planned?"
            on.request(:confirm(title, "Mark as taught", :finish_overdue))
          }
        >
          "All taught as planned"
        </button>
      }
    </div>
  }
}

view Unplanned(page: PlanPage, on.request: Request) {
  live chapters = page.subject.chapters
    .filter(it => page.course.plan.slot_of(it.id) is none)
    .map(it => Addition { chapter: it.id, days: it.details.days })

  if not @chapters.is_empty() {
    <section class="card stack">
      <div class="row spread">
        <hgroup>
          <h2>"Not planned yet"</h2>
          <p>"No test that this batch sits can have a chapter that isn't in this plan."</p>
        </hgroup>
        if page.course.is_mine and @chapters.size > 1 {
          <button class="primary" on.click={on.request(:add(@chapters))}>
            "Plan all {@chapters.size}"
          </button>
        }
      </div>
      <ul class="list unplanned">
        for addition in @chapters key addition.chapter {
          name = chapter_name(page, addition.chapter)
          <li>
            <div>{name}</div>
            if page.course.is_mine {
              <button
                class="ghost icon small"
                aria-label="Plan {name}"
                on.click={on.request(:add([addition]))}
              >
                <Icon name={icons.plus}/>
              </button>
            }
          </li>
        }
      </ul>
    </section>
  }
}
