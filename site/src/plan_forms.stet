// The dialogs in which a teacher changes their plan.
import time { Date }
import ../../share/changes { Addition, Change, ClassDays }
import ../../share/forecast { due_day }
import ../../share/plan { length_of, Slot }
import ../../src/plans { PlanPage }
import ./change_dialog { ChangeDialog }
import ./parts { Field }
import ./pickers { keep_form_unsent }
import ./plan_page { calendar_of, chapter_name }

// What the teacher has asked to do. A change that needs no more details is only confirmed.
pub type Request =
  | add(List<Addition>)
  | finish(Slot)
  | reschedule(Slot)
  | confirm(title: Text, accept: Text, change: Change)

pub view RequestDialog(page: PlanPage, request: Request, on.close) {
  match request {
    :add(chapters) => <AddDialog page={page} chapters={chapters} on.close={on.close()}/>
    :finish(slot) => <FinishDialog
      key={slot.chapter}
      page={page}
      slot={slot}
      on.close={on.close()}
    />
    :reschedule(slot) => <DatesDialog
      key={slot.chapter}
      page={page}
      slot={slot}
      on.close={on.close()}
    />
    :confirm(title, accept, change) => {
      <ChangeDialog
        page={page}
        title={title}
        change={copy change}
        accept={accept}
        on.close={on.close()}
      />
    }
  }
}

view DatesDialog(page: PlanPage, slot: Slot, on.close) {
  var starts: Date? = slot.starts
  var ends: Date? = slot.ends
  var has_typed = false
  var gives_up = false
  live saved = page.course.plan.slot_of(slot.chapter) else slot
  live may_give_up =
    @starts == @saved.starts and @ends == @saved.ends and @saved.has_lost_days(calendar_of(page))
  live change: Change? = match (@starts, @ends) {
    _ if @may_give_up and @gives_up => :give_up_days(slot.chapter)
    (some(first), some(last)) => :reschedule(slot.chapter, first, last)
    else => none
  }

  // If the chapter moves in another tab, its old dates would otherwise be sent as if typed.
  task follow_plan {
    run while not @has_typed
    restart on @saved

    @starts = @saved.starts
    @ends = @saved.ends
  }

  // Only here does a teacher decide how many class days a chapter is to have, so only this preview
  // has the numbers. Reordering keeps them, and "Finish" just records what happened.
  <ChangeDialog
    page={page}
    title="Dates for {chapter_name(page, slot.chapter)}"
    change={@change}
    shows_lengths
    on.close={on.close()}
  >
    <div class="pair" data-never-store="" on.input={@has_typed = true}>
      <Field label="First day" type="date" value={edit @starts} required/>
      <Field label="Last day" type="date" value={edit @ends} required autofocus/>
    </div>
    if @may_give_up {
      <label data-never-store="">
        <input type="checkbox" checked={edit @gives_up}/>
        "Keep these dates, and give up the lost days"
      </label>
    }
  </ChangeDialog>
}

view FinishDialog(page: PlanPage, slot: Slot, on.close) {
  var day: Date? = min(due_day(page.course.plan, slot, calendar_of(page)), page.today)

  <ChangeDialog
    page={page}
    title="Finish {chapter_name(page, slot.chapter)}"
    change={@day.map(it => Change.finish(slot.chapter, it))}
    accept="Mark as taught"
    on.close={on.close()}
  >
    <Field label="Finished on" type="date" value={edit @day} required data-never-store=""/>
  </ChangeDialog>
}

view AddDialog(page: PlanPage, chapters: List<Addition>, on.close) {
  var from: Date? = next_free_day(page)
  var model = ""  // The id of the batch to copy from, or "" for the syllabus.
  live models = page.courses.filter(it => {
    it.batch_id != page.course.batch_id and not it.plan.slots.is_empty()
  })

  <ChangeDialog
    page={page}
    title="Add to the plan"
    change={@from.map(day => Change.add(as_in_batch(page, @model, chapters), day))}
    accept="Add"
    on.close={on.close()}
  >
    <Field label="Starting on" type="date" value={edit @from} required data-never-store=""/>
    if chapters.size > 1 and not @models.is_empty() {
      <label>
        "Order and lengths"
        <select value={edit @model} on.keydown={keep_form_unsent(event)}>
          <option value="">"As in the syllabus"</option>
          for course in @models {
            <option value={course.batch_id}>"As in {course.batch}"</option>
          }
        </select>
      </label>
    }
  </ChangeDialog>
}

fn next_free_day(page: PlanPage) -> Date {
  calendar = calendar_of(page)
  today = calendar.first_from(page.today)
  last = page.course.plan.slots.last() else return calendar.date_of(today)
  calendar.date_of(max(today, calendar.first_after(last.ends)))
}

// Gives the chapters the order and lengths that they have in another batch. Any that it hasn't
// planned go last.
fn as_in_batch(page: PlanPage, batch_id: Str, chapters: [Addition]) -> List<Addition> {
  model = page.courses.first_where(it => it.batch_id == batch_id)?.plan else return chapters
  calendar = calendar_of(page)
  copied = model.slots.filter_map(slot => {
    usual = try chapters.first_where(it => it.chapter == slot.chapter)
    Addition { ..usual, days: ClassDays.of(length_of(slot, calendar)) else usual.days }
  })

  copied + chapters.filter(it => model.slot_of(it.chapter) is none)
}
