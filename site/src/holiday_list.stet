// The coming and recent holidays, which the head can add, change and remove.
import editing { Draft }
import icons { Icon }
import time { Date }
import ../../src/holidays { ListedHoliday }
import ./parts { Field, FormButtons, TitledDialog }
import ./words { long_day_text, span_text }

pub view HolidayList(holidays: [ListedHoliday], today: Date, may_manage: Bool) {
  var is_adding = false
  var changing_id: Text? = none

  <section>
    <h2>"Holidays"</h2>
    <p class="muted">"Plans skip Sundays and these days."</p>
    <ul class="list holidays">
      for holiday in holidays {
        <li>
          <div>
            "{holiday.name} " <small>{span_text(holiday.first, holiday.last, today)}</small>
          </div>
          if may_manage {
            <button
              class="ghost icon small"
              aria-label="Change {holiday.name}"
              on.click={@changing_id = holiday.id}
            >
              <Icon name={icons.pencil}/>
            </button>
            <button
              class="ghost icon small"
              aria-label="Remove {holiday.name}"
              on.click={await Server.holidays.remove(holiday.id)}
            >
              <Icon name={icons.x}/>
            </button>
          }
        </li>
      }
    </ul>
    if may_manage {
      <button on.click={@is_adding = true}>"Add a holiday"</button>
    }
  </section>
  if @is_adding { <NewHolidayDialog on.close={@is_adding = false}/> }
  if holidays.first_where(it => it.id == @changing_id) is some(holiday) {
    <LastDayDialog holiday={holiday} on.close={@changing_id = none}/>
  }
}

view LastDayDialog(holiday: ListedHoliday, on.close) {
  var draft = Draft.of(holiday.last)

  <TitledDialog title="Change {holiday.name}" on.close={on.close()}>
    <form
      edits={edit @draft}
      key={holiday.id}
      on.submit={
        await Server.holidays.set_last_day(holiday.id, form)
        on.close()
      }
    >
      <Field label="Last day" type="date" value={edit @draft} required autofocus/>
      <p class="muted">
        "Its first day is {long_day_text(holiday.first)}. Plans keep their dates, but their chapters may be expected earlier or later."
      </p>
      <FormButtons on.cancel={on.close()}/>
    </form>
  </TitledDialog>
}

view NewHolidayDialog(on.close) {
  <TitledDialog title="Add a holiday" on.close={on.close()}>
    <form
      on.submit={
        await Server.holidays.add(form)
        on.close()
      }
    >
      <Field label="Name" name="name" placeholder="Diwali" required autofocus/>
      <div class="pair">
        <Field label="First day" name="first" type="date" required/>
        <Field label="Last day, if it's longer" name="last" type="date"/>
      </div>
      <p class="muted">
        "Chapters that are already planned keep their dates, but are expected to run on until they've had all of their class days. Only their teachers can move them."
      </p>
      <FormButtons accept="Add" on.cancel={on.close()}/>
    </form>
  </TitledDialog>
}
