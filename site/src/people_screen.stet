// The head's list of accounts. For anyone else the query is refused, and they get the error page.
import extra/data_table { DataTable }
import widgets/dialog
import widgets/menus
import widgets/toasts
import ../../src/people { Person }
import ../../src/roles { Role }
import ./layout { Shell }
import ./parts { Field, FormButtons, MoreMenu, TitledDialog }

view PeopleScreen() at "/people" in Shell {
  live everyone = await Server.people.list()
  live columns = [
    data_table.column("name", "Name"),
    data_table.column("email", "Email"),
    data_table.column("role", "Role", filter: true),
    data_table.actions_column("Manage"),
  ]
  live table =
    data_table.table(@everyone, person => person.id, @columns, default_sort: "-role,name")
  var is_inviting = false

  <title>"People"</title>
  <header>
    <hgroup>
      <h1>"People"</h1>
      <p>"Invite your teachers. Students can create their own accounts."</p>
    </hgroup>
    <button class="primary" on.click={@is_inviting = true}>"Invite someone"</button>
  </header>
  <DataTable table={@table} label="People">
    view cell(person, field) {
      match field {
        "role" => <Standing person={person}/>
        "actions" => if person.may_change { <PersonMenu person={person}/> }
        else => "{@table.cell_text(person, field)}"
      }
    }
  </DataTable>
  if @is_inviting { <InviteDialog on.close={@is_inviting = false}/> }
}

table title_of(role: Role) -> Str {
  :student => "Student"
  :teacher => "Teacher"
  :head    => "Academic head"
}

table meaning_of(role: Role) -> Str {
  :student => "They'll see only announcements, and any courses of theirs will need a new teacher."
  :teacher => "They'll see every plan and test, and can change the plans that you give them."
  :head    => "They'll be able to do all that you can, including removing you."
}

view Standing(person: Person) {
  "{title_of(person.role)} "
  if person.is_invited { <span class="badge">"Invited"</span> }
  if person.is_disabled { <span class="badge danger">"Disabled"</span> }
}

view PersonMenu(person: Person) {
  action give_role(role: Role) {
    skip if running

    question = "Make {person.name} a {role.name}?"
    if await dialog.confirm(question, detail: meaning_of(role), accept: "Change role") {
      await Server.people.set_role(person.id, role)
    }
  }

  action disable() {
    skip if running

    detail = "They'll be signed out, and any courses of theirs will need a new teacher."
    if await dialog.confirm("Disable {person.name}?", detail: detail, accept: "Disable account") {
      await Server.people.set_disabled(person.id, true)
    }
  }

  <MoreMenu name={person.email}>
    for role in Role.all.filter(it => it != person.role) key role {
      <menus.MenuItem on.click={give_role(role)}>
        "Make {title_of(role).lower_ascii()}"
      </menus.MenuItem>
    }
    if person.is_disabled {
      <menus.MenuItem on.click={Server.people.set_disabled(person.id, false)}>
        "Enable"
      </menus.MenuItem>
    } else {
      <menus.MenuItem on.click={disable()}>"Disable"</menus.MenuItem>
    }
    if person.is_invited {
      <menus.MenuItem on.click={Server.people.withdraw(person.id)}>
        "Withdraw invitation"
      </menus.MenuItem>
    }
  </MoreMenu>
}

view InviteDialog(on.close) {
  <TitledDialog title="Invite someone" on.close={on.close()}>
    <form
      on.submit={
        await Server.people.invite(form)
        toasts.show("They'll get a link by email, to choose a password.", kind: :success)
        on.close()
      }
    >
      <Field label="Their name" name="name" required autocomplete="off"/>
      <Field label="Their email" name="email" type="email" required autocomplete="off"/>
      <label>
        "Their role"
        <select name="role" value="teacher">
          for role in Role.all key role { <option value={role}>{title_of(role)}</option> }
        </select>
        <small>"An academic head can demote or disable any other, including you."</small>
      </label>
      <FormButtons accept="Send invitation" on.cancel={on.close()}/>
    </form>
  </TitledDialog>
}
