// The art directors' list of accounts. Anyone else's query is refused, and they get the error page.
import icons { Icon }
import extra/data_table { DataTable }
import widgets/dialog
import widgets/menus
import widgets/toasts
import ../../src/account
import ../../src/people { Person }
import ../../src/account_roles { Role }
import ./layout { Field, Shell }
import ./team_forms { TeamDialog }

view PeopleScreen() at "/people" in Shell {
  live everyone = await Server.people.list()
  live me = await Server.account.me()
  live columns = [
    data_table.column("name", "Name"),
    data_table.column("email", "Email"),
    data_table.column("team", "Team", filter: true),
    data_table.column("role", "Role"),
    data_table.actions_column("Actions"),
  ]
  live table = data_table.table(@everyone, person => person.id, @columns, default_sort: "name")
  var is_inviting = false
  var moving_id: Text? = none

  <title>"People"</title>
  <header>
    <hgroup>
      <h1>"People"</h1>
      <p>"Nobody can answer a round with work from their own team, so keep the teams right."</p>
    </hgroup>
    <button class="primary" on.click={@is_inviting = true}>
      <Icon name={icons.plus}/>"Invite someone"
    </button>
  </header>
  <DataTable table={@table} label="People">
    view cell(person, field) {
      match field {
        "role" => <AccountStatus person={person}/>
        "actions" => <PersonMenu
          person={person}
          is_admin={@me.is_admin}
          on.move={@moving_id = person.id}
        />
        else => "{@table.cell_text(person, field)}"
      }
    }
  </DataTable>
  if @is_inviting {
    <InviteDialog is_admin={@me.is_admin} on.close={@is_inviting = false}/>
  }
  if @everyone.first_where(person => person.id == @moving_id) is some(person) {
    <TeamDialog person={person} on.close={@moving_id = none}/>
  }
}

view AccountStatus(person: Person) {
  "{person.role.label} "
  if person.is_invited { <span class="badge">"Invited"</span> }
  if person.is_disabled { <span class="badge danger">"Disabled"</span> }
}

view PersonMenu(person: Person, is_admin: Bool, on.move) {
  <menus.Menu class="ghost icon" aria-label="Change {person.email}">
    view label() { <Icon name={icons.ellipsis}/> }
    <menus.MenuItem on.click={on.move()}>"Change team"</menus.MenuItem>
    if person.may_change {
      for role in Role.all.filter(it => is_admin and it != person.role) key role {
        <menus.MenuItem on.click={await Server.people.set_role(person.id, role)}>
          "Make {role.label.lower_ascii()}"
        </menus.MenuItem>
      }
      <menus.MenuItem
        on.click={await Server.people.set_disabled(person.id, not person.is_disabled)}
      >
        if person.is_disabled { "Enable" } else { "Disable" }
      </menus.MenuItem>
      if person.is_invited {
        <menus.MenuItem on.click={await Server.people.withdraw(person.id)}>
          "Withdraw invitation"
        </menus.MenuItem>
      }
    }
  </menus.Menu>
}

view InviteDialog(is_admin: Bool, on.close) {
  <dialog.Dialog aria-label="Invitation" on.close={on.close()}>
    <form
      on.submit={
        await Server.people.invite(form)
        form.reset()
        toasts.show("The invitation is on its way.", kind: :success)
        on.close()
      }
    >
      <h2>"Invite someone"</h2>
      <Field label="Their name" name="name" required autocomplete="off"/>
      <Field label="Their email" name="email" type="email" required autocomplete="off"/>
      <label>
        "Their role"
        <select name="role">
          for role in Role.all.filter(it => is_admin or it is :member) key role {
            <option value={role}>{role.label}</option>
          }
        </select>
      </label>
      if is_admin {
        <p class="muted">"An admin can demote or disable any other admin, including you."</p>
      }
      <footer>
        <button class="primary">"Invite"</button>
        <button type="button" on.click={on.close()}>"Cancel"</button>
      </footer>
    </form>
  </dialog.Dialog>
}
