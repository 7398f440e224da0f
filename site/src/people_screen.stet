// The managers' list of accounts. For a client the query is refused, and they get the error page.
import icons { Icon }
import extra/data_table { DataTable }
import widgets/menus { Menu, MenuItem }
import widgets/toasts
import ../../src/account
import ../../src/people { Person }
import ../../src/roles { Role }
import ./layout { Shell }
import ./marks { StandingBadge }
import ./person_forms { DetailsDialog, InviteButton }
import ./person_questions

view PeopleScreen() at "/people" in Shell {
  live everyone = await Server.people.list()
  live me = await Server.account.me()
  live is_admin = @me.role is :admin
  var edited_id: Text? = none
  live columns = [
    data_table.column("details.name", "Name"),
    data_table.column("email", "Email"),
    data_table.column("role", "Role", filter: true),
    data_table.column("standing", "Status"),
    data_table.actions_column("Actions"),
  ]
  live table =
    data_table.table(@everyone, person => person.id, @columns, default_sort: "details.name")

  <title>"People"</title>
  <header>
    <hgroup>
      <h1>"People"</h1><p>"Everyone who can sign in. Managers and admins see every answer."</p>
    </hgroup>
    <InviteButton label="Invite someone" roles={Role.all.filter(it => @is_admin or it is :client)}/>
  </header>
  <div class="card stack">
    <DataTable table={@table} label="Accounts">
      view cell(person, field) {
        match field {
          "standing" => <StandingBadge standing={person.standing}/>
          "actions" => <PersonMenu
            person={person}
            everyone={@everyone}
            is_admin={@is_admin}
            on.edit={@edited_id = person.id}
          />
          else => "{@table.cell_text(person, field)}"
        }
      }
    </DataTable>
  </div>
  if @everyone.first_where(person => person.id == @edited_id) is some(edited) {
    <DetailsDialog id={edited.id} details={edited.details} on.close={@edited_id = none}/>
  }
}

view PersonMenu(person: Person, everyone: List<Person>, is_admin: Bool, on.edit) {
  action send_new_link() {
    skip if running

    await Server.people.send_new_link(person.id)
    toasts.show("A new link is on its way.", kind: :success)
  }

  action set_role(role: Role) {
    skip if running

    if await person_questions.confirm_role(everyone, person, role) {
      await Server.people.set_role(person.id, role)
    }
  }

  action disable() {
    skip if running

    if await person_questions.confirm_disabling(everyone, person) {
      await Server.people.set_disabled(person.id, true)
    }
  }

  action withdraw() {
    skip if running

    if await person_questions.confirm_withdrawing(everyone, person) {
      await Server.people.withdraw(person.id)
    }
  }

  if not person.may_edit { return }
  <Menu class="ghost icon small" aria-label="Change {person.email}">
    view label() { <Icon name={icons.ellipsis}/> }
    <MenuItem on.click={on.edit()}>"Edit details"</MenuItem>
    if person.may_change {
      for role in Role.all.filter(it => is_admin and it != person.role) key role {
        <MenuItem on.click={set_role(role)}>"Make {role.name}"</MenuItem>
      }
      if person.standing is :disabled {
        <MenuItem on.click={Server.people.set_disabled(person.id, false)}>"Enable"</MenuItem>
      } else {
        <MenuItem on.click={disable()}>"Disable"</MenuItem>
      }
      if person.standing is :invited {
        <MenuItem on.click={send_new_link()}>"Send a new link"</MenuItem>
        <MenuItem on.click={withdraw()}>"Withdraw invitation"</MenuItem>
      }
    }
  </Menu>
}
