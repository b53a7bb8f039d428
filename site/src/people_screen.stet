// The planners' list of accounts. For anyone else the query is refused, and they get the error
// page.
import fields
import icons { Icon }
import extra/data_table { DataTable }
import widgets/menus
import widgets/toasts
import ../../src/distributors
import ../../src/people { Person }
import ../../src/roles { Role }
import ./layout { Shell }
import ./people_dialogs { AssignDialog, InviteDialog }
import ../../src/account

data Row { person: Person, distributor: Text }

Row is fields.Fields

view PeopleScreen() at "/people" in Shell {
  live everyone = await Server.people.list()
  live listed = await Server.distributors.list()
  live me = await Server.account.profile()
  live rows = @everyone.map(person => Row {
    person,
    distributor: @listed.first_where(it => it.id == person.distributor_id)?.name else "",
  })

  live columns = [
    data_table.column("person.name", "Name", also_shows: ["person.email"]),
    data_table.column("person.role", "Role"),
    data_table.column("distributor", "Buys for"),
    data_table.actions_column("Change"),
  ]
  live table = data_table.table(@rows, row => row.person.id, @columns, default_sort: "person.name")
  var is_inviting = false
  var assigning_id: Text? = none

  <title>"People"</title>
  <header>
    <hgroup>
      <h1>"People"</h1>
      <p>"A buyer sees one distributor's figures. A planner sees everyone's."</p>
    </hgroup>
    <button class="primary" on.click={@is_inviting = true}>"Invite someone"</button>
  </header>
  <DataTable table={@table} label="People">
    view cell(row, field) {
      match field {
        "person.name" => <NameCell person={row.person}/>
        "person.role" => <RoleCell person={row.person}/>
        "distributor" => <DistributorCell row={row} on.assign={@assigning_id = row.person.id}/>
        else => <PersonMenu person={row.person} is_admin={@me.role is :admin}/>
      }
    }
  </DataTable>
  if @is_inviting {
    <InviteDialog listed={@listed} is_admin={@me.role is :admin} on.close={@is_inviting = false}/>
  }
  if @everyone.first_where(it => it.id == @assigning_id) is some(person) {
    <AssignDialog person={person} listed={@listed} on.close={@assigning_id = none}/>
  }
}

view NameCell(person: Person) {
  <div class="two-lines"><strong>{person.name}</strong><small>{person.email}</small></div>
}

view RoleCell(person: Person) {
  <span class="row">
    {person.role.name}
    if person.is_invited { <span class="badge">"Invited"</span> }
    if person.is_disabled { <span class="badge danger">"Disabled"</span> }
  </span>
}

view DistributorCell(row: Row, on.assign) {
  if row.person.role is :buyer {
    <button
      class="link buys-for"
      aria-label="Choose a distributor for {row.person.email}"
      on.click={on.assign()}
    >
      if row.distributor.is_empty() { "Choose a distributor…" } else { {row.distributor} }
    </button>
  }
}

view PersonMenu(person: Person, is_admin: Bool) {
  if not person.may_change { return }

  <menus.Menu class="ghost icon small" aria-label="Change {person.email}">
    view label() { <Icon name={icons.ellipsis}/> }
    for role in Role.all.filter(it => is_admin and it != person.role) key role {
      <menus.MenuItem on.click={await Server.people.set_role(person.id, role)}>
        "Make {role.name}"
      </menus.MenuItem>
    }
    <menus.MenuItem on.click={await Server.people.set_disabled(person.id, not person.is_disabled)}>
      if person.is_disabled { "Enable" } else { "Disable" }
    </menus.MenuItem>
    if person.is_invited {
      <menus.MenuItem
        on.click={
          await Server.people.send_again(person.id)
          toasts.show("A new link is on its way.", kind: :success)
        }
      >
        "Send again"
      </menus.MenuItem>
      <menus.MenuItem on.click={await Server.people.withdraw(person.id)}>
        "Withdraw invitation"
      </menus.MenuItem>
    }
  </menus.Menu>
}
