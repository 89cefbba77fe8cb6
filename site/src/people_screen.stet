// The staff's list of accounts. For anyone else the query is refused, and they get the error page.
import icons { Icon }
import extra/data_table
import widgets/menus
import ../../src/account
import ../../src/lines
import ../../src/people { Person }
import ../../src/roles { Role }
import ./layout { Shell }
import ./people_forms { InviteDialog, StandingDialog, role_label }

view PeopleScreen() at "/people" in Shell {
  live everyone = await Server.people.list()
  live all_lines = await Server.lines.list()
  live me = await Server.account.me()
  live offered = Role.all.filter(role => @me.is_director or role is :customer)
  live columns = [
    data_table.column("name", "Name", also_shows: ["email"]),
    data_table.column("company", "Company", filter: true),
    data_table.column("standing.role", "Role"),
    data_table.column("status", "Status", has_data: false),
    data_table.actions_column("Actions"),
  ]
  live table = data_table.table(@everyone, person => person.id, @columns, default_sort: "name")
  var is_inviting = false
  var changing: Text? = none

  <title>"People"</title>
  <header>
    <hgroup>
      <h1>"People"</h1>
      <p>"Everyone who can sign in, at the terminal and at the shipping lines."</p>
    </hgroup>
    <button class="primary" on.click={@is_inviting = true}>
      <Icon name={icons.user_plus}/>"Invite someone"
    </button>
  </header>
  <data_table.DataTable table={@table} label="People">
    view cell(person, field) {
      match field {
        "name" => <div>{person.name}<small>{person.email}</small></div>
        "company" => "{person.company}"
        "standing.role" => "{role_label(person.standing.role)}"
        "status" => <AccountStatus person={person}/>
        else => if person.may_change {
          <PersonMenu person={person} on.change={@changing = person.id}/>
        }
      }
    }
  </data_table.DataTable>
  if @is_inviting {
    <InviteDialog offered={@offered} all_lines={@all_lines} on.close={@is_inviting = false}/>
  }
  if @everyone.first_where(it => it.id == @changing) is some(person) {
    <StandingDialog
      person={person}
      offered={@offered}
      all_lines={@all_lines}
      on.close={@changing = none}
    />
  }
}

view AccountStatus(person: Person) {
  if person.is_disabled {
    <span class="status danger">"Disabled"</span>
  } else if person.is_invited {
    <span class="status warning">"Invited"</span>
  } else {
    <span class="status success">"Active"</span>
  }
}

view PersonMenu(person: Person, on.change) {
  <menus.Menu class="ghost icon small" aria-label="Manage {person.email}">
    view label() { <Icon name={icons.ellipsis}/> }
    <menus.MenuItem on.click={on.change()}>"Change role or line"</menus.MenuItem>
    <menus.MenuItem on.click={await Server.people.set_disabled(person.id, not person.is_disabled)}>
      if person.is_disabled { "Enable" } else { "Disable" }
    </menus.MenuItem>
    if person.is_invited {
      <menus.MenuItem on.click={await Server.people.withdraw(person.id)}>
        "Withdraw the invitation"
      </menus.MenuItem>
    }
  </menus.Menu>
}
