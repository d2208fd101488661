// The admins' list of accounts. For anyone else the query is refused, and they get the error page.
import fields
import icons { Icon }
import extra/data_table { column, DataTable }
import widgets/menus { Menu, MenuItem }
import ../../src/people { Person }
import ../../src/roles { Role }
import ./forms { FormButtons, FormDialog }
import ./layout { Field, Shell }

data PersonRow { id: Text, name: Text, email: Text, role: Text, status: Text }

PersonRow is fields.Fields

table role_label(role: Role) -> Str {
  :member  => "Team member"
  :analyst => "Analyst"
  :admin   => "Admin"
}

fn row_of(person: Person) -> PersonRow {
  status = if person.is_disabled {
    "Disabled"
  } else if person.is_invited {
    "Invited"
  } else {
    "Active"
  }

  PersonRow {
    id: person.id,
    name: person.name,
    email: person.email,
    role: role_label(person.role),
    status,
  }
}

view PeopleScreen() at "/people" in Shell {
  live everyone = await Server.people.list()
  live columns = [
    column("name", "Name"),
    column("email", "Email"),
    column("role", "Role", filter: true),
    column("status", "Status"),
    data_table.actions_column("Actions"),
  ]
  live table =
    data_table.table(@everyone.map(row_of), row => row.id, @columns, default_sort: "name")
  var is_inviting = false

  <title>"People"</title>
  <header>
    <hgroup>
      <h1>"People"</h1>
      <p>"Analysts see every team's costs, and only they can record statements."</p>
    </hgroup>
    <button class="primary" on.click={@is_inviting = true}>"Invite someone"</button>
  </header>
  <DataTable table={@table} label="People">
    view cell(row, field) {
      if field != "actions" {
        "{@table.cell_text(row, field)}"
      } else if @everyone.first_where(person => person.id == row.id) is some(person)
          and person.may_change {
        <PersonMenu person={person}/>
      }
    }
  </DataTable>
  if @is_inviting { <InviteDialog on.close={@is_inviting = false}/> }
}

view PersonMenu(person: Person) {
  <Menu class="ghost icon small" aria-label="Change {person.email}">
    view label() { <Icon name={icons.ellipsis}/> }
    for role in Role.all.filter(it => it != person.role) key role {
      <MenuItem on.click={await Server.people.set_role(person.id, role)}>
        "Make {role_label(role).lower_ascii()}"
      </MenuItem>
    }
    <MenuItem on.click={await Server.people.set_disabled(person.id, not person.is_disabled)}>
      if person.is_disabled { "Enable" } else { "Disable" }
    </MenuItem>
    if person.is_invited {
      <MenuItem on.click={await Server.people.withdraw(person.id)}>"Withdraw invitation"</MenuItem>
    }
  </Menu>
}

view InviteDialog(on.close) {
  <FormDialog title="Invite someone" on.close={on.close()}>
    <form
      on.submit={
        await Server.people.invite(form)
        on.close()
      }
    >
      <Field label="Their name" name="name" required autocomplete="off"/>
      <Field label="Their email" name="email" type="email" required autocomplete="off"/>
      <label>
        "Their role"
        <select name="role">
          for role in Role.all key role { <option value={role}>{role_label(role)}</option> }
        </select>
      </label>
      <p class="muted">"An admin can demote or disable any other admin, including you."</p>
      <FormButtons submit="Invite" on.cancel={on.close()}/>
    </form>
  </FormDialog>
}
