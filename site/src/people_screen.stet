// The examiners' list of accounts. For anyone else the query is refused.
import icons { Icon }
import extra/data_table { DataTable, FilterOption }
import widgets/menus
import ../../share/roles { Role }
import ../../src/account
import ../../src/people { Person }
import ./layout { Field, Shell }

view PeopleScreen() at "/people" in Shell {
  live everyone = await Server.people.list()
  live me = await Server.account.me()
  live role_options = Role.all.map(role => FilterOption { value: role.name, label: role.title })
  live columns = [
    data_table.column("name", "Name"),
    data_table.column("email", "Email"),
    data_table.column("role", "Role", options: @role_options),
    data_table.actions_column("Actions"),
  ]
  live table = data_table.table(@everyone, person => person.id, @columns, default_sort: "name")

  <title>"People"</title>
  <h1>"People"</h1>
  <DataTable table={@table} label="People">
    view cell(person, field) {
      match field {
        "role" => <Standing person={person}/>
        "actions" => if person.may_change {
          <PersonMenu person={person} is_chief={@me.role is :chief}/>
        }
        else => "{@table.cell_text(person, field)}"
      }
    }
  </DataTable>
  <h2>"Invite someone"</h2>
  <InviteForm is_chief={@me.role is :chief}/>
}

view Standing(person: Person) {
  <span class="row">
    {person.role.title}
    if person.is_invited { <span class="badge">"Invited"</span> }
    if person.is_disabled { <span class="badge danger">"Disabled"</span> }
  </span>
}

view PersonMenu(person: Person, is_chief: Bool) {
  <menus.Menu class="ghost icon small" aria-label="Change {person.email}">
    view label() { <Icon name={icons.ellipsis}/> }
    for role in Role.all.filter(it => is_chief and it != person.role) key role {
      <menus.MenuItem on.click={await Server.people.set_role(person.id, role)}>
        "Make {role.title.lower_ascii()}"
      </menus.MenuItem>
    }
    <menus.MenuItem on.click={await Server.people.set_disabled(person.id, not person.is_disabled)}>
      if person.is_disabled { "Enable" } else { "Disable" }
    </menus.MenuItem>
    if person.is_invited {
      <menus.MenuItem on.click={await Server.people.withdraw(person.id)}>
        "Withdraw invitation"
      </menus.MenuItem>
    }
  </menus.Menu>
}

view InviteForm(is_chief: Bool) {
  <form
    class="card short-form"
    on.submit={
      await Server.people.invite(form)
      form.reset()
    }
  >
    <Field label="Their name" name="name" required autocomplete="off"/>
    <Field label="Their email" name="email" type="email" required autocomplete="off"/>
    <label>
      "Their role"
      <select name="role">
        for role in Role.all.filter(it => is_chief or it is :candidate) key role {
          <option value={role}>{role.title}</option>
        }
      </select>
    </label>
    if is_chief {
      <p class="muted">"A chief examiner can demote or disable any other, including you."</p>
    }
    <button class="primary">"Invite"</button>
  </form>
}
