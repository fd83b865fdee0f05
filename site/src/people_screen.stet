// The staff's list of accounts. For anyone else the query is refused, and they get the error page.
import icons { Icon }
import extra/data_table
import widgets/dialog
import widgets/menus
import widgets/toasts
import ../../src/account
import ../../src/people { Person }
import ../../src/roles { Role }
import ./layout { Field, Shell }

view PeopleScreen() at "/people" in Shell {
  live everyone = await Server.people.list()
  live is_admin = await Server.account.is_admin()
  live columns = [
    data_table.column("name", "Name", cell_class: "wrap", also_shows: ["email"]),
    data_table.column("role", "Role", filter: true),
    data_table.actions_column("Actions"),
  ]
  live table = data_table.table(@everyone, person => person.id, @columns, default_sort: "-role")

  <title>"People"</title>
  <h1>"People"</h1>
  <div class="with-sidebar">
    <div class="stack">
      <div class="row">
        <data_table.Search table={@table}/>
        <data_table.Filter table={@table} field="role"/>
      </div>
      <data_table.Table table={@table} label="People" cards={false}>
        view cell(person, field) {
          match field {
            "name" => {
              "{person.name}"
              <small class="under">{person.email}</small>
            }
            "role" => <RoleBadges person={person}/>
            else => if person.may_change { <PersonMenu person={person} is_admin={@is_admin}/> }
          }
        }
      </data_table.Table>
      <data_table.Footer table={@table}/>
    </div>
    <InviteForm is_admin={@is_admin}/>
  </div>
}

view RoleBadges(person: Person) {
  <span class="badge" class.primary={person.role is not :customer}>{person.role.name}</span>
  if person.is_invited { <span class="muted">" invited"</span> }
  if person.is_disabled { <span class="danger">" disabled"</span> }
}

view PersonMenu(person: Person, is_admin: Bool) {
  // A slip here would let a customer read everyone's tickets, so it asks first.
  action set_role(role: Role) {
    skip if running

    question = "Change the role of {person.email} to {role.name}?"
    if await dialog.confirm(question, detail: consequence_of(role), accept: "Change it") {
      await Server.people.set_role(person.id, role)
    }
  }

  <menus.Menu class="ghost icon" aria-label="Change {person.email}">
    view label() { <Icon name={icons.ellipsis}/> }
    for role in Role.all.filter(it => is_admin and it != person.role) key role {
      <menus.MenuItem on.click={set_role(role)}>"Make {role.name}"</menus.MenuItem>
    }
    <menus.MenuItem on.click={Server.people.set_disabled(person.id, not person.is_disabled)}>
      if person.is_disabled { "Enable" } else { "Disable" }
    </menus.MenuItem>
    if person.is_invited {
      <menus.MenuItem on.click={Server.people.withdraw(person.id)}>
        "Withdraw invitation"
      </menus.MenuItem>
    }
  </menus.Menu>
}

table consequence_of(role: Role) -> Str {
  :customer => "They'll only see the tickets that they open."
  :engineer => "They'll read every ticket and note, and no private names, not even their own."
  :admin    => "They'll work as an engineer, and can demote or disable any admin, including you."
}

view InviteForm(is_admin: Bool) {
  <form
    class="panel"
    on.submit={
      await Server.people.invite(form)
      form.reset()
      toasts.show("The invitation is on its way.", kind: :success)
    }
  >
    <h2><Icon name={icons.user_plus}/>"Invite someone"</h2>
    <Field label="Their name" name="name" required autocomplete="off"/>
    <Field label="Their email" name="email" type="email" required autocomplete="off"/>
    <label>
      "Their role"
      <select name="role">
        for role in Role.all.filter(it => is_admin or it is :customer) key role {
          <option value={role}>{role.name}</option>
        }
      </select>
    </label>
    if is_admin {
      <p class="muted">"An admin can demote or disable any other admin, including you."</p>
    }
    <button class="primary">"Invite"</button>
  </form>
}
