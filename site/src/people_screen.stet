// The teachers' list of accounts. A student's query is refused, so they get the error page.
import icons { Icon }
import extra/data_table { DataTable }
import widgets/menus
import ../../src/account
import ../../src/people { Person }
import ../../src/roles { Role }
import ./layout { Field, PlainLayout }

view PeopleScreen() at "/people" in PlainLayout {
  live everyone = await Server.people.list()
  live is_admin = await Server.account.is_admin()
  live columns = [
    data_table.column("name", "Name"),
    data_table.column("email", "Email"),
    data_table.column("role", "Role", filter: true),
    data_table.actions_column("Changes"),
  ]
  live table = data_table.table(@everyone, person => person.id, @columns, default_sort: "name")

  <title>"People"</title>
  <header>
    <hgroup>
      <h1>"People"</h1>
      <p>"Students can create their own accounts, or you can invite them by email."</p>
    </hgroup>
  </header>
  <InviteForm is_admin={@is_admin}/>
  <DataTable table={@table} label="People">
    view cell(person, field) {
      if field == "actions" {
        if person.may_change { <PersonMenu person={person} is_admin={@is_admin}/> }
      } else {
        "{@table.cell_text(person, field)} "
        if field == "role" and person.is_invited { <span class="badge">"Invited"</span> }
        if field == "role" and person.is_disabled { <span class="badge danger">"Disabled"</span> }
      }
    }
  </DataTable>
}

view InviteForm(is_admin: Bool) {
  <form
    class="card one-line"
    on.submit={
      await Server.people.invite(form)
      form.reset()
    }
  >
    <Field label="Their name" name="name" required autocomplete="off"/>
    <Field label="Their email" name="email" type="email" required autocomplete="off"/>
    <label>
      "Their role"
      <select name="role">
        for role in Role.all.filter(it => is_admin or it is :student) key role {
          <option value={role}>{role.name}</option>
        }
      </select>
    </label>
    <button class="primary">"Invite"</button>
  </form>
  if is_admin {
    <p class="muted">"An admin can demote or disable any other admin, including you."</p>
  }
}

view PersonMenu(person: Person, is_admin: Bool) {
  <menus.Menu class="ghost icon small" aria-label="Change {person.email}">
    view label() { <Icon name={icons.ellipsis}/> }
    for role in Role.all.filter(it => is_admin and it != person.role) key role {
      <menus.MenuItem on.click={await Server.people.set_role(person.id, role)}>
        "Make {role.name}"
      </menus.MenuItem>
    }
    <menus.MenuItem on.click={await Server.people.set_disabled(person.id, not person.is_disabled)}>
      if person.is_disabled { "Enable" } else { "Disable" }
    </menus.MenuItem>
    if person.is_invited {
      <menus.MenuItem on.click={await Server.people.withdraw(person.id)}>
        "Delete invitation"
      </menus.MenuItem>
    }
  </menus.Menu>
}
