// The storekeeper's list of accounts. For anyone else the query is refused, and they get the error
// page.
import fields
import icons { Icon }
import extra/data_table
import widgets/dialog
import widgets/menus
import widgets/toasts
import ../../src/account
import ../../src/people { Person }
import ../../src/roles { Role }
import ./layout { Field, Shell }

data Row { name: Text, email: Text, role: Text, person: Person }

Row is fields.Fields

fn Row.new(person: Person) -> Row {
  Row { name: person.name, email: person.email, role: title_of(person.role), person }
}

table title_of(role: Role) -> Str {
  :salesperson => "Salesperson"
  :storekeeper => "Storekeeper"
  :owner       => "Owner"
}

view PeopleScreen() at "/people" in Shell {
  live everyone = await Server.people.list()
  live is_owner = await Server.account.is_owner()
  live columns = [
    data_table.column("name", "Name", cell_class: "wrap"),
    data_table.column("email", "Email"),
    data_table.column("role", "Role"),
    data_table.actions_column("Changes"),
  ]
  live table = data_table.table(
    @everyone.map(person => Row(person)),
    row => row.person.id,
    @columns,
    default_sort: "name",
    is_paged: false,
  )
  var is_inviting = false

  <title>"People"</title>
  <header>
    <hgroup><h1>"People"</h1><p>"Only those who are invited can sign in."</p></hgroup>
    <button class="primary" on.click={@is_inviting = true}>
      <Icon name={icons.user_plus}/>"Invite someone"
    </button>
  </header>
  <data_table.Table table={@table} label="People">
    view cell(row, field) {
      match field {
        "name" => <PersonName person={row.person}/>
        "actions" => <PersonMenu person={row.person} is_owner={@is_owner}/>
        else => "{@table.cell_text(row, field)}"
      }
    }
  </data_table.Table>
  if @is_inviting {
    <Invitation is_owner={@is_owner} on.close={@is_inviting = false}/>
  }
}

view PersonName(person: Person) {
  {person.name}
  if person.is_invited { " " <span class="badge">"Invited"</span> }
  if person.is_disabled { " " <span class="badge warning">"Disabled"</span> }
}

view PersonMenu(person: Person, is_owner: Bool) {
  if person.may_change {
    <menus.Menu class="ghost icon small" aria-label="Change {person.email}">
      view label() { <Icon name={icons.ellipsis}/> }
      for role in Role.all.filter(it => is_owner and it != person.role) key role {
        <menus.MenuItem on.click={await Server.people.set_role(person.id, role)}>
          "Make {role.name}"
        </menus.MenuItem>
      }
      <menus.MenuItem
        on.click={await Server.people.set_disabled(person.id, not person.is_disabled)}
      >
        if person.is_disabled { "Enable" } else { "Disable" }
      </menus.MenuItem>
      if person.is_invited {
        <menus.MenuItem on.click={await Server.people.withdraw(person.id)}>
          "Withdraw the invitation"
        </menus.MenuItem>
      }
    </menus.Menu>
  }
}

view Invitation(is_owner: Bool, on.close) {
  <dialog.Dialog aria-label="Invitation" on.close={on.close()}>
    <form
      on.submit={
        await Server.people.invite(form)
        toasts.show("They'll get an email with a link to choose a password.", kind: :success)
        await on.close()
      }
    >
      <h2>"Invitation"</h2>
      <Field label="Their name" name="name" required autocomplete="off" autofocus/>
      <Field label="Their email" name="email" type="email" required autocomplete="off"/>
      <label>
        "Their role"
        <select name="role">
          for role in Role.all.filter(it => is_owner or it is :salesperson) key role {
            <option value={role}>{title_of(role)}</option>
          }
        </select>
      </label>
      if is_owner {
        <p class="muted">"An owner can demote or disable any other owner, including you."</p>
      }
      <footer>
        <button type="button" on.click={on.close()}>"Cancel"</button>
        <button class="primary">"Invite"</button>
      </footer>
    </form>
  </dialog.Dialog>
}
