// The officers' list of accounts. For anyone else the query is refused, and they get the error
// page.
import fields
import icons { Icon }
import extra/data_table
import widgets/dialog { Dialog }
import widgets/menus { Menu, MenuItem }
import ../../src/account
import ../../src/people { Person }
import ../../src/roles { Role }
import ./layout { DialogButtons, Field, ShipLayout }

data Row { person: Person, standing: Text }

Row is fields.Fields

table standing(is_disabled: Bool, has_had_password: Bool) -> Str {
  true  | _     => "Disabled"
  false | false => "Invited"
  false | true  => "Active"
}

view PeopleScreen() at "/people" in ShipLayout {
  live everyone = await Server.people.list()
  live me = await Server.account.me()
  live is_admin = @me.role is :admin
  var is_inviting = false

  <title>"People"</title>
  <header>
    <hgroup>
      <h1>"People"</h1>
      <p>"Everyone who has an account. To invite a trainee, add them to a voyage's crew."</p>
    </hgroup>
    if @is_admin {
      <button class="primary" on.click={@is_inviting = true}>
        <Icon name={icons.user_plus}/>
        "Invite an officer"
      </button>
    }
  </header>
  <PeopleTable everyone={@everyone} is_admin={@is_admin}/>
  if @is_inviting { <InviteDialog on.close={@is_inviting = false}/> }
}

view PeopleTable(everyone: [Person], is_admin: Bool) {
  live columns = [
    data_table.column("person.name", "Name"),
    data_table.column("person.email", "Signs in as"),
    data_table.column("person.role", "Role", filter: true),
    data_table.column("standing", "Account", filter: true),
    data_table.actions_column("Options"),
  ]

  live rows = everyone.map(person => Row {
    person,
    standing: standing(person.is_disabled, person.has_had_password),
  })

  live table = data_table.table(
    @rows,
    row => row.person.id,
    @columns,
    default_sort: "-person.role,person.name",
  )

  <data_table.DataTable table={@table} label="People">
    view cell(row, field) {
      if field != "actions" {
        "{@table.cell_text(row, field)}"
      } else if row.person.may_change {
        <PersonMenu person={row.person} is_admin={is_admin}/>
      }
    }
  </data_table.DataTable>
}

view PersonMenu(person: Person, is_admin: Bool) {
  fn give_role(role: Role) {
    detail =
      "Officers and admins can read the notes of every voyage that they weren't a trainee on."
    if await dialog.confirm(
      "Change {person.name}'s role to {role.name}?",
      detail: detail,
      accept: "Change it",
    ) {
      await Server.people.set_role(person.id, role)
    }
  }

  <Menu class="ghost icon" aria-label="Options for {person.email}">
    view label() { <Icon name={icons.ellipsis}/> }
    for role in Role.all.filter(it => is_admin and it != person.role) key role {
      <MenuItem on.click={await give_role(role)}>"Make {role.name}"</MenuItem>
    }
    <MenuItem on.click={await Server.people.set_disabled(person.id, not person.is_disabled)}>
      if person.is_disabled { "Enable" } else { "Disable" }
    </MenuItem>
    if not person.has_had_password {
      <MenuItem on.click={await Server.people.withdraw(person.id)}>
        "Withdraw the invitation"
      </MenuItem>
    }
  </Menu>
}

view InviteDialog(on.close) {
  <Dialog aria-label="An invitation" on.close={on.close()}>
    <form
      on.submit={
        await Server.people.invite(form)
        on.close()
      }
    >
      <h2>"Invite an officer"</h2>
      <Field label="Their name" name="name" required autocomplete="off" autofocus/>
      <Field label="Their email" name="email" type="email" required autocomplete="off"/>
      <label>
        "Their role"
        <select name="role">
          <option value={Role.officer}>"Officer"</option>
          <option value={Role.admin}>"Admin"</option>
        </select>
      </label>
      <p class="muted">"An admin can demote or disable any other admin, including you."</p>
      <DialogButtons accept="Invite" on.cancel={on.close()}/>
    </form>
  </Dialog>
}
