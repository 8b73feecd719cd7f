// The organizer's list of accounts. For anyone else the query is refused, and they get the error
// page.
import icons { Icon }
import locale
import extra/data_table { DataTable }
import widgets/dialog
import widgets/menus
import widgets/toasts
import ../../src/people { Person }
import ../../src/roles { Role }
import ./layout { DialogButtons, Field, Shell }

view PeopleScreen() at "/people" in Shell {
  live everyone = await Server.people.list()
  live waiting = @everyone.count(person => person.role is :newcomer and not person.is_disabled)
  live columns = [
    data_table.column("name", "Name"),
    data_table.column("email", "Email"),
    data_table.column("role", "Role", filter: true),
    data_table.actions_column("Change"),
  ]
  live table = data_table.table(@everyone, person => person.id, @columns, default_sort: "role")
  var is_inviting = false

  <title>"People"</title>
  <header>
    <hgroup>
      <h1>"People"</h1>
      <p>
        "Agents book tours. Innkeepers look after the inns that you give them on the Route page."
      </p>
    </hgroup>
    <button class="primary" on.click={@is_inviting = true}>
      <Icon name={icons.user_plus}/>
      "Invite someone"
    </button>
  </header>
  if @waiting > 0 {
    <p class="alert warning">
      "{@waiting.with_noun("newcomer is", "newcomers are")} waiting for a role."
    </p>
  }
  <DataTable table={@table} label="People">
    view cell(person, field) {
      match field {
        "role" => <RoleBadges person={person}/>
        "actions" => if person.may_change { <PersonMenu person={person}/> }
        else => "{@table.cell_text(person, field)}"
      }
    }
  </DataTable>
  if @is_inviting { <InviteDialog on.close={@is_inviting = false}/> }
}

view RoleBadges(person: Person) {
  <span class="row">
    <span class="badge" class.warning={person.role is :newcomer}>{person.role.name}</span>
    if person.is_invited { <span class="muted">"invited"</span> }
    if person.is_disabled { <span class="badge danger">"disabled"</span> }
  </span>
}

// This stays until it's dismissed, so that it's still there on the Route page.
fn warn_of_unkept(inns: [Text]) {
  if inns.is_empty() { return }
  were = if inns.size == 1 { "was" } else { "were" }
  message = "{locale.list(inns)} {were} left without a keeper. You can name one on the Route page."
  toasts.show(message, kind: :warning, duration: 0s)
}

view PersonMenu(person: Person) {
  <menus.Menu class="ghost icon small" aria-label="Change {person.email}">
    view label() { <Icon name={icons.ellipsis}/> }
    for role in Role.all if role != person.role and role != :newcomer {
      <menus.MenuItem on.click={warn_of_unkept(await Server.people.set_role(person.id, role))}>
        "Make {role.name}"
      </menus.MenuItem>
    }
    <menus.MenuItem
      on.click={warn_of_unkept(await Server.people.set_disabled(person.id, not person.is_disabled))}
    >
      if person.is_disabled { "Enable" } else { "Disable" }
    </menus.MenuItem>
    if person.is_invited {
      <menus.MenuItem on.click={warn_of_unkept(await Server.people.withdraw(person.id))}>
        "Withdraw the invitation"
      </menus.MenuItem>
    }
  </menus.Menu>
}

view InviteDialog(on.close) {
  <dialog.Dialog aria-label="Invitation" on.close={on.close()}>
    <h2>"Invite someone"</h2>
    <form
      on.submit={
        warn_of_unkept(await Server.people.invite(form))
        toasts.show("The invitation is on its way.", kind: :success)
        on.close()
      }
    >
      <Field label="Their name" name="name" required autocomplete="off"/>
      <Field label="Their email" name="email" type="email" required autocomplete="off"/>
      <label>
        "Their role"
        <select name="role">
          for role in Role.all if role != :newcomer {
            <option value={role}>{role.name}</option>
          }
        </select>
      </label>
      <p class="muted">"An organizer can demote or disable any other, including you."</p>
      <DialogButtons save="Invite" on.cancel={on.close()}/>
    </form>
  </dialog.Dialog>
}
