// The leads' list of accounts. For anyone else the query is refused, and they get the error page.
import avatar { Avatar }
import calls
import editing { Draft }
import icons { Icon }
import extra/data_table { actions_column, column }
import widgets/menus { Menu, MenuItem }
import ../../src/people { HeldRole, Person, PersonDetails }
import ../../src/roles { Role }
import ./forms { Field, FormButtons, FormDialog }
import ./layout { Shell }
import ./words { role_title }

view PeopleScreen() at "/people" in Shell {
  live everyone = await Server.people.list()
  live columns = [
    column("name", "Name"),
    column("email", "Email", cell_class: "wrap"),
    column("role", "Role"),
    actions_column("Actions", width: 150),
  ]
  live table = data_table.table(@everyone, person => person.id, @columns, default_sort: "role,name")
  var is_inviting = false

  <title>"People"</title>
  <header>
    <hgroup>
      <h1>"People"</h1>
      <p>"Whoever joins by themselves sees nothing until you let them in."</p>
    </hgroup>
    <button class="primary" on.click={@is_inviting = true}>
      <Icon name={icons.user_plus}/>
      "Invite someone"
    </button>
  </header>
  if @is_inviting { <InviteDialog on.close={@is_inviting = false}/> }
  <data_table.DataTable table={@table} label="People" class="in-pane">
    view cell(person, field) {
      match field {
        "name" => <span class="person"><Avatar name={person.name}/>{person.name}</span>
        "role" => <RoleBadges person={person}/>
        "actions" => <PersonActions person={person}/>
        else => <span class="email">{person.email}</span>
      }
    }
  </data_table.DataTable>
}

view RoleBadges(person: Person) {
  <span class="chips">
    <span
      class="badge"
      class.warning={person.role is :newcomer}
      class.primary={person.role is :lead}
    >
      {role_title(person.role)}
    </span>
    if person.is_invited { <span class="badge">"Invited"</span> }
    if person.is_disabled { <span class="badge danger">"Disabled"</span> }
  </span>
}

view PersonActions(person: Person) {
  live decision = calls.deciding_on(HeldRole { id: person.id, role: person.role })
  var is_renaming = false

  <div class="actions">
    if person.role is :newcomer and not person.is_disabled {
      <button
        class="small"
        aria-label="Let in {person.email}"
        on.click={await Server.people.set_role(@decision.seen, :developer)}
      >
        "Let in"
      </button>
    }
    <Menu class="ghost icon small" aria-label="Change {person.email}">
      view label() { <Icon name={icons.ellipsis}/> }
      <MenuItem on.click={@is_renaming = true}>"Rename"</MenuItem>
      if person.may_change {
        for role in [Role.developer, Role.lead].filter(it => it != person.role) key role {
          <MenuItem on.click={await Server.people.set_role(@decision.seen, role)}>
            "Make {role_title(role).lower_ascii()}"
          </MenuItem>
        }
        <MenuItem on.click={await Server.people.set_disabled(person.id, not person.is_disabled)}>
          if person.is_disabled { "Enable account" } else { "Disable account" }
        </MenuItem>
        if person.is_invited {
          <MenuItem on.click={await Server.people.withdraw(person.id)}>
            "Withdraw invitation"
          </MenuItem>
        }
      }
    </Menu>
  </div>
  if @is_renaming {
    <RenameDialog person={person} on.close={@is_renaming = false}/>
  }
}

view RenameDialog(person: Person, on.close) {
  var draft = Draft.of(PersonDetails { name: person.name })

  <FormDialog title="Change a name" subject={person.email} on.close={on.close()}>
    <form
      edits={edit @draft}
      key={person.id}
      on.submit={
        await Server.people.rename(person.id, form)
        on.close()
      }
    >
      <Field label="New name" value={edit @draft.name} required autocomplete="off" autofocus/>
      <p class="muted">"All that they've done will show under this name."</p>
      <FormButtons submit="Save" on.cancel={on.close()}/>
    </form>
  </FormDialog>
}

view InviteDialog(on.close) {
  <FormDialog title="New invitation" on.close={on.close()}>
    <form
      on.submit={
        await Server.people.invite(form)
        on.close()
      }
    >
      <Field label="Their name" name="name" required autocomplete="off"/>
      <Field label="Their email" name="email" type="email" required autocomplete="off"/>
      <label>
        "Their role"
        <select name="role">
          for role in [Role.developer, Role.lead] key role {
            <option value={role}>{role_title(role)}</option>
          }
        </select>
      </label>
      <p class="muted">
        "A quality lead decides requests, and can demote or disable any other lead."
      </p>
      <FormButtons submit="Invite" on.cancel={on.close()}/>
    </form>
  </FormDialog>
}
