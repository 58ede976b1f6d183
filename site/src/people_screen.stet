// The supervisors' list of accounts. For anyone else the query is refused, and they get the error
// page.
import editing { Draft }
import fields
import icons { Icon }
import extra/data_table
import widgets/dialog
import widgets/menus
import ../../src/people { Person }
import ../../src/roles { Role }
import ./layout { Field, Shell }
import ./timeline { Timeline, TimelineItem }

data PersonRow { name: Text, email: Text, role: Role, status: Text, id: Text }

PersonRow is fields.Fields

fn row_for(person: Person) -> PersonRow {
  Person { id, name, email, role, .. } = person
  status = if person.is_disabled {
    "Disabled"
  } else if person.is_invited {
    "Invited"
  } else {
    "Active"
  }

  PersonRow { id, name, email, role, status }
}

table title_of(role: Role) -> Str {
  :crew       => "Crew member"
  :scheduler  => "Scheduler"
  :supervisor => "Supervisor"
}

fn columns() -> List<data_table.Column> {
  [
    data_table.column("name", "Name"),
    data_table.column("email", "Email"),
    data_table.column("role", "Role"),
    data_table.column("status", "Status"),
    data_table.actions_column("Actions"),
  ]
}

view PeopleScreen() at "/people" in Shell {
  live everyone = await Server.people.list()
  live rows = @everyone.map(person => row_for(person))
  live table = data_table.table(@rows, row => row.id, columns(), default_sort: "-role,name")
  var is_inviting = false

  <title>"People"</title>
  <header>
    <hgroup><h1>"People"</h1><p>"Everyone who can sign in."</p></hgroup>
    <button class="primary" on.click={@is_inviting = true}>
      <Icon name={icons.mail}/>"Invite someone"
    </button>
  </header>
  <data_table.DataTable table={@table} label="Accounts">
    view cell(row, field) {
      match field {
        "role" => "{title_of(row.role)}"
        "actions" => if @everyone.first_where(it => it.id == row.id) is some(person) {
          <Actions person={person}/>
        }
        else => "{@table.cell_text(row, field)}"
      }
    }
  </data_table.DataTable>
  <Renames everyone={@everyone}/>
  if @is_inviting { <InviteDialog on.close={@is_inviting = false}/> }
}

view Renames(everyone: List<Person>) {
  live renames = everyone
    .flat_map(person => person.renames.map(rename => (copy person.email, copy rename)))
    .sorted_by(((_, rename)) => -rename.at.ms())

  if @renames.is_empty() { return }
  <div class="stack">
    <Timeline heading="Renames">
      for i, (email, rename) in @renames key i {
        <TimelineItem at={rename.at} by={rename.by}>
          <p>"{email}: {rename.from} → {rename.to}"</p>
        </TimelineItem>
      }
    </Timeline>
  </div>
}

view Actions(person: Person) {
  var is_renaming = false

  <menus.Menu aria-label="Change {person.email}" class="ghost icon">
    view label() { <Icon name={icons.ellipsis}/> }
    <menus.MenuItem on.click={@is_renaming = true}>"Rename…"</menus.MenuItem>
    if person.may_change {
      for role in other_roles(person) key role {
        <menus.MenuItem on.click={await Server.people.set_role(person.id, role)}>
          "Make {title_of(role).lower_ascii()}"
        </menus.MenuItem>
      }
      <menus.MenuItem
        on.click={await Server.people.set_disabled(person.id, not person.is_disabled)}
      >
        if person.is_disabled { "Enable" } else { "Disable" }
      </menus.MenuItem>
      if person.is_invited {
        <menus.MenuItem on.click={await Server.people.withdraw(person.id)}>
          "Withdraw the invitation"
        </menus.MenuItem>
      }
    }
  </menus.Menu>
  if @is_renaming {
    <RenameDialog person={person} on.close={@is_renaming = false}/>
  }
}

fn other_roles(person: Person) -> List<Role> {
  Role.all.filter(role => role != person.role and (role is not :crew or person.is_on_crew_list))
}

view RenameDialog(person: Person, on.close) {
  var draft = Draft.of(person.name)

  <dialog.Dialog aria-label="Rename" on.close={on.close()}>
    <form
      edits={edit @draft}
      key={person.id}
      on.submit={
        await Server.people.rename(person.id, form)
        on.close()
      }
    >
      <h2>"Rename {person.email}"</h2>
      <Field label="Their name" value={edit @draft} required autofocus/>
      <footer>
        <button type="button" on.click={on.close()}>"Close"</button>
        <button class="primary">"Save"</button>
      </footer>
    </form>
  </dialog.Dialog>
}

view InviteDialog(on.close) {
  <dialog.Dialog aria-label="Invitation" on.close={on.close()}>
    <form
      on.submit={
        await Server.people.invite(form)
        on.close()
      }
    >
      <h2>"Invite someone to the desk"</h2>
      <p class="muted">"To invite a crew member, open their record on the crew list."</p>
      <Field label="Their name" name="name" required autocomplete="off"/>
      <Field label="Their email" name="email" type="email" required autocomplete="off"/>
      <label>
        "Their role"
        <select name="role">
          for role in Role.all.filter(it => it is not :crew) key role {
            <option value={role}>{title_of(role)}</option>
          }
        </select>
      </label>
      <p class="muted">"A supervisor can demote or disable any other, including you."</p>
      <footer>
        <button type="button" on.click={on.close()}>"Close"</button>
        <button class="primary">"Invite"</button>
      </footer>
    </form>
  </dialog.Dialog>
}
