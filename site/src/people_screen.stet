// The managers' list of accounts. For anyone else the query is refused, and they get the error
// page.
import avatar { Avatar }
import icons { Icon }
import extra/data_table
import widgets/dialog
import widgets/menus
import widgets/toasts
import ../../src/account
import ../../src/people { Person }
import ../../src/roles { Role }
import ../../src/workplace
import ./layout { Field, Shell }
import ./time_zone_form { TimeZoneForm }

view PeopleScreen() at "/people" in Shell {
  live everyone = await Server.people.list()
  live is_admin = await Server.account.is_admin()
  live zone = await Server.workplace.time_zone()
  live waiting = @everyone.filter(is_waiting)

  <title>"People"</title>
  <header>
    <hgroup>
      <h1>"People"</h1>
      <p>"Invite your team, or send them this site's address and let them in when they join."</p>
    </hgroup>
  </header>
  if not @waiting.is_empty() { <Newcomers waiting={@waiting}/> }
  <Team people={@everyone.filter(person => not is_waiting(person))} is_admin={@is_admin}/>
  <div class="cards">
    <InvitationForm is_admin={@is_admin}/>
    <TimeZoneForm saved={@zone}/>
  </div>
}

fn is_waiting(person: Person) -> Bool { person.role is :newcomer and not person.is_disabled }

fn roles_to_give(is_admin: Bool) -> List<Role> {
  if is_admin { [:worker, :manager, :admin] } else { [:worker] }
}

view Newcomers(waiting: List<Person>) {
  <section class="card stack">
    <h2>"Waiting to be let in"</h2>
    <ul class="list">
      for person in waiting {
        <li>
          <Avatar name={person.name}/>
          <div>{person.name} <small>{person.email}</small></div>
          <button
            class="primary"
            aria-label="Let {person.email} in"
            on.click={await Server.people.let_in(person.id)}
          >
            "Let in"
          </button>
          <button
            aria-label="Turn {person.email} away"
            on.click={await Server.people.set_disabled(person.id, true)}
          >
            "Turn away"
          </button>
        </li>
      }
    </ul>
  </section>
}

view Team(people: List<Person>, is_admin: Bool) {
  live columns = [
    data_table.column("name", "Name"),
    data_table.column("email", "Email"),
    data_table.column("role", "Role"),
    data_table.actions_column("Change"),
  ]
  live table = data_table.table(people, person => person.id, @columns, default_sort: "name")

  <data_table.DataTable table={@table} label="Team">
    view cell(person, field) {
      match field {
        "role" => <RoleCell person={person}/>
        "actions" => if person.may_change { <PersonMenu person={person} is_admin={is_admin}/> }
        else => "{@table.cell_text(person, field)}"
      }
    }
  </data_table.DataTable>
}

view RoleCell(person: Person) {
  "{person.role.name} "
  if person.is_invited { <span class="badge">"Invited"</span> }
  if person.is_disabled { <span class="badge danger">"Disabled"</span> }
}

view PersonMenu(person: Person, is_admin: Bool) {
  action disable() {
    skip if running

    detail = "Their offers are removed, and future shifts that need them are reopened. "
      + "A shift that's under way is reopened from their first leg that hasn't begun. "
      + "What's reopened needs your approval again. "
      + "They stay on a leg that's under way, so reopen the rest of that shift yourself."
    if await dialog.confirm(
      "Disable {person.name}?",
      detail: detail,
      accept: "Disable account",
      is_destructive: true,
    ) {
      await Server.people.set_disabled(person.id, true)
    }
  }

  <menus.Menu aria-label="Change {person.email}" class="ghost icon small">
    view label() { <Icon name={icons.ellipsis}/> }
    for role in roles_to_give(is_admin).filter(it => is_admin and it != person.role) key role {
      <menus.MenuItem on.click={await Server.people.set_role(person.id, role)}>
        "Make {role.name}"
      </menus.MenuItem>
    }
    if person.is_disabled {
      <menus.MenuItem on.click={await Server.people.set_disabled(person.id, false)}>
        "Enable"
      </menus.MenuItem>
    } else {
      <menus.MenuItem on.click={disable()}>"Disable"</menus.MenuItem>
    }
    if person.is_invited {
      <menus.MenuItem on.click={await Server.people.withdraw(person.id)}>
        "Withdraw invitation"
      </menus.MenuItem>
    }
  </menus.Menu>
}

view InvitationForm(is_admin: Bool) {
  <form
    class="card"
    on.submit={
      await Server.people.invite(form)
      form.reset()
      toasts.show("The invitation is on its way.", kind: :success)
    }
  >
    <h2>"Invite someone"</h2>
    <div class="fields">
      <Field label="Their name" name="name" required autocomplete="off"/>
      <Field label="Their email" name="email" type="email" required autocomplete="off"/>
      <label>
        "Their role"
        <select name="role">
          for role in roles_to_give(is_admin) key role { <option value={role}>{role.name}</option> }
        </select>
      </label>
    </div>
    if is_admin {
      <p class="muted">"An admin can demote or disable any other admin, including you."</p>
    }
    <footer><button class="primary">"Invite"</button></footer>
  </form>
}
