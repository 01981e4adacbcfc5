// The owner's list of accounts. For anyone else the query is refused, and they get the error page.
import avatar { Avatar }
import icons { Icon }
import extra/data_table
import widgets/dialog
import widgets/menus
import ../../src/people { GivenRole, Person }
import ./layout { Field, Shell }

const given_roles: List<GivenRole> = [:colleague, :interpreter]

view PeopleScreen() at "/people" in Shell {
  live everyone = await Server.people.list()
  live waiting = @everyone.filter(is_waiting)

  <title>"People"</title>
  <main class="flow">
    <hgroup>
      <h1>"People"</h1>
      <p>"Invite people here, or send them this site's address and let them in when they join."</p>
    </hgroup>
    if not @waiting.is_empty() {
      <section>
        <h2>"Waiting to be let in"</h2>
        <ul class="list">
          for person in @waiting { <Newcomer person={person}/> }
        </ul>
      </section>
    }
    <PeopleTable people={@everyone.filter(person => not is_waiting(person))}/>
    <section><h2>"Invite someone"</h2><InviteForm/></section>
  </main>
}

fn is_waiting(person: Person) -> Bool { person.role is :waiting and not person.is_disabled }

view Newcomer(person: Person) {
  <li>
    <Avatar name={person.name}/>
    <div>{person.name}<small>{person.email}</small></div>
    for role in given_roles key role {
      <button
        aria-label="Let {person.email} in as {role.name}"
        on.click={await Server.people.set_role(person.id, role)}
      >
        "Let in as {role.name}"
      </button>
    }
    <button
      class="ghost"
      aria-label="Turn {person.email} away"
      on.click={await Server.people.set_disabled(person.id, true)}
    >
      "Turn away"
    </button>
  </li>
}

view PeopleTable(people: List<Person>) {
  live columns = [
    data_table.column("name", "Name"),
    data_table.column("email", "Email"),
    data_table.column("role", "Role", filter: true),
    data_table.actions_column("Changes"),
  ]

  live table = data_table.table(people, person => person.id, @columns, default_sort: "name")

  <data_table.DataTable table={@table} label="People" empty="Nobody else is here yet.">
    view cell(person, field) {
      match field {
        "role" => <RoleBadges person={person}/>
        "actions" => <PersonMenu person={person}/>
        else => "{@table.cell_text(person, field)}"
      }
    }
  </data_table.DataTable>
}

view RoleBadges(person: Person) {
  <span class="row">
    <span class="badge" class.primary={person.role is :interpreter}>{person.role.name}</span>
    if person.is_invited { <span class="badge warning">"invited"</span> }
    if person.is_disabled { <span class="badge danger">"disabled"</span> }
  </span>
}

view PersonMenu(person: Person) {
  action set_role(role: GivenRole) {
    skip if running

    if await may_end_bookings(person) { await Server.people.set_role(person.id, role) }
  }

  action set_disabled(is_disabled: Bool) {
    skip if running

    if await may_end_bookings(person) { await Server.people.set_disabled(person.id, is_disabled) }
  }

  <menus.Menu class="ghost icon" aria-label="Change {person.email}">
    view label() { <Icon name={icons.ellipsis}/> }
    for role in given_roles if role != person.role key role {
      <menus.MenuItem on.click={set_role(role)}>"Make {role.name}"</menus.MenuItem>
    }
    <menus.MenuItem on.click={set_disabled(not person.is_disabled)}>
      if person.is_disabled { "Enable" } else { "Disable" }
    </menus.MenuItem>
    if person.is_invited {
      <menus.MenuItem on.click={await Server.people.withdraw(person.id)}>
        "Withdraw invitation"
      </menus.MenuItem>
    }
  </menus.Menu>
}

// Any change to a working interpreter ends their bookings, and undoing it doesn't bring them back.
fn may_end_bookings(person: Person) -> Bool {
  if person.role is not :interpreter or person.is_disabled { return true }
  await dialog.confirm(
    "End {person.name}'s bookings?",
    detail: "The stretches that they've claimed will be open to other interpreters again.",
    accept: "End them",
    is_destructive: true,
  )
}

view InviteForm() {
  <form
    on.submit={
      await Server.people.invite(form)
      form.reset()
    }
  >
    <div class="fields">
      <Field label="Their name" name="name" required autocomplete="off"/>
      <Field label="Their email" name="email" type="email" required autocomplete="off"/>
      <label>
        "Their role"
        <select name="role">
          for role in given_roles key role { <option value={role}>{role.name}</option> }
        </select>
      </label>
    </div>
    <footer><button class="primary">"Invite"</button></footer>
  </form>
}
