// The leaders' table of accounts, with a menu for each one that they may change.
import calls
import fields
import icons { Icon }
import extra/data_table { DataTable }
import widgets/dialog
import widgets/menus
import ../../src/people { Membership, Person }
import ../../src/roles { Role }
import ../../src/state { Standing }

// A person as the table searches and sorts them.
data Row { id: Text, name: Text, email: Text, role: Text, status: Text }
Row is fields.Fields

fn Row.new(person: Person) -> Row {
  Person { id, profile, email, role, standing, .. } = person
  Row { id, name: profile.name, email, role: role_title(role), status: status(standing) }
}

table role_title(role: Role) -> Str {
  :member => "Parent"
  :leader => "Leader"
  :admin  => "Admin"
}

table status(standing: Standing) -> Str {
  :waiting     => "Waiting"
  :invited     => "Invited"
  :admitted    => "In the group"
  :turned_away => "Not in the group"
}

pub view PeopleTable(everyone: List<Person>, is_admin: Bool) {
  live columns = [
    data_table.column("name", "Name"),
    data_table.column("email", "Email"),
    data_table.column("role", "Role", filter: true),
    data_table.column("status", "Status", filter: true),
    data_table.actions_column("Manage"),
  ]
  live rows = everyone.map(person => Row(person))
  live table = data_table.table(@rows, row => row.id, @columns, default_sort: "name")

  <DataTable table={@table} label="People">
    view cell(row, field) {
      person = everyone.first_where(it => it.id == row.id) else return
      match field {
        "status" => <span class="badge" class.success={person.standing is :admitted}>
          {row.status}
        </span>
        "actions" => if person.may_change { <PersonMenu person={person} is_admin={is_admin}/> }
        else => "{@table.cell_text(row, field)}"
      }
    }
  </DataTable>
}

pub fn membership(person: Person) -> Membership {
  Membership { id: person.id, role: person.role, standing: person.standing }
}

pub const put_out_warning = "This address was removed or turned away before."

// Returns false if the leader thinks better of it.
pub fn may_admit(person: Person) -> Bool {
  if not person.was_put_out { return true }
  await dialog.confirm(
    "Admit {person.profile.name}?",
    detail: "{put_out_warning} That account was then deleted, and may have had another name.",
    accept: "Admit anyway",
  )
}

view PersonMenu(person: Person, is_admin: Bool) {
  live admission = calls.deciding_on(person)
  live removal = calls.deciding_on(membership(person))

  action admit() {
    skip if running

    if await may_admit(person) { await Server.people.admit(@admission.seen) }
  }

  action remove() {
    skip if running

    question = "Remove {person.profile.name} from the group?"
    detail = "Their connections will end, and their plans will be called off."
    if await dialog.confirm(question, detail, accept: "Remove", is_destructive: true) {
      await Server.people.turn_away(@removal.seen)
    }
  }

  <menus.Menu aria-label="Manage {person.profile.name}" class="ghost icon small">
    view label() { <Icon name={icons.ellipsis}/> }
    match person.standing {
      :admitted => {
        for role in Role.all if is_admin and role != person.role {
          <menus.MenuItem on.click={await Server.people.set_role(person.id, role)}>
            "Change role to {role_title(role)}"
          </menus.MenuItem>
        }
        <menus.MenuItem on.click={remove()}>"Remove from the group"</menus.MenuItem>
      }
      :invited => <menus.MenuItem on.click={await Server.people.withdraw(person.id)}>
        "Withdraw invitation"
      </menus.MenuItem>
      :waiting | :turned_away => <menus.MenuItem on.click={admit()}>"Admit"</menus.MenuItem>
    }
  </menus.Menu>
}
