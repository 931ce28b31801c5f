// The storekeepers' list of accounts. For anyone else the query is refused, and they get the error
// page.
import fields
import extra/data_table { DataTable, column }
import ../../src/account
import ../../src/people { Person }
import ../../src/wards { Ward }
import ./layout { Shell }
import ./people_dialogs { InviteButton, PersonDialog, role_title }

data PersonRow {
  id: Text,
  name: Text,
  email: Text,
  ward: Text,
  role: Text,
  status: Text,
  may_change: Bool,
}

PersonRow is fields.Fields

fn PersonRow.new(person: Person, all_wards: [Ward]) -> PersonRow {
  ward = all_wards.first_where(it => it.id == person.ward_id)?.details.name else "None"
  PersonRow {
    id: person.id,
    name: person.name,
    email: person.email,
    ward: if person.role is :ward_staff { ward } else { "Storeroom" },
    role: role_title(person.role),
    status: status_of(person),
    may_change: person.may_change,
  }
}

fn needs_ward(person: Person) -> Bool {
  person.role is :ward_staff and person.ward_id is none and not person.is_disabled
}

fn status_of(person: Person) -> Str {
  if person.is_disabled { return "Disabled" }
  if needs_ward(person) { return "Needs a ward" }
  if person.is_invited { "Invited" } else { "Active" }
}

view PeopleScreen() at "/people" in Shell {
  live everyone = await Server.people.list()
  live all_wards = await Server.wards.list()
  live me = await Server.account.me()
  live waiting = @everyone.count(needs_ward)
  var managed_id: Text? = none

  <title>"People"</title>
  <header>
    <hgroup>
      <h1>"People"</h1>
      <p>"Everyone on a ward sees and reports its counts, and no other ward's."</p>
    </hgroup>
    <InviteButton all_wards={@all_wards} is_admin={@me.is_admin}/>
  </header>
  if @waiting > 0 {
    <p class="alert warning">
      "{@waiting.with_noun("person is", "people are")} waiting to be put on a ward."
    </p>
  }
  <PeopleTable
    rows={@everyone.map(it => PersonRow(it, @all_wards))}
    on.manage={@managed_id = value}
  />
  if @everyone.first_where(it => it.id == @managed_id) is some(person) {
    <PersonDialog
      person={person}
      all_wards={@all_wards}
      is_admin={@me.is_admin}
      on.close={@managed_id = none}
    />
  }
}

view PeopleTable(rows: List<PersonRow>, on.manage: Text) {
  live columns = [
    column("name", "Name", also_shows: ["email"]),
    column("ward", "Ward", filter: true),
    column("role", "Role"),
    column("status", "Status", filter: true),
    data_table.actions_column("Manage", width: 110),
  ]
  live table = data_table.table(rows, row => row.id, @columns, default_sort: "name")

  <DataTable table={@table} label="People">
    view cell(row, field) {
      match field {
        "name" => <div class="two-lines">{row.name} <small>{row.email}</small></div>
        "ward" => <span class="ward">{row.ward}</span>
        "actions" => if row.may_change {
          <button class="small" aria-label="Manage {row.email}" on.click={on.manage(row.id)}>
            "Manage"
          </button>
        }
        else => "{@table.cell_text(row, field)}"
      }
    }
  </DataTable>
}
