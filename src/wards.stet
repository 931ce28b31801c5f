// The hospital's wards.
import calls { Edit }
import server/backend { Request, Staff, Tx, User }
import server/members { Members }
import ../share/typed_text { name_key }
import ./access
import ./rows { Phone, WardName }
import ./state { database, State }

pub data WardDetails { name: WardName, phone: Phone = "" }
pub data Ward { key id: Text, details: WardDetails }

fn WardDetails.new(saved: rows.Ward) -> WardDetails {
  WardDetails { name: saved.name, phone: saved.phone }
}

pub fn find(db: State, id: Str) -> Ward {
  claim succeeds == db.wards.has(id)
  claim if succeeds { result.id == id }

  saved = db.wards.get(id) else fail calls.not_found("There's no such ward.")
  Ward { id, details: WardDetails(saved) }
}

// For an id from a saved row. A ward is never removed.
pub fn named_by_row(db: State, id: Str) -> Ward {
  find(db, id) catch _ { panic("a saved row names a ward that doesn't exist") }
}

// Gives the oldest first. Someone who isn't on a ward gets none.
export query list(user: User, db: State) -> List<Ward> {
  if access.find_viewer(db, user) is none { return [] }
  db.wards.all().keys().map(id => find(db, id))
}

// Only someone who has joined can sign in and report, so an invitation doesn't count as staff.
pub type Staffing = nobody | only_invited | staffed

fn staffing_of(db: State, people: Members, ward_id: Str) -> Staffing {
  posted = db.postings.all_with_key(it => it.ward, ward_id).keys()
  if posted.is_empty() { return :nobody }
  if posted.any(id => people.get(id)?.invited == false) { :staffed } else { :only_invited }
}

// Gives each listed ward's, by its id. A query that takes `db` can't read the accounts.
export query staffing(user: User, request: Request) -> Map<Text, Staffing> {
  people = database.members()
  database.read(request, db => staffing_by_ward(user, db, people))
}

pub fn staffing_by_ward(user: User, db: State, people: Members) -> Map<Text, Staffing> {
  Map.of(list(user, db), ward => (copy ward.id, staffing_of(db, people, ward.id)))
}

export mutation add(_: Staff, edit db: State, edit tx: Tx, details: WardDetails) -> Text {
  id = tx.new_id()
  _ = save(edit db, id, details)
  id
}

export mutation update(
  _: Staff,
  edit db: State,
  id: Text,
  change: Edit<WardDetails>,
) -> WardDetails {
  details = change.over(find(db, id).details)
  save(edit db, id, details)
}

fn save(edit db: State, id: Str, details: WardDetails) -> WardDetails {
  alike = db.wards.all_with_key(it => it.name, name_key(details.name)).keys()
  if not alike.is_empty() and not alike.has(id) {
    fail calls.invalid("There's already a ward with that name.", field: "name")
  }

  db.wards.put(id, rows.Ward { name: details.name, phone: details.phone })
  copy details
}
