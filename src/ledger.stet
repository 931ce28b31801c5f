// The only code that writes counts and history, so that neither is written without the other.
import server/private_rows { Private }
import server/saved_state { Tx }
import ./rows { Entry, Event, Holding, Movement, Note }
import ./rules
import ./state { State }
import ./tally { Tally, Units }

// Changes a ward's tally. It reads that whoever is asking, since acknowledging a transfer changes
// the sender's, and so it returns nothing and refuses nothing. Check first that the move is
// allowed.
pub fn post(edit db: State, tx: Tx, recall_id: Str, ward_id: Str, movement: Movement, note: Note) {
  tally = tally_of(db, recall_id, ward_id).after(movement.move, movement.units)
  db.holdings.put((recall_id, ward_id), Holding { recall_id, tally: Private(ward_id, tally) })
  record(edit db, tx, recall_id, ward_id, :moved(movement), note)
}

// `issues` has each ward's id and units. The claims carry the store's rules through the loop.
pub fn post_issues(edit db: State, tx: Tx, recall_id: Str, issues: [(Text, Units)]) {
  claim rules.only_issues(old db, db, recall_id) and rules.only_appends(old db, db, tx)
  claim identical(db, State { ..old db, holdings: db.holdings, history: db.history })

  for (ward_id, units) in issues {
    invariant rules.only_issues(old db, db, recall_id)
    invariant rules.only_appends(old db, db, tx)

    post(edit db, tx, recall_id, ward_id, Movement { move: :issued, units }, "")
  }
}

pub fn record(edit db: State, tx: Tx, recall_id: Str, owner: Str, event: Event, note: Note) {
  line = db.history.count_under((recall_id, owner))
  entry = Entry { at: tx.now, author_id: tx.user_id, event, note }
  db.history.insert((recall_id, owner, line), Private(owner, entry))
}

fn tally_of(db: State, recall_id: Str, ward_id: Str) -> Tally {
  holding = db.holdings.get((recall_id, ward_id)) else return Tally {}
  if holding.recall_id != recall_id { panic("it's filed under its recall") }
  holding.tally.read(private_rows.read_as(ward_id)) else panic("it's filed under its ward")
}
