// Units that a ward has beyond its own count. They change no count until they're matched.
import calls { Seen }
import server/backend { Tx, User }
import server/private_rows { Private }
import ./access
import ./checks
import ./ledger
import ./notices
import ./questions
import ./recalls { Standing }
import ./rows { Find, Found, Movement, Note, Reason }
import ./state { State }
import ./tally { Pile, Units }

// What a ward was looking for. A correction of that isn't in the history of a ward that has no
// counts, so its standing alone wouldn't show one.
pub data Search { standing: Standing, product: Text, batch: Text }

// `lender_id` is none if the ward doesn't know. Returns the find's id.
export mutation record(
  user: User,
  edit db: State,
  edit tx: Tx,
  seen: Seen<Search>,
  pile: Pile,
  units: Units,
  lender_id: Text?,
  note: Note = "",
) -> Text {
  Standing { recall_id, ward_id, .. } = seen.value.standing
  viewer = access.ward_staff(db, user, ward_id)
  notices.check_open(db, recall_id)
  recall = notices.find(db, recall_id)
  standing = recalls.standing(db, viewer, recall_id, ward_id)
  seen.check_unchanged(Search { standing, product: recall.product, batch: recall.batch })
  checks.check_no_transfer_waits(db, viewer, recall_id)
  if lender_id is some(named) and (named == ward_id or not db.wards.has(named)) {
    fail calls.invalid("Choose the ward that lent them.", field: "lender_id")
  }

  id = tx.new_id()
  movement = Movement { move: :found(pile), units, other_ward_id: lender_id }
  ledger.post(edit db, tx, recall_id, ward_id, movement, note)
  var found = Found { units, pile, note, at: tx.now, author_id: tx.user_id }
  if lender_id is some(asked_id) {
    found.question_id = questions.ask(edit db, edit tx, standing, id, asked_id, units, note)
  }

  db.finds.insert(id, Find { recall_id, ward_id, found: Private(ward_id, found) })
  id
}

// Withdraws all of the find's units that are still unmatched.
export mutation withdraw(
  user: User,
  edit db: State,
  edit tx: Tx,
  seen: Seen<Standing>,
  id: Text,
  reason: Reason,
) {
  Standing { recall_id, ward_id, .. } = seen.value
  viewer = access.ward_staff(db, user, ward_id)
  (found, units) = checks.unmatched_find(db, viewer, seen, id)

  questions.withdraw_waiting(edit db, viewer, seen.value, id, found)
  movement = Movement { move: :find_withdrawn(found.pile), units }
  ledger.post(edit db, tx, recall_id, ward_id, movement, reason)
  withdrawn = Found { ..found, withdrawn: found.withdrawn + units, question_id: none }
  save(edit db, recall_id, ward_id, id, withdrawn)
}

pub fn save(edit db: State, recall_id: Str, ward_id: Str, id: Str, found: Found) {
  db.finds.put(id, Find { recall_id, ward_id, found: Private(ward_id, found) })
}
