// Units that a ward has beyond its own count. They change no count until they're matched.
import calls { Seen }
import server/backend { Tx, User }
import server/private_rows { Private }
import ./access
import ./checks
import ./ledger
import ./notices
import ./recalls { Standing }
import ./rows { Find, Found, Movement, Note, Reason }
import ./state { State }
import ./tally { Pile, Units }

// What a ward was looking for. A correction of that isn't in the history of a ward that has no
// counts, so its standing alone wouldn't show one.
pub data Search { standing: Standing, product: Text, batch: Text }

// Returns the find's id.
export mutation record(
  user: User,
  edit db: State,
  edit tx: Tx,
  seen: Seen<Search>,
  pile: Pile,
  units: Units,
  note: Note = "",
) -> Text {
  Standing { recall_id, ward_id, .. } = seen.value.standing
  viewer = access.ward_staff(db, user, ward_id)
  notices.check_open(db, recall_id)
  recall = notices.find(db, recall_id)
  standing = recalls.standing(db, viewer, recall_id, ward_id)
  seen.check_unchanged(Search { standing, product: recall.product, batch: recall.batch })

  id = tx.new_id()
  ledger.post(edit db, tx, recall_id, ward_id, Movement { move: :found(pile), units }, note)
  found = Found { units, pile, note, at: tx.now, author_id: tx.user_id }
  db.finds.insert(id, Find { recall_id, ward_id, found: Private(ward_id, found) })
  id
}

// Withdraws all of the find's units that are still unmatched.
export mutation withdraw(
  user: User,
  edit db: State,
  edit tx: Tx,
  seen: Seen<Standing>,
  id: Text,
  reason: Reason,
) {
  Standing { recall_id, ward_id, .. } = seen.value
  (found, units) = checks.unmatched_find(db, access.ward_staff(db, user, ward_id), seen, id)

  movement = Movement { move: :find_withdrawn(found.pile), units }
  ledger.post(edit db, tx, recall_id, ward_id, movement, reason)
  save(edit db, recall_id, ward_id, id, Found { ..found, withdrawn: found.withdrawn + units })
}

pub fn save(edit db: State, recall_id: Str, ward_id: Str, id: Str, found: Found) {
  db.finds.put(id, Find { recall_id, ward_id, found: Private(ward_id, found) })
}
