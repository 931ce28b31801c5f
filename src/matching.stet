// What a storekeeper can do with found units that are still unmatched. In each mutation, `seen` is
// the finder's figures, and `id` is the find's.
import calls { Seen }
import server/backend { Staff, Tx }
import ./access
import ./checks
import ./finds
import ./ledger
import ./questions
import ./recalls { Standing }
import ./rows { Found, Mention, Movement, Reason }
import ./state { State }
import ./tally { Units }

// Asks a ward about all of them.
export mutation ask(
  staff: Staff,
  edit db: State,
  edit tx: Tx,
  seen: Seen<Standing>,
  id: Text,
  asked_id: Text,
) {
  Standing { recall_id, ward_id, .. } = seen.value
  viewer = access.storekeeper(staff)
  (found, units) = checks.unmatched_find(db, viewer, seen, id)
  if asked_id == ward_id or not db.wards.has(asked_id) {
    fail calls.invalid("Choose a ward other than the one that found them.", field: "asked_id")
  }

  questions.withdraw_waiting(edit db, viewer, seen.value, id, found)
  ledger.record(
    edit db,
    tx,
    recall_id,
    ward_id,
    :asked(Mention { units, other_ward_id: asked_id }),
    "",
  )
  question_id = questions.ask(edit db, edit tx, seen.value, id, asked_id, units, found.note)
  finds.save(edit db, recall_id, ward_id, id, Found { ..found, question_id })
}

// Raises the finder's issue. The units count as its find says, so it has nothing to be mailed
// about.
export mutation as_issued(
  staff: Staff,
  edit db: State,
  edit tx: Tx,
  seen: Seen<Standing>,
  id: Text,
  units: Units,
  reason: Reason,
) {
  Standing { recall_id, ward_id, .. } = seen.value
  viewer = access.storekeeper(staff)
  (found, unmatched) = checks.unmatched_find(db, viewer, seen, id)
  if units > unmatched {
    fail calls.invalid("This find has only {unmatched.with_commas()} unmatched.", field: "units")
  }

  questions.withdraw_waiting(edit db, viewer, seen.value, id, found)
  movement = Movement { move: :matched_as_issued(found.pile), units }
  ledger.post(edit db, tx, recall_id, ward_id, movement, reason)
  matched = Found { ..found, issued: found.issued + units, question_id: none }
  finds.save(edit db, recall_id, ward_id, id, matched)
}
