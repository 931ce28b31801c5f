// What a storekeeper can do with found units that are still unmatched. In each mutation, `seen` is
// the finder's figures, and `id` is the find's.
import calls { Seen }
import server/backend { Staff, Tx }
import ./access
import ./audit
import ./checks
import ./finds
import ./invariants
import ./ledger
import ./questions
import ./recalls { Standing }
import ./rows { Found, Mention, Movement, Reason }
import ./state { State }
import ./tally { Units }

// Asks a ward about all of them.
export mutation ask(
  staff: Staff,
  edit db: State,
  edit tx: Tx,
  seen: Seen<Standing>,
  id: Text,
  asked_id: Text,
) {
  claim succeeds
    == (checks.has_unmatched(old db, seen, id)
      and asked_id != seen.value.ward_id
      and (old db).wards.has(asked_id))
  claim if succeeds and checks.find_of(old db, seen, id) is some(was) {
    checks.find_of(db, seen, id) is some(now)
      and now == Found { ..was, question_id: now.question_id }
      and questions.is_asking(db, now, asked_id)
      and Units.of(was.unmatched()) is some(units)
      and ledger.recorded(
        old db,
        db,
        tx,
        seen.value.recall_id,
        seen.value.ward_id,
        :asked(Mention { units, other_ward_id: asked_id }),
        "",
      )
  }

  Standing { recall_id, ward_id, .. } = seen.value
  viewer = access.storekeeper(staff)
  (found, units) = checks.unmatched_find(db, viewer, seen, id)
  if asked_id == ward_id or not db.wards.has(asked_id) {
    fail calls.invalid("Choose a ward other than the one that found them.", field: "asked_id")
  }

  questions.withdraw_waiting(edit db, viewer, seen.value, id, found)
  ledger.record(
    edit db,
    tx,
    recall_id,
    ward_id,
    :asked(Mention { units, other_ward_id: asked_id }),
    "",
  )
  spec unasked = db
  question_id = questions.ask(edit db, edit tx, seen.value, id, asked_id, units, found.note)
  finds.save(edit db, recall_id, ward_id, id, Found { ..found, question_id })
  proof invariants.one_find_is_followed(old db, unasked, db, id)
}

// Raises the finder's issue. The units count as its find says, so it has nothing to be mailed
// about.
export mutation as_issued(
  staff: Staff,
  edit db: State,
  edit tx: Tx,
  seen: Seen<Standing>,
  id: Text,
  units: Units,
  reason: Reason,
) {
  claim succeeds
    == (checks.is_current(old db, seen)
      and checks.find_of(old db, seen, id) is some(it)
      and not checks.has_transfer_to_answer(old db, seen.value.recall_id, seen.value.ward_id)
      and units <= it.unmatched())
  claim if succeeds and checks.find_of(old db, seen, id) is some(was) {
    checks.find_of(db, seen, id) is some(now)
      and (now.issued, now.unmatched(), now.question_id)
        == (was.issued + units, was.unmatched() - units, none)
      and finds.has_line(
        old db,
        db,
        tx,
        seen.value,
        Movement { move: :matched_as_issued(was.pile), units },
        reason,
      )
  }

  // The proof that a ward's history adds up to its counts starts from this.
  claim if succeeds { audit.follows(old db, db) }

  Standing { recall_id, ward_id, .. } = seen.value
  viewer = access.storekeeper(staff)
  (found, unmatched) = checks.unmatched_find(db, viewer, seen, id)
  refusal = "This ward has a transfer to answer first. It may be the same boxes."
  checks.check_no_transfer_to_answer(db, viewer, recall_id, ward_id, refusal)
  if units > unmatched {
    fail calls.invalid("This find has only {unmatched.with_commas()} unmatched.", field: "units")
  }

  questions.withdraw_waiting(edit db, viewer, seen.value, id, found)
  movement = Movement { move: :matched_as_issued(found.pile), units }
  ledger.post(edit db, tx, recall_id, ward_id, movement, reason)
  matched = Found { ..found, issued: found.issued + units, question_id: none }
  finds.save(edit db, recall_id, ward_id, id, matched)
  proof invariants.one_find_is_followed(old db, db, db, id)
}
