// Units that a ward has beyond its own count. They change no count until they're matched.
import calls { Seen }
import server/backend { Tx, User }
import server/private_rows { Private }
import ./access
import ./checks
import ./invariants
import ./ledger
import ./questions
import ./recalls { Search, Standing }
import ./rows { Find, Found, Movement, Note, Reason }
import ./rules
import ./state { State }
import ./tally { Pile, Units }

// `lender_id` is none if the ward doesn't know. Returns the find's id.
export mutation record(
  user: User,
  edit db: State,
  edit tx: Tx,
  seen: Seen<Search>,
  pile: Pile,
  units: Units,
  lender_id: Text?,
  note: Note = "",
) -> Text {
  spec finder = seen.value.standing
  claim succeeds
    == (access.works_on(old db, user, finder.ward_id)
      and checks.is_current_search(old db, seen)
      and not checks.has_transfer_to_answer(old db, finder.recall_id, finder.ward_id)
      and (lender_id is none
        or (lender_id is some(named) and named != finder.ward_id and (old db).wards.has(named))))
  claim if succeeds {
    rules.found_by(db, finder.recall_id, finder.ward_id, result) is some(saved)
      and saved == Found {
        units,
        pile,
        note,
        at: tx.now,
        author_id: tx.user_id,
        question_id: saved.question_id,
      }
      and questions.is_asking(db, saved, lender_id)
  }

  claim if succeeds {
    has_line(
      old db,
      db,
      tx,
      finder,
      Movement { move: :found(pile), units, other_ward_id: lender_id },
      note,
    )
  }

  standing = seen.value.standing
  Standing { recall_id, ward_id, .. } = standing
  viewer = access.ward_staff(db, user, ward_id)
  checks.check_search(db, viewer, seen)
  refusal = "Answer the transfer to your ward first. It may be the same boxes."
  checks.check_no_transfer_to_answer(db, viewer, recall_id, ward_id, refusal)
  if lender_id is some(named) and (named == ward_id or not db.wards.has(named)) {
    fail calls.invalid("Choose the ward that lent them.", field: "lender_id")
  }

  id = tx.new_id()
  movement = Movement { move: :found(pile), units, other_ward_id: lender_id }
  ledger.post(edit db, tx, recall_id, ward_id, movement, note)
  var found = Found { units, pile, note, at: tx.now, author_id: tx.user_id }
  if lender_id is some(asked_id) {
    found.question_id = questions.ask(edit db, edit tx, standing, id, asked_id, units, note)
  }

  db.finds.insert(id, Find { recall_id, ward_id, found: Private(ward_id, found) })
  proof invariants.one_find_is_followed(old db, old db, db, id)
  id
}

// Withdraws all of the find's units that are still unmatched.
export mutation withdraw(
  user: User,
  edit db: State,
  edit tx: Tx,
  seen: Seen<Standing>,
  id: Text,
  reason: Reason,
) {
  claim succeeds
    == (access.works_on(old db, user, seen.value.ward_id)
      and checks.has_unmatched(old db, seen, id))
  claim if succeeds and checks.find_of(old db, seen, id) is some(was) {
    checks.find_of(db, seen, id) is some(now)
      and (now.unmatched(), now.borrowed, now.issued, now.question_id)
        == (0, was.borrowed, was.issued, none)
      and Units.of(was.unmatched()) is some(units)
      and has_line(
        old db,
        db,
        tx,
        seen.value,
        Movement { move: :find_withdrawn(was.pile), units },
        reason,
      )
  }

  Standing { recall_id, ward_id, .. } = seen.value
  viewer = access.ward_staff(db, user, ward_id)
  (found, units) = checks.unmatched_find(db, viewer, seen, id)

  questions.withdraw_waiting(edit db, viewer, seen.value, id, found)
  movement = Movement { move: :find_withdrawn(found.pile), units }
  ledger.post(edit db, tx, recall_id, ward_id, movement, reason)
  withdrawn = Found { ..found, withdrawn: found.withdrawn + units, question_id: none }
  save(edit db, recall_id, ward_id, id, withdrawn)
  proof invariants.one_find_is_followed(old db, db, db, id)
}

pub fn save(edit db: State, recall_id: Str, ward_id: Str, id: Str, found: Found) {
  claim identical(db, State { ..old db, finds: db.finds })
  claim db.finds.differs_only_at((old db).finds, id)
  claim db.finds.row(id) is some(saved)
    and (saved.recall_id, saved.ward_id, saved.found.owner) == (recall_id, ward_id, ward_id)
    and rules.inside(saved.found) is some(now)
    and identical(now, found)

  db.finds.put(id, Find { recall_id, ward_id, found: Private(ward_id, found) })
}

// ## For proofs

// Whether the history's one new line is the finder's, and is this move. The store's rules then say
// how far the tallies have moved.
pub spec fn has_line(
  before: State,
  after: State,
  tx: Tx,
  finder: Standing,
  movement: Movement,
  note: Str,
) -> Bool {
  ledger.recorded(before, after, tx, finder.recall_id, finder.ward_id, :moved(movement), note)
}
