// Units that one ward has passed to another. They stay with the sender until the receiver agrees.
import calls { Seen }
import server/backend { Tx, User }
import server/private_rows { Private }
import ../share/typed_text { is_blank }
import ./access
import ./audit
import ./checks
import ./invariants
import ./ledger
import ./notices
import ./recalls { Standing }
import ./reports
import ./rows { Answer, Entry, Event, Movement, Note, Status, Transfer, TransferTerms }
import ./rules
import ./state { State }
import ./tally { Move, Units, UnitsOrZero }
import ./ward_mail
import ./wards

// Returns the transfer's id.
export mutation pass(
  user: User,
  edit db: State,
  edit tx: Tx,
  seen: Seen<Standing>,
  to_id: Text,
  units: Units,
  note: Note = "",
) -> Text {
  spec counts = seen.value.counts
  claim succeeds
    == (reports.may_report(old db, user, seen)
      and to_id != seen.value.ward_id
      and (old db).wards.has(to_id)
      and not checks.is_asked_about(old db, seen.value.recall_id, seen.value.ward_id, to_id)
      and units <= counts.outstanding - counts.offered)
  claim if succeeds {
    db.transfers.row(result) is some(saved)
      and (saved.recall_id, saved.from_id, saved.to_id)
        == (seen.value.recall_id, seen.value.ward_id, to_id)
      and rules.inside(saved.terms)
        == TransferTerms { units, note, at: tx.now, author_id: tx.user_id, status: :waiting }
      and db.transfers.differs_only_at((old db).transfers, result)
      and sender_has_line(old db, db, tx, saved, :offered, note)
  }

  Standing { recall_id, ward_id: from_id, .. } = seen.value
  viewer = access.ward_staff(db, user, from_id)
  current = checks.unchanged_tally(db, viewer, seen)
  if to_id == from_id or not db.wards.has(to_id) {
    fail calls.invalid("Choose the ward that you passed them to.", field: "to_id")
  }

  checks.check_not_asked(db, viewer, recall_id, to_id)
  checks.check_fits(current, :offered, units)

  id = tx.new_id()
  terms = TransferTerms { units, note, at: tx.now, author_id: tx.user_id, status: :waiting }
  transfer = Transfer { recall_id, from_id, to_id, terms: Private(from_id, terms) }
  post_for_sender(edit db, tx, transfer, :offered, units, note)
  db.transfers.insert(id, transfer)
  prove every key: (Text, Text) {
    (was, now) = (rules.tally_in((old db).holdings.row(key)), rules.tally_in(db.holdings.row(key)))
    now.offered - was.offered == (if key == (recall_id, from_id) { units } else { 0 })
      and (now.passed, now.received) == (was.passed, was.received)
  }

  proof invariants.one_transfer_is_followed(old db, db, id)
  ward_mail.tell_ward(db, edit tx, recall_id, to_id, :passed)
  id
}

// A transfer can't be edited, so its id is enough to say what the person saw.
export mutation withdraw(user: User, edit db: State, edit tx: Tx, id: Text) {
  claim succeeds
    == ((old db).transfers.row(id) is some(it)
      and access.works_on(old db, user, it.from_id)
      and is_waiting(old db, it))
  claim if succeeds { is_settled(old db, db, id, :withdrawn) }
  claim if succeeds and (old db).transfers.row(id) is some(it) {
    sender_has_line(old db, db, tx, it, :offer_withdrawn, "")
  }

  (transfer, terms) = access.transfer(db, user, id)
  _ = access.ward_staff(db, user, transfer.from_id)
  check_waiting(db, transfer, terms)

  post_for_sender(edit db, tx, transfer, :offer_withdrawn, terms.units, "")
  settle(edit db, id, transfer, terms, :withdrawn)
  proof invariants.one_transfer_is_followed(old db, db, id)
}

// The receiver says how many of the units it got, which may be none.
export mutation answer(
  user: User,
  edit db: State,
  edit tx: Tx,
  id: Text,
  units: UnitsOrZero,
  note: Note = "",
) {
  claim succeeds
    == ((old db).transfers.row(id) is some(it)
      and access.works_on(old db, user, it.to_id)
      and is_waiting(old db, it)
      and rules.inside(it.terms) is some(offer)
      and (units == offer.units or (units < offer.units and not is_blank(note))))
  claim if succeeds {
    is_settled(old db, db, id, :answered(Answer {
      accepted: units,
      note,
      at: tx.now,
      author_id: tx.user_id,
    }))
  }

  claim if succeeds { audit.follows(old db, db) }
  claim if succeeds {
    invariants.tallies_follow_transfers(old db, db)
      and invariants.tallies_follow_finds(old db, db)
      and invariants.answers_are_followed(old db, db)
  }

  claim if succeeds and (old db).transfers.row(id) is some(it) {
    every key: (Text, Text, Int) {
      identical(db.history.row(key), (old db).history.row(key))
        or (db.history.row(key) is some(line) and tells_of_answer(line, it, units, note))
    }
  }

  (transfer, terms) = access.transfer(db, user, id)
  _ = access.ward_staff(db, user, transfer.to_id)
  check_waiting(db, transfer, terms)
  check_answer(terms, units, note)

  if Units.of(units) is some(accepted) {
    post_for_sender(edit db, tx, transfer, :passed, accepted, "")
    arrival = Movement { move: :received, units: accepted, other_ward_id: transfer.from_id }
    ledger.post(edit db, tx, transfer.recall_id, transfer.to_id, arrival, note)
  }

  if Units.of(terms.units - units) is some(declined) {
    post_for_sender(edit db, tx, transfer, :offer_declined, declined, note)
  }

  // Between them, those moves take the whole offer off the sender, and hand over what was accepted.
  prove audit.follows(old db, db)
  prove every key: (Text, Text) {
    (was, now) = (rules.tally_in((old db).holdings.row(key)), rules.tally_in(db.holdings.row(key)))
    is_sender = key == (transfer.recall_id, transfer.from_id)
    now.offered - was.offered == (if is_sender { -terms.units } else { 0 })
      and now.passed - was.passed == (if is_sender { units } else { 0 })
      and now.received - was.received
        == (if key == (transfer.recall_id, transfer.to_id) { units } else { 0 })
  }

  reply = Answer { accepted: units, note, at: tx.now, author_id: tx.user_id }
  settle(edit db, id, transfer, terms, :answered(reply))
  proof invariants.no_find_has_moved(old db, db)
  proof invariants.one_transfer_is_followed(old db, db, id)
}

fn check_waiting(db: State, transfer: Transfer, terms: TransferTerms) {
  claim succeeds
    == (rules.is_open(db, transfer.recall_id)
      and db.wards.has(transfer.from_id)
      and db.wards.has(transfer.to_id)
      and terms.status is :waiting)

  notices.check_open(db, transfer.recall_id)
  (sender, receiver) = (wards.find(db, transfer.from_id), wards.find(db, transfer.to_id))
  match terms.status {
    :waiting => {}
    :withdrawn => fail calls.invalid("{sender.details.name} has withdrawn this transfer.")
    :answered(_) =>
      fail calls.invalid("{receiver.details.name} has already answered this transfer.")
  }
}

fn check_answer(terms: TransferTerms, accepted: Int, note: Str) {
  claim succeeds == (accepted == terms.units or (accepted < terms.units and not is_blank(note)))

  if accepted > terms.units {
    fail calls.invalid(
      "They only recorded {terms.units}. Ask them to record the rest.",
      field: "units",
    )
  }

  if accepted < terms.units and is_blank(note) {
    fail calls.invalid(
      "Say why the number is different, so that they know where to look.",
      field: "note",
    )
  }
}

fn post_for_sender(
  edit db: State,
  tx: Tx,
  transfer: Transfer,
  move: Move,
  units: Units,
  note: Note,
) {
  movement = Movement { move, units, other_ward_id: transfer.to_id }
  ledger.post(edit db, tx, transfer.recall_id, transfer.from_id, movement, note)
}

fn settle(edit db: State, id: Str, transfer: Transfer, terms: TransferTerms, status: Status) {
  claim identical(db, State { ..old db, transfers: db.transfers })
  claim db.transfers.differs_only_at((old db).transfers, id)
  claim db.transfers.row(id) is some(saved)
    and (saved.recall_id, saved.from_id, saved.to_id)
      == (transfer.recall_id, transfer.from_id, transfer.to_id)
    and rules.inside(saved.terms) is some(now)
    and (now.units, now.note, now.at, now.author_id, now.status)
      == (terms.units, terms.note, terms.at, terms.author_id, status)

  settled = Private(transfer.from_id, TransferTerms { ..terms, status })
  db.transfers.put(id, Transfer { ..transfer, terms: settled })
}

// ## For proofs

spec fn is_waiting(db: State, transfer: Transfer) -> Bool {
  rules.is_open(db, transfer.recall_id)
    and db.wards.has(transfer.from_id)
    and db.wards.has(transfer.to_id)
    and rules.inside(transfer.terms)?.status is some(:waiting)
}

// Whether this transfer now has that status, and no other has changed. The store's rules then say
// how far the tallies have moved.
spec fn is_settled(before: State, after: State, id: Str, status: Status) -> Bool {
  after.transfers.differs_only_at(before.transfers, id)
    and after.transfers.row(id) is some(saved)
    and rules.inside(saved.terms)?.status == status
}

// Whether the history's one new line is the sender's, and is this move of the transfer's units.
spec fn sender_has_line(
  before: State,
  after: State,
  tx: Tx,
  transfer: Transfer,
  move: Move,
  note: Str,
) -> Bool {
  terms = rules.inside(transfer.terms) else return false
  event = Event.moved(Movement { move, units: terms.units, other_ward_id: transfer.to_id })
  ledger.recorded(before, after, tx, transfer.recall_id, transfer.from_id, event, note)
}

spec fn tells_of_answer(
  line: Private<Entry>,
  transfer: Transfer,
  accepted: Int,
  note: Str,
) -> Bool {
  entry = rules.inside(line) else return false
  terms = rules.inside(transfer.terms) else return false
  :moved(Movement { move, units, other_ward_id }) = entry.event else return false
  is_senders = line.owner == transfer.from_id and other_ward_id == transfer.to_id
  is_receivers = line.owner == transfer.to_id and other_ward_id == transfer.from_id
  match move {
    :passed => is_senders and units == accepted and entry.note == ""
    :received => is_receivers and units == accepted and entry.note == note
    :offer_declined => is_senders and units == terms.units - accepted and entry.note == note
    else => false
  }
}
