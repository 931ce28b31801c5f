// A nil report is an empty ward's word that it has looked, and has none. It changes no count, and
// ledger.stet ends it when one changes.
import calls { Seen }
import server/backend { Tx, User }
import server/private_rows { Private }
import ./access
import ./checks
import ./ledger
import ./recalls { Search, Standing }
import ./rows { NilReport, Reason }
import ./state { State }

export mutation make(user: User, edit db: State, edit tx: Tx, seen: Seen<Search>) {
  Standing { recall_id, ward_id, counts, .. } = seen.value.standing
  viewer = access.ward_staff(db, user, ward_id)
  checks.check_search(db, viewer, seen)
  if not counts.is_empty() {
    fail calls.invalid("Your ward was issued some of this batch, or has received or found some.")
  }

  if access.nil_report(db, viewer, recall_id, ward_id) is not none {
    fail calls.invalid("Your ward has already said that it has none.")
  }

  if checks.does_transfer_wait(db, viewer, recall_id) {
    fail calls.invalid("Answer the transfer to your ward first.")
  }

  report = NilReport { at: tx.now, author_id: tx.user_id }
  db.nil_reports.insert((recall_id, ward_id), Private(ward_id, report))
  ledger.record(edit db, tx, recall_id, ward_id, :nil_reported, "")
}

export mutation take_back(
  user: User,
  edit db: State,
  edit tx: Tx,
  seen: Seen<Standing>,
  reason: Reason,
) {
  Standing { recall_id, ward_id, .. } = seen.value
  viewer = access.ward_staff(db, user, ward_id)
  _ = checks.unchanged_tally(db, viewer, seen)
  if access.nil_report(db, viewer, recall_id, ward_id) is none {
    fail calls.invalid("Your ward isn't down as having none.")
  }

  db.nil_reports.remove((recall_id, ward_id))
  ledger.record(edit db, tx, recall_id, ward_id, :nil_taken_back, reason)
}
