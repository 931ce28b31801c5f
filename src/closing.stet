// How a storekeeper ends a recall, and takes it up again.
import calls { Seen }
import server/backend { Staff, Tx }
import ../share/typed_text { is_blank }
import ./access
import ./ledger
import ./notices
import ./recalls { Summary }
import ./rows { Note, Recall, storeroom }
import ./state { State }
import ./ward_mail
import ./work

// Units that are missing stay outstanding, and the reason is kept for the storeroom.
export mutation close(
  staff: Staff,
  edit db: State,
  edit tx: Tx,
  seen: Seen<Summary>,
  reason: Note = "",
) {
  id = seen.value.id
  notices.check_open(db, id)
  recall = notices.find(db, id)
  current = recalls.summary(db, access.storekeeper(staff), id, recall)
  seen.check_unchanged(current)
  if not current.counts.is_settled() and is_blank(reason) {
    fail calls.invalid(
      "Say why it's being closed before every unit is back and matched.",
      field: "reason",
    )
  }

  db.recalls.put(id, Recall { ..recall, closed_at: tx.now })
  ledger.record(edit db, tx, id, storeroom, :closed, reason)
}

export mutation reopen(staff: Staff, edit db: State, edit tx: Tx, seen: Seen<Summary>) {
  id = seen.value.id
  recall = notices.find(db, id)
  if recall.closed_at is none { fail calls.invalid("This recall is already open.") }
  seen.check_unchanged(recalls.summary(db, access.storekeeper(staff), id, recall))

  db.recalls.put(id, Recall { ..recall, closed_at: none })
  ledger.record(edit db, tx, id, storeroom, :reopened, "")
  for ward_id in work.wards_with_work(db, staff, id) {
    ward_mail.tell_ward(db, edit tx, id, ward_id, :reopened)
  }
}
