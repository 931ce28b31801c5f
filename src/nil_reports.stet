// In a nil report, an empty ward says that it has looked, and has none. It changes no count, and
// ledger.stet ends it when one changes.
import calls { Seen }
import server/backend { Tx, User }
import server/private_rows { Private }
import ./access
import ./checks
import ./ledger
import ./recalls { Search, Standing }
import ./rows { Event, NilReport, Reason }
import ./reports
import ./rules
import ./state { State }

export mutation make(user: User, edit db: State, edit tx: Tx, seen: Seen<Search>) {
  spec ward = seen.value.standing
  spec key = (ward.recall_id, ward.ward_id)
  claim succeeds
    == (access.works_on(old db, user, ward.ward_id)
      and checks.is_current_search(old db, seen)
      and (ward.counts.issued, ward.counts.received, ward.counts.unmatched) == (0, 0, 0)
      and (old db).nil_reports.row(key) is none
      and not checks.has_transfer_to_answer(old db, ward.recall_id, ward.ward_id))
  claim if succeeds {
    only_adds_line(old db, db, tx, ward, :nil_reported, "")
      and db.nil_reports.row(key) is some(saved)
      and rules.inside(saved) == NilReport { at: tx.now, author_id: tx.user_id }
  }

  Standing { recall_id, ward_id, counts, .. } = seen.value.standing
  viewer = access.ward_staff(db, user, ward_id)
  checks.check_search(db, viewer, seen)
  if not counts.is_empty() {
    fail calls.invalid("Your ward was issued some of this batch, or has received or found some.")
  }

  if access.nil_report(db, viewer, recall_id, ward_id) is not none {
    fail calls.invalid("Your ward has already said that it has none.")
  }

  refusal = "Answer the transfer to your ward first."
  checks.check_no_transfer_to_answer(db, viewer, recall_id, ward_id, refusal)

  report = NilReport { at: tx.now, author_id: tx.user_id }
  db.nil_reports.insert((recall_id, ward_id), Private(ward_id, report))
  ledger.record(edit db, tx, recall_id, ward_id, :nil_reported, "")
}

export mutation take_back(
  user: User,
  edit db: State,
  edit tx: Tx,
  seen: Seen<Standing>,
  reason: Reason,
) {
  spec key = (seen.value.recall_id, seen.value.ward_id)
  claim succeeds
    == (reports.may_report(old db, user, seen) and (old db).nil_reports.row(key) is not none)
  claim if succeeds {
    only_adds_line(old db, db, tx, seen.value, :nil_taken_back, reason)
      and db.nil_reports.row(key) is none
  }

  Standing { recall_id, ward_id, .. } = seen.value
  viewer = access.ward_staff(db, user, ward_id)
  _ = checks.unchanged_tally(db, viewer, seen)
  if access.nil_report(db, viewer, recall_id, ward_id) is none {
    fail calls.invalid("Your ward isn't down as having none.")
  }

  db.nil_reports.remove((recall_id, ward_id))
  ledger.record(edit db, tx, recall_id, ward_id, :nil_taken_back, reason)
}

// ## For proofs

// Whether nothing has changed but this ward's nil report, and this one new line in its history.
spec fn only_adds_line(
  before: State,
  after: State,
  tx: Tx,
  ward: Standing,
  event: Event,
  note: Str,
) -> Bool {
  identical(after, State { ..before, history: after.history, nil_reports: after.nil_reports })
    and after.nil_reports.differs_only_at(before.nil_reports, (ward.recall_id, ward.ward_id))
    and ledger.recorded(before, after, tx, ward.recall_id, ward.ward_id, event, note)
}
