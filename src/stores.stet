// What a storekeeper enters about a ward: the units that went out to it, and those that came back.
import calls { Seen }
import server/backend { Staff, Tx }
import ./access
import ./checks
import ./ledger
import ./notices
import ./recalls { Standing }
import ./rows { Movement, Note, Reason }
import ./rules
import ./state { State }
import ./tally { Move, Units, UnitsOrZero }
import ./ward_mail
import ./wards

// For a ward that was left out when the recall was opened.
export mutation add_ward(
  staff: Staff,
  edit db: State,
  edit tx: Tx,
  recall_id: Text,
  ward_id: Text,
  units: Units,
) {
  claim succeeds
    == (rules.is_open(old db, recall_id)
      and (old db).wards.has(ward_id)
      and rules.tally_in((old db).holdings.row((recall_id, ward_id))).issued == 0)
  claim if succeeds {
    ledger.posted(old db, db, tx, recall_id, ward_id, Movement { move: :issued, units }, "")
  }

  notices.check_open(db, recall_id)
  ward = wards.find(db, ward_id)
  if access.tally(db, access.storekeeper(staff), recall_id, ward.id).issued > 0 {
    fail calls.invalid("{ward.details.name} is already on this recall. Correct its number instead.")
  }

  ledger.post(edit db, tx, recall_id, ward.id, Movement { move: :issued, units }, "")
  ward_mail.tell_ward(db, edit tx, recall_id, ward.id, :issued)
}

// `units` is how many the ward really was issued.
export mutation correct_issue(
  staff: Staff,
  edit db: State,
  edit tx: Tx,
  seen: Seen<Standing>,
  units: UnitsOrZero,
  reason: Reason,
) {
  spec counts = seen.value.counts
  claim succeeds
    == (may_enter(old db, seen)
      and 0 < (units - counts.issued).abs() <= 1_000_000
      and counts.issued - units <= counts.outstanding - counts.offered)
  claim if succeeds and units > counts.issued {
    checks.saved(old db, db, tx, seen, :issued, units - counts.issued, reason)
  }

  claim if succeeds and units < counts.issued {
    checks.saved(old db, db, tx, seen, :issue_taken_back, counts.issued - units, reason)
  }

  difference = units - checks.unchanged_tally(db, access.storekeeper(staff), seen).issued
  move = if difference > 0 { Move.issued } else { Move.issue_taken_back }

  // Matching found units as issued can take an issue past what one entry may be for.
  if difference < -1_000_000 {
    fail calls.invalid("Take off at most 1,000,000 at a time.", field: "units")
  }

  size = Units.of(difference.abs())
    else fail calls.invalid("That's the number that it has already.", field: "units")
  save(edit db, tx, staff, seen, Movement { move, units: size }, reason)
  if move is :issued {
    ward_mail.tell_ward(db, edit tx, seen.value.recall_id, seen.value.ward_id, :issued)
  }
}

export mutation confirm_return(
  staff: Staff,
  edit db: State,
  edit tx: Tx,
  seen: Seen<Standing>,
  units: Units,
  note: Note = "",
) {
  claim succeeds == (may_enter(old db, seen) and units <= seen.value.counts.set_aside)
  claim if succeeds { checks.saved(old db, db, tx, seen, :returned, units, note) }

  save(edit db, tx, staff, seen, Movement { move: :returned, units }, note)
}

// The units count as set aside on the ward again.
export mutation take_back_return(
  staff: Staff,
  edit db: State,
  edit tx: Tx,
  seen: Seen<Standing>,
  units: Units,
  reason: Reason,
) {
  claim succeeds == (may_enter(old db, seen) and units <= seen.value.counts.returned)
  claim if succeeds {
    checks.saved(old db, db, tx, seen, :return_taken_back, units, reason)
  }

  save(edit db, tx, staff, seen, Movement { move: :return_taken_back, units }, reason)
}

fn save(
  edit db: State,
  tx: Tx,
  staff: Staff,
  seen: Seen<Standing>,
  movement: Movement,
  note: Note,
) {
  current = checks.unchanged_tally(db, access.storekeeper(staff), seen)
  checks.check_fits(current, movement.move, movement.units)
  ledger.post(
    edit db,
    tx,
    seen.value.recall_id,
    wards.find(db, seen.value.ward_id).id,
    movement,
    note,
  )
}

spec fn may_enter(db: State, seen: Seen<Standing>) -> Bool {
  db.wards.has(seen.value.ward_id) and checks.is_current(db, seen)
}
