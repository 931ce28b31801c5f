// What a ward says about the units that it holds.
import calls { Seen }
import server/backend { Tx, User }
import ./access
import ./checks
import ./ledger
import ./recalls { Standing }
import ./rows { Movement, Note, Reason }
import ./state { State }
import ./tally { Move, Pile, Units }

export mutation add(
  user: User,
  edit db: State,
  edit tx: Tx,
  seen: Seen<Standing>,
  pile: Pile,
  units: Units,
  note: Note = "",
) {
  spec counts = seen.value.counts
  claim succeeds
    == (may_report(old db, user, seen) and units <= counts.outstanding - counts.offered)
  claim if succeeds and pile is :used { checks.saved(old db, db, tx, seen, :used, units, note) }
  claim if succeeds and pile is :set_aside {
    checks.saved(old db, db, tx, seen, :set_aside, units, note)
  }

  move = if pile is :used { Move.used } else { Move.set_aside }
  save(edit db, tx, user, seen, Movement { move, units }, note)
}

// Makes units outstanding again.
export mutation take_back(
  user: User,
  edit db: State,
  edit tx: Tx,
  seen: Seen<Standing>,
  pile: Pile,
  units: Units,
  reason: Reason,
) {
  spec counted = if pile is :used { seen.value.counts.used } else { seen.value.counts.set_aside }
  claim succeeds == (may_report(old db, user, seen) and units <= counted)
  claim if succeeds and pile is :used {
    checks.saved(old db, db, tx, seen, :use_taken_back, units, reason)
  }

  claim if succeeds and pile is :set_aside {
    checks.saved(old db, db, tx, seen, :set_aside_taken_back, units, reason)
  }

  move = if pile is :used { Move.use_taken_back } else { Move.set_aside_taken_back }
  save(edit db, tx, user, seen, Movement { move, units }, reason)
}

fn save(edit db: State, tx: Tx, user: User, seen: Seen<Standing>, movement: Movement, note: Note) {
  Standing { recall_id, ward_id, .. } = seen.value
  current = checks.unchanged_tally(db, access.ward_staff(db, user, ward_id), seen)
  checks.check_fits(current, movement.move, movement.units)
  ledger.post(edit db, tx, recall_id, ward_id, movement, note)
}

pub spec fn may_report(db: State, user: User, seen: Seen<Standing>) -> Bool {
  access.works_on(db, user, seen.value.ward_id) and checks.is_current(db, seen)
}
