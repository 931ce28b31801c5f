// The only code that writes counts and history, so that neither is written without the other.
import server/private_rows { Private }
import server/saved_state { Tx }
import ./audit
import ./rows { Entry, Event, Find, Found, Holding, Mention, Movement, Note, Question }
import ./rules
import ./state { State }
import ./tally { Move, Tally, Units, UnitsOrZero }

// Changes a ward's tally. It reads that whoever is asking, since acknowledging a transfer changes
// the sender's, and so it returns nothing and refuses nothing. Check first that the move is
// allowed. No move leaves an empty ward empty, so each one ends the ward's nil report.
pub fn post(edit db: State, tx: Tx, recall_id: Str, ward_id: Str, movement: Movement, note: Note) {
  claim posted(old db, db, tx, recall_id, ward_id, movement, note)
  claim audit.follows(old db, db)

  tally = tally_of(db, recall_id, ward_id).after(movement.move, movement.units)
  db.holdings.put((recall_id, ward_id), Holding { recall_id, tally: Private(ward_id, tally) })
  db.nil_reports.remove((recall_id, ward_id))
  record(edit db, tx, recall_id, ward_id, :moved(movement), note)
  prove audit.has_moved(
    rules.tally_in((old db).holdings.row((recall_id, ward_id))),
    tally,
    movement.move,
    movement.units,
  ) by {
    cases movement.move
  }

  prove identical(rules.tally_in(db.holdings.row((recall_id, ward_id))), tally)
  proof audit.one_line_follows(old db, db, recall_id, ward_id)
}

// `issues` has each ward's id and units. The claims carry the store's rules through the loop.
pub fn post_issues(edit db: State, tx: Tx, recall_id: Str, issues: [(Text, Units)]) {
  claim rules.only_issues(old db, db, recall_id) and rules.only_appends(old db, db, tx)
  claim audit.follows(old db, db)
  claim identical(db, State {
    ..old db,
    holdings: db.holdings,
    history: db.history,
    nil_reports: db.nil_reports,
  })

  claim issues_end_nil_reports(old db, db)
  claim every id: Text {
    newly_issued(old db, db, recall_id, id) == share_of(issues, id)
  }

  for done, (ward_id, units) in issues {
    invariant every id: Text {
      newly_issued(old db, db, recall_id, id) == share_of(issues[..done], id)
    }

    invariant rules.only_issues(old db, db, recall_id)
    invariant issues_end_nil_reports(old db, db)
    invariant rules.only_appends(old db, db, tx)
    invariant audit.follows(old db, db)

    post(edit db, tx, recall_id, ward_id, Movement { move: :issued, units }, "")
  }
}

// The finder's side of a lender's answer. Like `post`, it reads rows that the lender may not see,
// so it returns nothing and refuses nothing.
pub fn post_answer(
  edit db: State,
  tx: Tx,
  id: Str,
  question: Question,
  asked: Units,
  agreed: UnitsOrZero,
  reason: Note,
) {
  spec finder = (question.recall_id, question.finder_id)
  claim identical(db, State {
    ..old db,
    holdings: db.holdings,
    history: db.history,
    finds: db.finds,
    nil_reports: db.nil_reports,
  })

  claim audit.follows(old db, db) and rules.only_appends(old db, db, tx)
  claim has_grown(old db, db, finder)
  claim if agreed > 0 {
    ends_nil_report(old db, db, finder)
  } else {
    identical(db.nil_reports, (old db).nil_reports)
  }

  claim db.finds.differs_only_at((old db).finds, question.find_id)
  claim rules.found_by(old db, question.recall_id, question.finder_id, question.find_id)
      is some(was)
    and rules.found_by(db, question.recall_id, question.finder_id, question.find_id) is some(now)
    and was.question_id == id
    and was.unmatched() == asked
    and identical(now, Found { ..was, borrowed: now.borrowed, question_id: none })
    and now.borrowed == was.borrowed + agreed
    and match Units.of(agreed) {
      some(units) =>
        moved(old db, db, question.recall_id, question.finder_id, :borrowed(was.pile), units)
      none => identical(db.holdings, (old db).holdings)
    }

  Question { recall_id, find_id, finder_id, asked_id, .. } = question
  find = db.finds.get(find_id) else panic("a find is never removed")
  found = find.found.read(private_rows.read_as(finder_id)) else panic("it's the finder's")
  if (find.recall_id, find.ward_id) != (recall_id, finder_id)
      or found.question_id != id
      or found.unmatched() != asked {
    panic("a waiting question is about all of its find's unmatched units")
  }

  if Units.of(agreed) is some(units) {
    movement = Movement { move: :borrowed(found.pile), units, other_ward_id: asked_id }
    post(edit db, tx, recall_id, finder_id, movement, "")
  }

  if Units.of(asked - agreed) is some(units) {
    record(
      edit db,
      tx,
      recall_id,
      finder_id,
      :disowned(Mention { units, other_ward_id: asked_id }),
      reason,
    )
  }

  matched = Found { ..found, borrowed: found.borrowed + agreed, question_id: none }
  db.finds.put(find_id, Find { recall_id, ward_id: finder_id, found: Private(finder_id, matched) })
}

pub fn record(edit db: State, tx: Tx, recall_id: Str, owner: Str, event: Event, note: Note) {
  claim recorded(old db, db, tx, recall_id, owner, event, note)
  claim identical(db, State { ..old db, history: db.history })
  claim if event is not :moved(_) { audit.follows(old db, db) }

  line = db.history.count_under((recall_id, owner))
  entry = Entry { at: tx.now, author_id: tx.user_id, event, note }
  db.history.insert((recall_id, owner, line), Private(owner, entry))
  if event is not :moved(_) {
    proof audit.one_line_follows(old db, db, recall_id, owner)
  }
}

// Writes an `:amended` line in the history of each ward that has counts of this recall.
pub fn record_new_name(edit db: State, tx: Tx, recall_id: Str, note: Note) {
  claim identical(db, State { ..old db, history: db.history })
  claim rules.only_appends(old db, db, tx) and audit.follows(old db, db)
  claim adds_no_report(old db, db)
  claim every key: (Text, Text) {
    if key.0 == recall_id and db.holdings.row(key) is not none { has_grown(old db, db, key) }
  }

  keys = db.holdings.keys_in(:under(recall_id))
  for done, (_, ward_id) in keys {
    invariant rules.only_appends(old db, db, tx) and audit.follows(old db, db)
    invariant adds_no_report(old db, db)
    invariant every key in keys[..done] { has_grown(old db, db, key) }

    record(edit db, tx, recall_id, ward_id, :amended, note)
  }
}

// Ends each of this recall's nil reports, and says so in its ward's history.
pub fn lapse_nil_reports(edit db: State, tx: Tx, recall_id: Str, note: Note) {
  claim identical(db, State { ..old db, history: db.history, nil_reports: db.nil_reports })
  claim rules.only_appends(old db, db, tx) and audit.follows(old db, db)
  claim adds_no_report(old db, db) and only_lapses(old db, db, recall_id)
  claim every key: (Text, Text) { key.0 != recall_id or db.nil_reports.row(key) is none }

  keys = db.nil_reports.keys_in(:under(recall_id))
  for done, (_, ward_id) in keys {
    invariant rules.only_appends(old db, db, tx) and audit.follows(old db, db)
    invariant adds_no_report(old db, db) and only_lapses(old db, db, recall_id)
    invariant every key in keys[..done] { db.nil_reports.row(key) is none }

    db.nil_reports.remove((recall_id, ward_id))
    record(edit db, tx, recall_id, ward_id, :nil_lapsed, note)
  }
}

fn tally_of(db: State, recall_id: Str, ward_id: Str) -> Tally {
  holding = db.holdings.get((recall_id, ward_id)) else return Tally {}
  if holding.recall_id != recall_id { panic("it's filed under its recall") }
  holding.tally.read(private_rows.read_as(ward_id)) else panic("it's filed under its ward")
}

// ## For proofs

// Whether `after` is `before` with just this move made on the ward's tally, and put in its history.
// The ward is left with no nil report.
pub spec fn posted(
  before: State,
  after: State,
  tx: Tx,
  recall_id: Str,
  ward_id: Str,
  movement: Movement,
  note: Str,
) -> Bool {
  identical(after, State {
    ..before,
    holdings: after.holdings,
    history: after.history,
    nil_reports: after.nil_reports,
  })
    and ends_nil_report(before, after, (recall_id, ward_id))
    and recorded(before, after, tx, recall_id, ward_id, :moved(movement), note)
    and moved(before, after, recall_id, ward_id, movement.move, movement.units)
}

pub spec fn ends_nil_report(before: State, after: State, key: (Text, Text)) -> Bool {
  after.nil_reports.differs_only_at(before.nil_reports, key) and after.nil_reports.row(key) is none
}

// Whether the wards that have been issued more have no nil report, and no other has changed.
spec fn issues_end_nil_reports(before: State, after: State) -> Bool {
  after.nil_reports.has_same_origin(before.nil_reports) and every key: (Text, Text) {
    if newly_issued(before, after, key.0, key.1) > 0 {
      after.nil_reports.row(key) is none
    } else {
      identical(after.nil_reports.row(key), before.nil_reports.row(key))
        and identical(after.holdings.row(key), before.holdings.row(key))
    }
  }
}

// Whether the holdings differ only by this move on the ward's tally.
spec fn moved(
  before: State,
  after: State,
  recall_id: Str,
  ward_id: Str,
  move: Move,
  units: Units,
) -> Bool {
  key = (recall_id, ward_id)
  was = rules.tally_in(before.holdings.row(key))
  after.holdings.differs_only_at(before.holdings, key)
    and (before.holdings.row(key) is none
      or (before.holdings.row(key) is some(earlier)
        and earlier.recall_id == recall_id
        and earlier.tally.owner == ward_id))
    and after.holdings.row(key) is some(holding)
    and holding.recall_id == recall_id
    and holding.tally.owner == ward_id
    and rules.inside(holding.tally) is some(now)
    and audit.has_moved(was, now, move, units)
}

// Whether the history has just one more line, which is this.
pub spec fn recorded(
  before: State,
  after: State,
  tx: Tx,
  recall_id: Str,
  owner: Str,
  event: Event,
  note: Str,
) -> Bool {
  line = before.history.count_in(:under((recall_id, owner)))
  line <= 1 << 50
    and before.history.row((recall_id, owner, line)) is none
    and after.history.differs_only_at(before.history, (recall_id, owner, line))
    and after.history.row((recall_id, owner, line)) is some(stored)
    and stored.owner == owner
    and rules.inside(stored) is some(entry)
    and (entry.at, entry.author_id, entry.event, entry.note) == (tx.now, tx.user_id, event, note)
}

spec fn has_grown(before: State, after: State, key: (Text, Text)) -> Bool {
  after.history.count_in(:under(key)) > before.history.count_in(:under(key))
}

// Whether the nil reports differ only in that some of this recall's have gone, each with a line.
spec fn only_lapses(before: State, after: State, recall_id: Str) -> Bool {
  after.nil_reports.has_same_origin(before.nil_reports) and every key: (Text, Text) {
    identical(after.nil_reports.row(key), before.nil_reports.row(key))
      or (key.0 == recall_id
        and after.nil_reports.row(key) is none
        and has_grown(before, after, key))
  }
}

spec fn adds_no_report(before: State, after: State) -> Bool {
  every key: (Text, Text, Int) {
    if rules.is_report(after.history.row(key)) { rules.is_report(before.history.row(key)) }
  }
}

pub spec fn newly_issued(before: State, after: State, recall_id: Str, ward_id: Str) -> Int {
  key = (recall_id, ward_id)
  rules.tally_in(after.holdings.row(key)).issued - rules.tally_in(before.holdings.row(key)).issued
}

pub spec fn share_of(issues: [(Text, Units)], ward_id: Str) -> Int {
  issues.sum(((id, units)) => if id == ward_id { units } else { 0 })
}
