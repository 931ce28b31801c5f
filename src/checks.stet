// What's checked before a count changes, and what the person is told if it can't.
import calls { Seen }
import server/backend { Tx }
import ./access { Viewer }
import ./ledger
import ./notices
import ./recalls { Search, Standing }
import ./rows { Found, Movement, Transfer }
import ./rules
import ./state { State }
import ./tally { Move, Tally, Units }

// Returns the tally, if the recall is open and the figures are still those that were seen.
// Otherwise two colleagues could each report the same boxes.
pub fn unchanged_tally(db: State, viewer: Viewer, seen: Seen<Standing>) -> Tally {
  claim succeeds
    == (is_current(db, seen)
      and (viewer.own_ward() is none or viewer.own_ward() == seen.value.ward_id))
  claim if succeeds { result == tally_of(db, seen) }

  Standing { recall_id, ward_id, .. } = seen.value
  notices.check_open(db, recall_id)
  seen.check_unchanged(recalls.standing(db, viewer, recall_id, ward_id))
  access.tally(db, viewer, recall_id, ward_id)
}

// As `unchanged_tally`, and the product and the batch have to be those that were seen too.
pub fn check_search(db: State, viewer: Viewer, seen: Seen<Search>) {
  claim succeeds
    == (is_current_search(db, seen)
      and (viewer.own_ward() is none or viewer.own_ward() == seen.value.standing.ward_id))

  Standing { recall_id, ward_id, .. } = seen.value.standing
  notices.check_open(db, recall_id)
  recall = notices.find(db, recall_id)
  standing = recalls.standing(db, viewer, recall_id, ward_id)
  seen.check_unchanged(Search { standing, product: recall.product, batch: recall.batch })
}

// Returns the find and its unmatched units, if it has any and the finder's figures are still those
// that were seen. Every step with a find adds to its finder's history, so this notices each one.
pub fn unmatched_find(db: State, viewer: Viewer, seen: Seen<Standing>, id: Str) -> (Found, Units) {
  claim succeeds
    == (has_unmatched(db, seen, id)
      and (viewer.own_ward() is none or viewer.own_ward() == seen.value.ward_id))
  claim if succeeds {
    find_of(db, seen, id) == result.0 and result.1 == result.0.unmatched()
  }

  _ = unchanged_tally(db, viewer, seen)
  found = access.find_of(db, viewer, seen.value.recall_id, seen.value.ward_id, id)
  units = Units.of(found.unmatched()) else fail calls.invalid("None of this find is unmatched.")
  (found, units)
}

pub fn check_fits(current: Tally, move: Move, units: Units) {
  claim succeeds == current.allows(move, units)

  if current.limit(move) is some(limit) and units > limit {
    fail calls.invalid(why_not(current, move, limit), field: "units")
  }
}

fn why_not(current: Tally, move: Move, limit: Int) -> Text {
  only: Text = match limit {
    0 => "No units are"
    1 => "Only 1 unit is"
    else => "Only {limit.with_commas()} units are"
  }

  match move {
    :use_taken_back => "{only} counted as used."
    :set_aside_taken_back => "{only} set aside."
    :returned => "{only} set aside. The ward has to set units aside before they're returned."
    :return_taken_back => "{only} counted as returned."
    :issue_taken_back => "{only} left to take off. The ward has to correct its own reports first."
    _ if current.offered > 0 =>
      "{only} left to report. The rest are waiting for another ward's answer."
    :lent =>
      "{only} left to report. If you've reported these as something else, take that back first."
    else => "{only} left to report. If you have more, record them as a find."
  }
}

// ## One loan, recorded once
// Either ward may record a loan, so whichever is second has to answer the other first. Nor is
// a find matched while a transfer waits that could be the same loan.

// Refuses in these words if any ward's transfer to this one is waiting. Only the ward itself and
// the storeroom may know that.
pub fn check_no_transfer_to_answer(
  db: State,
  viewer: Viewer,
  recall_id: Str,
  ward_id: Str,
  refusal: Str,
) {
  proved require viewer.own_ward() is none or viewer.own_ward() == ward_id
  claim succeeds == not has_transfer_to_answer(db, recall_id, ward_id)

  if any_waiting_transfer(db, viewer, recall_id, it => it.to_id == ward_id) {
    fail calls.invalid(refusal)
  }
}

// Refuses if the viewer's own transfer to the finder is waiting.
pub fn check_not_passing(db: State, viewer: Viewer, recall_id: Str, finder_id: Str) {
  claim succeeds == not is_passing_to(db, recall_id, viewer.own_ward(), finder_id)

  own = viewer.own_ward()
  if any_waiting_transfer(
    db,
    viewer,
    recall_id,
    it => own == it.from_id and it.to_id == finder_id,
  ) {
    fail calls.invalid(
      "Your transfer to that ward is still waiting. If they're the same boxes, withdraw it. Otherwise wait for its answer."
    )
  }
}

fn any_waiting_transfer(
  db: State,
  viewer: Viewer,
  recall_id: Str,
  is_wanted: fn(Transfer) -> Bool,
) -> Bool {
  access.transfer_ids(db, viewer, recall_id).any(id => {
    db.transfers.get(id) is some(it)
      and is_wanted(it)
      and access.visible_transfer_terms(viewer, it)?.status is some(:waiting)
  })
}

// Refuses if the viewer's ward has a question to answer about the finder's find.
pub fn check_not_asked(db: State, viewer: Viewer, recall_id: Str, finder_id: Str) {
  claim succeeds == not is_asked_about(db, recall_id, viewer.own_ward(), finder_id)

  is_asked = access.question_ids(db, viewer, recall_id).any(id => {
    db.questions.get(id) is some(it)
      and viewer.own_ward() == it.asked_id
      and it.finder_id == finder_id
      and access.visible_question_terms(viewer, it)?.status is some(:waiting)
  })

  if is_asked {
    fail calls.invalid(
      "Answer the question about that ward's find first. It may be the same boxes."
    )
  }
}

// ## For proofs

pub spec fn has_transfer_to_answer(db: State, recall_id: Str, ward_id: Text?) -> Bool {
  any id: Text {
    db.transfers.row(id) is some(it)
      and it.recall_id == recall_id
      and ward_id == it.to_id
      and rules.inside(it.terms)?.status is some(:waiting)
  }
}

pub spec fn is_passing_to(db: State, recall_id: Str, from_id: Text?, to_id: Str) -> Bool {
  any id: Text {
    db.transfers.row(id) is some(it)
      and it.recall_id == recall_id
      and from_id == it.from_id
      and it.to_id == to_id
      and rules.inside(it.terms)?.status is some(:waiting)
  }
}

pub spec fn is_asked_about(db: State, recall_id: Str, ward_id: Text?, finder_id: Str) -> Bool {
  any id: Text {
    db.questions.row(id) is some(it)
      and it.recall_id == recall_id
      and ward_id == it.asked_id
      and it.finder_id == finder_id
      and rules.inside(it.terms)?.status is some(:waiting)
  }
}

pub spec fn tally_of(db: State, seen: Seen<Standing>) -> Tally {
  rules.tally_in(db.holdings.row((seen.value.recall_id, seen.value.ward_id)))
}

// Whether the recall is open, and the ward's figures and history are still those that were seen.
pub spec fn is_current(db: State, seen: Seen<Standing>) -> Bool { still_stands(db, seen.value) }

pub spec fn is_current_search(db: State, seen: Seen<Search>) -> Bool {
  still_stands(db, seen.value.standing)
    and db.recalls.row(seen.value.standing.recall_id) is some(it)
    and (it.product, it.batch) == (seen.value.product, seen.value.batch)
}

spec fn still_stands(db: State, standing: Standing) -> Bool {
  Standing { recall_id, ward_id, counts, revision } = standing
  rules.is_open(db, recall_id)
    and counts == rules.tally_in(db.holdings.row((recall_id, ward_id))).counts()
    and revision == db.history.count_in(:under((recall_id, ward_id)))
}

pub spec fn find_of(db: State, seen: Seen<Standing>, id: Str) -> Found? {
  rules.found_by(db, seen.value.recall_id, seen.value.ward_id, id)
}

pub spec fn has_unmatched(db: State, seen: Seen<Standing>, id: Str) -> Bool {
  is_current(db, seen) and find_of(db, seen, id) is some(found) and found.unmatched() > 0
}

// Whether the only change is this move, on the ward whose figures were seen.
pub spec fn saved(
  before: State,
  after: State,
  tx: Tx,
  seen: Seen<Standing>,
  move: Move,
  units: Units,
  note: Str,
) -> Bool {
  Standing { recall_id, ward_id, .. } = seen.value
  ledger.posted(before, after, tx, recall_id, ward_id, Movement { move, units }, note)
}
