// Who may see what. Queries and mutations get a ward's private rows from these functions, and don't
// test the user themselves. The storeroom's mutations take `Staff`, which refuses everyone else.
import calls
import server/backend { Staff, User }
import server/private_rows { Private }
import ./roles
import ./rows { Entry, Found, NilReport, Question, QuestionTerms, Transfer, TransferTerms }
import ./rules
import ./state { State }
import ./tally { Tally }

// Whose rows someone may read. Only this module can make one, so a query can't ask as someone else.
pub check Viewer { ward_id: Text? }  // A storekeeper has no ward, and reads every ward's.

// Returns none for someone who hasn't been put on a ward yet.
pub fn find_viewer(db: State, user: User) -> Viewer? {
  claim if result is some(found) and not roles.runs_storeroom(user.role) {
    found.ward_id is not none and found.ward_id == db.postings.row(user.id)
  }

  if roles.runs_storeroom(user.role) { return Viewer { ward_id: none } }
  Viewer { ward_id: try db.postings.get(user.id) }
}

pub fn viewer(db: State, user: User) -> Viewer {
  find_viewer(db, user) else fail calls.forbidden("Ask the storeroom to put you on a ward first.")
}

pub fn Viewer.own_ward(self) -> Text? { @ward_id }

// For someone who wants to speak for a ward, which not even a storekeeper may do.
pub fn ward_staff(db: State, user: User, ward_id: Str) -> Viewer {
  claim succeeds == works_on(db, user, ward_id)
  claim if succeeds { result.ward_id == ward_id }

  if find_viewer(db, user) is some(found) and found.ward_id == ward_id { return found }
  fail calls.forbidden("Only that ward's own staff can do that.")
}

pub spec fn works_on(db: State, user: User, ward_id: Str) -> Bool {
  not roles.runs_storeroom(user.role) and db.postings.row(user.id) == ward_id
}

pub fn storekeeper(_: Staff) -> Viewer { Viewer { ward_id: none } }

// Returns none if the row is another ward's.
pub fn visible<T>(asker: Viewer, stored: Private<T>) -> read T? {
  from stored

  claim (result is not none) == (asker.ward_id is none or asker.ward_id == stored.owner)

  stored.read(private_rows.read_as(asker.ward_id else stored.owner))
}

// Returns none unless the viewer's ward took part.
pub fn visible_transfer_terms(asker: Viewer, stored: Transfer) -> read TransferTerms? {
  from stored

  claim (result is not none)
    == (asker.ward_id is none or asker.ward_id == stored.from_id or asker.ward_id == stored.to_id)

  if asker.ward_id is some(own) and own != stored.from_id and own != stored.to_id { return none }
  stored.terms.read(private_rows.read_as(stored.terms.owner))
}

// Another ward is told just what it would be if there were no such transfer.
pub fn transfer(db: State, user: User, id: Str) -> (Transfer, TransferTerms) {
  claim succeeds == (db.transfers.row(id) is some(stored) and takes_part(db, user, stored))
  claim if succeeds {
    identical(db.transfers.row(id), some(result.0)) and rules.inside(result.0.terms) == result.1
  }

  asker = viewer(db, user)
  if db.transfers.get(id) is some(stored) and visible_transfer_terms(asker, stored) is some(terms) {
    return (copy stored, copy terms)
  }

  fail calls.not_found("There's no such transfer.")
}

spec fn takes_part(db: State, user: User, stored: Transfer) -> Bool {
  roles.runs_storeroom(user.role)
    or db.postings.row(user.id) == stored.from_id
    or db.postings.row(user.id) == stored.to_id
}

// The tallies of a recall that the viewer may see, each with its ward's id. A ward's own rows are
// found by their keys, here and below, so that its reply can't depend on any others.
pub fn tallies(db: State, asker: Viewer, recall_id: Str) -> List<(Text, Tally)> {
  if asker.ward_id is some(own) {
    holding = db.holdings.get((recall_id, own)) else return []
    return [(own, visible(asker, holding.tally) else panic("it's filed under its ward"))]
  }

  holdings = db.holdings.all().under(recall_id).values()
  holdings.filter_map(it => (copy it.tally.owner, copy try visible(asker, it.tally)))
}

// A ward that a recall hasn't reached has an empty tally.
pub fn tally(db: State, asker: Viewer, recall_id: Str, ward_id: Str) -> Tally {
  if asker.ward_id is some(own) and own != ward_id { fail calls.not_found() }
  holding = db.holdings.get((recall_id, ward_id)) else return Tally {}
  visible(asker, holding.tally) else panic("it's filed under its ward")
}

// Returns none unless the ward's nil report still stands.
pub fn nil_report(db: State, asker: Viewer, recall_id: Str, ward_id: Str) -> NilReport? {
  if asker.ward_id is some(own) and own != ward_id { return none }
  stored = try db.nil_reports.get((recall_id, ward_id))
  visible(asker, stored) else panic("it's filed under its ward")
}

// How many lines of history a ward has for a recall. Every change to its counts adds one. This
// and the next list the ward's keys, since privacy.stet can compare those and not two counts.
pub fn line_count(db: State, asker: Viewer, recall_id: Str, ward_id: Str) -> Int {
  if asker.ward_id is some(own) and own != ward_id { fail calls.not_found() }
  db.history.keys_in(:under((recall_id, ward_id))).size
}

// How many lines of a recall's history the viewer may see.
pub fn entry_count(db: State, asker: Viewer, recall_id: Str) -> Int {
  own = asker.ward_id else return db.history.count_under(recall_id)
  db.history.keys_in(:under((recall_id, own))).size
}

// The history of a recall that the viewer may see. Each entry comes with the id of its owner.
pub fn entries(db: State, asker: Viewer, recall_id: Str) -> List<(Text, Entry)> {
  stored = match asker.ward_id {
    some(own) => db.history.keys_in(:under((recall_id, own)))
      .map(key => db.history.get(key) else panic("it was listed"))
    none => db.history.all().under(recall_id).values()
  }

  stored.filter_map(it => (copy it.owner, copy try visible(asker, it)))
}

// The ids of a recall's transfers that the viewer may see, with the oldest first.
pub fn transfer_ids(db: State, asker: Viewer, recall_id: Str) -> List<Text> {
  claim result.strictly_sorted((a, b) => a < b)
  claim every id: Text {
    result.has(id)
      == (db.transfers.row(id) is some(it)
        and it.recall_id == recall_id
        and (asker.own_ward() is none
          or asker.own_ward() == it.from_id
          or asker.own_ward() == it.to_id))
  }

  ids = db.transfers.all_with_key(it => it.recall, recall_id).keys()
  ids.filter(
    id => db.transfers.get(id) is some(it) and visible_transfer_terms(asker, it) is not none
  )
}

// The ids of a recall's finds that the viewer may see, with the oldest first.
pub fn find_ids(db: State, asker: Viewer, recall_id: Str) -> List<Text> {
  claim result.strictly_sorted((a, b) => a < b)
  claim every id: Text {
    result.has(id)
      == (db.finds.row(id) is some(it)
        and it.recall_id == recall_id
        and (asker.own_ward() is none or asker.own_ward() == it.ward_id))
  }

  ids = db.finds.all_with_key(it => it.recall, recall_id).keys()
  ids.filter(
    id => db.finds.get(id) is some(it) and (asker.ward_id is none or asker.ward_id == it.ward_id)
  )
}

// One of this ward's finds in this recall. Any other is refused as if there were no such find.
pub fn find_of(db: State, asker: Viewer, recall_id: Str, ward_id: Str, id: Str) -> Found {
  claim succeeds
    == (rules.found_by(db, recall_id, ward_id, id) is not none
      and (asker.own_ward() is none or asker.own_ward() == ward_id))
  claim if succeeds { rules.found_by(db, recall_id, ward_id, id) == result }

  if db.finds.get(id) is some(it)
      and (it.recall_id, it.ward_id, it.found.owner) == (recall_id, ward_id, ward_id)
      and visible(asker, it.found) is some(shown) {
    return copy shown
  }

  fail calls.not_found("There's no such find.")
}

// Returns none unless the viewer's ward is the finder, or is the one that was asked.
pub fn visible_question_terms(asker: Viewer, stored: Question) -> read QuestionTerms? {
  from stored

  claim (result is not none)
    == (asker.ward_id is none
      or asker.ward_id == stored.finder_id
      or asker.ward_id == stored.asked_id)

  if asker.ward_id is some(own) and own != stored.finder_id and own != stored.asked_id {
    return none
  }

  stored.terms.read(private_rows.read_as(stored.terms.owner))
}

// The ids of a recall's questions that the viewer may see, with the oldest first.
pub fn question_ids(db: State, asker: Viewer, recall_id: Str) -> List<Text> {
  claim result.strictly_sorted((a, b) => a < b)
  claim every id: Text {
    result.has(id)
      == (db.questions.row(id) is some(it)
        and it.recall_id == recall_id
        and (asker.own_ward() is none
          or asker.own_ward() == it.finder_id
          or asker.own_ward() == it.asked_id))
  }

  ids = db.questions.all_with_key(it => it.recall, recall_id).keys()
  ids.filter(
    id => db.questions.get(id) is some(it) and visible_question_terms(asker, it) is not none
  )
}

// A question that was put to the viewer's ward in this recall. Any other is refused as if there
// were no such question.
pub fn question_to(db: State, asker: Viewer, recall_id: Str, id: Str) -> (Question, QuestionTerms) {
  claim succeeds
    == (db.questions.row(id) is some(it)
      and it.recall_id == recall_id
      and asker.own_ward() == it.asked_id)
  claim if succeeds {
    identical(db.questions.row(id), some(result.0)) and rules.inside(result.0.terms) == result.1
  }

  if db.questions.get(id) is some(stored)
      and stored.recall_id == recall_id
      and asker.ward_id == stored.asked_id
      and visible_question_terms(asker, stored) is some(terms) {
    return (copy stored, copy terms)
  }

  fail calls.not_found("There's no such question.")
}
