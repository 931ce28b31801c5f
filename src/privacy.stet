// Proves that a ward learns nothing of other wards' counts, history, transfers, finds or nil
// reports. Each function calls an export on two States that differ only in those, and claims that
// the reply or the refusal is the same. Nothing calls this code. Add a function here for each new
// export that takes `User`. If an export reads people's accounts, this calls the function that it
// hands them to.
import calls { Seen }
import server/backend { Tx, User }
import server/members { Members }
import ./access { Viewer }
import ./account
import ./checks
import ./findings
import ./finds
import ./handovers
import ./history
import ./nil_reports
import ./questions
import ./recalls { Search, Standing }
import ./reports
import ./roles { Role }
import ./rows { Find, Note, Question, Reason, Recall, Transfer }
import ./state { State }
import ./tally { Pile, Units, UnitsOrZero }
import ./transfers
import ./wards

// This doesn't ask access.stet, or a mistake there would change the rule along with the code.
spec fn differ_only_in_secrets(a: State, b: State, user: User) -> Bool {
  user.role < Role.storekeeper.rank() and look_alike(a, b, a.postings.row(user.id))
}

// Whether the two have the same public tables, and the same rows of this ward's. Other wards' rows,
// and the storeroom's, may be added, removed or changed in any way.
spec fn look_alike(a: State, b: State, ward_id: Text?) -> Bool {
  identical(a.names, b.names)
    and identical(a.addresses, b.addresses)
    and identical(a.wards, b.wards)
    and identical(a.postings, b.postings)
    and identical(a.recalls, b.recalls)
    and every key: (Text, Text) {
      if ward_id == key.1 { identical(a.holdings.row(key), b.holdings.row(key)) }
    }
    and every key: (Text, Text) {
      if ward_id == key.1 { identical(a.nil_reports.row(key), b.nil_reports.row(key)) }
    }
    and every key: (Text, Text, Int) {
      if ward_id == key.1 { identical(a.history.row(key), b.history.row(key)) }
    }
    and every id: Text {
      identical(if_party(a.transfers.row(id), ward_id), if_party(b.transfers.row(id), ward_id))
    }
    and every id: Text {
      identical(if_finder(a.finds.row(id), ward_id), if_finder(b.finds.row(id), ward_id))
    }
    and every id: Text {
      identical(
        if_concerned(a.questions.row(id), ward_id),
        if_concerned(b.questions.row(id), ward_id),
      )
    }
}

spec fn if_party(row: Transfer?, ward_id: Text?) -> Transfer? {
  if row is some(it) and (ward_id == it.from_id or ward_id == it.to_id) { row } else { none }
}

// So even a find that the ward is asked about may differ in any way.
spec fn if_finder(row: Find?, ward_id: Text?) -> Find? {
  if row is some(it) and ward_id == it.ward_id { row } else { none }
}

spec fn if_concerned(row: Question?, ward_id: Text?) -> Question? {
  if row is some(it) and (ward_id == it.finder_id or ward_id == it.asked_id) { row } else { none }
}

type Response<T, E> = replied(T) | refused(E)

fn response<T, E>(call: fn() -> T fails E) -> Response<T, E> {
  :replied(call() catch failure { return :refused(failure) })
}

// ## Queries

fn reads_alike<T, E>(a: State, b: State, query: fn(State) -> T fails E) -> ProofOnly<Bool> {
  (first, second) = (response(() => query(a)), response(() => query(b)))
  proof_only(identical(first, second))
}

pub fn own_account(a: State, b: State, user: User) -> ProofOnly<Bool> fails nothing {
  proved require differ_only_in_secrets(a, b, user)
  claim result

  reads_alike(a, b, db => account.me(user, db))
}

pub fn ward_list(a: State, b: State, user: User) -> ProofOnly<Bool> fails nothing {
  proved require differ_only_in_secrets(a, b, user)
  claim result

  reads_alike(a, b, db => wards.list(user, db))
}

pub fn ward_staffing(a: State, b: State, people: Members, user: User) -> ProofOnly<Bool>
    fails nothing {
  proved require differ_only_in_secrets(a, b, user)
  claim result

  reads_alike(a, b, db => wards.staffing_by_ward(user, db, people))
}

pub fn open_recalls(a: State, b: State, user: User) -> ProofOnly<Bool> fails nothing {
  proved require differ_only_in_secrets(a, b, user)
  claim result

  proof same_revisions(a, b, user)
  reads_alike(a, b, db => recalls.open(user, db))
}

pub fn closed_recalls(a: State, b: State, user: User) -> ProofOnly<Bool> fails nothing {
  proved require differ_only_in_secrets(a, b, user)
  claim result

  proof same_revisions(a, b, user)
  reads_alike(a, b, db => recalls.closed(user, db))
}

pub fn one_recall(a: State, b: State, user: User, id: Text) -> ProofOnly<Bool> fails nothing {
  proved require differ_only_in_secrets(a, b, user)
  claim result

  if access.find_viewer(a, user) is some(viewer) and a.recalls.get(id) is some(recall) {
    proof same_history(a, b, viewer, id)
    proof same_handovers(a, b, viewer, id, recall)
    proof same_findings(a, b, viewer, id)
    proof same_questions(a, b, viewer, id, recall)
  }

  proof same_revisions(a, b, user)
  reads_alike(a, b, db => recalls.one(user, db, id))
}

pub fn inbox(a: State, b: State, user: User) -> ProofOnly<Bool> fails nothing {
  proved require differ_only_in_secrets(a, b, user)
  claim result

  if access.find_viewer(a, user) is some(viewer) {
    open = a.recalls.all_by(it => it.open).to_list()
    prove every (id, recall) in open { handovers_agree(a, b, viewer, id, recall) } by {
      same_handovers(a, b, viewer, id, recall)
    }
  }

  reads_alike(a, b, db => handovers.to_answer(user, db))
}

pub fn questions_to_answer(a: State, b: State, user: User) -> ProofOnly<Bool> fails nothing {
  proved require differ_only_in_secrets(a, b, user)
  claim result

  if access.find_viewer(a, user) is some(viewer) {
    open = a.recalls.all_by(it => it.open).to_list()
    prove every (id, recall) in open { questions_agree(a, b, viewer, id, recall) } by {
      same_questions(a, b, viewer, id, recall)
    }
  }

  reads_alike(a, b, db => findings.to_answer(user, db))
}

// ## Mutations
// What each one saves is in its own claims.

fn writes_alike<T, E>(
  a: State,
  b: State,
  tx: Tx,
  mutation: fn(edit State, edit Tx) -> T fails E,
) -> ProofOnly<Bool> {
  var next_a = copy a, next_b = copy b, tx_a = copy tx, tx_b = copy tx

  // allow(lost-edit): only the reply is wanted
  first = response(() => mutation(edit next_a, edit tx_a))

  // allow(lost-edit): only the reply is wanted
  second = response(() => mutation(edit next_b, edit tx_b))
  proof_only(identical(first, second))
}

pub fn reporting(
  a: State,
  b: State,
  tx: Tx,
  user: User,
  seen: Seen<Standing>,
  pile: Pile,
  units: Units,
  note: Note,
) -> ProofOnly<Bool> fails nothing {
  proved require differ_only_in_secrets(a, b, user)
  claim result

  proof same_revisions(a, b, user)
  writes_alike(a, b, tx, (db, change) => {
    reports.add(user, edit db, edit change, seen, pile, units, note)
  })
}

pub fn taking_back(
  a: State,
  b: State,
  tx: Tx,
  user: User,
  seen: Seen<Standing>,
  pile: Pile,
  units: Units,
  reason: Reason,
) -> ProofOnly<Bool> fails nothing {
  proved require differ_only_in_secrets(a, b, user)
  claim result

  proof same_revisions(a, b, user)
  writes_alike(a, b, tx, (db, change) => {
    reports.take_back(user, edit db, edit change, seen, pile, units, reason)
  })
}

pub fn passing(
  a: State,
  b: State,
  tx: Tx,
  user: User,
  seen: Seen<Standing>,
  to_id: Text,
  units: Units,
  note: Note,
) -> ProofOnly<Bool> fails nothing {
  proved require differ_only_in_secrets(a, b, user)
  claim result

  proof same_revisions(a, b, user)
  proof same_questions_from(a, b, user, seen.value.recall_id, to_id)
  writes_alike(a, b, tx, (db, change) => {
    transfers.pass(user, edit db, edit change, seen, to_id, units, note)
  })
}

pub fn withdrawing(a: State, b: State, tx: Tx, user: User, id: Text) -> ProofOnly<Bool>
    fails nothing {
  proved require differ_only_in_secrets(a, b, user)
  claim result

  writes_alike(a, b, tx, (db, change) => { transfers.withdraw(user, edit db, edit change, id) })
}

pub fn answering(
  a: State,
  b: State,
  tx: Tx,
  user: User,
  id: Text,
  units: UnitsOrZero,
  note: Note,
) -> ProofOnly<Bool> fails nothing {
  proved require differ_only_in_secrets(a, b, user)
  claim result

  writes_alike(a, b, tx, (db, change) => {
    transfers.answer(user, edit db, edit change, id, units, note)
  })
}

pub fn finding(
  a: State,
  b: State,
  tx: Tx,
  user: User,
  seen: Seen<Search>,
  pile: Pile,
  units: Units,
  lender_id: Text?,
  note: Note,
) -> ProofOnly<Bool> fails nothing {
  proved require differ_only_in_secrets(a, b, user)
  claim result

  proof same_revisions(a, b, user)
  proof same_transfers_to_answer(a, b, user, seen.value.standing.recall_id)
  writes_alike(a, b, tx, (db, change) => {
    finds.record(user, edit db, edit change, seen, pile, units, lender_id, note)
  })
}

pub fn withdrawing_find(
  a: State,
  b: State,
  tx: Tx,
  user: User,
  seen: Seen<Standing>,
  id: Text,
  reason: Reason,
) -> ProofOnly<Bool> fails nothing {
  proved require differ_only_in_secrets(a, b, user)
  claim result

  proof same_revisions(a, b, user)
  writes_alike(a, b, tx, (db, change) => {
    finds.withdraw(user, edit db, edit change, seen, id, reason)
  })
}

pub fn answering_question(
  a: State,
  b: State,
  tx: Tx,
  user: User,
  seen: Seen<Standing>,
  id: Text,
  units: UnitsOrZero,
  reason: Note,
) -> ProofOnly<Bool> fails nothing {
  proved require differ_only_in_secrets(a, b, user)
  claim result

  proof same_revisions(a, b, user)
  if a.questions.get(id) is some(question) {
    proof same_transfers_to(a, b, user, seen.value.recall_id, question.finder_id)
  }

  writes_alike(a, b, tx, (db, change) => {
    questions.answer(user, edit db, edit change, seen, id, units, reason)
  })
}

pub fn saying_none(a: State, b: State, tx: Tx, user: User, seen: Seen<Search>) -> ProofOnly<Bool>
    fails nothing {
  proved require differ_only_in_secrets(a, b, user)
  claim result

  proof same_revisions(a, b, user)
  proof same_transfers_to_answer(a, b, user, seen.value.standing.recall_id)
  writes_alike(a, b, tx, (db, change) => { nil_reports.make(user, edit db, edit change, seen) })
}

pub fn taking_back_none(
  a: State,
  b: State,
  tx: Tx,
  user: User,
  seen: Seen<Standing>,
  reason: Reason,
) -> ProofOnly<Bool> fails nothing {
  proved require differ_only_in_secrets(a, b, user)
  claim result

  proof same_revisions(a, b, user)
  writes_alike(a, b, tx, (db, change) => {
    nil_reports.take_back(user, edit db, edit change, seen, reason)
  })
}

// ## Why the refusals agree
// There's one of these for each check in checks.stet that asks whether something is waiting.

proof fn same_transfers_to_answer(a: State, b: State, user: User, recall_id: Str) {
  require differ_only_in_secrets(a, b, user)

  own = a.postings.row(user.id)
  claim checks.has_transfer_to_answer(a, recall_id, own)
    == checks.has_transfer_to_answer(b, recall_id, own)
}

proof fn same_transfers_to(a: State, b: State, user: User, recall_id: Str, finder_id: Str) {
  require differ_only_in_secrets(a, b, user)

  own = a.postings.row(user.id)
  claim checks.is_passing_to(a, recall_id, own, finder_id)
    == checks.is_passing_to(b, recall_id, own, finder_id)
}

proof fn same_questions_from(a: State, b: State, user: User, recall_id: Str, finder_id: Str) {
  require differ_only_in_secrets(a, b, user)

  own = a.postings.row(user.id)
  claim checks.is_asked_about(a, recall_id, own, finder_id)
    == checks.is_asked_about(b, recall_id, own, finder_id)
}

// ## Why the lists agree
// Each list is made from keys that are in order, and both States have the same ones.

proof fn same_line_keys(a: State, b: State, recall_id: Str, ward_id: Str) {
  require look_alike(a, b, ward_id)

  key = (recall_id, ward_id)
  (x, y) = (a.history.keys_in(:under(key)), b.history.keys_in(:under(key)))
  claim identical(x, y)

  prove every line in x { y.has(line) }
  prove every line in y { x.has(line) }
  same_members_sorted(x, y, (p, q) => p < q)
}

proof fn same_revisions(a: State, b: State, user: User) {
  require differ_only_in_secrets(a, b, user)
  claim every key: (Text, Text) { same_length_if_own(a, b, user, key) }

  prove every key: (Text, Text) { same_length_if_own(a, b, user, key) } by {
    if a.postings.row(user.id) == key.1 { same_line_keys(a, b, key.0, key.1) }
  }
}

spec fn same_length_if_own(a: State, b: State, user: User, key: (Text, Text)) -> Bool {
  if a.postings.row(user.id) == key.1 and a.history.keys_in(:under(key)) returns x {
    if b.history.keys_in(:under(key)) returns y { x.size == y.size }
  }
}

proof fn same_entries(a: State, b: State, viewer: Viewer, id: Str) {
  require viewer.own_ward() is not none and look_alike(a, b, viewer.own_ward())
  claim identical(access.entries(a, viewer, id), access.entries(b, viewer, id))

  same_line_keys(a, b, id, viewer.own_ward() else "")
}

proof fn same_history(a: State, b: State, viewer: Viewer, id: Str) {
  require viewer.own_ward() is not none and look_alike(a, b, viewer.own_ward())
  claim if history.lines(a, viewer, id) returns x {
    if history.lines(b, viewer, id) returns y { identical(x, y) }
  }

  same_entries(a, b, viewer, id)
}

proof fn same_transfer_ids(a: State, b: State, viewer: Viewer, id: Str) {
  require viewer.own_ward() is not none and look_alike(a, b, viewer.own_ward())

  (x, y) = (access.transfer_ids(a, viewer, id), access.transfer_ids(b, viewer, id))
  claim identical(x, y)

  prove every key in x { y.has(key) }
  prove every key in y { x.has(key) }
  same_members_sorted(x, y, (p, q) => p < q)
}

proof fn same_handovers(a: State, b: State, viewer: Viewer, id: Str, recall: Recall) {
  require viewer.own_ward() is not none and look_alike(a, b, viewer.own_ward())
  claim handovers_agree(a, b, viewer, id, recall)

  same_transfer_ids(a, b, viewer, id)
}

spec fn handovers_agree(a: State, b: State, viewer: Viewer, id: Str, recall: Recall) -> Bool {
  if handovers.of_recall(a, viewer, id, recall) returns x {
    if handovers.of_recall(b, viewer, id, recall) returns y { identical(x, y) }
  }
}

proof fn same_find_ids(a: State, b: State, viewer: Viewer, id: Str) {
  require viewer.own_ward() is not none and look_alike(a, b, viewer.own_ward())

  (x, y) = (access.find_ids(a, viewer, id), access.find_ids(b, viewer, id))
  claim identical(x, y)

  prove every key in x { y.has(key) }
  prove every key in y { x.has(key) }
  same_members_sorted(x, y, (p, q) => p < q)
}

proof fn same_findings(a: State, b: State, viewer: Viewer, id: Str) {
  require viewer.own_ward() is not none and look_alike(a, b, viewer.own_ward())
  claim if findings.of_recall(a, viewer, id) returns x {
    if findings.of_recall(b, viewer, id) returns y { identical(x, y) }
  }

  same_find_ids(a, b, viewer, id)
}

proof fn same_question_ids(a: State, b: State, viewer: Viewer, id: Str) {
  require viewer.own_ward() is not none and look_alike(a, b, viewer.own_ward())

  (x, y) = (access.question_ids(a, viewer, id), access.question_ids(b, viewer, id))
  claim identical(x, y)

  prove every key in x { y.has(key) }
  prove every key in y { x.has(key) }
  same_members_sorted(x, y, (p, q) => p < q)
}

proof fn same_questions(a: State, b: State, viewer: Viewer, id: Str, recall: Recall) {
  require viewer.own_ward() is not none and look_alike(a, b, viewer.own_ward())
  claim questions_agree(a, b, viewer, id, recall)

  same_question_ids(a, b, viewer, id)
}

spec fn questions_agree(a: State, b: State, viewer: Viewer, id: Str, recall: Recall) -> Bool {
  if findings.questions_of(a, viewer, id, recall) returns x {
    if findings.questions_of(b, viewer, id, recall) returns y { identical(x, y) }
  }
}
