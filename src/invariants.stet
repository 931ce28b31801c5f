// The tests behind `State.invariants`, which say how the rows agree with one another.
import ./rows { Find, Holding, Question, Transfer }
import ./rules { has_nothing, inside, tally_in }
import ./state { State }

// A ward may count more units than it was issued, or fewer, but over a recall that comes to zero.
pub fn units_are_counted_once(before: State, after: State) -> Bool {
  // The sum can't have changed if none of its terms has, which a proof can follow through a loop.
  no_term_changed = after.holdings.all_changes(before.holdings, (_, old_row, new_row) => {
    (was, now) = (tally_in(old_row), tally_in(new_row))
    now.counted() - now.issued == was.counted() - was.issued
  })

  no_term_changed
    or after.holdings.totals_match(
      before.holdings,
      key: holding => holding.recall_id,
      amount: holding => surplus_in(holding),
      totals: after.recalls,
      totals_before: before.recalls,
      total: _ => 0,
    )
}

// What a ward has offered, passed and received is exactly what its transfers add up to.
pub fn tallies_follow_transfers(before: State, after: State) -> Bool {
  offers_match = after.transfers.totals_match(
    before.transfers,
    key: transfer => (copy transfer.recall_id, copy transfer.from_id),
    amount: transfer => waiting_in(transfer),
    totals: after.holdings,
    totals_before: before.holdings,
    total: holding => offered_in(holding),
  )
  departures_match = after.transfers.totals_match(
    before.transfers,
    key: transfer => (copy transfer.recall_id, copy transfer.from_id),
    amount: transfer => accepted_in(transfer),
    totals: after.holdings,
    totals_before: before.holdings,
    total: holding => passed_in(holding),
  )
  arrivals_match = after.transfers.totals_match(
    before.transfers,
    key: transfer => (copy transfer.recall_id, copy transfer.to_id),
    amount: transfer => accepted_in(transfer),
    totals: after.holdings,
    totals_before: before.holdings,
    total: holding => received_in(holding),
  )

  offers_match and departures_match and arrivals_match
}

pub fn tallies_follow_finds(before: State, after: State) -> Bool {
  used_match = after.finds.totals_match(
    before.finds,
    key: find => (copy find.recall_id, copy find.ward_id),
    amount: find => used_left_in(find),
    totals: after.holdings,
    totals_before: before.holdings,
    total: holding => unmatched_used_in(holding),
  )
  set_aside_match = after.finds.totals_match(
    before.finds,
    key: find => (copy find.recall_id, copy find.ward_id),
    amount: find => set_aside_left_in(find),
    totals: after.holdings,
    totals_before: before.holdings,
    total: holding => unmatched_set_aside_in(holding),
  )

  used_match and set_aside_match
}

// What a ward has lent or borrowed, and what a find has had matched to lenders, is exactly what the
// answers add up to.
pub fn answers_are_followed(before: State, after: State) -> Bool {
  lenders_match = after.questions.totals_match(
    before.questions,
    key: question => (copy question.recall_id, copy question.asked_id),
    amount: question => agreed_in(question),
    totals: after.holdings,
    totals_before: before.holdings,
    total: holding => lent_in(holding),
  )
  finders_match = after.questions.totals_match(
    before.questions,
    key: question => (copy question.recall_id, copy question.finder_id),
    amount: question => agreed_in(question),
    totals: after.holdings,
    totals_before: before.holdings,
    total: holding => borrowed_in(holding),
  )
  finds_match = after.questions.totals_match(
    before.questions,
    key: question => copy question.find_id,
    amount: question => agreed_in(question),
    totals: after.finds,
    totals_before: before.finds,
    total: find => matched_in(find),
  )

  lenders_match and finders_match and finds_match
}

// So no ward is left with a question about units that have since been matched or withdrawn.
pub fn questions_follow_finds(before: State, after: State) -> Bool {
  after.questions.totals_match(
    before.questions,
    key: question => copy question.find_id,
    amount: question => unanswered_in(question),
    totals: after.finds,
    totals_before: before.finds,
    total: find => in_question(find),
  )
}

pub fn holdings_are_filed(before: State, after: State) -> Bool {
  after.holdings.all_changes(before.holdings, ((recall_id, ward_id), _, new_row) => {
    new_row is some(holding) and holding.recall_id == recall_id and holding.tally.owner == ward_id
  })
}

pub fn nil_reports_are_from_empty_wards(before: State, after: State) -> Bool {
  after.nil_reports.all_changes(before.nil_reports, (key, _, _) => may_stand(after, key))
    and after.holdings.all_changes(before.holdings, (key, _, _) => may_stand(after, key))
}

fn may_stand(db: State, key: (Text, Text)) -> Bool {
  not db.nil_reports.has(key) or has_nothing(db, key)
}

// ## What each row adds to a total
// These take no optional, since a proof can't follow a total through `tally_in`.

fn surplus_in(holding: Holding) -> Int {
  tally = inside(holding.tally) else return 0
  tally.counted() - tally.issued
}

fn offered_in(holding: Holding) -> Int { (inside(holding.tally) else return 0).offered }
fn passed_in(holding: Holding) -> Int { (inside(holding.tally) else return 0).passed }
fn received_in(holding: Holding) -> Int { (inside(holding.tally) else return 0).received }
fn lent_in(holding: Holding) -> Int { (inside(holding.tally) else return 0).lent }
fn borrowed_in(holding: Holding) -> Int { (inside(holding.tally) else return 0).borrowed }
fn matched_in(find: Find) -> Int { (inside(find.found) else return 0).borrowed }

fn unmatched_used_in(holding: Holding) -> Int {
  (inside(holding.tally) else return 0).unmatched_used
}

fn unmatched_set_aside_in(holding: Holding) -> Int {
  (inside(holding.tally) else return 0).unmatched_set_aside
}

fn used_left_in(find: Find) -> Int {
  if inside(find.found) is some(it) and it.pile is :used { it.unmatched() } else { 0 }
}

fn set_aside_left_in(find: Find) -> Int {
  if inside(find.found) is some(it) and it.pile is :set_aside { it.unmatched() } else { 0 }
}

fn in_question(find: Find) -> Int {
  if inside(find.found) is some(found) and found.question_id is not none {
    found.unmatched()
  } else {
    0
  }
}

fn unanswered_in(question: Question) -> Int {
  if inside(question.terms) is some(it) and it.status is :waiting { it.units } else { 0 }
}

fn agreed_in(question: Question) -> Int {
  if inside(question.terms)?.status is some(:answered(answer)) { answer.accepted } else { 0 }
}

fn waiting_in(transfer: Transfer) -> Int {
  if inside(transfer.terms) is some(terms) and terms.status is :waiting { terms.units } else { 0 }
}

fn accepted_in(transfer: Transfer) -> Int {
  if inside(transfer.terms)?.status is some(:answered(answer)) { answer.accepted } else { 0 }
}

// ## For proofs

// A change to one transfer keeps the totals if its two wards' tallies have moved with it.
pub proof fn one_transfer_is_followed(before: State, after: State, id: Str) {
  require after.transfers.differs_only_at(before.transfers, id)
  require after.holdings.has_same_origin(before.holdings)
  require every key: (Text, Text) { moves_with_transfer(before, after, id, key) }
  claim tallies_follow_transfers(before, after)
}

spec fn moves_with_transfer(before: State, after: State, id: Str, key: (Text, Text)) -> Bool {
  transfer = after.transfers.row(id) else return false
  var waiting = waiting_in(transfer), accepted = accepted_in(transfer)
  if before.transfers.row(id) is some(earlier) {
    if not identical(transfer, Transfer { ..earlier, terms: transfer.terms }) { return false }
    waiting -= waiting_in(earlier)
    accepted -= accepted_in(earlier)
  }

  is_sender = key == (transfer.recall_id, transfer.from_id)
  is_receiver = key == (transfer.recall_id, transfer.to_id)
  (was, now) = (tally_in(before.holdings.row(key)), tally_in(after.holdings.row(key)))
  now.offered - was.offered == (if is_sender { waiting } else { 0 })
    and now.passed - was.passed == (if is_sender { accepted } else { 0 })
    and now.received - was.received == (if is_receiver { accepted } else { 0 })
}

pub proof fn no_find_has_moved(before: State, after: State) {
  require identical(after.finds, before.finds) and identical(after.questions, before.questions)
  require after.holdings.has_same_origin(before.holdings)
  require every key: (Text, Text) {
    (was, now) = (tally_in(before.holdings.row(key)), tally_in(after.holdings.row(key)))
    (now.borrowed, now.lent, now.unmatched_used, now.unmatched_set_aside)
      == (was.borrowed, was.lent, was.unmatched_used, was.unmatched_set_aside)
  }

  claim tallies_follow_finds(before, after) and answers_are_followed(before, after)
}

// A step with one find keeps the totals if its questions and the wards' tallies have moved with it.
// `middle` is from after a waiting question has ended, and before a new one is asked.
pub proof fn one_find_is_followed(before: State, middle: State, after: State, id: Str) {
  require after.finds.differs_only_at(before.finds, id)
  require after.holdings.has_same_origin(before.holdings)
  require only_question_changed(before, middle, pending(before, id))
  require only_question_changed(middle, after, pending(after, id))
  require questions_move_with_find(before, after, id)
  require every key: (Text, Text) { moves_with_find(before, after, id, key) }
  claim tallies_follow_finds(before, after)
  claim answers_are_followed(before, after) by {
    cases (pending(before, id) is none, pending(after, id) is none)
  }

  claim questions_follow_finds(before, after) by {
    cases (pending(before, id) is none, pending(after, id) is none)
  }
}

// The id of the question that's waiting about this find.
spec fn pending(db: State, id: Str) -> Text? {
  try inside((try db.finds.row(id)).found)?.question_id
}

pub spec fn only_question_changed(before: State, after: State, id: Text?) -> Bool {
  match id {
    some(it) => after.questions.differs_only_at(before.questions, it)
    none => identical(after.questions, before.questions)
  }
}

// Whether the question that was waiting has ended, and the one that's now waiting is new.
spec fn questions_move_with_find(before: State, after: State, id: Str) -> Bool {
  find = after.finds.row(id) else return false
  (ended_id, added_id) = (pending(before, id), pending(after, id))
  var agreed = 0
  if ended_id is some(it) {
    earlier = before.finds.row(id) else return false
    was = before.questions.row(it) else return false
    now = after.questions.row(it) else return false
    if not identical(now, Question { ..was, terms: now.terms })
        or (was.recall_id, was.finder_id, was.find_id) != (find.recall_id, find.ward_id, id)
        or (agreed_in(was), unanswered_in(was), unanswered_in(now))
          != (0, in_question(earlier), 0) {
      return false
    }

    agreed = agreed_in(now)
  }

  if added_id is some(it) {
    added = after.questions.row(it) else return false
    if before.questions.row(it) is not none
        or (added.find_id, agreed_in(added), unanswered_in(added)) != (id, 0, in_question(find)) {
      return false
    }
  }

  matched_in(find) - (if before.finds.row(id) is some(earlier) { matched_in(earlier) } else { 0 })
    == agreed
}

spec fn moves_with_find(before: State, after: State, id: Str, key: (Text, Text)) -> Bool {
  find = after.finds.row(id) else return false
  var used = used_left_in(find), set_aside = set_aside_left_in(find), agreed = matched_in(find)
  if before.finds.row(id) is some(earlier) {
    if (earlier.recall_id, earlier.ward_id) != (find.recall_id, find.ward_id) { return false }
    used -= used_left_in(earlier)
    set_aside -= set_aside_left_in(earlier)
    agreed -= matched_in(earlier)
  }

  is_finder = key == (find.recall_id, find.ward_id)
  is_lender = pending(before, id) is some(it)
    and before.questions.row(it) is some(question)
    and key == (find.recall_id, question.asked_id)
  (was, now) = (tally_in(before.holdings.row(key)), tally_in(after.holdings.row(key)))
  now.unmatched_used - was.unmatched_used == (if is_finder { used } else { 0 })
    and now.unmatched_set_aside - was.unmatched_set_aside == (if is_finder { set_aside } else { 0 })
    and now.borrowed - was.borrowed == (if is_finder { agreed } else { 0 })
    and now.lent - was.lent == (if is_lender { agreed } else { 0 })
}
