// The tests behind `State.rules`. Each compares the State before a change with the State after it,
// and only reads the rows that changed.
import server/private_rows { Private }
import server/saved_state { Tx }
import ../share/typed_text { name_key }
import ./roles
import ./rows {
  Entry, Find, Found, Holding, NilReport, Question, QuestionTerms, Recall, Transfer, TransferTerms,
  batch_key,
}
import ./state { State }
import ./tally { Tally }

// ## Who may change what

pub fn names_are_own(before: State, after: State, tx: Tx) -> Bool {
  roles.runs_storeroom(tx.role)
    or after.names.all_changes(before.names, (user_id, _, _) => user_id == tx.user_id)
}

pub fn leaves_storeroom_alone(before: State, after: State) -> Bool {
  after.wards.all_changes(before.wards, (_, _, _) => false)
    and after.postings.all_changes(before.postings, (_, _, _) => false)
    and after.recalls.all_changes(before.recalls, (_, _, _) => false)
    and after.holdings.all_changes(before.holdings, (_, old_row, new_row) => {
      (was, now) = (tally_in(old_row), tally_in(new_row))
      now.issued == was.issued and now.returned == was.returned
    })
}

// Others may confirm a return or match a find, which leaves what the ward has said as it was.
pub fn reports_are_own(before: State, after: State, tx: Tx) -> Bool {
  after.holdings.all_changes(before.holdings, ((_, ward_id), old_row, new_row) => {
    (was, now) = (tally_in(old_row), tally_in(new_row))
    works_on(before, tx, ward_id)
      or (said_used(now) == said_used(was) and said_set_aside(now) == said_set_aside(was))
  })
}

fn said_used(tally: Tally) -> Int { tally.used + tally.unmatched_used }

fn said_set_aside(tally: Tally) -> Int {
  tally.set_aside + tally.returned + tally.unmatched_set_aside
}

pub fn transfers_have_consent(before: State, after: State, tx: Tx) -> Bool {
  after.transfers.all_changes(before.transfers, (_, old_row, new_row) => {
    transfer = new_row else return false
    status = inside(transfer.terms)?.status else return false
    decider = if status is :answered(_) { transfer.to_id } else { transfer.from_id }
    is_in_order = match old_row {
      none => status is :waiting
      some(earlier) => only_settles(earlier, transfer)
    }

    is_in_order and works_on(before, tx, decider)
  })
}

// Whether `was` is waiting, and `now` differs from it in nothing but its status.
fn only_settles(was: Transfer, now: Transfer) -> Bool {
  terms = inside(now.terms) else return false
  (was.recall_id, was.from_id, was.to_id) == (now.recall_id, now.from_id, now.to_id)
    and inside(was.terms) == TransferTerms { ..terms, status: :waiting }
}

pub fn finds_are_own(before: State, after: State, tx: Tx) -> Bool {
  after.finds.all_changes(before.finds, (_, old_row, new_row) => {
    find = new_row else return false
    now = inside(find.found) else return false
    is_finder = works_on(before, tx, find.ward_id)
    earlier = old_row
      else return is_finder and find.found.owner == find.ward_id and now.unmatched() == now.units
    was = inside(earlier.found) else return false
    only_settles_more(earlier, find)
      and (now.withdrawn == was.withdrawn or (is_finder and now.unmatched() == 0))
      and (now.issued == was.issued or roles.runs_storeroom(tx.role))
  })
}

// Whether what was found is as it was, and no unit that was matched or withdrawn has come back.
fn only_settles_more(earlier: Find, find: Find) -> Bool {
  was = inside(earlier.found) else return false
  now = inside(find.found) else return false
  (earlier.recall_id, earlier.ward_id, earlier.found.owner)
      == (find.recall_id, find.ward_id, find.found.owner)
    and (was.units, was.pile, was.note, was.at, was.author_id)
      == (now.units, now.pile, now.note, now.at, now.author_id)
    and now.borrowed >= was.borrowed
    and now.issued >= was.issued
    and now.withdrawn >= was.withdrawn
}

pub fn questions_have_consent(before: State, after: State, tx: Tx) -> Bool {
  after.questions.all_changes(before.questions, (_, old_row, new_row) => {
    question = new_row else return false
    status = inside(question.terms)?.status else return false
    is_in_order = match old_row {
      none => status is :waiting and is_about_its_find(after, question)
      some(earlier) => only_ends(earlier, question)
    }

    is_in_order
      and if status is :answered(_) {
        works_on(before, tx, question.asked_id)
      } else {
        roles.runs_storeroom(tx.role) or works_on(before, tx, question.finder_id)
      }
  })
}

fn is_about_its_find(db: State, question: Question) -> Bool {
  db.finds.get(question.find_id) is some(find)
    and (find.recall_id, find.ward_id) == (question.recall_id, question.finder_id)
}

// Whether `was` is waiting, and `now` differs from it in nothing but its status.
fn only_ends(was: Question, now: Question) -> Bool {
  terms = inside(now.terms) else return false
  (was.recall_id, was.find_id, was.finder_id, was.asked_id)
      == (now.recall_id, now.find_id, now.finder_id, now.asked_id)
    and inside(was.terms) == QuestionTerms { ..terms, status: :waiting }
}

// While a ward stays empty and the product and batch stay the same, nobody else can end its nil
// report.
pub fn nil_reports_are_own(before: State, after: State, tx: Tx) -> Bool {
  after.nil_reports.all_changes(before.nil_reports, (key, old_row, new_row) => {
    (recall_id, ward_id) = key
    stored = new_row
      else return works_on(before, tx, ward_id)
        or not (has_nothing(before, key) and has_nothing(after, key))
        or is_another_search(before.recalls.get(recall_id), after.recalls.get(recall_id))
    old_row is none
      and works_on(before, tx, ward_id)
      and stored.owner == ward_id
      and inside(stored) == NilReport { at: tx.now, author_id: tx.user_id }
  })
}

// Whether every one of this ward's figures is zero. `key` is the recall's id and the ward's.
pub fn has_nothing(db: State, key: (Text, Text)) -> Bool {
  tally_in(db.holdings.get(key)) == Tally {}
}

// Whether the wards have something else to look for.
fn is_another_search(old_row: Recall?, new_row: Recall?) -> Bool {
  old_row is some(was)
    and new_row is some(now)
    and batch_key(was.product, was.batch) != batch_key(now.product, now.batch)
}

fn works_on(db: State, tx: Tx, ward_id: Str) -> Bool { db.postings.get(tx.user_id) == ward_id }

// ## Who is on a ward

// A change can't list the accounts that it has disabled, so a claim in main.stet covers those.
pub fn only_ward_staff_are_posted(before: State, after: State, tx: Tx) -> Bool {
  after.postings.all_changes(before.postings, (user_id, _, posting) => {
    ward_id = posting else return true
    after.wards.has(ward_id)
      and tx.members.get(user_id) is some(member)
      and not member.disabled
      and not roles.runs_storeroom(member.role)
  })
}

pub fn new_storekeepers_are_unposted(after: State, tx: Tx) -> Bool {
  tx.members.new_roles()
    .all(it => not (roles.runs_storeroom(it.role) and after.postings.has(it.id)))
}

// ## Duplicates

// A second recall of one batch would count its units twice.
pub fn batches_are_new(before: State, after: State) -> Bool {
  after.recalls.all_new_values(
    before.recalls,
    recall => batch_key(recall.product, recall.batch),
    key => after.recalls.count_by(it => it.batch, key) == 1,
  )
}

pub fn ward_names_are_new(before: State, after: State) -> Bool {
  after.wards.all_new_values(
    before.wards,
    ward => name_key(ward.name),
    key => after.wards.count_by(it => it.name, key) == 1,
  )
}

// ## The record

pub fn only_open_recalls_change(before: State, after: State) -> Bool {
  after.holdings.all_changes(before.holdings, ((recall_id, _), _, _) => is_open(after, recall_id))
    and after.transfers.all_changes(before.transfers, (_, _, new_row) => {
      new_row is some(transfer) and is_open(after, transfer.recall_id)
    })
    and after.finds.all_changes(before.finds, (_, _, new_row) => {
      new_row is some(find) and is_open(after, find.recall_id)
    })
    and after.questions.all_changes(before.questions, (_, _, new_row) => {
      new_row is some(question) and is_open(after, question.recall_id)
    })
    and after.nil_reports.all_changes(before.nil_reports, ((recall_id, _), _, _) => {
      is_open(after, recall_id)
    })
}

pub fn is_open(db: State, recall_id: Str) -> Bool {
  db.recalls.get(recall_id) is some(recall) and recall.closed_at is none
}

pub fn recalls_are_kept(before: State, after: State) -> Bool {
  after.recalls.all_changes(before.recalls, (_, _, new_row) => new_row is not none)
}

pub fn wards_are_kept(before: State, after: State) -> Bool {
  after.wards.all_changes(before.wards, (_, _, new_row) => new_row is not none)
}

pub fn changes_are_recorded(before: State, after: State) -> Bool {
  after.holdings.all_changes(before.holdings, (key, _, _) => {
    after.history.count_under(key) > before.history.count_under(key)
  })
}

// This is also how an out-of-date screen is noticed, after a step that changes no count.
pub fn steps_are_recorded(before: State, after: State) -> Bool {
  after.finds.all_changes(before.finds, (_, _, new_row) => {
    new_row is some(it) and has_new_line(before, after, it.recall_id, it.ward_id)
  })
    and after.questions.all_changes(before.questions, (_, _, new_row) => {
      new_row is some(it) and has_new_line(before, after, it.recall_id, it.finder_id)
    })
}

pub fn nil_reports_are_recorded(before: State, after: State) -> Bool {
  after.nil_reports.all_changes(before.nil_reports, ((recall_id, ward_id), _, _) => {
    has_new_line(before, after, recall_id, ward_id)
  })
}

fn has_new_line(before: State, after: State, recall_id: Str, ward_id: Str) -> Bool {
  after.history.count_under((recall_id, ward_id)) > before.history.count_under((recall_id, ward_id))
}

// What a ward reported about one batch never comes to stand for another. This goes by the history,
// which still has a report that was taken back, or a transfer or a find that was withdrawn.
pub fn reported_batches_are_kept(before: State, after: State) -> Bool {
  after.recalls.all_changes(before.recalls, (id, old_row, new_row) => {
    was = old_row else return true
    now = new_row else return true
    name_key(was.batch) == name_key(now.batch)
      or after.history.keys_in(:under(id)).all(key => not is_report(after.history.get(key)))
  })
}

// A nil report doesn't fix the product or the batch, so it has to end instead.
pub fn nil_reports_end_with_search(before: State, after: State) -> Bool {
  after.recalls.all_changes(before.recalls, (id, old_row, new_row) => {
    not is_another_search(old_row, new_row) or after.nil_reports.keys_in(:under(id)).is_empty()
  })
}

pub fn is_report(row: Private<Entry>?) -> Bool {
  stored = row else return false
  inside(stored)?.event is some(:moved(it)) and it.move is :used | :set_aside | :offered | :found(_)
}

// Otherwise a ward could go on looking for what the notice used to say.
pub fn new_names_are_recorded(before: State, after: State) -> Bool {
  after.recalls.all_changes(before.recalls, (id, old_row, new_row) => {
    was = old_row else return true
    now = new_row else return true
    (was.product, was.batch) == (now.product, now.batch)
      or after.holdings.keys_in(:under(id))
        .all(key => after.history.count_under(key) > before.history.count_under(key))
  })
}

pub fn history_only_grows(before: State, after: State, tx: Tx) -> Bool {
  after.history.all_changes(before.history, ((_, owner, _), old_row, new_row) => {
    old_row is none
      and new_row is some(stored)
      and stored.owner == owner
      and inside(stored)?.author_id == tx.user_id
  })
}

// An address is only removed along with its account.
pub fn addresses_are_true(before: State, after: State, tx: Tx) -> Bool {
  after.addresses.all_changes(before.addresses, (user_id, _, address) => {
    address == tx.members.get(user_id)?.name
  })
}

pub fn authors_have_addresses(before: State, after: State, tx: Tx) -> Bool {
  after.addresses.has(tx.user_id) or after.history.all_changes(before.history, (_, _, _) => false)
}

// ## Reading private rows
// The claim in main.stet keeps anything but the rules from reaching these.

// This is never none. It doesn't panic to say so, since a proof can't follow a total that might.
pub fn inside<T>(stored: Private<T>) -> read T? {
  from stored

  stored.read(private_rows.read_as(stored.owner))
}

pub fn tally_in(row: Holding?) -> Tally {
  holding = row else return Tally {}
  inside(holding.tally) else Tally {}
}

// ## For proofs

// The find that has this id, if it's this ward's, in this recall.
pub spec fn found_by(db: State, recall_id: Str, ward_id: Str, id: Str) -> Found? {
  find = try db.finds.row(id)
  if (find.recall_id, find.ward_id, find.found.owner) != (recall_id, ward_id, ward_id) {
    return none
  }

  inside(find.found)
}

// Whether the holdings differ only in what this recall issued, with a line of history for each.
pub spec fn only_issues(before: State, after: State, recall_id: Str) -> Bool {
  after.holdings.has_same_origin(before.holdings) and every key: (Text, Text) {
    identical(after.holdings.row(key), before.holdings.row(key))
      or (key.0 == recall_id
        and after.holdings.row(key) is some(holding)
        and holding.recall_id == recall_id
        and holding.tally.owner == key.1
        and same_but_for_issue(tally_in(before.holdings.row(key)), tally_in(holding))
        and after.history.count_in(:under(key)) > before.history.count_in(:under(key)))
  }
}

// Whether the history differs only by new lines, in the name of whoever made the change.
pub spec fn only_appends(before: State, after: State, tx: Tx) -> Bool {
  after.history.has_same_origin(before.history)
    and every key: (Text, Text) {
      after.history.count_in(:under(key)) >= before.history.count_in(:under(key))
    }
    and every key: (Text, Text, Int) {
      identical(after.history.row(key), before.history.row(key))
        or (before.history.row(key) is none
          and after.history.row(key) is some(stored)
          and stored.owner == key.1
          and inside(stored)?.author_id == tx.user_id)
    }
}

spec fn same_but_for_issue(a: Tally, b: Tally) -> Bool {
  (a.received, a.passed, a.used, a.set_aside, a.returned, a.offered)
      == (b.received, b.passed, b.used, b.set_aside, b.returned, b.offered)
    and (a.borrowed, a.lent, a.unmatched_used, a.unmatched_set_aside)
      == (b.borrowed, b.lent, b.unmatched_used, b.unmatched_set_aside)
}
