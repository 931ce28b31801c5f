// How a storekeeper starts a recall, and edits what the wards are told about it.
import calls { Edit }
import time
import server/backend { Staff, Tx }
import ../share/typed_text { name_key }
import ./access
import ./audit
import ./ledger
import ./rows { Advice, Batch, Event, Note, Product, Recall, batch_key, storeroom }
import ./rules
import ./state { State }
import ./tally { Units, UnitsOrZero }
import ./ward_mail { News }
import ./wards
import ./work

// What every ward is told about a recall.
pub data Notice {
  product: Product,
  batch: Batch,
  advice: Advice = "",
  due: time.Date? = none,
  is_urgent: Bool = false,
}

pub fn Notice.new(recall: Recall) -> Notice {
  Recall { product, batch, advice, due, is_urgent, .. } = recall
  Notice { product, batch, advice, due, is_urgent }
}

pub fn find(db: State, id: Str) -> Recall {
  db.recalls.get(id) else fail calls.not_found("There's no such recall.")
}

pub fn check_open(db: State, id: Str) {
  claim succeeds == rules.is_open(db, id)

  if find(db, id).closed_at is not none {
    fail calls.invalid("This recall has been closed. The storeroom has to reopen it first.")
  }
}

// The form has a line for every ward, which is left blank if that got none.
pub data Issue { ward_id: Text, units: UnitsOrZero? }

// Returns the recall's id.
export mutation open(
  _: Staff,
  edit db: State,
  edit tx: Tx,
  notice: Notice,
  issues: List<Issue>,
) -> Text {
  claim if succeeds { audit.follows(old db, db) }
  claim if succeeds {
    every ward_id: Text {
      ledger.newly_issued(old db, db, result, ward_id) == issues.sum(it => units_for(it, ward_id))
    }
  }

  id = tx.new_id()
  check_batch_is_new(db, id, notice)
  check_deadline(notice.due, tx.now)
  filled_in = checked_issues(db, issues)

  Notice { product, batch, advice, due, is_urgent } = notice
  db.recalls.insert(id, Recall { product, batch, advice, due, is_urgent, opened_at: tx.now })
  ledger.record(edit db, tx, id, storeroom, :opened, "")
  ledger.post_issues(edit db, tx, id, filled_in)
  for ward_id in db.wards.all().keys() {
    news = if db.holdings.has((id, ward_id)) { News.issued } else { News.opened }
    ward_mail.tell_ward(db, edit tx, id, ward_id, news)
  }

  id
}

// What an edit does to the product and the batch, and what that calls for. A name that differs only
// in case or spacing is still the same name, but the wards are told of any change to its text.
table Renaming    | is_told_to_wards: Bool | ends_nil_reports: Bool | needs_no_reports: Bool {
  unchanged       | false                  | false                  | false
  new_spelling    | true                   | false                  | false
  another_product | true                   | true                   | false
  another_batch   | true                   | true                   | true
}

fn renaming_of(saved: Recall, notice: Notice) -> Renaming {
  if name_key(notice.batch) != name_key(saved.batch) { return :another_batch }
  if name_key(notice.product) != name_key(saved.product) { return :another_product }
  if (notice.product, notice.batch) != (saved.product, saved.batch) { return :new_spelling }
  :unchanged
}

export mutation amend(
  staff: Staff,
  edit db: State,
  edit tx: Tx,
  id: Text,
  change: Edit<Notice>,
) -> Notice {
  check_open(db, id)
  saved = find(db, id)
  notice = change.over(Notice(saved))
  if notice == Notice(saved) { return notice }
  renaming = renaming_of(saved, notice)
  if renaming.needs_no_reports { check_unreported(db, staff, id) }
  check_batch_is_new(db, id, notice)
  if notice.due != saved.due { check_deadline(notice.due, tx.now) }

  Notice { product, batch, advice, due, is_urgent } = notice
  db.recalls.put(id, Recall { ..saved, product, batch, advice, due, is_urgent })
  record_edit(edit db, tx, id, saved, renaming)
  mail_edit(db, edit tx, staff, id, renaming, is_made_urgent: is_urgent and not saved.is_urgent)

  // For the rule that a ward's history adds up to its counts: the edit's lines move no units.
  prove audit.follows(old db, db)

  // For the rule that a batch is fixed once it has a report: it had none, and no new line is one.
  prove every key: (Text, Text, Int) {
    if renaming is :another_batch and key.0 == id { not rules.is_report(db.history.row(key)) }
  }

  notice
}

// Writes an edit in the history, and ends the nil reports that it has overtaken. `saved` is from
// before the edit.
fn record_edit(edit db: State, tx: Tx, id: Str, saved: Recall, renaming: Renaming) {
  if not renaming.is_told_to_wards {
    return ledger.record(edit db, tx, id, storeroom, :amended, "")
  }

  // allow(slow-guard): a product and a batch come to 140 characters at most
  note: Note = "It was {saved.product}, batch {saved.batch}."
  ledger.record(edit db, tx, id, storeroom, :amended, note)
  ledger.record_new_name(edit db, tx, id, note)
  if renaming.ends_nil_reports { ledger.lapse_nil_reports(edit db, tx, id, note) }
}

fn mail_edit(
  db: State,
  edit tx: Tx,
  staff: Staff,
  id: Str,
  renaming: Renaming,
  is_made_urgent: Bool,
) {
  if renaming.is_told_to_wards {
    // Any ward may have borrowed some. If the recall is urgent, this mail says that too.
    for ward_id in db.wards.all().keys() {
      ward_mail.tell_ward(db, edit tx, id, ward_id, :corrected)
    }
  } else if is_made_urgent {
    for ward_id in work.wards_with_work(db, staff, id) {
      ward_mail.tell_ward(db, edit tx, id, ward_id, :made_urgent)
    }
  }
}

// What the wards have said is about the batch that they were asked to look for.
fn check_unreported(db: State, staff: Staff, id: Str) {
  claim if succeeds {
    every key: (Text, Text, Int) { key.0 != id or not rules.is_report(db.history.row(key)) }
  }

  entries = access.entries(db, access.storekeeper(staff), id)
  if entries.any(((_, entry)) => is_from_ward(entry.event)) {
    fail calls.invalid(
      "A ward has already reported on this batch. Close this recall, and open one for the right batch.",
      field: "batch",
    )
  }
}

// Every move but an issue is a ward's report, transfer or find, or follows from one.
fn is_from_ward(event: Event) -> Bool {
  event is :moved(movement) and movement.move is not :issued | :issue_taken_back
}

fn check_batch_is_new(db: State, id: Str, notice: Notice) {
  alike = db.recalls.all_with_key(it => it.batch, batch_key(notice.product, notice.batch)).keys()
  if not alike.is_empty() and not alike.has(id) {
    fail calls.invalid(
      "This batch already has a recall. Add to that one, or reopen it.",
      field: "batch",
    )
  }
}

// The server doesn't know the hospital's time zone, so it waits until a day is over in all of them.
fn check_deadline(due: time.Date?, now: Moment) {
  if due is some(day) and day < time.date(now - 12h) {
    fail calls.invalid("That day has already passed.", field: "due")
  }
}

// Returns each ward's id and units, leaving out the wards that got none.
fn checked_issues(db: State, issues: [Issue]) -> List<(Text, Units)> {
  claim if succeeds {
    every ward_id: Text {
      ledger.share_of(result, ward_id) == issues.sum(it => units_for(it, ward_id))
    }
  }

  var listed = Set<Text>(), filled_in = List<(Text, Units)>()
  for done, issue in issues {
    invariant every ward_id: Text {
      ledger.share_of(filled_in, ward_id) == issues[..done].sum(it => units_for(it, ward_id))
    }

    ward = wards.find(db, issue.ward_id)
    if not listed.add(ward.id) { fail calls.invalid("{ward.details.name} is listed twice.") }
    if Units.of(issue.units else 0) is some(units) { filled_in.push((ward.id, units)) }
  }

  if filled_in.is_empty() {
    fail calls.invalid("Enter how many units went to at least one ward.")
  }

  filled_in
}

spec fn units_for(issue: Issue, ward_id: Str) -> Int {
  if issue.ward_id == ward_id { issue.units else 0 } else { 0 }
}
