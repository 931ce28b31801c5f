// These tests break each rule in `State.rules` on purpose. The mutations never do, so nothing else
// would notice if a rule were weakened or removed.
import ./ledger
import ./rows { Answer, Event, Found, Movement, QuestionTerms, Status, TransferTerms }
import ./tally { Move, Pile, Tally, Units, all_moves }

// Sam is the storekeeper, Olga works on Oak, and Adam on Ash.
fn tx_for(user_id: Str) -> saved_state.Tx {
  role = if user_id == "sam" { Role.storekeeper } else { Role.ward_staff }
  saved_state.fake_tx(user_id, Moment.epoch(), role.rank())
}

// Oak was issued ten gloves, has set two aside, and has passed three to Ash, which hasn't answered.
// Ash has found four set aside, and one of those has been matched as issued. The recall of masks is
// closed.
fn sample() -> State {
  var db = State {}
  db.wards.put("oak", Ward { name: "Oak" })
  db.wards.put("ash", Ward { name: "Ash" })
  for name in ["sam", "olga", "adam"] { db.addresses.put(name, "{name}@example.com") }
  db.postings.put("olga", "oak")
  db.postings.put("adam", "ash")
  db.recalls.put("gloves", recall_of("Gloves"))
  db.recalls.put("masks", Recall { ..recall_of("Masks"), closed_at: Moment.epoch() })
  post(edit db, "sam", "oak", :issued, 10)
  post(edit db, "olga", "oak", :set_aside, 2)
  post(edit db, "olga", "oak", :offered, 3)
  db.transfers.put("loan", loan(3, :waiting))
  post(edit db, "adam", "ash", :found(:set_aside), 4)
  post(edit db, "sam", "ash", :matched_as_issued(:set_aside), 1)
  save_find(edit db, "find", ashs_find)
  db
}

const ashs_find = Found {
  units: 4,
  pile: :set_aside,
  note: "",
  at: Moment.epoch(),
  author_id: "adam",
  issued: 1,
}

fn save_find(edit db: State, id: Str, found: Found, recall_id: Str = "gloves") {
  db.finds.put(id, Find { recall_id, ward_id: "ash", found: Private("ash", found) })
}

fn recall_of(product: Str) -> Recall { Recall { product, batch: "1", opened_at: Moment.epoch() } }

fn loan(units: Units, status: Status) -> Transfer {
  terms = TransferTerms { units, note: "", at: Moment.epoch(), author_id: "olga", status }
  Transfer { recall_id: "gloves", from_id: "oak", to_id: "ash", terms: Private("oak", terms) }
}

fn accepting(units: Units) -> Status {
  :answered(Answer { accepted: units, note: "", at: Moment.epoch(), author_id: "adam" })
}

fn hand_over(edit db: State, user_id: Str, units: Units) {
  post(edit db, user_id, "oak", :passed, units)
  post(edit db, user_id, "ash", :received, units)
}

fn post(edit db: State, user_id: Str, ward_id: Str, move: Move, units: Units) {
  ledger.post(edit db, tx_for(user_id), "gloves", ward_id, Movement { move, units }, "")
}

// Returns the name of the rule that this edit of the sample breaks, or "" if it's allowed.
fn broken_by(user_id: Str, make_edit: fn(edit State)) -> Text {
  broken_from(sample(), user_id, make_edit)
}

fn broken_from(before: State, user_id: Str, make_edit: fn(edit State)) -> Text {
  var after = copy before, tx = tx_for(user_id)
  make_edit(edit after)
  saved_state.run_rules(before, after, edit tx)
  "{tx.broken_rule?.text() else return ""}"
}

fn broken_by_move(user_id: Str, move: Move) -> Text {
  broken_by(user_id, db => post(edit db, user_id, "oak", move, 1))
}

test "only a storekeeper can set someone else's name" {
  expect broken_by(each("olga", "sam"), db => db.names.put("olga", "Olga")) == ""
  expect broken_by("adam", db => db.names.put("olga", "Olga")).contains("someone else's name")
}

test "only a storekeeper does the storeroom's work" {
  (user_id, broken) = each(("sam", ""), ("olga", "only a storekeeper does the storeroom's work"))
  expect broken_by(user_id, db => db.wards.put("elm", Ward { name: "Elm" })) == broken
  expect broken_by(user_id, db => db.postings.remove("adam")) == broken
  expect broken_by(user_id, db => db.recalls.put("masks", recall_of("Masks"))) == broken
  expect broken_by_move(user_id, each(Move.issued, Move.issue_taken_back, Move.returned)) == broken
}

// The storekeeper's change gives an account this role, and takes it from one ward to another.
fn broken_by_posting(role: Role, from: Text?, to: Text?, is_disabled: Bool = false) -> Text {
  var before = sample(), tx = tx_for("sam")
  id = members.add_account(edit tx, "nia@example.com", members.no_password(), database).id
  members.set_role(edit tx, id, role.rank(), members.allowed_by_app(), database)
  if is_disabled {
    members.disable(edit tx, id, members.allowed_by_app(), database)
  }

  if from is some(ward_id) { before.postings.put(id, ward_id) }

  var after = copy before
  if to is some(ward_id) { after.postings.put(id, ward_id) } else { after.postings.remove(id) }
  saved_state.run_rules(before, after, edit tx)
  "{tx.broken_rule?.text() else return ""}"
}

test "only ward staff whose account is enabled are put on a ward" {
  broken = "only ward staff whose account is enabled are put on a ward"
  from: Text? = each(none, some("oak"))
  expect broken_by_posting(:ward_staff, from, "ash") == ""
  expect broken_by_posting(:ward_staff, from, none, is_disabled: true) == ""
  expect broken_by_posting(:ward_staff, from, "ash", is_disabled: true) == broken
  expect broken_by_posting(each(Role.storekeeper, Role.admin), from, "ash") == broken
  expect broken_by_posting(:ward_staff, from, "nowhere") == broken
  expect broken_by("sam", db => db.postings.put("nobody", "oak")) == broken
}

test "someone who is made a storekeeper leaves their ward" {
  role = each(Role.storekeeper, Role.admin)
  expect broken_by_posting(role, "oak", none) == ""
  expect broken_by_posting(role, "oak", "oak").contains("leaves their ward")
  expect broken_by_posting(:ward_staff, "oak", "oak") == ""
}

test "only a ward says what it has used or set aside" {
  move = each(Move.used, Move.set_aside, Move.set_aside_taken_back)
  expect broken_by_move("olga", move) == ""
  expect broken_by_move(each("adam", "sam", "stranger"), move).contains("only a ward says")
}

test "only a ward says what it has found" {
  move = Move.found(each(Pile.all))
  expect broken_by_move(each("adam", "sam", "stranger"), move).contains("only a ward says")
}

test "only its receiver answers a transfer" {
  user_id = each("adam", "olga", "sam")
  broken = broken_by(user_id, db => {
    hand_over(edit db, user_id, 3)
    db.transfers.put("loan", loan(3, accepting(3)))
  })

  expect if user_id == "adam" { broken == "" } else { broken.contains("only its receiver") }
}

test "only its sender withdraws a transfer" {
  user_id = each("adam", "olga", "sam")
  broken = broken_by(user_id, db => {
    post(edit db, user_id, "oak", :offer_withdrawn, 3)
    db.transfers.put("loan", loan(3, :withdrawn))
  })

  expect if user_id == "olga" { broken == "" } else { broken.contains("only its sender") }
}

test "a transfer isn't made up, enlarged or removed" {
  expect broken_by("adam", db => db.transfers.put("more", loan(1, :waiting))).contains("its sender")
  expect broken_by("adam", db => db.transfers.put("more", loan(1, accepting(1))))
    .contains("its sender")
  expect broken_by("olga", db => db.transfers.put("loan", loan(4, :waiting))).contains("its sender")
  expect broken_by("olga", db => db.transfers.remove("loan")).contains("its sender")
}

test "passed units stay with the sender until the receiver agrees" {
  expect broken_by("olga", db => hand_over(edit db, "olga", 3)).contains("stay with the sender")
  expect broken_by_move("olga", :offered).contains("stay with the sender")
}

const not_its_find =
  "only its finder records or withdraws a find, and no found unit is matched twice"

test "only its finder withdraws a find, and then all that's unmatched" {
  units = each(2, 3)
  broken = broken_by("adam", db => {
    post(edit db, "adam", "ash", :find_withdrawn(:set_aside), units)
    save_find(edit db, "find", Found { ..ashs_find, withdrawn: units })
  })

  expect broken == if units == 3 { "" } else { not_its_find }
  withdrawn = Found { ..ashs_find, withdrawn: 3 }
  expect broken_by(each("olga", "sam"), db => save_find(edit db, "find", withdrawn)) == not_its_find
}

test "only a storekeeper matches found units as issued, and only as the find says" {
  pile = each(Pile.all)
  var before = sample(), tx = tx_for("sam")
  post(edit before, "adam", "ash", :found(:used), 2)
  var after = copy before
  post(edit after, "sam", "ash", :matched_as_issued(pile), 2)
  save_find(edit after, "find", Found { ..ashs_find, issued: 3 })
  saved_state.run_rules(before, after, edit tx)
  expect tx.broken_rule?.text() == if pile is :set_aside { none } else { not_what_is_left }
  expect broken_by("adam", db => save_find(edit db, "find", Found { ..ashs_find, issued: 3 }))
    == not_its_find
}

test "a find isn't made up, altered or removed, and a matched unit isn't unmatched again" {
  new_find = Found { ..ashs_find, issued: 0 }
  expect broken_by(each("olga", "sam"), db => save_find(edit db, "more", new_find)) == not_its_find
  expect broken_by("adam", db => save_find(edit db, "more", ashs_find)) == not_its_find
  expect broken_by("adam", db => db.finds.remove("find")) == not_its_find
  for altered in [new_find, Found { ..ashs_find, units: 5 }, Found { ..ashs_find, pile: :used }] {
    expect broken_by(each("adam", "sam"), db => save_find(edit db, "find", altered)) == not_its_find
  }
}

const not_what_is_left = "a ward's unmatched units are what's left of its finds"

test "a ward's unmatched units are what's left of its finds" {
  expect broken_by_move("olga", :found(each(Pile.all))) == not_what_is_left
  expect broken_by_step(sample(), "adam", db => save_find(edit db, "more", Found {
    ..ashs_find,
    issued: 0,
  })) == not_what_is_left
}

const not_its_question =
  "only the finder or a storekeeper asks about a find, and only the asked ward answers"

fn question(units: Units, status: Status, finder_id: Str = "ash") -> Question {
  terms = Private(finder_id, QuestionTerms { units, note: "", status })
  Question { recall_id: "gloves", find_id: "find", finder_id, asked_id: "oak", terms }
}

fn ask_oak(edit db: State, units: Units = 3) {
  db.questions.put("question", question(units, :waiting))
  save_find(edit db, "find", Found { ..ashs_find, question_id: "question" })
}

// As `broken_from`, with a line in Ash's history too.
fn broken_by_step(before: State, user_id: Str, make_edit: fn(edit State)) -> Text {
  broken_from(before, user_id, db => {
    make_edit(edit db)
    ledger.record(edit db, tx_for(user_id), "gloves", "ash", :amended, "")
  })
}

// As `broken_by_step`, once Oak has been asked about the three that are left of Ash's find.
fn broken_once_asked(user_id: Str, make_edit: fn(edit State)) -> Text {
  var before = sample()
  ask_oak(edit before)
  broken_by_step(before, user_id, make_edit)
}

// Oak says that `agreed` were its own, and `moved` are matched.
fn answer(edit db: State, user_id: Str, agreed: Units, moved: Units) {
  post(edit db, user_id, "oak", :lent, moved)
  post(edit db, user_id, "ash", :borrowed(:set_aside), moved)
  save_find(edit db, "find", Found { ..ashs_find, borrowed: moved })
  db.questions.put("question", question(3, accepting(agreed)))
}

test "only the finder or a storekeeper asks about a find, or ends a question" {
  (user_id, broken) = each(("adam", ""), ("sam", ""), ("olga", not_its_question))
  expect broken_by_step(sample(), user_id, db => ask_oak(edit db)) == broken
  expect broken_once_asked(user_id, db => {
    db.questions.put("question", question(3, :withdrawn))
    save_find(edit db, "find", ashs_find)
  }) == broken
}

test "only the asked ward answers" {
  (user_id, broken) = each(("olga", ""), ("adam", not_its_question), ("sam", not_its_question))
  expect broken_once_asked(user_id, db => answer(edit db, user_id, 2, 2)) == broken
}

test "a question isn't made up, enlarged, removed or answered twice" {
  expect broken_by("olga", db => answer(edit db, "olga", 2, 2)) == not_its_question
  expect broken_by("sam", db => db.questions.put("more", question(3, :waiting, "elm")))
    == not_its_question
  expect broken_once_asked("sam", db => ask_oak(edit db, 4)) == not_its_question
  expect broken_once_asked("sam", db => db.questions.remove("question")) == not_its_question
  var answered = sample()
  answer(edit answered, "olga", 1, 1)
  expect broken_from(
    answered,
    "olga",
    db => db.questions.put("question", question(3, accepting(2))),
  ) == not_its_question
}

test "found units only move between wards as the lender has answered" {
  broken = "found units only move between wards as the lender has answered"
  expect broken_once_asked("olga", db => answer(edit db, "olga", 2, each(1, 3))) == broken
  expect broken_by("adam", db => {
    post(edit db, "adam", "oak", :lent, 1)
    post(edit db, "adam", "ash", :borrowed(:set_aside), 1)
    save_find(edit db, "find", Found { ..ashs_find, borrowed: 1 })
  }) == broken
}

test "a waiting question is about all of its find's unmatched units" {
  broken = "a waiting question is about all of its find's unmatched units"
  expect broken_by_step(sample(), "sam", db => ask_oak(edit db, each(2, 4))) == broken
  expect broken_once_asked("sam", db => db.questions.put("more", question(3, :waiting))) == broken
  expect broken_once_asked("sam", db => {
    post(edit db, "sam", "ash", :matched_as_issued(:set_aside), 1)
    save_find(edit db, "find", Found { ..ashs_find, issued: 2, question_id: "question" })
  }) == broken
}

test "each step with a find is in its finder's history" {
  broken = "each step with a find is in its finder's history"
  asking = Found { ..ashs_find, question_id: "question" }
  expect broken_by("sam", db => save_find(edit db, "find", asking)) == broken
  expect broken_by("sam", db => db.questions.put("question", question(3, :waiting))) == broken
}

test "a closed recall's questions don't change" {
  var before = sample()
  ask_oak(edit before)
  before.recalls.put("gloves", Recall { ..recall_of("Gloves"), closed_at: Moment.epoch() })
  broken = broken_from(before, "sam", db => db.questions.put("question", question(3, :withdrawn)))
  expect broken.contains("a closed recall")
}

test "a closed recall's finds don't change" {
  broken =
    broken_by("adam", db => save_find(edit db, "more", Found { ..ashs_find, issued: 0 }, "masks"))
  expect broken.contains("a closed recall")
}

// The sample, with Erin on Elm, which is empty in both recalls.
fn with_elm() -> State {
  var db = sample()
  db.wards.put("elm", Ward { name: "Elm" })
  db.addresses.put("erin", "erin@example.com")
  db.postings.put("erin", "elm")
  db
}

fn nil_report(ward_id: Str, author_id: Str) -> Private<NilReport> {
  Private(ward_id, NilReport { at: Moment.epoch(), author_id })
}

fn say_none(edit db: State, user_id: Str, ward_id: Str = "elm", recall_id: Str = "gloves") {
  db.nil_reports.put((recall_id, ward_id), nil_report(ward_id, user_id))
  ledger.record(edit db, tx_for(user_id), recall_id, ward_id, :nil_reported, "")
}

fn take_back_none(edit db: State, user_id: Str, recall_id: Str = "gloves") {
  db.nil_reports.remove((recall_id, "elm"))
  ledger.record(edit db, tx_for(user_id), recall_id, "elm", :nil_taken_back, "")
}

// As `broken_from`, once Elm has said that it has none of either recall.
fn broken_once_said(user_id: Str, make_edit: fn(edit State)) -> Text {
  var before = with_elm()
  for recall_id in ["gloves", "masks"] { say_none(edit before, "erin", "elm", recall_id) }
  broken_from(before, user_id, make_edit)
}

const not_its_nil_report = "only a ward says that it has none, or takes that back"

test "only a ward says that it has none, or takes that back" {
  (user_id, broken) = each(("erin", ""), ("olga", not_its_nil_report), ("sam", not_its_nil_report))
  expect broken_from(with_elm(), user_id, db => say_none(edit db, user_id)) == broken
  expect broken_once_said(user_id, db => take_back_none(edit db, user_id)) == broken
}

test "a nil report isn't in another's name, filed under another ward or altered" {
  key = ("gloves", "elm")
  false_report = each(nil_report("elm", "olga"), nil_report("oak", "erin"))
  expect broken_from(with_elm(), "erin", db => db.nil_reports.put(key, false_report))
    == not_its_nil_report

  var before = with_elm()
  say_none(edit before, "sam")
  expect broken_from(before, "erin", db => say_none(edit db, "erin")) == not_its_nil_report
}

test "only an empty ward has a nil report" {
  broken = "only an empty ward has a nil report"
  expect broken_by("olga", db => say_none(edit db, "olga", "oak")) == broken
  expect broken_once_said("sam", db => post(edit db, "sam", "elm", :issued, 1)) == ""
  expect broken_once_said("sam", db => {
    post(edit db, "sam", "elm", :issued, 1)
    db.nil_reports.put(("gloves", "elm"), nil_report("elm", "erin"))
  }) == broken
}

test "the start and the end of a nil report are in its ward's history" {
  broken = "the start and the end of a nil report are in its ward's history"
  key = ("gloves", "elm")
  expect broken_from(with_elm(), "erin", db => db.nil_reports.put(key, nil_report("elm", "erin")))
    == broken
  expect broken_once_said("erin", db => db.nil_reports.remove(key)) == broken
}

test "a closed recall's nil reports don't change" {
  expect broken_from(with_elm(), "erin", db => say_none(edit db, "erin", "elm", "masks"))
    .contains("a closed recall")
  expect broken_once_said("erin", db => take_back_none(edit db, "erin", "masks"))
    .contains("a closed recall")
}

test "a nil report ends with a change of product or batch, and not with a new spelling" {
  (product, batch, is_new) =
    each(("Masks", "2", true), ("Gowns", "1", true), ("Masks", " 1", false), ("MASKS", "1", false))
  is_ended = each(true, false)
  broken = match (is_new, is_ended) {
    (true, false) => "no nil report outlasts a change of product or batch"
    (false, true) => not_its_nil_report
    else => ""
  }

  expect broken_once_said("sam", db => {
    db.recalls.put("masks", Recall { ..recall_of(product), batch })
    if is_ended {
      ledger.lapse_nil_reports(edit db, tx_for("sam"), "masks", "")
    }
  }) == broken
}

test "a batch isn't given a second recall, by opening one or by editing one" {
  broken = broken_by("sam", db => db.recalls.put(each("more", "masks"), recall_of("glo ves")))
  expect broken == "a batch isn't given a second recall"
}

test "a ward isn't given another's name" {
  broken = broken_by("sam", db => db.wards.put(each("elm", "ash"), Ward { name: " OAK" }))
  expect broken == "a ward isn't given another's name"
}

test "rows that were already alike can still be edited" {
  var before = sample(), tx = tx_for("sam")
  before.wards.put("twin", Ward { name: "O\u{a0}ak" })
  before.recalls.put("twin", recall_of("Glo\u{a0}ves"))
  var after = copy before
  after.wards.put("twin", Ward { name: "O\u{a0}ak", phone: "4412" })
  after.recalls.put("twin", Recall { ..recall_of("Glo\u{a0}ves"), closed_at: Moment.epoch() })
  saved_state.run_rules(before, after, edit tx)
  expect tx.broken_rule is none
}

test "a closed recall's counts don't change" {
  issue = Movement { move: :issued, units: 1 }
  broken = broken_by("sam", db => ledger.post(edit db, tx_for("sam"), "masks", "oak", issue, ""))
  expect broken.contains("a closed recall")
}

test "a recall is never removed" {
  expect broken_by("sam", db => db.recalls.remove("gloves")).contains("never removed")
}

test "a ward is never removed" {
  expect broken_by("sam", db => db.wards.remove("oak")) == "a ward is never removed"
}

test "every change to a count is in the history" {
  holding = Holding {
    recall_id: "gloves",
    tally: Private("oak", Tally { issued: 10, set_aside: 3, offered: 3 }),
  }

  broken = broken_by("olga", db => db.holdings.put(("gloves", "oak"), holding))
  expect broken.contains("is in the history")
}

// The storekeeper changes the batch of masks, after Oak has made these moves on it.
fn broken_by_batch(batch: Str, moves: [Move]) -> Text {
  var before = sample(), tx = tx_for("sam")
  for move in moves {
    ledger.post(edit before, tx_for("olga"), "masks", "oak", Movement { move, units: 1 }, "")
  }

  var after = copy before
  after.recalls.put("masks", Recall { ..recall_of("Masks"), batch })
  ledger.record_new_name(edit after, tx, "masks", "")
  saved_state.run_rules(before, after, edit tx)
  "{tx.broken_rule?.text() else return ""}"
}

test "a recall's batch doesn't change once a ward has reported on it" {
  broken = "a recall's batch doesn't change once a ward has reported on it"
  (report, undoing) = each(
    (Move.used, Move.use_taken_back),
    (Move.set_aside, Move.set_aside_taken_back),
    (Move.offered, Move.offer_withdrawn),
    (Move.found(:used), Move.find_withdrawn(:used)),
  )

  expect broken_by_batch("2", [:issued, :issued, :issue_taken_back]) == ""
  expect broken_by_batch("2", [:issued, report]) == broken
  expect broken_by_batch("2", [:issued, report, undoing, :issue_taken_back]) == broken
  expect broken_by_batch(" 1", [:issued, report]) == ""
}

test "a change of product or batch is in the history of each ward that has counts of it" {
  corrected = each(recall_of("Mittens"), Recall { ..recall_of("Gloves"), batch: " 1" })
  owner = each("oak", "ash", rows.storeroom)
  broken = broken_by("sam", db => {
    db.recalls.put("gloves", corrected)
    ledger.record(edit db, tx_for("sam"), "gloves", "ash", :amended, "")
    ledger.record(edit db, tx_for("sam"), "gloves", owner, :amended, "")
  })

  expect if owner == "oak" { broken == "" } else { broken.contains("product or batch") }
}

// Oak uses two units, and its history gets these lines in place of the true one.
fn broken_by_lines(lines: [(Move, Units)]) -> Text {
  tally = Tally { issued: 10, used: 2, set_aside: 2, offered: 3 }
  broken_by("olga", db => {
    db.holdings.put(("gloves", "oak"), Holding {
      recall_id: "gloves",
      tally: Private("oak", tally),
    })

    for (move, units) in lines { write_line(edit db, "oak", move, units) }
  })
}

fn write_line(edit db: State, ward_id: Str, move: Move, units: Units) {
  ledger.record(edit db, tx_for("olga"), "gloves", ward_id, :moved(Movement { move, units }), "")
}

const misstated = "a ward's history adds up to its counts"

test "a line with the wrong move or number is refused" {
  (move, units) = (each(all_moves()), each(1, 2, 3))
  is_true = move is :used and units == 2
  expect broken_by_lines([(move, units)]) == if is_true { "" } else { misstated }
}

test "every line of a change is added up" {
  expect broken_by_lines([(:used, 3), (:use_taken_back, 1)]) == ""
  expect broken_by_lines([(:used, 2), (:used, 2)]) == misstated
}

test "no line tells of a move that wasn't made" {
  (ward_id, move) = (each("oak", "ash", rows.storeroom), each(all_moves()))
  expect broken_by("olga", db => write_line(edit db, ward_id, move, 1)) == misstated
}

test "no line is hidden past the end of a history" {
  event = Event.moved(Movement { move: :used, units: 1 })
  line = Private("oak", Entry { at: Moment.epoch(), author_id: "olga", event, note: "" })
  expect broken_by("olga", db => db.history.put(("gloves", "oak", each(-1, 4, 9)), line))
    == misstated
}

test "the history is signed by its author, and never edited" {
  expect broken_by("sam", db => db.history.remove(("gloves", "oak", 0))).contains("never edited")
  expect broken_by("olga", db => post(edit db, "adam", "oak", :used, 1)).contains("is signed")
}

test "a saved address is its account's" {
  (saved, is_true) =
    each<(Text?, Bool)>(("nia@example.com", true), ("mal@example.com", false), (none, false))
  var before = sample(), tx = tx_for("sam")
  id = members.add_account(edit tx, "nia@example.com", members.no_password(), database).id
  before.addresses.put(id, "old@example.com")
  var after = copy before
  if saved is some(address) { after.addresses.put(id, address) } else { after.addresses.remove(id) }
  saved_state.run_rules(before, after, edit tx)
  expect tx.broken_rule?.text() == if is_true { none } else { "a saved address is its account's" }
}

test "whoever writes a line of history has a saved address" {
  user_id = each("olga", "stranger")
  broken = broken_by(user_id, db => {
    ledger.record(edit db, tx_for(user_id), "gloves", "oak", :amended, "")
  })

  expect if user_id == "olga" { broken == "" } else { broken.contains("has a saved address") }
}

test "every issued unit is counted exactly once" {
  expect broken_by_move("olga", :received).contains("counted exactly once")
}

test "a ward's counts are kept under its own id" {
  holding = Holding {
    recall_id: "gloves",
    tally: Private("ash", Tally { issued: 10, set_aside: 2, offered: 3 }),
  }

  broken = broken_by("olga", db => {
    db.holdings.put(("gloves", "oak"), holding)
    ledger.record(edit db, tx_for("olga"), "gloves", "oak", :amended, "")
  })

  expect broken.contains("under its own id")
}
