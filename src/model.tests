// Plays generated days in the hospital through the real server, beside the model in boxes.tests.
// The server has to accept a step exactly when the model does, and after every step, all that each
// person is shown is compared with the model.
import calls { Edit, Seen }
import random
import test_tabs { css }
import server/scenarios { Checkpoint, TestClient, checkpoint, last_as_reply, wait }
import ./boxes {
  Boxes, Ending, Find, Loan, Match, NilLine, Question, Remark, Signed, WardName, Written,
}
import ./closing
import ./findings { ShownQuestion }
import ./finds
import ./handovers { Handover }
import ./history { Line }
import ./hospital { gloves_notice, hospital, masks_notice }
import ./main { play }
import ./matching
import ./nil_reports
import ./notices { Issue, Notice }
import ./outcomes { Outcome }
import ./people { id_of }
import ./questions
import ./recalls { RecallDetails, Search, Standing }
import ./reports
import ./rows { Event }
import ./stores
import ./tally { Move, Pile }
import ./transfers
import ./wards { add_ward }

with scenarios, test_tabs

type Nurse = olga | adam | erin
type Product = gloves | masks

// A long day has each kind in proportion to its weight.
table Kind            | weight: Int {
  use                 | 3
  take_back_use       | 2
  set_aside           | 4
  take_back_set_aside | 2
  bring_back          | 3
  take_back_return    | 2
  pass                | 8
  answer              | 6
  withdraw            | 3
  find                | 8
  answer_question     | 7
  ask                 | 4
  match_as_issued     | 2
  withdraw_find       | 2
  say_none            | 3
  take_back_none      | 1
  add_ward            | 2
  correct_issue       | 3
  amend               | 4
  close               | 1
  reopen              | 8
  move_nurse          | 3
  take_off_ward       | 1
}

// These are relative to what there is, so that steps often reach a limit.
type Amount = one | two | half | the_lot | one_too_many

// The recall of masks is opened, and Fir is added, when a step first names them.
data Step {
  kind: Kind,
  product: Product,
  ward: WardName,
  other: WardName,
  nurse: Nurse,
  amount: Amount,
  pick: u8,
}

table amount_of(amount: Amount, available: Int) -> Int {
  :one          | _ => 1
  :two          | _ => 2
  :half         | _ => available / 2
  :the_lot      | _ => available
  :one_too_many | _ => available + 1
}

data Person { id: Text, name: Text, client: TestClient, ward: WardName? }

// `recalls` is by Product, `ward_ids` by WardName, and `nurses` by Nurse.
data Day {
  keeper: TestClient,
  ward_ids: List<Text>,
  nurses: List<Person>,
  recalls: List<Boxes>,
  events: List<(Text, Event, Text)>,  // the storeroom's lines, each with its recall's id and note
  steps_taken: Int = 0,
}

const by_keeper = Signed { author: "Admin", note: "" }

fn start_day() -> Day {
  site = hospital()
  var gloves = Boxes { id: site.gloves.id, notice: gloves_notice }
  expect gloves.set_issued(:oak, 20, by_keeper) and gloves.set_issued(:ash, 12, by_keeper)
  staffed = [copy site.oak, copy site.ash, copy site.elm]
  nurses = Nurse.all.map(it => Person {
    id: id_of(site.keeper, it.name),
    name: it.name,
    client: staffed[Int(it)].nurse,
    ward: WardName.all[Int(it)],
  })

  Day {
    keeper: site.keeper,
    ward_ids: staffed.map(it => copy it.id),
    nurses,
    recalls: [gloves],
    events: [(site.gloves.id, :opened, "")],
  }
}

fn Day.id_of(self, ward: WardName) -> Text { @ward_ids[Int(ward)] }

fn Day.ward_with(self, id: Str) -> WardName {
  WardName.all[@ward_ids.find_where(it => it == id) else panic("it isn't a ward")]
}

// ## Taking a step

// Whether the server accepted a step, and whether the model allowed it.
data Verdict { is_accepted: Bool, is_allowed: Bool }

const nothing_to_try = Verdict { is_accepted: false, is_allowed: false }

// Returns whether it was accepted.
fn Day.take_step(edit self, drawn: Step) -> Bool {
  step = @aimed(drawn)
  @steps_taken += 1
  if (step.ward is :fir or step.other is :fir) and @ward_ids.size == 3 {
    @ward_ids.push(add_ward(@keeper, "Fir"))
  }

  if step.product is :masks and @recalls.size == 1 { @open_masks(step.other) }

  wait(1s)
  (since, before) = (checkpoint(), copy self)
  var recall = copy @recalls[Int(step.product)]
  Verdict { is_accepted, is_allowed } = match step.kind {
    :use | :take_back_use | :set_aside | :take_back_set_aside => @report(edit recall, step)
    :bring_back | :take_back_return => @enter_return(edit recall, step)
    :pass => @pass(edit recall, step)
    :answer | :withdraw => @settle(edit recall, step)
    :find => @find(edit recall, step)
    :answer_question => @answer_question(edit recall, step)
    :ask | :match_as_issued | :withdraw_find => @take_up_find(edit recall, step)
    :say_none | :take_back_none => @report_none(edit recall, step)
    :add_ward | :correct_issue => @enter_issue(edit recall, step)
    :amend => @amend(edit recall, step)
    :close | :reopen => @close_or_reopen(edit recall, step)
    :move_nurse => @place(step.nurse, step.ward)
    :take_off_ward => @place(step.nurse, none)
  }

  expect is_accepted == is_allowed
  recall.forget_wards_with_some()
  @recalls[Int(step.product)] = recall
  wait(1s)
  for nurse in Nurse.all {
    is_due = is_accepted and @is_mail_due(before, step, nurse)
    expect since.outgoing_calls("MAIL {nurse.name}@").size == if is_due { 1 } else { 0 }
    if is_due and step.kind is :move_nurse { @expect_briefed(since, nurse, step.ward) }
  }

  is_accepted
}

// Whether the step that has just been accepted calls for a mail to this nurse.
fn Day.is_mail_due(self, before: Day, step: Step, nurse: Nurse) -> Bool {
  ward = @nurses[Int(nurse)].ward else return false
  (was, now) = (before.recalls[Int(step.product)], @recalls[Int(step.product)])
  match step.kind {
    :add_ward | :correct_issue => now.issued(ward) > was.issued(ward)
    :pass | :ask => ward == step.other
    :find => ward == step.lender()
    :amend => boxes.is_renamed(was.notice, now.notice)
      or (now.notice.is_urgent and not was.notice.is_urgent and now.has_work_for(ward))
    :reopen => now.has_work_for(ward)
    :move_nurse =>
      before.nurses[Int(nurse)].ward != ward and @recalls.any(it => it.has_work_for(ward))
    else => false
  }
}

fn Day.expect_briefed(self, since: Checkpoint, nurse: Nurse, ward: WardName) {
  body = copy last_as_reply(since.outgoing_calls("MAIL {nurse.name}@")).body
  expect @recalls.all(it => body.contains(it.id) == it.has_work_for(ward))
}

// One step in eight isn't aimed, but is left as it was drawn, whoever and wherever that is.
fn Step.is_aimed(self) -> Bool { @pick % 8 != 7 }

// One find in four doesn't name a lender.
fn Step.lender(self) -> WardName? {
  if @pick % 4 == 2 { none } else { @other }
}

// Most steps would be refused, so this moves one to the next ward where it has a chance.
fn Day.aimed(self, step: Step) -> Step {
  if not step.is_aimed() { return step }
  recall = @recalls.get(Int(step.product)) else return step
  wards = WardName.all[Int(step.ward)..] + WardName.all
  ward = wards.first_where(ward => {
    is_staffed = @nurses.any(it => it.ward == ward)
    match step.kind {
      :use | :set_aside | :pass => is_staffed and recall.count(ward, :on_shelf) > 0
      :take_back_use => is_staffed and recall.count(ward, :used) > 0
      :take_back_set_aside => is_staffed and recall.count(ward, :set_aside) > 0
      :bring_back => recall.count(ward, :set_aside) > 0
      :take_back_return => recall.count(ward, :returned) > 0
      :find =>
        is_staffed and not recall.loans.any(it => it.receiver == ward and it.ending is :waiting)
      :say_none => is_staffed and recall.is_empty(ward) and recall.who_said_none(ward) is none
      :take_back_none => is_staffed and recall.who_said_none(ward) is not none
      :move_nurse => not is_staffed
      else => true
    }
  })

  Step { ..step, ward: ward else step.ward }
}

// A refusal has to be a deliberate one, and not a panic or a broken rule.
fn attempt<T: Owned>(person: TestClient, call: calls.ExportCall<T>) -> T? {
  person.send(call) catch error {
    expect error.kind is :invalid | :forbidden | :not_found
    return none
  }
}

fn judge<T: Owned>(person: TestClient, call: calls.ExportCall<T>, is_allowed: Bool) -> Verdict {
  Verdict { is_accepted: attempt(person, call) is not none, is_allowed }
}

fn Day.open_masks(edit self, ward: WardName) {
  issue = Issue { ward_id: @id_of(ward), units: 7 }
  id = @keeper.send(Server.notices.open(masks_notice, [issue]))
  var masks = Boxes { id, notice: masks_notice }
  expect masks.set_issued(ward, 7, by_keeper)
  @recalls.push(masks)
  @events.push((id, :opened, ""))
}

// Someone who works on the ward, if there's anyone and the step is aimed.
fn Day.actor_for(self, ward: WardName, step: Step) -> Person {
  named = copy @nurses[Int(step.nurse)]
  if named.ward == ward or not step.is_aimed() { return named }
  @nurses.first_where(it => it.ward == ward) else named
}

fn Day.signed_by(self, author: Str) -> Signed {
  Signed {
    author,
    note: "Step {@steps_taken}",
    from: @nurses.first_where(it => it.name == author)?.ward,
  }
}

// The server refuses this unless its figures are the model's.
fn Day.seen(self, recall: Boxes, ward: WardName) -> Seen<Standing> {
  Seen.of(Standing {
    recall_id: recall.id,
    ward_id: @id_of(ward),
    counts: recall.counts([ward]),
    revision: recall.lines.count(it => it.ward == ward)
      + recall.remarks.count(it => it.ward == ward)
      + recall.nil_lines.count(it => it.ward == ward)
      + recall.corrections.count(it => it == ward),
  })
}

fn Day.search(self, recall: Boxes, ward: WardName) -> Seen<Search> {
  Notice { product, batch, .. } = recall.notice
  Seen.of(Search { standing: @seen(recall, ward).value, product, batch })
}

table move_of(kind: Kind) -> Move {
  :use                 => :used
  :take_back_use       => :use_taken_back
  :set_aside           => :set_aside
  :take_back_set_aside => :set_aside_taken_back
  :bring_back          => :returned
  :take_back_return    => :return_taken_back
  _                    => panic("it isn't within a ward")
}

fn units_to_shift(recall: Boxes, step: Step) -> Int {
  max(1, amount_of(step.amount, recall.count(step.ward, boxes.route(move_of(step.kind)).0)))
}

fn Day.report(self, edit recall: Boxes, step: Step) -> Verdict {
  (person, units) = (@actor_for(step.ward, step), units_to_shift(recall, step))
  (seen, signed) = (@seen(recall, step.ward), @signed_by(person.name))
  call = match step.kind {
    :use => Server.reports.add(seen, :used, units, signed.note)
    :set_aside => Server.reports.add(seen, :set_aside, units, signed.note)
    :take_back_use => Server.reports.take_back(seen, :used, units, signed.note)
    else => Server.reports.take_back(seen, :set_aside, units, signed.note)
  }

  is_allowed =
    person.ward == step.ward and recall.shift(step.ward, move_of(step.kind), units, signed)
  judge(person.client, call, is_allowed)
}

fn Day.enter_return(self, edit recall: Boxes, step: Step) -> Verdict {
  (seen, units, signed) =
    (@seen(recall, step.ward), units_to_shift(recall, step), @signed_by("Admin"))
  call = match step.kind {
    :bring_back => Server.stores.confirm_return(seen, units, signed.note)
    else => Server.stores.take_back_return(seen, units, signed.note)
  }

  judge(@keeper, call, recall.shift(step.ward, move_of(step.kind), units, signed))
}

fn Day.pass(self, edit recall: Boxes, step: Step) -> Verdict {
  person = @actor_for(step.ward, step)
  (units, signed) =
    (max(1, amount_of(step.amount, recall.count(step.ward, :on_shelf))), @signed_by(person.name))
  id = attempt(
    person.client,
    Server.transfers.pass(@seen(recall, step.ward), @id_of(step.other), units, signed.note),
  )
  loan = Loan {
    id: copy id else "",
    sender: step.ward,
    receiver: step.other,
    units,
    note: signed.note,
  }

  is_allowed = person.ward == step.ward and recall.lend(loan, signed)
  Verdict { is_accepted: id is not none, is_allowed }
}

// This picks a transfer that's waiting, or if the step isn't aimed, any that has been made.
fn Day.settle(self, edit recall: Boxes, step: Step) -> Verdict {
  if recall.loans.is_empty() { return nothing_to_try }
  picked = Int(step.pick) % recall.loans.size
  waiting = recall.loans[picked..].find_where(it => it.ending is :waiting)
  position = if step.is_aimed() { picked + (waiting else 0) } else { picked }
  loan = copy recall.loans[position]
  if step.kind is :withdraw {
    person = @actor_for(loan.sender, step)
    is_allowed = person.ward == loan.sender and recall.withdraw(position, @signed_by(person.name))
    return judge(person.client, Server.transfers.withdraw(loan.id), is_allowed)
  }

  person = @actor_for(loan.receiver, step)
  accepted = if step.amount is :two { 0 } else { amount_of(step.amount, loan.units) }
  signed = @signed_by(person.name)
  is_allowed = person.ward == loan.receiver and recall.answer(position, accepted, signed)
  judge(person.client, Server.transfers.answer(loan.id, accepted, signed.note), is_allowed)
}

fn Day.find(self, edit recall: Boxes, step: Step) -> Verdict {
  person = @actor_for(step.ward, step)
  (units, signed) = (amount_of(step.amount, 6), @signed_by(person.name))
  pile = Pile.all[Int(step.pick / 8 % 2)]
  seen = @search(recall, step.ward)
  lender_id = step.lender().map(it => @id_of(it))
  id = attempt(person.client, Server.finds.record(seen, pile, units, lender_id, signed.note))
  find = Find {
    id: copy id else "",
    finder: step.ward,
    pile,
    note: signed.note,
    boxes: List.filled(units, Match.unmatched),
  }

  is_allowed = person.ward == step.ward and recall.find(find, step.lender(), signed)
  Verdict { is_accepted: id is not none, is_allowed }
}

// This picks a question that's waiting, or if the step isn't aimed, any that has been asked.
fn Day.answer_question(self, edit recall: Boxes, step: Step) -> Verdict {
  if recall.questions.is_empty() { return nothing_to_try }
  picked = Int(step.pick) % recall.questions.size
  waiting = recall.questions[picked..].find_where(it => it.ending is :waiting)
  position = if step.is_aimed() { picked + (waiting else 0) } else { picked }
  question = copy recall.questions[position]
  id = copy @keeper.send(Server.recalls.one(recall.id)).questions[position].id
  person = @actor_for(question.asked, step)
  own = if step.amount is :two { 0 } else { amount_of(step.amount, question.units) }
  var signed = @signed_by(person.name)
  if step.pick % 5 == 4 { signed.note = "" }
  call = Server.questions.answer(@seen(recall, question.asked), id, own, signed.note)
  is_allowed = person.ward == question.asked and recall.answer_question(position, own, signed)
  judge(person.client, call, is_allowed)
}

// This picks a find that has unmatched units, or if the step isn't aimed, any that has been
// recorded.
fn Day.take_up_find(self, edit recall: Boxes, step: Step) -> Verdict {
  if recall.finds.is_empty() { return nothing_to_try }
  picked = Int(step.pick) % recall.finds.size
  unmatched = recall.finds[picked..].find_where(it => it.count(:unmatched) > 0)
  position = if step.is_aimed() { picked + (unmatched else 0) } else { picked }
  find = copy recall.finds[position]
  seen = @seen(recall, find.finder)
  if step.kind is :withdraw_find {
    person = @actor_for(find.finder, step)
    signed = @signed_by(person.name)
    is_allowed = person.ward == find.finder and recall.withdraw_find(position, signed)
    return judge(person.client, Server.finds.withdraw(seen, find.id, signed.note), is_allowed)
  }

  if step.kind is :ask {
    call = Server.matching.ask(seen, find.id, @id_of(step.other))
    return judge(@keeper, call, recall.ask(position, step.other, by_keeper))
  }

  (units, signed) = (max(1, amount_of(step.amount, find.count(:unmatched))), @signed_by("Admin"))
  call = Server.matching.as_issued(seen, find.id, units, signed.note)
  judge(@keeper, call, recall.match_as_issued(position, units, signed))
}

fn Day.report_none(self, edit recall: Boxes, step: Step) -> Verdict {
  (person, reason) = (@actor_for(step.ward, step), @signed_by("").note)
  call = match step.kind {
    :say_none => Server.nil_reports.make(@search(recall, step.ward))
    else => Server.nil_reports.take_back(@seen(recall, step.ward), reason)
  }

  is_allowed = person.ward == step.ward and match step.kind {
    :say_none => recall.say_none(step.ward, person.name)
    else => recall.take_back_none(step.ward, person.name, reason)
  }

  judge(person.client, call, is_allowed)
}

// A correction either adds a few units, or takes off some of those on the shelf.
fn Day.enter_issue(self, edit recall: Boxes, step: Step) -> Verdict {
  issued = recall.issued(step.ward)
  if step.kind is :add_ward {
    adding = Server.stores.add_ward(recall.id, @id_of(step.ward), 6)
    return judge(@keeper, adding, issued == 0 and recall.set_issued(step.ward, 6, by_keeper))
  }

  fewer = amount_of(step.amount, recall.count(step.ward, :on_shelf))
  units = if step.pick % 2 == 0 { max(0, issued - fewer) } else { issued + Int(step.pick % 10) }
  signed = @signed_by("Admin")
  call = Server.stores.correct_issue(@seen(recall, step.ward), units, signed.note)
  judge(@keeper, call, recall.set_issued(step.ward, units, signed))
}

// Each of the pick's low bits changes one more thing in the same edit.
fn Day.amend(edit self, edit recall: Boxes, step: Step) -> Verdict {
  was = copy recall.notice
  var notice = Notice {
    ..was,
    advice: "Step {@steps_taken}",
    is_urgent: step.amount is :one | :two | :half,
  }

  if step.pick & 1 == 0 { notice.batch = "B-{@steps_taken}" }
  if step.pick & 2 != 0 { notice.batch = notice.batch.lower_ascii() }
  if step.pick & 4 != 0 { notice.product = "{step.product.name} {@steps_taken}" }
  if step.pick & 8 != 0 { notice.product = notice.product.upper_ascii() }

  is_allowed = recall.amend(notice)
  if is_allowed {
    note: Text = "It was {was.product}, batch {was.batch}."
    @events.push((copy recall.id, :amended, if boxes.is_renamed(was, notice) { note } else { "" }))
  }

  judge(@keeper, Server.notices.amend(recall.id, Edit.of(was, notice)), is_allowed)
}

fn Day.close_or_reopen(edit self, edit recall: Boxes, step: Step) -> Verdict {
  seen = Seen.of(@keeper.send(Server.recalls.one(recall.id)).summary)
  is_closing = step.kind is :close
  note: Text = if is_closing and step.pick % 4 != 3 { "Step {@steps_taken}" } else { "" }
  is_all_back = recall.units.all(it => it.place is :used | :returned)
    and recall.finds.all(it => not it.boxes.has(:unmatched))
  is_allowed = if is_closing {
    recall.is_open and (is_all_back or note != "")
  } else {
    not recall.is_open
  }

  if is_allowed {
    recall.is_open = not is_closing
    @events.push((copy recall.id, if is_closing { :closed } else { :reopened }, copy note))
  }

  call = if is_closing { Server.closing.close(seen, note) } else { Server.closing.reopen(seen) }
  judge(@keeper, call, is_allowed)
}

fn Day.place(edit self, nurse: Nurse, ward: WardName?) -> Verdict {
  person = copy @nurses[Int(nurse)]
  change = Edit.of(person.ward.map(it => @id_of(it)), ward.map(it => @id_of(it)))
  @nurses[Int(nurse)].ward = ward
  judge(@keeper, Server.people.place(person.id, change), true)
}

// ## What everyone is shown

fn Day.expect_shown(self, product: Product) {
  recall = copy @recalls[Int(product)]
  details = @keeper.send(Server.recalls.one(recall.id))
  @expect_details(details, recall, WardName.all)
  @expect_lists(@keeper, WardName.all)
  reached =
    WardName.all.filter(ward => recall.has_reached(ward) or not recall.waiting_for(ward).is_empty())
  expect details.accounts.map(it => @ward_with(it.ward.id)) == reached
  expect details.empty_wards.map(it => (@ward_with(it.ward.id), it.report?.author))
    == WardName.all[..@ward_ids.size]
      .filter(it => recall.is_empty(it))
      .map(it => (it, recall.who_said_none(it)))
  own_lines = details.history.filter(it => it.ward_id is none).reversed()
  expect own_lines.map(it => (copy recall.id, it.event, Text(it.note)))
    == @events.filter(it => it.0 == recall.id)

  for person in @nurses {
    if person.ward is some(ward) {
      @expect_shown_to_ward(person.client, recall, ward)
    } else {
      expect attempt(person.client, Server.recalls.one(recall.id)) is none
      expect person.client.send(Server.recalls.open()).is_empty()
      expect person.client.send(Server.handovers.to_answer()).is_empty()
      expect person.client.send(Server.findings.to_answer()).is_empty()
    }
  }
}

fn Day.expect_shown_to_ward(self, nurse: TestClient, recall: Boxes, ward: WardName) {
  details = nurse.send(Server.recalls.one(recall.id))
  @expect_details(details, recall, [ward])
  @expect_lists(nurse, [ward])
  expect details.accounts.map(it => @ward_with(it.ward.id)) == [ward]
  expect details.history.all(it => it.ward_id == @id_of(ward))
  expect details.summary.nil_report?.author == recall.who_said_none(ward)
  expect details.empty_wards.is_empty()
  loans = @recalls.filter(it => it.is_open).flat_map(it => it.loans.reversed())
  expect nurse.send(Server.handovers.to_answer()).map(it => @loan_in(it))
    == loans.filter(it => it.receiver == ward and it.ending is :waiting)
  questions = @recalls.filter(it => it.is_open).flat_map(it => it.waiting_for(ward))
  expect nurse.send(Server.findings.to_answer()).map(it => @question_in(it))
    == questions.map(it => Question { ..it, find_id: "" })
}

// `wards` are those that the person may see.
fn Day.expect_details(self, shown: RecallDetails, recall: Boxes, wards: [WardName]) {
  expect shown.summary.notice == recall.notice
  expect shown.summary.counts == recall.counts(wards)
  expect shown.summary.counts.total() == recall.units.count(it => wards.has(it.holder))
  expect shown.summary.wards_outstanding == wards.count(it => recall.counts([it]).outstanding > 0)
  for account in shown.accounts {
    expect account.standing == @seen(recall, @ward_with(account.ward.id)).value
  }

  expect shown.handovers.reversed().map(it => @loan_in(it))
    == recall.loans.filter(it => wards.has(it.sender) or wards.has(it.receiver))

  @expect_finds(shown, recall, wards)
  expect shown.history.all(it => it.author_address == "{it.author.lower_ascii()}@example.com")

  // Lines that are written together have no order between wards.
  lines = shown.history.reversed().filter_map(it => @written_in(it))
  written = recall.lines.map(it => Written { ..it, signed: Signed { ..it.signed, from: none } })
  expect lines.sorted_by(it => Int(it.ward))
    == written.filter(it => wards.has(it.ward)).sorted_by(it => Int(it.ward))
  nil_lines = shown.history.reversed().filter_map(it => @nil_line_in(it))
  expect nil_lines.sorted_by(it => Int(it.ward))
    == recall.nil_lines.filter(it => wards.has(it.ward)).sorted_by(it => Int(it.ward))
  expect shown.history.map(it => it.at).reversed() == shown.history.map(it => it.at).sorted()
}

fn Day.expect_finds(self, shown: RecallDetails, recall: Boxes, wards: [WardName]) {
  expected_finds = recall.finds.filter(it => wards.has(it.finder)).reversed()
  expect shown.findings.map(
    it => (copy it.id, @ward_with(it.finder.id), it.pile, copy it.note, it.units)
  ) == expected_finds.map(it => (copy it.id, it.finder, it.pile, copy it.note, it.boxes.size))
  expect shown.findings.flat_map(it => [it.unmatched, it.borrowed, it.issued, it.withdrawn])
    == expected_finds.flat_map(find => Match.all.map(it => find.count(it)))

  // A ward that's asked isn't told which find that's about.
  expect shown.questions.map(it => @question_in(it))
    == recall.questions
      .filter(it => wards.has(it.finder) or wards.has(it.asked))
      .map(it => Question { ..it, find_id: if wards.has(it.finder) { it.find_id } else { "" } })
  expect shown.history.reversed().filter_map(it => @remark_in(it))
    == recall.remarks
      .filter(it => wards.has(it.ward))
      .map(it => Remark { ..it, signed: Signed { ..it.signed, from: none } })
}

fn Day.expect_lists(self, person: TestClient, wards: [WardName]) {
  (open, closed) = (person.send(Server.recalls.open()), person.send(Server.recalls.closed()))
  for (is_open, listed) in [(true, open.reversed()), (false, closed)] {
    expect listed.map(it => (copy it.id, it.counts))
      == @recalls.filter(it => it.is_open == is_open).map(it => (copy it.id, it.counts(wards)))
  }
}

fn Day.loan_in(self, shown: Handover) -> Loan {
  Loan {
    id: shown.id,
    sender: @ward_with(shown.sender.id),
    receiver: @ward_with(shown.receiver.id),
    units: shown.units,
    note: shown.note,
    ending: ending_of(shown.outcome),
  }
}

fn Day.question_in(self, shown: ShownQuestion) -> Question {
  Question {
    find_id: shown.find_id else "",
    finder: @ward_with(shown.finder.id),
    asked: @ward_with(shown.asked.id),
    units: shown.units,
    note: shown.note,
    ending: ending_of(shown.outcome),
  }
}

fn ending_of(outcome: Outcome) -> Ending {
  match outcome {
    :waiting => :waiting
    :withdrawn => :withdrawn
    :answered(reply) => :answered(reply.accepted, reply.note)
  }
}

fn Day.remark_in(self, line: Line) -> Remark? {
  :asked(mention) | :disowned(mention) = line.event else return none
  other = @ward_with(mention.other_ward_id)
  expect line.other_ward == title(other)
  Remark {
    ward: @ward_with(line.ward_id else ""),
    is_asking: line.event is :asked(_),
    units: mention.units,
    other,
    signed: Signed { author: line.author, note: line.note },
  }
}

fn Day.nil_line_in(self, line: Line) -> NilLine? {
  if line.event is not :nil_reported | :nil_taken_back | :nil_lapsed { return none }
  signed = Signed { author: line.author, note: line.note }
  NilLine { ward: @ward_with(line.ward_id else ""), event: line.event, signed }
}

fn Day.written_in(self, line: Line) -> Written? {
  :moved(movement) = line.event else return none
  other = movement.other_ward_id.map(id => @ward_with(id))
  expect line.other_ward.lower_ascii() == (other.map(it => it.name) else "")
  Written {
    ward: @ward_with(line.ward_id else ""),
    move: movement.move,
    units: movement.units,
    other,
    signed: Signed { author: line.author, note: line.note },
  }
}

// ## The storeroom's trail

// Reads where the unexplained units were last known to be, from a page that's opened now.
fn Day.expect_trails(self) {
  for recall in @recalls {
    tab = @keeper.open_tab("/recalls/{recall.id}")
    unmatched = recall.counts(WardName.all).unmatched
    holders = WardName.all
      .map(ward => (recall.counts([ward]).outstanding, ward))
      .filter(it => it.0 > 0 or not recall.waiting_for(it.1).is_empty())
      .sorted_by(((units, ward)) => (-units, title(ward)))
    expect tab.texts(css(".trail h3")) == holders.map(it => title(it.1))
    expect tab.texts(css(".trail .headline")) == holders.map(it => "{it.0}")
    expect tab.is_visible("Every box is accounted for.") == (holders.is_empty() and unmatched == 0)
    expect tab.texts(css(".unmatched b")) == ["{unmatched}"]
    empty =
      WardName.all[..@ward_ids.size].filter(it => recall.is_empty(it)).sorted_by(it => title(it))
    expect tab.texts(css(".have-looked b"))
      == empty.filter(it => recall.who_said_none(it) is not none).map(it => title(it))
    expect tab.texts(css(".yet-to-say b"))
      == empty
        .filter(it => recall.is_open and recall.who_said_none(it) is none)
        .map(it => title(it))
    for i, (_, ward) in holders {
      card: Text = ".trail > li:nth-child({i + 1})"
      leads = leads_for(recall, ward)
      expect tab.texts(css("{card} .leads li")) == leads
      expect tab.texts(css("{card} .in-doubt"))
        == leads.filter(it => it.starts_with("Says") or it.starts_with("Asked"))
      expect tab.texts(css("{card} .last-report"))[0].starts_with(@last_report(recall, ward))
    }

    tab.close()
  }
}

table title(ward: WardName) -> Text {
  :oak => "Oak"
  :ash => "Ash"
  :elm => "Elm"
  :fir => "Fir"
}

fn leads_for(recall: Boxes, ward: WardName) -> List<Text> {
  var leads = List<Text>()
  issued = recall.issued(ward)
  if issued > 0 {
    leads.push("Issued {issued.with_noun("unit", "units")} by the storeroom")
  }

  for loan in recall.loans {
    if loan.receiver == ward and loan.accepted() > 0 {
      leads.push("Acknowledged {loan.accepted()} from {title(loan.sender)}: {loan.note}")
    }

    if loan.sender != ward or loan.accepted() == loan.units { continue }
    says: Text = "Says it passed {loan.units} to {title(loan.receiver)}, which"
    match loan.ending {
      :waiting => leads.push("{says} hasn't answered: {loan.note}")
      :answered(got, note) => leads.push("{says} denies getting {loan.units - got}: {note}")
      :withdrawn => {}
    }
  }

  for question in recall.questions {
    if question.asked == ward and question.ending is :waiting {
      leads.push(
        "Asked about {question.units} that {title(question.finder)} found, and hasn't answered: {question.note}"
      )
    }

    if question.finder == ward and question.ending.accepted() > 0 {
      leads.push(
        "Found {question.ending.accepted()} that {title(question.asked)} agreed were its own"
      )
    }
  }

  leads
}

// The model knows who entered each line, where the page has to tell from its move.
fn Day.last_report(self, recall: Boxes, ward: WardName) -> Text {
  if recall.lines.last_where(it => it.ward == ward and it.signed.from == ward) is some(line) {
    return "{line.signed.author} reported "
  }

  if @nurses.any(it => it.ward == ward) { "No report yet" } else { "Nobody is on this ward" }
}

// ## The days

test "everyone's figures agree with following each box" (steps: List<Step>) {
  set_time_limit(5m)
  play(() => {
    var day = start_day()
    for step in steps {
      _ = day.take_step(step)
      day.expect_shown(step.product)
    }

    day.expect_trails()
  })
}

fn one_of<T: Copy>(edit dice: random.Rng, choices: [T]) -> T { choices[dice.below(choices.size)] }

fn draw_step(edit dice: random.Rng, kinds: [Kind]) -> Step {
  Step {
    kind: one_of(edit dice, kinds),
    product: one_of(edit dice, Product.all),
    ward: one_of(edit dice, WardName.all),
    other: one_of(edit dice, WardName.all),
    nurse: one_of(edit dice, Nurse.all),
    amount: one_of(edit dice, Amount.all),
    pick: u8(dice.below(256)),
  }
}

// Few wards are empty for long, so a long day begins with steps that change no count.
const morning: List<Kind> = [
  :say_none, :say_none, :say_none, :take_back_none, :take_back_none, :amend, :move_nurse,
]

// Generated lists are short, and a step such as taking back a return needs several before it.
test "everyone's figures agree with the model through a long day, in which every kind of step is accepted" {
  set_time_limit(5m)
  var dice = random.new(each(1, 2, 3))
  kinds = Kind.all.flat_map(kind => List.filled(kind.weight, kind))
  play(() => {
    var day = start_day(), accepted = List<Kind>()
    while day.steps_taken < 340 or not Kind.all.all(kind => accepted.has(kind)) {
      expect day.steps_taken < 1_000
      step = draw_step(edit dice, if day.steps_taken < 40 { morning } else { kinds })
      if day.take_step(step) { accepted.push(step.kind) }
      day.expect_shown(step.product)
      if day.steps_taken % 15 == 0 { day.expect_trails() }
    }

    expect day.recalls.any(recall => recall.nil_lines.any(it => it.event is :nil_lapsed))
  })
}

const lending: List<Kind> = [
  :pass, :pass, :pass, :answer, :withdraw, :find, :find, :ask, :ask, :answer_question,
  :answer_question, :match_as_issued,
]

// A long day seldom has a transfer and a find waiting between the same two wards.
test "everyone's figures agree with the model through a day of loans, which both wards try to record" {
  set_time_limit(5m)
  var dice = random.new(each(1, 2, 3))
  play(() => {
    var day = start_day()
    for _ in 0..120 {
      step = draw_step(edit dice, lending)
      _ = day.take_step(Step { ..step, product: :gloves, amount: one_of(edit dice, [:one, :two]) })
      day.expect_shown(:gloves)
    }
  })
}
