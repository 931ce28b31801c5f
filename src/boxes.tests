// A slow, plain model of one recall, written from NOTES.md. It follows each box by itself, and
// shares no arithmetic with the server. Each method returns whether the rules allow it.
import ../share/counts { Counts }
import ./notices { Notice }
import ./rows { Event }
import ./tally { Move, Pile }

pub type WardName = oak | ash | elm | fir
pub type Place = on_shelf | offered(Text) | used | set_aside | returned
pub data Unit { holder: WardName, place: Place }

pub type Ending = waiting | withdrawn | answered(accepted: Int, note: Text)

// A transfer.
pub data Loan {
  id: Text,
  sender: WardName,
  receiver: WardName,
  units: Int,
  note: Text,
  ending: Ending = :waiting,
}

// What has become of one found box.
pub type Match = unmatched | borrowed | issued | withdrawn
pub data Find { id: Text, finder: WardName, pile: Pile, note: Text, boxes: List<Match> }

pub data Question {
  find_id: Text,
  finder: WardName,
  asked: WardName,
  units: Int,
  note: Text,
  ending: Ending = :waiting,
}

// Who made an entry, what they wrote with it, and the ward that they were on.
pub data Signed { author: Text, note: Text, from: WardName? = none }
pub data Written { ward: WardName, move: Move, units: Int, other: WardName?, signed: Signed }

// A line of a finder's history that changes no count: a ward was asked, or it disowned some.
pub data Remark { ward: WardName, is_asking: Bool, units: Int, other: WardName, signed: Signed }

// A line of history that starts or ends a nil report.
pub data NilLine { ward: WardName, event: Event, signed: Signed }

pub data Boxes {
  id: Text,
  notice: Notice,
  is_open: Bool = true,
  units: List<Unit> = [],
  issues: List<WardName> = [],  // one for each unit that the storeroom says it issued
  loans: List<Loan> = [],
  finds: List<Find> = [],
  questions: List<Question> = [],
  lines: List<Written> = [],
  remarks: List<Remark> = [],
  corrections: List<WardName> = [],  // one for each line that tells a ward of a new name
  nil_lines: List<NilLine> = [],
  have_none: List<NilLine> = [],  // the lines whose nil reports still stand
}

pub fn Boxes.count(self, holder: WardName, place: Place) -> Int {
  @units.count(unit => unit == Unit { holder, place })
}

pub fn Boxes.issued(self, ward: WardName) -> Int { @issues.count(it => it == ward) }

fn Boxes.carry(edit self, count: Int, from: Unit, to: Unit) {
  for _ in 0..count { @units[@units.find(from) else panic("it was counted")] = to }
}

fn Boxes.write(
  edit self,
  ward: WardName,
  move: Move,
  units: Int,
  signed: Signed,
  other: WardName? = none,
) {
  if units > 0 { @lines.push(Written { ward, move, units, other, signed }) }
}

// Where each move within a ward finds its boxes, and where it leaves them.
pub table route(move: Move) -> (Place, Place) {
  :used                 => (:on_shelf, :used)
  :use_taken_back       => (:used, :on_shelf)
  :set_aside            => (:on_shelf, :set_aside)
  :set_aside_taken_back => (:set_aside, :on_shelf)
  :returned             => (:set_aside, :returned)
  :return_taken_back    => (:returned, :set_aside)
  _                     => panic("it isn't within a ward")
}

pub fn Boxes.shift(edit self, holder: WardName, move: Move, count: Int, signed: Signed) -> Bool {
  (from, to) = route(move)
  if not @is_open or @count(holder, from) < count { return false }
  @carry(count, Unit { holder, place: from }, Unit { holder, place: to })
  @write(holder, move, count, signed)
  true
}

pub fn Boxes.set_issued(edit self, ward: WardName, count: Int, signed: Signed) -> Bool {
  (was, on_shelf) = (@issued(ward), Unit { holder: ward, place: :on_shelf })
  if not @is_open or count == was or @count(ward, :on_shelf) < was - count { return false }
  for _ in was..count {
    @issues.push(ward)
    @units.push(on_shelf)
  }

  for _ in count..was {
    _ = @issues.remove(@issues.find(ward) else panic("it was counted"))
    _ = @units.remove(@units.find(on_shelf) else panic("it was counted"))
  }

  @write(ward, :issued, count - was, signed)
  @write(ward, :issue_taken_back, was - count, signed)
  true
}

pub fn Boxes.lend(edit self, loan: Loan, signed: Signed) -> Bool {
  Loan { id, sender, receiver, units, .. } = loan
  if not @is_open or sender == receiver or @count(sender, :on_shelf) < units { return false }
  if @waiting_for(sender).any(it => it.finder == receiver) { return false }
  @carry(
    units,
    Unit { holder: sender, place: :on_shelf },
    Unit { holder: sender, place: :offered(id) },
  )
  @write(sender, :offered, units, signed, receiver)
  @loans.push(loan)
  true
}

pub fn Boxes.withdraw(edit self, position: Int, signed: Signed) -> Bool {
  loan = copy @loans[position]
  if not @settle(position, 0, :withdrawn) { return false }
  @write(loan.sender, :offer_withdrawn, loan.units, Signed { ..signed, note: "" }, loan.receiver)
  true
}

pub fn Boxes.answer(edit self, position: Int, accepted: Int, signed: Signed) -> Bool {
  Loan { sender, receiver, units, .. } = copy @loans[position]
  if not @settle(position, accepted, :answered(accepted, signed.note)) { return false }
  @write(sender, :passed, accepted, Signed { ..signed, note: "" }, receiver)
  @write(receiver, :received, accepted, signed, sender)
  @write(sender, :offer_declined, units - accepted, signed, receiver)
  true
}

fn Boxes.settle(edit self, position: Int, accepted: Int, ending: Ending) -> Bool {
  loan = copy @loans[position]
  if not @is_open or loan.ending is not :waiting or accepted > loan.units { return false }
  offered = Unit { holder: loan.sender, place: :offered(loan.id) }
  @carry(accepted, offered, Unit { holder: loan.receiver, place: :on_shelf })
  @carry(loan.units - accepted, offered, Unit { holder: loan.sender, place: :on_shelf })
  @loans[position].ending = ending
  true
}

pub fn Find.count(self, state: Match) -> Int { @boxes.count(it => it == state) }

fn Find.mark(edit self, count: Int, state: Match) {
  for _ in 0..count {
    @boxes[@boxes.find(:unmatched) else panic("it was counted")] = state
  }
}

// Where a found box is once it's matched.
fn Find.unit(self) -> Unit {
  Unit { holder: @finder, place: if @pile is :used { :used } else { :set_aside } }
}

pub fn Boxes.waiting_for(self, ward: WardName) -> List<Question> {
  @questions.filter(it => it.asked == ward and it.ending is :waiting)
}

pub fn Boxes.find(edit self, find: Find, lender: WardName?, signed: Signed) -> Bool {
  Find { id, finder, pile, note, boxes } = find
  has_transfer = @loans.any(it => it.receiver == finder and it.ending is :waiting)
  if not @is_open or lender == finder or has_transfer { return false }
  @finds.push(find)
  @write(finder, :found(pile), boxes.size, signed, lender)
  if lender is some(asked) {
    @questions.push(Question { find_id: id, finder, asked, units: boxes.size, note })
  }

  true
}

// Ends any question about the find, if it has this many unmatched boxes for a step to deal with.
fn Boxes.take_up(edit self, find: Find, count: Int) -> Bool {
  if not @is_open or not (1 <= count <= find.count(:unmatched)) { return false }
  for edit question in @questions {
    if question.find_id == find.id and question.ending is :waiting { question.ending = :withdrawn }
  }

  true
}

pub fn Boxes.withdraw_find(edit self, position: Int, signed: Signed) -> Bool {
  find = copy @finds[position]
  count = find.count(:unmatched)
  if not @take_up(find, count) { return false }
  @finds[position].mark(count, :withdrawn)
  @write(find.finder, :find_withdrawn(find.pile), count, signed)
  true
}

pub fn Boxes.ask(edit self, position: Int, asked: WardName, signed: Signed) -> Bool {
  find = copy @finds[position]
  (finder, units) = (find.finder, find.count(:unmatched))
  if asked == finder or not @take_up(find, units) { return false }
  @questions.push(Question { find_id: find.id, finder, asked, units, note: find.note })
  @remarks.push(Remark { ward: finder, is_asking: true, units, other: asked, signed })
  true
}

pub fn Boxes.match_as_issued(edit self, position: Int, count: Int, signed: Signed) -> Bool {
  find = copy @finds[position]
  if @loans.any(it => it.receiver == find.finder and it.ending is :waiting) { return false }
  if not @take_up(find, count) { return false }
  @finds[position].mark(count, :issued)
  @issues += List.filled(count, find.finder)
  @units += List.filled(count, find.unit())
  @write(find.finder, :matched_as_issued(find.pile), count, signed)
  true
}

pub fn Boxes.answer_question(edit self, position: Int, own: Int, signed: Signed) -> Bool {
  Question { find_id, finder, asked, units, ending, .. } = copy @questions[position]
  if not @is_open or ending is not :waiting or own > min(units, @count(asked, :on_shelf)) {
    return false
  }

  if own < units and signed.note == "" { return false }
  is_lending =
    @loans.any(it => (it.sender, it.receiver) == (asked, finder) and it.ending is :waiting)
  if own > 0 and is_lending { return false }
  at = @finds.find_where(it => it.id == find_id) else panic("it was found")
  find = copy @finds[at]
  @finds[at].mark(own, :borrowed)
  @carry(own, Unit { holder: asked, place: :on_shelf }, find.unit())
  @questions[position].ending = :answered(own, signed.note)
  @write(asked, :lent, own, signed, finder)
  @write(finder, :borrowed(find.pile), own, Signed { ..signed, note: "" }, asked)
  if own < units {
    @remarks.push(Remark {
      ward: finder,
      is_asking: false,
      units: units - own,
      other: asked,
      signed,
    })
  }

  true
}

pub fn Boxes.is_empty(self, ward: WardName) -> Bool {
  counts = @counts([ward])
  (counts.issued, counts.received, counts.unmatched) == (0, 0, 0)
}

pub fn Boxes.who_said_none(self, ward: WardName) -> Text? {
  @have_none.first_where(it => it.ward == ward)?.signed.author
}

pub fn Boxes.say_none(edit self, ward: WardName, author: Str) -> Bool {
  if not @is_open or not @is_empty(ward) or @who_said_none(ward) is not none { return false }
  if @loans.any(it => it.receiver == ward and it.ending is :waiting) { return false }
  line = NilLine { ward, event: :nil_reported, signed: Signed { author, note: "" } }
  @nil_lines.push(line)
  @have_none.push(line)
  true
}

pub fn Boxes.take_back_none(edit self, ward: WardName, author: Str, note: Str) -> Bool {
  if not @is_open or @who_said_none(ward) is none { return false }
  @nil_lines.push(NilLine { ward, event: :nil_taken_back, signed: Signed { author, note } })
  @have_none.retain(it => it.ward != ward)
  true
}

// Call this after every step.
pub fn Boxes.forget_wards_with_some(edit self) {
  @have_none = @have_none.filter(it => @is_empty(it.ward))
}

pub fn Boxes.has_reached(self, ward: WardName) -> Bool { @lines.any(it => it.ward == ward) }

pub fn Boxes.has_work_for(self, ward: WardName) -> Bool {
  @is_open
    and (@units.any(it => it.holder == ward and it.place is :on_shelf | :offered(_))
      or @loans.any(it => it.receiver == ward and it.ending is :waiting)
      or not @waiting_for(ward).is_empty())
}

// The days only ever respell a product or a batch by its case.
pub fn Boxes.amend(edit self, notice: Notice) -> Bool {
  is_another_batch = not notice.batch.equals_no_case_ascii(@notice.batch)
  has_any_ward_written = @lines.any(it => it.signed.from is not none)
  if not @is_open or (is_another_batch and has_any_ward_written) { return false }
  if is_renamed(@notice, notice) { @corrections += WardName.all.filter(it => @has_reached(it)) }
  if is_another_batch or not notice.product.equals_no_case_ascii(@notice.product) {
    signed = Signed { author: "Admin", note: "It was {@notice.product}, batch {@notice.batch}." }
    @nil_lines += @have_none.map(it => NilLine { ward: it.ward, event: :nil_lapsed, signed })
    @have_none = []
  }

  @notice = notice
  true
}

pub fn is_renamed(was: Notice, now: Notice) -> Bool {
  was.product != now.product or was.batch != now.batch
}

pub fn Ending.accepted(self) -> Int {
  if self is :answered(accepted, _) { accepted } else { 0 }
}

pub fn Loan.accepted(self) -> Int { @ending.accepted() }

// The figures of these wards, taken together.
pub fn Boxes.counts(self, wards: [WardName]) -> Counts {
  held = @units.filter(unit => wards.has(unit.holder))
  Counts {
    issued: @issues.count(ward => wards.has(ward)),
    received: @loans.filter(it => wards.has(it.receiver)).sum(it => it.accepted())
      + @finds.filter(it => wards.has(it.finder)).sum(it => it.count(:borrowed)),
    passed: @loans.filter(it => wards.has(it.sender)).sum(it => it.accepted())
      + @questions.filter(it => wards.has(it.asked)).sum(it => it.ending.accepted()),
    used: held.count(it => it.place is :used),
    set_aside: held.count(it => it.place is :set_aside),
    returned: held.count(it => it.place is :returned),
    outstanding: held.count(it => it.place is :on_shelf | :offered(_)),
    offered: held.count(it => it.place is :offered(_)),
    unmatched: @finds.filter(it => wards.has(it.finder)).sum(it => it.count(:unmatched)),
  }
}
