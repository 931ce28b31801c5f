// A small hospital for scenes to start from.
import calls { Edit, ExportCall, Seen }
import test_tabs { BrowserTab }
import server/scenarios { TestClient }
import ../share/counts { Counts }
import ./account { signed_in }
import ./closing
import ./finds
import ./matching
import ./nil_reports
import ./notices { Issue, Notice }
import ./people { id_of, invited }
import ./questions
import ./recalls { RecallDetails, Search, Standing, Summary }
import ./reports
import ./rows { Note }
import ./tally { Pile }
import ./transfers
import ./wards { add_ward }

// A ward's id, and someone who works there.
pub data TestWard { id: Text, nurse: TestClient }

// Olga works on Oak, Adam on Ash and Erin on Elm. Of the gloves, Oak was issued 20 units, Ash 12
// and Elm none.
pub data Hospital {
  keeper: TestClient,
  oak: TestWard,
  ash: TestWard,
  elm: TestWard,
  gloves: TestRecall,
}

pub const gloves_notice = Notice { product: "Gloves", batch: "G-1" }
pub const masks_notice = Notice { product: "Masks", batch: "M-1" }

pub fn hospital() -> Hospital {
  keeper = signed_in("admin")
  (oak, ash) = (staffed_ward(keeper, "Oak", "olga"), staffed_ward(keeper, "Ash", "adam"))
  elm = staffed_ward(keeper, "Elm", "erin")
  gloves = open_recall(keeper, gloves_notice, [(oak, 20), (ash, 12)])
  Hospital { keeper, oak, ash, elm, gloves }
}

pub fn staffed_ward(keeper: TestClient, name: Str, nurse_name: Str) -> TestWard {
  id = add_ward(keeper, name)
  TestWard { id, nurse: invited(nurse_name, ward_id: id).0 }
}

// The same ward, with someone else who works there.
pub fn TestWard.colleague(self, name: Str, shown_name: Text? = none) -> TestWard {
  TestWard { id: @id, nurse: invited(name, ward_id: @id, shown_name: shown_name).0 }
}

// A storekeeper puts the person who has this name on a ward, or on none.
pub fn Hospital.move(self, name: Str, to: TestWard?) {
  id = id_of(@keeper, name)
  from = @keeper.send(Server.people.list()).first_where(it => it.id == id)?.ward_id
  _ = @keeper.send(Server.people.place(id, Edit.of(from, to?.id)))
}

// ## A recall

// A recall's id, and a storekeeper who runs it.
pub data TestRecall { id: Text, keeper: TestClient }

// `issued` has each ward's units.
pub fn opening(notice: Notice, issued: [(TestWard, Int)]) -> ExportCall<Text> {
  Server.notices.open(notice, issued.map(((ward, units)) => Issue { ward_id: ward.id, units }))
}

pub fn open_recall(keeper: TestClient, notice: Notice, issued: [(TestWard, Int)]) -> TestRecall {
  TestRecall { id: keeper.send(opening(notice, issued)), keeper }
}

// A second recall, in which Oak was issued 4.
pub fn Hospital.open_masks(self, is_urgent: Bool = false) -> TestRecall {
  open_recall(@keeper, Notice { ..masks_notice, is_urgent }, [(@oak, 4)])
}

pub fn TestRecall.shown_to(self, person: TestClient) -> RecallDetails {
  person.send(Server.recalls.one(@id))
}

pub fn TestRecall.path(self) -> Text { "/recalls/{@id}" }

pub fn TestRecall.page_of(self, person: TestClient) -> BrowserTab { person.open_tab(@path()) }

// The counts on this person's first screen.
pub fn TestRecall.counts_for(self, person: TestClient) -> Counts {
  summaries = person.send(Server.recalls.open())
  summaries.first_where(it => it.id == @id)?.counts else panic("it's open")
}

// As the storeroom is shown it.
pub fn TestRecall.summary(self) -> Summary { @shown_to(@keeper).summary }

pub fn TestRecall.amend(self, notice: Notice) {
  _ = @keeper.send(Server.notices.amend(@id, Edit.of(@summary().notice, notice)))
}

pub fn TestRecall.close(self, reason: Note = "") {
  @keeper.send(Server.closing.close(Seen.of(@summary()), reason))
}

pub fn TestRecall.reopen(self) { @keeper.send(Server.closing.reopen(Seen.of(@summary()))) }

// A ward's figures, as an up-to-date screen would send them.
pub fn TestRecall.seen(self, ward: TestWard) -> Seen<Standing> {
  Seen.of(@shown_to(ward.nurse).accounts[0].standing)
}

pub fn TestRecall.report(self, ward: TestWard, pile: Pile, units: Int) {
  ward.nurse.send(Server.reports.add(@seen(ward), pile, units))
}

// Returns the transfer's id.
pub fn TestRecall.pass(self, sender: TestWard, receiver: TestWard, units: Int) -> Text {
  sender.nurse.send(Server.transfers.pass(@seen(sender), receiver.id, units))
}

pub fn TestRecall.search(self, ward: TestWard) -> Seen<Search> {
  shown = @shown_to(ward.nurse)
  Notice { product, batch, .. } = shown.summary.notice
  Seen.of(Search { standing: shown.accounts[0].standing, product, batch })
}

// Returns the find's id.
pub fn TestRecall.find(
  self,
  finder: TestWard,
  pile: Pile,
  units: Int,
  lender: TestWard? = none,
  note: Note = "",
) -> Text {
  finder.nurse.send(Server.finds.record(@search(finder), pile, units, lender?.id, note))
}

// The id of the newest question that was put to this ward.
pub fn TestRecall.question_to(self, ward: TestWard) -> Text {
  questions = @shown_to(ward.nurse).questions
  questions.last_where(it => it.asked.id == ward.id)?.id else panic("it hasn't been asked")
}

pub fn TestRecall.answer(self, ward: TestWard, units: Int, reason: Note = "") {
  ward.nurse.send(Server.questions.answer(@seen(ward), @question_to(ward), units, reason))
}

pub fn TestRecall.ask(self, finder: TestWard, find_id: Str, asked: TestWard) {
  @keeper.send(Server.matching.ask(@seen(finder), find_id, asked.id))
}

pub fn TestRecall.match_as_issued(self, finder: TestWard, find_id: Str, units: Int) {
  @keeper.send(Server.matching.as_issued(@seen(finder), find_id, units, "Off the books"))
}

pub fn TestRecall.say_none(self, ward: TestWard) {
  ward.nurse.send(Server.nil_reports.make(@search(ward)))
}

pub fn TestRecall.take_back_none(self, ward: TestWard) {
  ward.nurse.send(Server.nil_reports.take_back(@seen(ward), "We missed a cupboard"))
}

// Who said that this ward has none, if that stands. The ward and the storeroom have to agree.
pub fn TestRecall.who_said_none(self, ward: TestWard) -> Text? {
  own = @shown_to(ward.nurse).summary.nil_report
  expect @shown_to(@keeper).empty_wards.first_where(it => it.ward.id == ward.id)?.report == own
  own?.author
}

// ## The page

pub const have_none_button = "We've looked, and have none"
pub const out_of_date = "this has changed since you opened it"

pub fn report_by_form(tab: BrowserTab, fate: Str, units: Int) {
  tab.click(test_tabs.role(:radio, fate))
  tab.type("How many", "{units}")
  tab.click("Record")
}

// `lender` is the option to choose, by its label or by its ward's id.
pub fn find_by_form(tab: BrowserTab, state: Str, units: Int, lender: Str, note: Str = "") {
  tab.click("Record a find")
  tab.type("Units found", "{units}")
  tab.click(test_tabs.role(:radio, "They're {state}"))
  tab.type("Who lent them", lender)
  tab.type("Note for whoever is asked", note)
  tab.click("Record it")
}
