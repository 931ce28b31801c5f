// The rows that are saved. A form shows the message that follows each `where`.
//
// The page is never sent a private row, but a record with people's and wards' names for their ids:
// - A Transfer is shown as a Handover, a Find as a Finding, and an Entry as a Line.
// - A Question is shown as a ShownQuestion, and a NilReport as a ShownNilReport.
// - A Status is shown as an Outcome, and its Answer as a Reply.
import time
import server/private_rows { Private }
import server/store
import ../share/typed_text { is_filled, name_key }
import ./tally { Move, Pile, Tally, Units, UnitsOrZero }

pub type UserName = Text where is_filled(it, 100), "Enter a name of up to 100 characters."
pub type Note = Text where it.char_count() <= 300, "Keep the note to 300 characters."
pub type Reason = Text where is_filled(it, 300), "Give a reason, in up to 300 characters."

// ## Wards

pub type WardName = Text where is_filled(it, 40), "Enter a name of up to 40 characters."
pub type Phone = Text where it.char_count() <= 30, "Keep the number to 30 characters."

pub data Ward { name: WardName, phone: Phone = "" }
pub data WardIndexes { name: store.Index<Text> }

// A rule keeps these keys apart, and likewise recalls' batches. With `add_unique`, a better
// `name_key` would stop the server from starting on rows that it had newly found to be alike.
pub WardIndexes is store.Indexes<Text, Ward> {
  fn add_keys(edit self, _id: Text, ward: Ward) { @name.add(name_key(ward.name)) }
}

// A posting is the id of the ward that someone works on.
pub data PostingIndexes { ward: store.Index<Text> }

pub PostingIndexes is store.Indexes<Text, Text> {
  fn add_keys(edit self, _user_id: Text, ward_id: Text) { @ward.add(ward_id) }
}

// ## Recalls

pub type Product = Text where is_filled(it, 100), "Name the product, in up to 100 characters."
pub type Batch = Text where is_filled(it, 40), "Enter the batch number, in up to 40 characters."
pub type Advice = Text where it.char_count() <= 1_000, "Keep this to 1,000 characters."

// Every ward may read this, so it has no counts.
pub data Recall {
  product: Product,
  batch: Batch,
  advice: Advice = "",
  due: time.Date? = none,
  is_urgent: Bool = false,
  opened_at: Moment,
  closed_at: Moment? = none,
}

pub fn batch_key(product: Str, batch: Str) -> (Text, Text) { (name_key(product), name_key(batch)) }

pub data RecallIndexes { batch: store.Index<(Text, Text)>, open: store.Index<Moment> }

pub RecallIndexes is store.Indexes<Text, Recall> {
  fn add_keys(edit self, _id: Text, recall: Recall) {
    @batch.add(batch_key(recall.product, recall.batch))
    if recall.closed_at is none { @open.add(recall.opened_at) }
  }
}

// The recall's id is in the key too, but a rule that adds up rows can't see their keys.
pub data Holding { recall_id: Text, tally: Private<Tally> }

// ## Transfers

pub data Answer { accepted: UnitsOrZero, note: Note, at: Moment, author_id: Text }
pub type Status = waiting | withdrawn | answered(Answer)

pub data TransferTerms { units: Units, note: Note, at: Moment, author_id: Text, status: Status }
  where accepted_units(status) <= units

pub fn accepted_units(status: Status) -> Int {
  if status is :answered(answer) { answer.accepted } else { 0 }
}

// The sender owns the terms, and access.stet lets the receiver read them too.
pub data Transfer { recall_id: Text, from_id: Text, to_id: Text, terms: Private<TransferTerms> }
  where from_id != to_id

pub data TransferIndexes { recall: store.Index<Text> }

pub TransferIndexes is store.Indexes<Text, Transfer> {
  fn add_keys(edit self, _id: Text, transfer: Transfer) { @recall.add(transfer.recall_id) }
}

// ## Finds

// What's unmatched isn't saved. It's whatever is in none of the other three figures, so a found
// unit can't be in two states, or in none.
pub data Found {
  units: Units,
  pile: Pile,
  note: Note,
  at: Moment,
  author_id: Text,
  borrowed: Size = 0,  // matched to the wards that agreed to them
  issued: Size = 0,    // matched as issued to the finder
  withdrawn: Size = 0,
  question_id: Text? = none,  // the one that's waiting, which is about all that's unmatched
} where borrowed + issued + withdrawn <= units

pub fn Found.unmatched(self) -> Int { @units - @borrowed - @issued - @withdrawn }

// Units that a ward has beyond its own count. `ward_id` is the finder.
pub data Find { recall_id: Text, ward_id: Text, found: Private<Found> }

pub data FindIndexes { recall: store.Index<Text> }

pub FindIndexes is store.Indexes<Text, Find> {
  fn add_keys(edit self, _id: Text, find: Find) { @recall.add(find.recall_id) }
}

// All that an asked ward may know of a find, so it has its own copy of the note. A question is
// `withdrawn` if it ends in any way but an answer.
pub data QuestionTerms { units: Units, note: Note, status: Status }
  where accepted_units(status) <= units

// The finder owns what's asked, and access.stet lets the asked ward read it too.
pub data Question {
  recall_id: Text,
  find_id: Text,
  finder_id: Text,
  asked_id: Text,
  terms: Private<QuestionTerms>,
} where finder_id != asked_id

pub Question is store.Row { terms as "asking" }

pub data QuestionIndexes { recall: store.Index<Text> }

pub QuestionIndexes is store.Indexes<Text, Question> {
  fn add_keys(edit self, _id: Text, question: Question) { @recall.add(question.recall_id) }
}

// ## Nil reports

// An empty ward has looked, and has none, which is "have none" on the page. It's only saved while
// it stands.
pub data NilReport { at: Moment, author_id: Text }

// ## History

pub data Movement { move: Move, units: Units, other_ward_id: Text? = none }

// Found units that another ward is asked about, or says aren't its own. No count changes.
pub data Mention { units: Units, other_ward_id: Text }

pub type Event =
  | moved(Movement)
  | opened
  | amended
  | closed
  | reopened
  | disowned(Mention)
  | asked(Mention)
  | nil_reported
  | nil_taken_back
  | nil_lapsed  // It was about the product or batch that the recall used to name.

pub data Entry { at: Moment, author_id: Text, event: Event, note: Note }

// This takes the place of a ward's id for the events of a recall as a whole.
pub const storeroom = "storeroom"
