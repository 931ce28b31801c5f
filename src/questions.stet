// Asking a ward whether another's found units were its own, and its answer.
import calls { Seen }
import server/backend { Tx, User }
import server/private_rows { Private }
import ../share/typed_text { is_blank }
import ./access { Viewer }
import ./checks
import ./ledger
import ./notices
import ./recalls { Standing }
import ./rows { Answer, Asking, Found, Movement, Note, Question, Status }
import ./state { State }
import ./tally { Units, UnitsOrZero }
import ./ward_mail

// The asked ward says how many of the units were its own, which may be none. `seen` is its own
// figures. A question can't be edited, so its id says the rest of what the person saw.
export mutation answer(
  user: User,
  edit db: State,
  edit tx: Tx,
  seen: Seen<Standing>,
  id: Text,
  units: UnitsOrZero,
  reason: Note = "",
) {
  Standing { recall_id, ward_id, .. } = seen.value
  viewer = access.ward_staff(db, user, ward_id)
  (question, asking) = access.question_to(db, viewer, recall_id, id)
  check_answer(asking, units, reason)
  current = checks.unchanged_tally(db, viewer, seen)

  if Units.of(units) is some(lent) {
    checks.check_fits(current, :lent, lent)
    movement = Movement { move: :lent, units: lent, other_ward_id: question.finder_id }
    ledger.post(edit db, tx, recall_id, ward_id, movement, reason)
  }

  ledger.post_answer(edit db, tx, question, asking.units, units, reason)
  reply = Answer { accepted: units, note: reason, at: tx.now, author_id: tx.user_id }
  settle(edit db, id, question, asking, :answered(reply))
}

fn check_answer(asking: Asking, units: Int, reason: Str) {
  claim succeeds
    == (asking.status is :waiting
      and (units == asking.units or (units < asking.units and not is_blank(reason))))

  match asking.status {
    :waiting => {}
    :withdrawn => fail calls.invalid("Your ward is no longer being asked this.")
    :answered(_) => fail calls.invalid("Your ward has already answered this question.")
  }

  if units > asking.units {
    fail calls.invalid("You were only asked about {asking.units.with_commas()}.", field: "units")
  }

  if units < asking.units and is_blank(reason) {
    fail calls.invalid("Say why the rest aren't yours.", field: "reason")
  }
}

// Saves a question and mails its ward. Returns its id, for the find to keep.
pub fn ask(
  edit db: State,
  edit tx: Tx,
  finder: Standing,
  find_id: Str,
  asked_id: Str,
  units: Units,
  note: Note,
) -> Text {
  Standing { recall_id, ward_id: finder_id, .. } = finder
  id = tx.new_id()
  asking = Private(finder_id, Asking { units, note, status: :waiting })
  db.questions.insert(id, Question { recall_id, find_id, finder_id, asked_id, asking })
  ward_mail.tell_ward(db, edit tx, recall_id, asked_id, :asked)
  id
}

// Ends the find's waiting question, if it has one.
pub fn withdraw_waiting(
  edit db: State,
  viewer: Viewer,
  finder: Standing,
  find_id: Str,
  found: Found,
) {
  id = found.question_id else return
  question = db.questions.get(id) else panic("a question is never removed")
  asking = access.visible_asking(viewer, question) else panic("it's about the viewer's find")
  if (question.recall_id, question.finder_id, question.find_id)
        != (finder.recall_id, finder.ward_id, find_id)
      or asking.status is not :waiting
      or asking.units != found.unmatched() {
    panic("a find's question is waiting, and is about all of its unmatched units")
  }

  settle(edit db, id, question, copy asking, :withdrawn)
}

fn settle(edit db: State, id: Str, question: Question, asking: Asking, status: Status) {
  settled = Private(question.finder_id, Asking { ..asking, status })
  db.questions.put(id, Question { ..question, asking: settled })
}
