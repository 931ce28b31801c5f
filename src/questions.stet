// Asking a ward whether another's found units were its own, and its answer.
import calls { Seen }
import server/backend { Tx, User }
import server/private_rows { Private }
import ../share/typed_text { is_blank }
import ./access { Viewer }
import ./audit
import ./checks
import ./invariants
import ./ledger
import ./recalls { Standing }
import ./rows { Answer, Found, Movement, Note, Question, QuestionTerms, Status }
import ./rules
import ./state { State }
import ./tally { Units, UnitsOrZero }
import ./ward_mail

// The asked ward says how many of the units were its own, which may be none. `seen` is its own
// figures. A question can't be edited, so its id says the rest of what the person saw.
export mutation answer(
  user: User,
  edit db: State,
  edit tx: Tx,
  seen: Seen<Standing>,
  id: Text,
  units: UnitsOrZero,
  reason: Note = "",
) {
  spec counts = seen.value.counts
  claim succeeds
    == (access.works_on(old db, user, seen.value.ward_id)
      and checks.is_current(old db, seen)
      and (old db).questions.row(id) is some(it)
      and (it.recall_id, it.asked_id) == (seen.value.recall_id, seen.value.ward_id)
      and rules.inside(it.terms) is some(asked)
      and asked.status is :waiting
      and (units == asked.units or (units < asked.units and not is_blank(reason)))
      and (units == 0 or not checks.is_passing_to(old db, it.recall_id, it.asked_id, it.finder_id))
      and units <= counts.outstanding - counts.offered)

  // The store's rules then say how far the find and the two tallies have moved.
  claim if succeeds {
    db.questions.differs_only_at((old db).questions, id)
      and db.questions.row(id) is some(saved)
      and rules.inside(saved.terms)?.status == Status.answered(Answer {
        accepted: units,
        note: reason,
        at: tx.now,
        author_id: tx.user_id,
      })
  }

  // The lender alone has less to account for, and nobody has more.
  claim if succeeds {
    every key: (Text, Text) {
      (was, now) =
        (rules.tally_in((old db).holdings.row(key)), rules.tally_in(db.holdings.row(key)))
      was.outstanding() - now.outstanding()
        == if key == (seen.value.recall_id, seen.value.ward_id) { units } else { 0 }
    }
  }

  claim if succeeds { audit.follows(old db, db) }

  Standing { recall_id, ward_id, .. } = seen.value
  viewer = access.ward_staff(db, user, ward_id)
  (question, terms) = access.question_to(db, viewer, recall_id, id)
  check_answer(terms, units, reason)
  current = checks.unchanged_tally(db, viewer, seen)

  if Units.of(units) is some(lent) {
    checks.check_not_passing(db, viewer, recall_id, question.finder_id)
    checks.check_fits(current, :lent, lent)
    movement = Movement { move: :lent, units: lent, other_ward_id: question.finder_id }
    ledger.post(edit db, tx, recall_id, ward_id, movement, reason)
  }

  ledger.post_answer(edit db, tx, id, question, terms.units, units, reason)
  reply = Answer { accepted: units, note: reason, at: tx.now, author_id: tx.user_id }
  settle(edit db, id, question, terms, :answered(reply))
  proof invariants.one_find_is_followed(old db, db, db, question.find_id)
}

fn check_answer(terms: QuestionTerms, units: Int, reason: Str) {
  claim succeeds
    == (terms.status is :waiting
      and (units == terms.units or (units < terms.units and not is_blank(reason))))

  match terms.status {
    :waiting => {}
    :withdrawn => fail calls.invalid("Your ward is no longer being asked this.")
    :answered(_) => fail calls.invalid("Your ward has already answered this question.")
  }

  if units > terms.units {
    fail calls.invalid("You were only asked about {terms.units.with_commas()}.", field: "units")
  }

  if units < terms.units and is_blank(reason) {
    fail calls.invalid("Say why the rest aren't yours.", field: "reason")
  }
}

// Saves a question and mails its ward. Returns its id, for the find to keep.
pub fn ask(
  edit db: State,
  edit tx: Tx,
  finder: Standing,
  find_id: Str,
  asked_id: Str,
  units: Units,
  note: Note,
) -> Text {
  claim identical(db, State { ..old db, questions: db.questions })
  claim (old db).questions.row(result) is none
    and db.questions.differs_only_at((old db).questions, result)
  claim db.questions.row(result) is some(saved)
    and (saved.recall_id, saved.finder_id, saved.find_id, saved.asked_id)
      == (finder.recall_id, finder.ward_id, find_id, asked_id)
    and rules.inside(saved.terms) == QuestionTerms { units, note, status: :waiting }

  Standing { recall_id, ward_id: finder_id, .. } = finder
  id = tx.new_id()
  terms = Private(finder_id, QuestionTerms { units, note, status: :waiting })
  db.questions.insert(id, Question { recall_id, find_id, finder_id, asked_id, terms })
  ward_mail.tell_ward(db, edit tx, recall_id, asked_id, :asked)
  id
}

// Ends the find's waiting question, if it has one.
pub fn withdraw_waiting(
  edit db: State,
  viewer: Viewer,
  finder: Standing,
  find_id: Str,
  found: Found,
) {
  claim identical(db, State { ..old db, questions: db.questions })
  claim invariants.only_question_changed(old db, db, found.question_id)
  claim if found.question_id is some(id) {
    (old db).questions.row(id) is some(was)
      and (was.recall_id, was.finder_id, was.find_id) == (finder.recall_id, finder.ward_id, find_id)
      and rules.inside(was.terms) is some(terms)
      and terms.status is :waiting
      and terms.units == found.unmatched()
      and is_settled(db, id, was, terms, :withdrawn)
  }

  id = found.question_id else return
  question = db.questions.get(id) else panic("a question is never removed")
  terms = access.visible_question_terms(viewer, question) else panic("it's about the viewer's find")
  if (question.recall_id, question.finder_id, question.find_id)
        != (finder.recall_id, finder.ward_id, find_id)
      or terms.status is not :waiting
      or terms.units != found.unmatched() {
    panic("a find's question is waiting, and is about all of its unmatched units")
  }

  settle(edit db, id, question, copy terms, :withdrawn)
}

fn settle(edit db: State, id: Str, question: Question, terms: QuestionTerms, status: Status) {
  claim identical(db, State { ..old db, questions: db.questions })
  claim db.questions.differs_only_at((old db).questions, id)
  claim is_settled(db, id, question, terms, status)

  settled = Private(question.finder_id, QuestionTerms { ..terms, status })
  db.questions.put(id, Question { ..question, terms: settled })
}

// ## For proofs

spec fn is_settled(
  db: State,
  id: Str,
  question: Question,
  terms: QuestionTerms,
  status: Status,
) -> Bool {
  db.questions.row(id) is some(saved)
    and identical(saved, Question { ..question, terms: saved.terms })
    and rules.inside(saved.terms) is some(now)
    and (now.units, now.note, now.status) == (terms.units, terms.note, status)
}

// Whether this ward is being asked about all of the find's unmatched units, or else none is.
pub spec fn is_asking(db: State, found: Found, ward_id: Text?) -> Bool {
  id = found.question_id else return ward_id is none
  db.questions.row(id) is some(question)
    and ward_id == question.asked_id
    and rules.inside(question.terms) is some(it)
    and (it.units, it.note, it.status) == (found.unmatched(), found.note, Status.waiting)
}
