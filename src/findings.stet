// Finds, as they're shown to their finder and to the storeroom, and the questions about them.
import server/backend { User }
import ./access { Viewer }
import ./account
import ./outcomes { Outcome, outcome_of }
import ./rows { Recall }
import ./state { State }
import ./tally { Pile }
import ./wards { Ward }

// The last four figures add up to `units`.
pub data Finding {
  key id: Text,
  finder: Ward,
  units: Int,
  pile: Pile,
  note: Text,
  at: Moment,
  author: Text,
  unmatched: Int,
  borrowed: Int,
  issued: Int,
  withdrawn: Int,
}

// Gives the newest first.
pub fn of_recall(db: State, viewer: Viewer, recall_id: Str) -> List<Finding> {
  access.find_ids(db, viewer, recall_id).reversed().map(id => finding(db, viewer, id))
}

fn finding(db: State, viewer: Viewer, id: Str) -> Finding {
  claim result.unmatched >= 0
    and result.unmatched + result.borrowed + result.issued + result.withdrawn == result.units

  find = db.finds.get(id) else panic("it was listed")
  found = access.visible(viewer, find.found) else panic("it's filed under its ward")
  Finding {
    id,
    finder: wards.named_by_row(db, find.ward_id),
    units: found.units,
    pile: found.pile,
    note: found.note,
    at: found.at,
    author: account.name_of(db, found.author_id),
    unmatched: found.unmatched(),
    borrowed: found.borrowed,
    issued: found.issued,
    withdrawn: found.withdrawn,
  }
}

// The asked ward gets no `find_id`, which would tie its questions to one another.
pub data ShownQuestion {
  key id: Text,
  recall_id: Text,
  product: Text,
  batch: Text,
  find_id: Text?,
  finder: Ward,
  asked: Ward,
  units: Int,
  note: Text,
  outcome: Outcome,
}

// The questions that the user's ward has yet to answer, in every open recall.
export query to_answer(user: User, db: State) -> List<ShownQuestion> {
  viewer = access.find_viewer(db, user) else return []
  own_ward = viewer.own_ward() else return []
  open = db.recalls.all_by(it => it.open).to_list()
  waiting_for(own_ward, open.map(((id, recall)) => questions_of(db, viewer, id, recall)))
}

fn waiting_for(ward_id: Str, by_recall: [List<ShownQuestion>]) -> List<ShownQuestion> {
  by_recall.flat_map(all => all.filter(it => it.asked.id == ward_id and it.outcome is :waiting))
}

// Gives the oldest first.
pub fn questions_of(
  db: State,
  viewer: Viewer,
  recall_id: Str,
  recall: Recall,
) -> List<ShownQuestion> {
  access.question_ids(db, viewer, recall_id).map(id => shown_question(db, viewer, recall, id))
}

fn shown_question(db: State, viewer: Viewer, recall: Recall, id: Str) -> ShownQuestion {
  question = db.questions.get(id) else panic("it was listed")
  terms =
    access.visible_question_terms(viewer, question) else panic("it was listed for this viewer")
  ShownQuestion {
    id,
    recall_id: question.recall_id,
    product: recall.product,
    batch: recall.batch,
    find_id: if viewer.own_ward() == question.asked_id { none } else { question.find_id },
    finder: wards.named_by_row(db, question.finder_id),
    asked: wards.named_by_row(db, question.asked_id),
    units: terms.units,
    note: terms.note,
    outcome: outcome_of(db, terms.status),
  }
}
