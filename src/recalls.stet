// What people read about recalls. A ward and the storeroom call the same queries, and access.stet
// decides which rows go into each answer.
import json { Json }
import server/backend { User }
import ../share/counts { Counts }
import ./access { Viewer }
import ./empty_wards { EmptyWard, ShownNilReport }
import ./findings { Finding, ShownQuestion }
import ./handovers { Handover }
import ./history { Line }
import ./notices { Notice }
import ./rows { Recall }
import ./state { State }
import ./wards { Ward }

// `counts`, `wards_outstanding` and `revision` cover only the wards that the viewer may see.
// `nil_report` is that of the viewer's own ward.
pub data Summary {
  key id: Text,
  notice: Notice,
  opened_at: Moment,
  closed_at: Moment?,
  counts: Counts,
  wards_outstanding: Int,
  revision: Int,
  nil_report: ShownNilReport?,
}

// A ward's figures as someone saw them. Their screen may be out of date, so the page passes this
// back with each entry, which is refused if any of it has changed since. A revision is the length
// of the history, so it shows even a change that has been undone.
pub data Standing { recall_id: Text, ward_id: Text, counts: Counts, revision: Int }

// What a ward was looking for. A correction of that isn't in the history of a ward that has no
// counts, so its standing alone wouldn't show one.
pub data Search { standing: Standing, product: Text, batch: Text }

pub data Account { ward: Ward, standing: Standing }

// A ward gets just its own account, even if that's empty.
pub data RecallDetails {
  summary: Summary,
  accounts: List<Account>,
  empty_wards: List<EmptyWard>,
  handovers: List<Handover>,
  findings: List<Finding>,
  questions: List<ShownQuestion>,
  history: List<Line>,
}

// Open pages and scripts know this field by its first name.
pub RecallDetails is Json { questions as "inquiries" }

export query one(user: User, db: State, recall_id: Text) -> RecallDetails {
  viewer = access.viewer(db, user)
  recall = notices.find(db, recall_id)
  questions = findings.questions_of(db, viewer, recall_id, recall)
  RecallDetails {
    summary: summary(db, viewer, recall_id, recall),
    accounts: accounts(db, viewer, recall_id, questions),
    empty_wards: empty_wards.of_recall(db, viewer, recall_id),
    handovers: handovers.of_recall(db, viewer, recall_id, recall),
    findings: findings.of_recall(db, viewer, recall_id),
    questions,
    history: history.lines(db, viewer, recall_id),
  }
}

// Gives the newest first. Someone who isn't on a ward gets none.
export query open(user: User, db: State) -> List<Summary> {
  viewer = access.find_viewer(db, user) else return []
  db.recalls
    .all_by(it => it.open)
    .reversed()
    .to_list()
    .map(((id, recall)) => summary(db, viewer, id, recall))
}

export query closed(user: User, db: State) -> List<Summary> {
  viewer = access.viewer(db, user)
  ended = db.recalls.all().to_list().filter(((_, recall)) => recall.closed_at is not none)
  ended.map(((id, recall)) => summary(db, viewer, id, recall))
}

pub fn summary(db: State, viewer: Viewer, id: Str, recall: Recall) -> Summary {
  by_ward = access.tallies(db, viewer, id).map(((_, tally)) => tally.counts())
  Summary {
    id,
    notice: Notice(recall),
    opened_at: recall.opened_at,
    closed_at: recall.closed_at,
    counts: counts.add_up(by_ward),
    wards_outstanding: by_ward.count(it => it.outstanding > 0),
    revision: access.entry_count(db, viewer, id),
    nil_report: empty_wards.own_report(db, viewer, id),
  }
}

fn accounts(
  db: State,
  viewer: Viewer,
  recall_id: Str,
  questions: [ShownQuestion],
) -> List<Account> {
  ward_ids: List<Text> = match viewer.own_ward() {
    some(own) => [own]
    none => wards_reached(db, viewer, recall_id, questions)
  }

  ward_ids.map(ward_id => Account {
    ward: wards.find(db, ward_id),
    standing: standing(db, viewer, recall_id, ward_id),
  })
}

// The wards that have counts or a question to answer, with the oldest first.
fn wards_reached(
  db: State,
  viewer: Viewer,
  recall_id: Str,
  questions: [ShownQuestion],
) -> List<Text> {
  var ward_ids = Set.of(access.tallies(db, viewer, recall_id).map(((ward_id, _)) => copy ward_id))
  for question in questions {
    if question.outcome is :waiting { ward_ids.add(question.asked.id) }
  }

  ward_ids.into_list().sorted()
}

pub fn standing(db: State, viewer: Viewer, recall_id: Str, ward_id: Str) -> Standing {
  Standing {
    recall_id,
    ward_id,
    counts: access.tally(db, viewer, recall_id, ward_id).counts(),
    revision: access.line_count(db, viewer, recall_id, ward_id),
  }
}
