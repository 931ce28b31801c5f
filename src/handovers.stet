// Transfers, as they're shown to the wards that took part and to the storeroom.
import server/backend { User }
import ./access { Viewer }
import ./account
import ./notices
import ./rows { Status }
import ./state { State }
import ./wards { Ward }

pub data Reply { accepted: Int, note: Text, at: Moment, author: Text }
pub type Outcome = waiting | withdrawn | answered(Reply)

pub data Handover {
  key id: Text,
  recall_id: Text,
  product: Text,
  batch: Text,
  sender: Ward,
  receiver: Ward,
  units: Int,
  note: Text,
  at: Moment,
  author: Text,
  outcome: Outcome,
}

// The transfers that the user's ward has yet to answer, in every open recall.
export query to_answer(user: User, db: State) -> List<Handover> {
  viewer = access.find_viewer(db, user) else return []
  own_ward = viewer.own_ward() else return []
  open_ids = db.recalls.all_by(it => it.open).keys()
  seen = open_ids.flat_map(id => of_recall(db, viewer, id))
  seen.filter(it => it.receiver.id == own_ward and it.outcome is :waiting)
}

// Gives the newest first.
pub fn of_recall(db: State, viewer: Viewer, recall_id: Str) -> List<Handover> {
  recall = notices.find(db, recall_id)
  var found = List<Handover>()
  for row in db.transfers.all_with_key(it => it.recall, recall_id).reversed() {
    transfer = row.value()
    terms = access.visible_terms(viewer, transfer) else continue
    found.push(Handover {
      id: row.key(),
      recall_id,
      product: recall.product,
      batch: recall.batch,
      sender: wards.find(db, transfer.from_id),
      receiver: wards.find(db, transfer.to_id),
      units: terms.units,
      note: terms.note,
      at: terms.at,
      author: account.name_of(db, terms.author_id),
      outcome: outcome_of(db, terms.status),
    })
  }

  found
}

fn outcome_of(db: State, status: Status) -> Outcome {
  match status {
    :waiting => :waiting
    :withdrawn => :withdrawn
    :answered(answer) => :answered(Reply {
      accepted: answer.accepted,
      note: answer.note,
      at: answer.at,
      author: account.name_of(db, answer.author_id),
    })
  }
}
