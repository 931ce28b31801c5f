// Transfers, as they're shown to the wards that took part and to the storeroom.
import server/backend { User }
import ./access { Viewer }
import ./account
import ./outcomes { Outcome, outcome_of }
import ./rows { Recall }
import ./state { State }
import ./wards { Ward }

pub data Handover {
  key id: Text,
  recall_id: Text,
  product: Text,
  batch: Text,
  sender: Ward,
  receiver: Ward,
  units: Int,
  note: Text,
  at: Moment,
  author: Text,
  outcome: Outcome,
}

// The transfers that the user's ward has yet to answer, in every open recall.
export query to_answer(user: User, db: State) -> List<Handover> {
  viewer = access.find_viewer(db, user) else return []
  own_ward = viewer.own_ward() else return []
  open = db.recalls.all_by(it => it.open).to_list()
  waiting_for(own_ward, open.map(((id, recall)) => of_recall(db, viewer, id, recall)))
}

fn waiting_for(ward_id: Str, by_recall: [List<Handover>]) -> List<Handover> {
  by_recall.flat_map(all => all.filter(it => it.receiver.id == ward_id and it.outcome is :waiting))
}

// Gives the newest first.
pub fn of_recall(db: State, viewer: Viewer, recall_id: Str, recall: Recall) -> List<Handover> {
  ids = access.transfer_ids(db, viewer, recall_id).reversed()
  ids.map(id => handover(db, viewer, recall, id))
}

fn handover(db: State, viewer: Viewer, recall: Recall, id: Str) -> Handover {
  transfer = db.transfers.get(id) else panic("it was listed")
  terms =
    access.visible_transfer_terms(viewer, transfer) else panic("it was listed for this viewer")
  Handover {
    id,
    recall_id: transfer.recall_id,
    product: recall.product,
    batch: recall.batch,
    sender: wards.named_by_row(db, transfer.from_id),
    receiver: wards.named_by_row(db, transfer.to_id),
    units: terms.units,
    note: terms.note,
    at: terms.at,
    author: account.name_of(db, terms.author_id),
    outcome: outcome_of(db, terms.status),
  }
}
