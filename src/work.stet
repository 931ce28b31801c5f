// Which wards a recall is waiting for.
import server/backend { Staff }
import ./access
import ./state { State }

// The ids of the wards that have units of this recall outstanding, or a transfer or a question
// to answer.
pub fn wards_with_work(db: State, staff: Staff, recall_id: Str) -> Set<Text> {
  viewer = access.storekeeper(staff)
  var ward_ids = Set<Text>()
  for (ward_id, tally) in access.tallies(db, viewer, recall_id) {
    if tally.outstanding() > 0 { ward_ids.add(ward_id) }
  }

  for transfer in db.transfers.all_with_key(it => it.recall, recall_id).values() {
    if access.visible_transfer_terms(viewer, transfer)?.status is some(:waiting) {
      ward_ids.add(transfer.to_id)
    }
  }

  for question in db.questions.all_with_key(it => it.recall, recall_id).values() {
    if access.visible_question_terms(viewer, question)?.status is some(:waiting) {
      ward_ids.add(question.asked_id)
    }
  }

  ward_ids
}

// The ids of the open recalls in which this ward has work, with the oldest first.
pub fn recalls_with_work(db: State, staff: Staff, ward_id: Str) -> List<Text> {
  db.recalls.all_by(it => it.open).keys().filter(id => wards_with_work(db, staff, id).has(ward_id))
}
