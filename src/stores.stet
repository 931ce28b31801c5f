// What a storekeeper enters about a ward: the units that went out to it, and those that came back.
import calls
import server/backend { Staff, Tx }
import ./access
import ./ledger
import ./notices
import ./rows { Movement }
import ./state { State }
import ./tally { Units }
import ./wards

// For a ward that was left out when the recall was opened.
export mutation add_ward(
  staff: Staff,
  edit db: State,
  edit tx: Tx,
  recall_id: Text,
  ward_id: Text,
  units: Units,
) {
  notices.check_open(db, recall_id)
  ward = wards.find(db, ward_id)
  if access.tally(db, access.storekeeper(staff), recall_id, ward.id).issued > 0 {
    fail calls.invalid("{ward.details.name} is already on this recall. Correct its number instead.")
  }

  ledger.post(edit db, tx, recall_id, ward.id, Movement { move: :issued, units }, "")
}
