// The tests behind `State.rules`. Each compares the State before a change with the State after it.
import server/saved_state { Tx }
import ./roles
import ./state { State }

pub fn names_are_own(before: State, after: State, tx: Tx) -> Bool {
  roles.runs_storeroom(tx.role)
    or after.names.all_changes(before.names, (user_id, _, _) => user_id == tx.user_id)
}

pub fn leaves_storeroom_alone(before: State, after: State) -> Bool {
  after.wards.all_changes(before.wards, (_, _, _) => false)
    and after.postings.all_changes(before.postings, (_, _, _) => false)
}
