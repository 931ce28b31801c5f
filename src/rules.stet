// The tests behind `State.rules` and `State.invariants`. Each compares the State before a change
// with the State after it, and only reads the rows that changed.
import server/private_rows { Private }
import server/saved_state { Tx }
import ./roles
import ./rows { Holding }
import ./state { State }
import ./tally { Tally }

// ## Who may change what

pub fn names_are_own(before: State, after: State, tx: Tx) -> Bool {
  roles.runs_storeroom(tx.role)
    or after.names.all_changes(before.names, (user_id, _, _) => user_id == tx.user_id)
}

pub fn leaves_storeroom_alone(before: State, after: State) -> Bool {
  after.wards.all_changes(before.wards, (_, _, _) => false)
    and after.postings.all_changes(before.postings, (_, _, _) => false)
    and after.recalls.all_changes(before.recalls, (_, _, _) => false)
    and after.holdings.all_changes(before.holdings, (_, old_row, new_row) => {
      (was, now) = (tally_in(old_row), tally_in(new_row))
      now.issued == was.issued and now.returned == was.returned
    })
}

// A return moves units from set aside to returned, so it leaves the sum of those two as it was.
pub fn reports_are_own(before: State, after: State, tx: Tx) -> Bool {
  after.holdings.all_changes(before.holdings, ((_, ward_id), old_row, new_row) => {
    (was, now) = (tally_in(old_row), tally_in(new_row))
    works_on(before, tx, ward_id)
      or (now.used == was.used and now.set_aside + now.returned == was.set_aside + was.returned)
  })
}

fn works_on(db: State, tx: Tx, ward_id: Str) -> Bool { db.postings.get(tx.user_id) == ward_id }

// ## The record

pub fn only_open_recalls_change(before: State, after: State) -> Bool {
  after.holdings.all_changes(before.holdings, ((recall_id, _), _, _) => {
    after.recalls.get(recall_id) is some(recall) and recall.closed_at is none
  })
}

pub fn changes_are_recorded(before: State, after: State) -> Bool {
  after.holdings.all_changes(before.holdings, (key, _, _) => {
    after.history.count_under(key) > before.history.count_under(key)
  })
}

pub fn history_only_grows(before: State, after: State, tx: Tx) -> Bool {
  after.history.all_changes(before.history, ((_, owner, _), old_row, new_row) => {
    old_row is none
      and new_row is some(stored)
      and stored.owner == owner
      and inside(stored)?.author_id == tx.user_id
  })
}

// ## Totals

// A ward may count more units than it was issued, or fewer, but over a recall that comes to zero.
pub fn units_are_counted_once(before: State, after: State) -> Bool {
  after.holdings.totals_match(
    before.holdings,
    key: holding => holding.recall_id,
    amount: holding => tally_in(holding).counted() - tally_in(holding).issued,
    totals: after.recalls,
    totals_before: before.recalls,
    total: _ => 0,
  )
}

pub fn holdings_are_filed(before: State, after: State) -> Bool {
  after.holdings.all_changes(before.holdings, ((recall_id, ward_id), _, new_row) => {
    new_row is some(holding) and holding.recall_id == recall_id and holding.tally.owner == ward_id
  })
}

// ## Reading private rows
// The claim in main.stet keeps anything but the rules from reaching these.

// This is never none. It doesn't panic to say so, since a proof can't follow a total that might.
fn inside<T>(stored: Private<T>) -> read T? {
  from stored

  stored.read(private_rows.read_as(stored.owner))
}

fn tally_in(row: Holding?) -> Tally {
  holding = row else return Tally {}
  inside(holding.tally) else Tally {}
}
