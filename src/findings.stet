// Finds, as they're shown to their finder and to the storeroom.
import ./access { Viewer }
import ./account
import ./state { State }
import ./tally { Pile }
import ./wards { Ward }

// The last four figures add up to `units`.
pub data Finding {
  key id: Text,
  finder: Ward,
  units: Int,
  pile: Pile,
  note: Text,
  at: Moment,
  author: Text,
  unmatched: Int,
  borrowed: Int,
  issued: Int,
  withdrawn: Int,
}

// Gives the newest first.
pub fn of_recall(db: State, viewer: Viewer, recall_id: Str) -> List<Finding> {
  access.find_ids(db, viewer, recall_id).reversed().map(id => finding(db, viewer, id))
}

fn finding(db: State, viewer: Viewer, id: Str) -> Finding {
  claim result.unmatched >= 0
    and result.unmatched + result.borrowed + result.issued + result.withdrawn == result.units

  find = db.finds.get(id) else panic("it was listed")
  found = access.visible(viewer, find.found) else panic("it's filed under its ward")
  Finding {
    id,
    finder: wards.named_by_row(db, find.ward_id),
    units: found.units,
    pile: found.pile,
    note: found.note,
    at: found.at,
    author: account.name_of(db, found.author_id),
    unmatched: found.unmatched(),
    borrowed: found.borrowed,
    issued: found.issued,
    withdrawn: found.withdrawn,
  }
}
