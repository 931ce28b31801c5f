// What people read about recalls. A ward and the storeroom call the same queries, and access.stet
// decides which rows go into each answer.
import server/backend { User }
import ../share/counts { Counts }
import ./access { Viewer }
import ./notices { Notice }
import ./rows { Recall }
import ./state { State }

// `counts` and `wards_outstanding` cover only the wards that the viewer may see.
pub data Summary {
  key id: Text,
  notice: Notice,
  opened_at: Moment,
  closed_at: Moment?,
  counts: Counts,
  wards_outstanding: Int,
}

// Gives the newest first. Someone who isn't on a ward gets none.
export query open(user: User, db: State) -> List<Summary> {
  viewer = access.find_viewer(db, user) else return []
  db.recalls
    .all_by(it => it.open)
    .reversed()
    .map(row => summary(db, viewer, row.key(), row.value()))
}

fn summary(db: State, viewer: Viewer, id: Str, recall: Recall) -> Summary {
  by_ward = access.tallies(db, viewer, id).map(((_, tally)) => tally.counts())
  Summary {
    id,
    notice: Notice(recall),
    opened_at: recall.opened_at,
    closed_at: recall.closed_at,
    counts: counts.add_up(by_ward),
    wards_outstanding: by_ward.count(it => it.outstanding > 0),
  }
}
