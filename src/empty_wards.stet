// The wards that have no counts of a recall, and their nil reports, as they're shown.
import ./access { Viewer }
import ./account
import ./state { State }
import ./wards { Ward }

// Who said that a ward has looked and has none, and when.
pub data Looked { author: Text, at: Moment }

pub data EmptyWard { ward: Ward, report: Looked? }

// Gives the oldest first, and only to the storeroom.
pub fn of_recall(db: State, viewer: Viewer, recall_id: Str) -> List<EmptyWard> {
  if viewer.own_ward() is not none { return [] }
  db.wards.all()
    .keys()
    .filter(id => access.tally(db, viewer, recall_id, id).counts().is_empty())
    .map(id => EmptyWard {
      ward: wards.named_by_row(db, id),
      report: report_of(db, viewer, recall_id, id),
    })
}

pub fn own_report(db: State, viewer: Viewer, recall_id: Str) -> Looked? {
  report_of(db, viewer, recall_id, try viewer.own_ward())
}

fn report_of(db: State, viewer: Viewer, recall_id: Str, ward_id: Str) -> Looked? {
  report = try access.nil_report(db, viewer, recall_id, ward_id)
  Looked { author: account.name_of(db, report.author_id), at: report.at }
}
