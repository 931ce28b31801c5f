// The wards that have no counts of a recall, and their nil reports, as they're shown.
import ./access { Viewer }
import ./account
import ./rules
import ./state { State }
import ./wards { Ward }

// Who said that a ward has looked and has none, and when.
pub data ShownNilReport { author: Text, at: Moment }

pub data EmptyWard { ward: Ward, report: ShownNilReport? }

// Gives the oldest first, and only to the storeroom.
pub fn of_recall(db: State, viewer: Viewer, recall_id: Str) -> List<EmptyWard> {
  claim succeeds
  claim if succeeds {
    every it in result { is_as_saved(db, recall_id, it.ward.id, it.report) }
  }

  claim if succeeds {
    every it in result { rules.has_nothing(db, (recall_id, it.ward.id)) }
  }

  claim if succeeds and viewer.own_ward() is none {
    every id: Text {
      if db.wards.has(id) and rules.has_nothing(db, (recall_id, id)) {
        any it in result { it.ward.id == id }
      }
    }
  }

  if viewer.own_ward() is not none { return [] }
  ids = db.wards.all().keys().filter(id => is_empty(db, viewer, recall_id, id))
  listed = ids.map(id => empty_ward(db, viewer, recall_id, id))
  prove every id: Text {
    if db.wards.has(id) and rules.has_nothing(db, (recall_id, id)) { ids.has(id) }
  }

  prove every i in 0..ids.size { listed[i].ward.id == ids[i] }
  listed
}

fn is_empty(db: State, viewer: Viewer, recall_id: Str, ward_id: Str) -> Bool {
  claim if viewer.own_ward() is none {
    succeeds and result == rules.has_nothing(db, (recall_id, ward_id))
  }

  access.tally(db, viewer, recall_id, ward_id).counts().is_empty()
}

fn empty_ward(db: State, viewer: Viewer, recall_id: Str, ward_id: Str) -> EmptyWard {
  claim result.ward.id == ward_id
  claim if viewer.own_ward() is none { is_as_saved(db, recall_id, ward_id, result.report) }

  EmptyWard {
    ward: wards.named_by_row(db, ward_id),
    report: report_of(db, viewer, recall_id, ward_id),
  }
}

pub fn own_report(db: State, viewer: Viewer, recall_id: Str) -> ShownNilReport? {
  claim match viewer.own_ward() {
    some(own) => is_as_saved(db, recall_id, own, result)
    none => result is none
  }

  report_of(db, viewer, recall_id, try viewer.own_ward())
}

fn report_of(db: State, viewer: Viewer, recall_id: Str, ward_id: Str) -> ShownNilReport? {
  report = try access.nil_report(db, viewer, recall_id, ward_id)
  ShownNilReport { author: account.name_of(db, report.author_id), at: report.at }
}

// ## For proofs

spec fn is_as_saved(db: State, recall_id: Str, ward_id: Str, shown: ShownNilReport?) -> Bool {
  stored = db.nil_reports.row((recall_id, ward_id)) else return shown is none
  rules.inside(stored) is some(report)
    and shown == ShownNilReport { author: db.names.row(report.author_id) else "", at: report.at }
}
