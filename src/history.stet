// A recall's history, as it's shown.
import ./access { Viewer }
import ./account
import ./addresses
import ./rows { Event }
import ./state { State }
import ./wards

// `ward_id` is none for an event of the recall as a whole. `other_ward` is the name of the other
// party to a loan. Two people may share a name, but no two accounts share an address.
pub data Line {
  at: Moment,
  author: Text,
  author_address: Text,
  ward_id: Text?,
  event: Event,
  other_ward: Text,
  note: Text,
}

// Gives the newest first.
pub fn lines(db: State, viewer: Viewer, recall_id: Str) -> List<Line> {
  newest_first(access.entries(db, viewer, recall_id).map(((owner, entry)) => Line {
    at: entry.at,
    author: account.name_of(db, entry.author_id),
    author_address: addresses.of_author(db, entry.author_id),
    ward_id: if owner == rows.storeroom { none } else { owner },
    event: entry.event,
    other_ward: other_ward(db, entry.event),
    note: entry.note,
  }))
}

// A recall is opened in the same instant as its first units are issued.
fn newest_first(found: [Line]) -> List<Line> {
  found.sorted_by(line => (line.at, line.event is not :opened)).reversed()
}

fn other_ward(db: State, event: Event) -> Text {
  id = match event {
    :moved(movement) => movement.other_ward_id else return ""
    :asked(mention) | :disowned(mention) => mention.other_ward_id
    else => return ""
  }

  wards.named_by_row(db, id).details.name
}
