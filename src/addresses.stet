// A copy of each account's mail address, for the history to show. A query that reads the accounts
// themselves has to use a port, and privacy.stet couldn't then prove anything of it.
import server/rules
import server/saved_state { Tx }
import ./state { database, State }

// Call this in the change that adds an account.
pub fn copy_from_account(edit db: State, tx: Tx, user_id: Str) {
  db.addresses.put(user_id, tx.members.get(user_id)?.name else panic("there's no such account"))
}

// For the accounts that an older release added. This runs at each start, before any request.
pub fn copy_missing() {
  ids = database.members().list().items.map(member => copy member.id)
  missing = ids.filter(id => not database.state().addresses.has(id))
  if missing.is_empty() { return }
  database.change(rules.no_caller(), (db, tx) => {
    for id in missing { copy_from_account(edit db, tx, id) }
  })
}

pub fn of_author(db: State, user_id: Str) -> Text {
  db.addresses.get(user_id) else panic("a line's author has no address")
}
