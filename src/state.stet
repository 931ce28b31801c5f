// What the server saves. Rows are held in memory, and each change is synced to a log on disk before
// the reply is sent.
import server/members
import server/saved_state
import server/store
import ../share/typed_text { is_filled, name_key }
import ./roles { Role }
import ./rules

// A form shows the message that follows each `where`.
pub type UserName = Text where is_filled(it, 100), "Enter a name of up to 100 characters."
pub type WardName = Text where is_filled(it, 40), "Enter a name of up to 40 characters."
pub type Phone = Text where it.char_count() <= 30, "Keep the number to 30 characters."

pub data Ward { name: WardName, phone: Phone = "" }
pub data WardIndexes { name: store.Index<Text> }

pub WardIndexes is store.Indexes<Text, Ward> {
  fn add_keys(edit self, _id: Text, ward: Ward) { @name.add_unique(name_key(ward.name)) }
}

pub type State {
  // By user id. These are shown to others, and email addresses aren't.
  pub names: store.Table<Text, UserName> = store.Table(),
  pub wards: store.Table<Text, Ward, store.InMemory, WardIndexes> = store.Table(),  // by id
  pub postings: store.Table<Text, Text> = store.Table(),  // each person's ward id, by user id
}

pub State is store.Tables

pub const database = saved_state.Database<State>.new()

// Users sign in with an email address that they've shown is theirs. Their session is in a cookie.
pub const store_options: saved_state.Options = saved_state.Options {
  members: members.Options {
    token_transport: :cookie,
    names: :confirmed_emails,
    top_role: Role.admin.rank(),  // so that an admin who leaves can be removed by another
  },
}

pub State is saved_state.Stored {
  keeps_members = true
  keeps_jobs = true
  staff_role = Role.storekeeper.rank()  // The lowest rank for an export that takes `Staff`.

  // This runs after every change, whichever mutation, job or sign-up made it. If a rule is broken,
  // nothing is saved. rules.stet spells each one out.
  fn rules(before: State, after: State, edit tx: saved_state.Tx) {
    // A new table won't compile until it's listed here, as a reminder to give it a rule.
    State { names: _, wards: _, postings: _ } = after

    tx.guard_rule(
      "only a storekeeper can set someone else's name",
      rules.names_are_own(before, after, tx),
    )

    kept_storeroom = tx.keeps_rule(
      "only a storekeeper does the storeroom's work",
      roles.runs_storeroom(tx.role) or rules.leaves_storeroom_alone(before, after),
    )
    proved require kept_storeroom
  }
}
