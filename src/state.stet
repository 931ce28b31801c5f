// What the server saves. Rows are held in memory, and each change is synced to a log on disk before
// the reply is sent.
import server/members
import server/private_rows { Private }
import server/saved_state
import server/store
import ./audit
import ./invariants
import ./roles { Role }
import ./rows {
  Entry, Find, FindIndexes, Holding, NilReport, PostingIndexes, Question, QuestionIndexes, Recall,
  RecallIndexes, Transfer, TransferIndexes, UserName, Ward, WardIndexes,
}
import ./rules

pub type State {
  pub names: store.Table<Text, UserName> = store.Table(),  // by user
  pub addresses: store.Table<Text, Text> = store.Table(),  // by user, and copied from their account
  pub wards: store.Table<Text, Ward, store.InMemory, WardIndexes> = store.Table(),  // by id
  pub postings: store.Table<Text, Text, store.InMemory, PostingIndexes> = store.Table(),  // by user
  pub recalls: store.Table<Text, Recall, store.InMemory, RecallIndexes> = store.Table(),  // by id

  // The counts and notes in these are private to a ward, and access.stet says who may read them.
  pub holdings: store.Table<(Text, Text), Holding> = store.Table(),  // by recall and ward
  pub history: store.Table<(Text, Text, Int), Private<Entry>> = store.Table(),  // and then by line
  pub transfers: store.Table<Text, Transfer, store.InMemory, TransferIndexes> = store.Table(),
  pub finds: store.Table<Text, Find, store.InMemory, FindIndexes> = store.Table(),
  pub questions: store.Table<Text, Question, store.InMemory, QuestionIndexes> = store.Table(),
  pub nil_reports: store.Table<(Text, Text), Private<NilReport>> = store.Table(),  // as holdings
}

pub State is store.Tables

pub const database = saved_state.Database<State>.new()

// Users sign in with an email address that they've shown is theirs. Their session is in a cookie.
pub const store_options: saved_state.Options = saved_state.Options {
  members: members.Options {
    token_transport: :cookie,
    names: :confirmed_emails,
    top_role: Role.admin.rank(),  // so that an admin who leaves can be removed by another
  },
}

pub State is saved_state.Stored {
  keeps_members = true
  keeps_jobs = true
  staff_role = Role.storekeeper.rank()  // The lowest rank for an export that takes `Staff`.

  // This runs after every change, whichever mutation, job or sign-up made it. If a rule is broken,
  // nothing is saved. rules.stet spells each one out.
  fn rules(before: State, after: State, edit tx: saved_state.Tx) {
    // A new table won't compile until it's listed here, as a reminder to give it a rule.
    State {
      names: _,
      addresses: _,
      wards: _,
      postings: _,
      recalls: _,
      holdings: _,
      transfers: _,
      history: _,
      finds: _,
      questions: _,
      nil_reports: _,
    } = after

    tx.guard_rule(
      "only a storekeeper can set someone else's name",
      rules.names_are_own(before, after, tx),
    )

    kept_storeroom = tx.keeps_rule(
      "only a storekeeper does the storeroom's work",
      roles.runs_storeroom(tx.role) or rules.leaves_storeroom_alone(before, after),
    )
    proved require kept_storeroom

    kept_postings = tx.keeps_rule(
      "only ward staff whose account is enabled are put on a ward",
      rules.only_ward_staff_are_posted(before, after, tx),
    )
    proved require kept_postings

    // A proof can't tell that a change begins with no new roles, so people.stet claims this too.
    tx.guard_rule(
      "someone who is made a storekeeper leaves their ward",
      rules.new_storekeepers_are_unposted(after, tx),
    )

    kept_reports = tx.keeps_rule(
      "only a ward says what it has used or set aside",
      rules.reports_are_own(before, after, tx),
    )
    proved require kept_reports

    kept_consent = tx.keeps_rule(
      "only its sender makes or withdraws a transfer, and only its receiver answers it",
      rules.transfers_have_consent(before, after, tx),
    )
    proved require kept_consent

    kept_finds = tx.keeps_rule(
      "only its finder records or withdraws a find, and no found unit is matched twice",
      rules.finds_are_own(before, after, tx),
    )
    proved require kept_finds

    kept_questions = tx.keeps_rule(
      "only the finder or a storekeeper asks about a find, and only the asked ward answers",
      rules.questions_have_consent(before, after, tx),
    )
    proved require kept_questions

    kept_nil_reports = tx.keeps_rule(
      "only a ward says that it has none, or takes that back",
      rules.nil_reports_are_own(before, after, tx),
    )
    proved require kept_nil_reports

    tx.guard_rule("a batch isn't given a second recall", rules.batches_are_new(before, after))
    tx.guard_rule("a ward isn't given another's name", rules.ward_names_are_new(before, after))

    kept_closed = tx.keeps_rule(
      "a closed recall's counts, transfers, finds and nil reports don't change",
      rules.only_open_recalls_change(before, after),
    )
    proved require kept_closed

    kept_recalls = tx.keeps_rule("a recall is never removed", rules.recalls_are_kept(before, after))
    proved require kept_recalls

    kept_wards = tx.keeps_rule("a ward is never removed", rules.wards_are_kept(before, after))
    proved require kept_wards

    kept_recorded = tx.keeps_rule(
      "every change to a count is in the history",
      rules.changes_are_recorded(before, after),
    )
    proved require kept_recorded

    kept_steps = tx.keeps_rule(
      "each step with a find is in its finder's history",
      rules.steps_are_recorded(before, after),
    )
    proved require kept_steps

    kept_nil_lines = tx.keeps_rule(
      "the start and the end of a nil report are in its ward's history",
      rules.nil_reports_are_recorded(before, after),
    )
    proved require kept_nil_lines

    kept_lapses = tx.keeps_rule(
      "no nil report outlasts a change of product or batch",
      rules.nil_reports_end_with_search(before, after),
    )
    proved require kept_lapses

    kept_batches = tx.keeps_rule(
      "a recall's batch doesn't change once a ward has reported on it",
      rules.reported_batches_are_kept(before, after),
    )
    proved require kept_batches

    kept_names = tx.keeps_rule(
      "a change of product or batch is in the history of each ward that has counts of it",
      rules.new_names_are_recorded(before, after),
    )
    proved require kept_names

    kept_history = tx.keeps_rule(
      "the history is signed by its author, and never edited",
      rules.history_only_grows(before, after, tx),
    )
    proved require kept_history

    tx.guard_rule("a saved address is its account's", rules.addresses_are_true(before, after, tx))
    tx.guard_rule(
      "whoever writes a line of history has a saved address",
      rules.authors_have_addresses(before, after, tx),
    )
  }

  // These run after every change too, and a new release tests them on all the rows that it finds.
  fn invariants(before: State, after: State, edit checks: saved_state.Checks) {
    kept_count = checks.keeps_rule(
      "every issued unit is counted exactly once",
      invariants.units_are_counted_once(before, after),
    )
    proved require kept_count

    kept_transfers = checks.keeps_rule(
      "passed units stay with the sender until the receiver agrees",
      invariants.tallies_follow_transfers(before, after),
    )
    proved require kept_transfers

    kept_unmatched = checks.keeps_rule(
      "a ward's unmatched units are what's left of its finds",
      invariants.tallies_follow_finds(before, after),
    )
    proved require kept_unmatched

    kept_loans = checks.keeps_rule(
      "found units only move between wards as the lender has answered",
      invariants.answers_are_followed(before, after),
    )
    proved require kept_loans

    kept_waiting = checks.keeps_rule(
      "a waiting question is about all of its find's unmatched units",
      invariants.questions_follow_finds(before, after),
    )
    proved require kept_waiting

    kept_empty = checks.keeps_rule(
      "only an empty ward has a nil report",
      invariants.nil_reports_are_from_empty_wards(before, after),
    )
    proved require kept_empty

    kept_filing = checks.keeps_rule(
      "a ward's counts are kept under its own id",
      invariants.holdings_are_filed(before, after),
    )
    proved require kept_filing

    kept_audit = checks.keeps_rule(
      "a ward's history adds up to its counts",
      audit.history_adds_up(before, after),
    )
    proved require kept_audit
  }
}
