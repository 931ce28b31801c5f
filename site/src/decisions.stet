// Stops a press once if what it's about has changed since the person saw it. Each press sends what
// they saw, and is refused if that's out of date. This is what catches each kind of change:
// - One that hasn't reached the page: the server.
// - One that was drawn while they were there: `calls.deciding_on`.
// - One that came with a failed save, or while they were signed out: `deciding`.
// - One that came while a report was half typed: `reporting`.
// - Another ward, product or batch than a search began with: `searching`.
//
// A move to another ward is a change like any other, except inside `ClearedByMove`.
import calls { CallError, Seen }
import form_state
import ../../src/account
import ../../src/recalls { Search, Standing }
import ../../src/reports
import ../../src/transfers

const changed_elsewhere = "changed_elsewhere"

const out_of_date =
  "That wasn't saved, because this has changed since you opened it. Please check it and try again."

// This ends just as the results that follow a sign-in are shown.
live is_signed_out = Server.session_ended or not Server.account.sign_in.pending.is_empty()

// `calls.deciding_on` takes whatever comes with the answer to a mutation for the person's own
// doing, even if that failed or was a sign-in, and it forgets an old change. So after a change that
// it might let pass, this holds on to what they saw before, until they've been told.
//
//     await @decision.send(seen => await Server.closing.reopen(seen))
//
// `is_typing` is for `reporting`, and `missed` is for `searching`.
pub helper deciding<T: Owned + Copy + Equal>(shown: T, is_typing: Bool = false, missed: T? = none) {
  live is_distracted = is_typing or @is_signed_out
  var was_distracted = false
  var last_drawn = shown
  var held = missed
  live decision = calls.deciding_on(@held else shown)
  pub live last_seen: T = @decision.seen.value

  // The press leaves `held` to the tasks, since Stet won't put typing back once a press has set a
  // var.
  pub fn send(mutation: fn(Seen<T>) fails CallError) {
    await mutation(@decision.seen) catch error {
      is_refusal = error.kind is :invalid | :forbidden | :not_found
      if error.code == changed_elsewhere or (is_refusal and @held is not none) {
        let_go.restart()
        fail calls.invalid(out_of_date).with_code(changed_elsewhere)
      }

      hold_after_failure.restart()
      fail error
    }
  }

  fn hold(earlier: T) {
    if @held is none and earlier != shown { @held = earlier }
  }

  // Tasks run in the order that they're written.
  task hold_after_failure { hold(@last_drawn) }

  task watch_changes {
    restart on shown, @is_distracted

    if @was_distracted { hold(@last_drawn) }
    if missed is some(earlier) { hold(earlier) }
    if @held == shown { @held = none }
    @last_drawn = shown
    @was_distracted = @is_distracted
  }

  // The warning covers whatever came with it, so this follows the two above.
  task let_go { @held = none }

  // Every task runs when its view appears, so this puts back what `let_go` has just dropped.
  task hold_from_start { @held = missed }
}

// ## A report

// For the form that has this id. `on.blank` is called when it has nothing in it.
pub helper reporting(standing: Standing, form_id: Str, on.blank) {
  live is_begun = form_state.is_dirty(form_id)
  live is_saving = Server.reports.add.pending.size + Server.transfers.pass.pending.size > 0
  live decision = deciding(standing, is_typing: @is_begun and not @is_saving)
  var begun_at = standing.revision

  // A new key clears the form, and after Back or a reload, Stet only puts an entry back under the
  // key that it had. So this has the ward, and the figures that the entry was begun from.
  pub live form_key: Text = "{standing.ward_id} {@begun_at}"

  pub fn send(mutation: fn(Seen<Standing>) fails CallError) { await @decision.send(mutation) }

  task follow_until_begun {
    restart on standing.revision, @is_begun

    if @is_begun { return }
    @begun_at = standing.revision
    on.blank()
  }
}

// ## A search

// What the person last saw of each recall, by its id. A search goes on while its screen is away, as
// it is when they're between wards.
var searches = Map<Text, Search>()

// For a find, or a nil report. No save of the person's own can change what they're looking for, or
// where.
pub helper searching(search: Search) {
  live decision = deciding(search, missed: other_search(search))

  pub fn send(mutation: fn(Seen<Search>) fails CallError) { await @decision.send(mutation) }

  task remember {
    restart on @decision.last_seen

    @searches[search.standing.recall_id] = @decision.last_seen
  }
}

// The search that they last saw of this recall, if that was for another ward, product or batch.
fn other_search(now: Search) -> Search? {
  was = try @searches.get(now.standing.recall_id)
  is_same =
    (was.standing.ward_id, was.product, was.batch) == (now.standing.ward_id, now.product, now.batch)
  if is_same { none } else { was }
}

// ## A move

// Its children start over when the person is moved, which closes their dialogs. A decision that's
// made inside starts over too, and so stops no press for the move.
pub view ClearedByMove(ward_id: Str, children: view()) { <Part key={ward_id}>children()</Part> }

view Part(children: view()) { children() }
