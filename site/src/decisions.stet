// Stops a press once if what it's about has changed since the person saw it.
import calls { CallError, Seen }
import ../../src/account

const changed_elsewhere = "changed_elsewhere"

const out_of_date =
  "That wasn't saved, because this has changed since you opened it. Please check it and try again."

// This ends just as the results that follow a sign-in are shown.
live is_signed_out = Server.session_ended or not Server.account.sign_in.pending.is_empty()

// `calls.deciding_on` does most of this. But it takes whatever comes with the answer to a save for
// the person's own doing, even if that's a sign-in, and it forgets an old change. So if a change
// comes while they're signed out, or while `is_begun` says that an entry is half made, this goes on
// giving what they saw before it, which the server refuses. It does the same for any change of
// `subject`, which has the parts of `shown` that no save of their own can change. `seen_before` is
// an out-of-date value to begin with, if they last saw that.
//
//     await Server.closing.reopen(@decision.seen) catch e { fail @decision.explain(e) }
pub helper deciding<T: Owned + Copy + Equal>(
  shown: T,
  is_begun: Bool = false,
  subject: List<Text> = [],
  seen_before: T? = none,
) {
  live may_miss = is_begun or @is_signed_out
  var latest = shown, latest_subject = subject, could_miss = false
  var held = seen_before
  live decision = calls.deciding_on(@held else shown)
  pub live seen: Seen<T> = @decision.seen

  task notice_changes {
    restart on shown, @may_miss, warn.running

    if @held is none and (@could_miss or subject != @latest_subject) { @held = @latest }
    if @held == shown or warn.running { @held = none }
    @latest = shown
    @latest_subject = subject
    @could_miss = @may_miss
  }

  // The task lets go of `held` while this runs. If a press changed a var here, Stet would no longer
  // put the view's typing back.
  action warn() {
    skip if running

    await next_draw()
  }

  // Gives what to show for a mutation's failure. Once they've been told of a change, they can press
  // again.
  pub fn explain(error: CallError) -> CallError {
    is_refusal = error.kind is :invalid | :forbidden | :not_found
    if error.code != changed_elsewhere and not (is_refusal and @held is not none) { return error }
    warn()
    calls.invalid(out_of_date).with_code(changed_elsewhere)
  }
}
