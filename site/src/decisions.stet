// Stops a press once if what it's about has changed since the person saw it.
import calls { CallError, Seen }
import ../../src/account

const changed_elsewhere = "changed_elsewhere"

const out_of_date =
  "That wasn't saved, because this has changed since you opened it. Please check it and try again."

// This ends just as the results that follow a sign-in are shown.
live is_signed_out = Server.session_ended or not Server.account.sign_in.pending.is_empty()

// `calls.deciding_on` does most of this. But it takes whatever comes with the answer to a mutation
// for the person's own doing, even if that failed or was a sign-in, and it forgets an old change.
// So after a change that it might let pass, this holds on to what they saw before, which the server
// refuses. That's one that comes with a failure, while they're signed out, or while `is_begun` says
// that an entry is half made. It's also any change of `subject`, which has the parts of `shown`
// that no save of their own can change. `seen_before` is a value to hold from the start.
//
//     await Server.closing.reopen(@decision.seen) catch e { fail @decision.explain(e) }
pub helper deciding<T: Owned + Copy + Equal>(
  shown: T,
  is_begun: Bool = false,
  subject: List<Text> = [],
  seen_before: T? = none,
) {
  live may_miss = is_begun or @is_signed_out
  var latest = shown, latest_subject = subject, could_miss = false
  var held = seen_before
  live decision = calls.deciding_on(@held else shown)
  pub live seen: Seen<T> = @decision.seen

  task notice_changes {
    restart on shown, @may_miss, note_warning.running

    is_missable = @could_miss or note_failure.running or subject != @latest_subject
    if @held is none and is_missable { @held = @latest }
    if @held == shown or note_warning.running { @held = none }
    @latest = shown
    @latest_subject = subject
    @could_miss = @may_miss
  }

  // These two run while a mutation's answer is drawn, for the task to see. If a press set a var
  // instead, Stet would no longer put the view's typing back.
  action note_warning() {
    skip if running

    await next_draw()
  }

  action note_failure() {
    skip if running

    await next_draw()
  }

  // Gives what to show for a mutation's failure. Once they've been told of a change, they can press
  // again.
  pub fn explain(error: CallError) -> CallError {
    is_refusal = error.kind is :invalid | :forbidden | :not_found
    if error.code == changed_elsewhere or (is_refusal and @held is not none) {
      note_warning()
      return calls.invalid(out_of_date).with_code(changed_elsewhere)
    }

    note_failure()
    error
  }
}
