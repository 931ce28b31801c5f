// What has become of a transfer or a question, as it's shown.
import ./account
import ./rows { Status }
import ./state { State }

pub data Reply { accepted: Int, note: Text, at: Moment, author: Text }
pub type Outcome = waiting | withdrawn | answered(Reply)

pub fn outcome_of(db: State, status: Status) -> Outcome {
  match status {
    :waiting => :waiting
    :withdrawn => :withdrawn
    :answered(answer) => :answered(Reply {
      accepted: answer.accepted,
      note: answer.note,
      at: answer.at,
      author: account.name_of(db, answer.author_id),
    })
  }
}
