// Works out where a recall's unexplained units were last known to be. trail.stet draws it.
import ../../src/findings { ShownQuestion }
import ../../src/handovers { Handover }
import ../../src/history { Line }
import ../../src/recalls { Account }

// The wards that still have units to account for, or a question to answer, with the one that has
// most first.
pub fn holders(accounts: [Account], questions: [ShownQuestion]) -> List<Account> {
  claim is_permutation(result, accounts.filter(it => is_awaited(it, questions)))
  claim every i in 1..result.size {
    result[i - 1].standing.counts.outstanding >= result[i].standing.counts.outstanding
  }

  // No unexplained unit is left off the list, or is on it twice.
  claim result.sum(it => max(0, it.standing.counts.outstanding))
    == accounts.sum(it => max(0, it.standing.counts.outstanding))

  accounts
    .filter(it => is_awaited(it, questions))
    .sorted_by(it => (-it.standing.counts.outstanding, copy it.ward.details.name))
}

fn is_awaited(account: Account, questions: [ShownQuestion]) -> Bool {
  claim result
    == (account.standing.counts.outstanding > 0
      or any it in questions { it.asked.id == account.ward.id and it.outcome is :waiting })

  account.standing.counts.outstanding > 0 or questions.any(it => waits_for(it, account.ward.id))
}

pub fn waits_for(question: ShownQuestion, ward_id: Str) -> Bool {
  question.asked.id == ward_id and question.outcome is :waiting
}

// Something that would help whoever goes looking. Each case has the units that it's about.
pub type Clue = unanswered(Int) | denied(Int) | acknowledged(Int)

pub data Lead { clue: Clue, other_ward: Text, quote: Text }

// A transfer that the other ward fully acknowledged says nothing about what the sender still has.
pub fn lead_from(handover: Handover, ward_id: Str) -> Lead? {
  spec is_sender = handover.sender.id == ward_id
  spec is_receiver = handover.receiver.id == ward_id and not is_sender
  spec accepted = if handover.outcome is :answered(reply) { reply.accepted } else { 0 }

  // Every unit that the ward says it passed on, and that nobody has taken on, is flagged.
  claim units_in_doubt(result)
    == if is_sender and handover.outcome is not :withdrawn {
      max(0, handover.units - accepted)
    } else {
      0
    }

  // Units are only said to have reached a ward if it agreed that they had.
  claim if not is_sender {
    units_arrived(result) == if is_receiver { max(0, accepted) } else { 0 }
  }

  claim if result is some(lead) {
    (lead.clue is :unanswered(_)) == (handover.outcome is :waiting)
      and lead.other_ward
        == if lead.clue is :acknowledged(_) {
          handover.sender.details.name
        } else {
          handover.receiver.details.name
        }
  }

  (sender, receiver) = (handover.sender, handover.receiver)
  match handover.outcome {
    :waiting if sender.id == ward_id => Lead {
      clue: :unanswered(handover.units),
      other_ward: receiver.details.name,
      quote: handover.note,
    }
    :answered(reply) if sender.id == ward_id and reply.accepted < handover.units => Lead {
      clue: :denied(handover.units - reply.accepted),
      other_ward: receiver.details.name,
      quote: reply.note,
    }
    :answered(reply) if receiver.id == ward_id and reply.accepted > 0 => Lead {
      clue: :acknowledged(reply.accepted),
      other_ward: sender.details.name,
      quote: handover.note,
    }
    else => none
  }
}

spec fn units_in_doubt(lead: Lead?) -> Int {
  if lead?.clue is some(:unanswered(units) | :denied(units)) { max(0, units) } else { 0 }
}

spec fn units_arrived(lead: Lead?) -> Int {
  if lead?.clue is some(:acknowledged(units)) { units } else { 0 }
}

// `history` has the newest first.
pub fn last_report(history: [Line], ward_id: Str) -> Line? {
  history.first_where(line => line.ward_id == ward_id and is_by_ward(line))
}

// Whether the ward wrote this line, and not the storeroom or the other party to a loan.
fn is_by_ward(line: Line) -> Bool {
  line.event is :moved(movement)
    and movement.move is :used
      | :use_taken_back
      | :set_aside
      | :set_aside_taken_back
      | :offered
      | :offer_withdrawn
      | :received
      | :found(_)
      | :find_withdrawn(_)
      | :lent
}
