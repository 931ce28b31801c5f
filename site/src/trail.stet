// Where a recall's unexplained units were last known to be, and what's known of how they got there.
import icons { Icon }
import widgets/relative_time { RelativeTime }
import ../../src/handovers { Handover }
import ../../src/history { Line }
import ../../src/recalls { Account, Details }
import ./figures

pub view Trail(recall: Details) {
  live holders = recall.accounts
    .filter(it => it.standing.counts.outstanding > 0)
    .sorted_by(it => (-it.standing.counts.outstanding, copy it.ward.details.name))

  <section>
    <h2>"Where the unexplained units were last known to be"</h2>
    if @holders.is_empty() { <p class="alert success">"Every box is accounted for."</p> }
    <ul class="trail">
      for account in @holders key account.ward.id { <Holder recall={recall} account={account}/> }
    </ul>
  </section>
}

view Holder(recall: Details, account: Account) {
  live ward = account.ward
  live counts = account.standing.counts
  live last_report =
    recall.history.first_where(line => line.ward_id == @ward.id and is_by_ward(line))

  <li class="card stack">
    <div class="holder">
      <p class="headline"><b>{@counts.outstanding.with_commas()}</b></p>
      <div class="two-lines">
        <h3><a href="/recalls/{recall.summary.id}/wards/{@ward.id}">{@ward.details.name}</a></h3>
        <small class="last-report">
          if @last_report is some(line) {
            "{line.author} reported "
            <RelativeTime at={line.at} is_past={true}/>
          } else if @ward.has_staff {
            "No report yet"
          } else {
            <a class="danger" href="/people">"Nobody is on this ward to report"</a>
          }
        </small>
      </div>
    </div>
    <ul class="leads">
      if @counts.issued > 0 {
        <li>"Issued {figures.units(@counts.issued)} by the storeroom"</li>
      }
      for handover in recall.handovers.reversed() {
        lead = lead_from(handover, @ward.id) else continue
        <li class.in-doubt={lead.is_in_doubt}>
          {lead.text}
          if not lead.quote.is_blank() { ": " <q>{lead.quote}</q> }
        </li>
      }
    </ul>
    if not @ward.details.phone.is_blank() {
      <p class="phone"><Icon name={icons.phone}/>{@ward.details.phone}</p>
    }
  </li>
}

// Whether the ward wrote this line, and not the storeroom or the other party to a transfer.
fn is_by_ward(line: Line) -> Bool {
  line.event is :moved(movement)
    and movement.move is :used | :use_taken_back | :set_aside | :set_aside_taken_back | :offered
      | :offer_withdrawn | :received
}

// Something that would help whoever goes looking. It's in doubt if the two wards haven't agreed.
data Lead { text: Text, quote: Text, is_in_doubt: Bool }

// A transfer that the other ward fully acknowledged says nothing about what the sender still has.
fn lead_from(handover: Handover, ward_id: Str) -> Lead? {
  (sender, receiver) = (handover.sender.details.name, handover.receiver.details.name)
  (is_sender, is_receiver) = (handover.sender.id == ward_id, handover.receiver.id == ward_id)
  match handover.outcome {
    :waiting if is_sender => Lead {
      text: "Says it passed {handover.units} to {receiver}, which hasn't answered",
      quote: handover.note,
      is_in_doubt: true,
    }
    :answered(reply) if is_sender and reply.accepted < handover.units => Lead {
      text: "Says it passed {handover.units} to {receiver}, which denies getting {handover.units - reply.accepted}",
      quote: reply.note,
      is_in_doubt: true,
    }
    :answered(reply) if is_receiver and reply.accepted > 0 => Lead {
      text: "Acknowledged {reply.accepted} from {sender}",
      quote: handover.note,
      is_in_doubt: false,
    }
    else => none
  }
}
