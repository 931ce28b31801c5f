// Where a recall's unexplained units were last known to be, and what's known of how they got there.
import icons { Icon }
import widgets/relative_time { RelativeTime }
import ../../src/handovers { Handover }
import ../../src/recalls { Account, RecallDetails }
import ../../src/wards { Staffing }
import ./figures
import ./ward_lists { Silence }
import ./whereabouts { Lead }

pub view Trail(recall: RecallDetails) {
  live holders = whereabouts.holders(recall.accounts, recall.questions)
  live unmatched = recall.summary.counts.unmatched
  live staffing = Server.wards.staffing()

  <section>
    <h2>"Where the unexplained units were last known to be"</h2>
    if @holders.is_empty() and @unmatched == 0 {
      <p class="alert success">"Every box is accounted for."</p>
    } else if @holders.is_empty() {
      <p class="alert warning">
        "No ward has any outstanding, but some found units aren't matched yet."
      </p>
    }
    <ul class="trail">
      for account in @holders key account.ward.id {
        <Holder recall={recall} account={account} staffing={@staffing?.get(account.ward.id)}/>
      }
    </ul>
  </section>
}

// `staffing` is none until it has come.
view Holder(recall: RecallDetails, account: Account, staffing: Staffing?) {
  live ward = account.ward
  live counts = account.standing.counts
  live last_report = whereabouts.last_report(recall.history, @ward.id)

  <li class="card stack">
    <div class="holder">
      <p class="headline" class.is-clear={@counts.outstanding == 0}>
        <b>{@counts.outstanding.with_commas()}</b>
      </p>
      <div class="two-lines">
        <h3><a href="/recalls/{recall.summary.id}/wards/{@ward.id}">{@ward.details.name}</a></h3>
        if @last_report is some(line) {
          <small class="last-report">
            "{line.author} reported "
            <RelativeTime at={line.at} is_past={true}/>
          </small>
        } else if staffing is some(:staffed) {
          <small class="last-report">"No report yet"</small>
        }
        <Silence staffing={staffing} class="last-report"/>
      </div>
    </div>
    <ul class="leads">
      if @counts.issued > 0 {
        <li>"Issued {figures.units(@counts.issued)} by the storeroom"</li>
      }
      for handover in recall.handovers.reversed() {
        lead = whereabouts.lead_from(handover, @ward.id) else continue
        <li class.in-doubt={lead.clue is not :acknowledged(_)}>
          {sentence(handover, lead)}
          if not lead.quote.is_blank() { ": " <q>{lead.quote}</q> }
        </li>
      }
      for question in recall.questions {
        if whereabouts.waits_for(question, @ward.id) {
          <li class="in-doubt">
            "Asked about {question.units} that {question.finder.details.name} found, and hasn't answered"
            if not question.note.is_blank() { ": " <q>{question.note}</q> }
          </li>
        } else if question.finder.id == @ward.id
            and question.outcome is :answered(reply)
            and reply.accepted > 0 {
          <li>"Found {reply.accepted} that {question.asked.details.name} agreed were its own"</li>
        }
      }
    </ul>
    if not @ward.details.phone.is_blank() {
      <p class="phone"><Icon name={icons.phone}/>{@ward.details.phone}</p>
    }
  </li>
}

fn sentence(handover: Handover, lead: Lead) -> Text {
  says: Text = "Says it passed {handover.units} to {lead.other_ward}"
  match lead.clue {
    :unanswered(_) => "{says}, which hasn't answered"
    :denied(units) => "{says}, which denies getting {units}"
    :acknowledged(units) => "Acknowledged {units} from {lead.other_ward}"
  }
}
