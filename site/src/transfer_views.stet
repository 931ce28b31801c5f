// What a ward has to answer, and the list of the transfers that have been made.
import icons { Icon }
import widgets/toasts
import ../../src/findings { ShownQuestion }
import ../../src/handovers { Handover }
import ../../src/recalls { Standing }
import ../../src/transfers
import ./figures
import ./form_parts { Field, FormDialog, UnitsField }
import ./question_views { QuestionRows }
import ./signatures { Signature }

// `standings` has the ward's figures in each of these recalls.
pub view Inbox(waiting: [Handover], asked: [ShownQuestion], standings: [Standing]) {
  if not waiting.is_empty() or not asked.is_empty() {
    <div class="card stack inbox">
      <h2><Icon name={icons.inbox}/>"Waiting for your answer"</h2>
      <ul class="list">
        for handover in waiting {
          <InboxRow
            handover={handover}
            has_unmatched={standings.any(
              it => it.recall_id == handover.recall_id and it.counts.unmatched > 0
            )}
          />
        }
        for standing in standings key standing.recall_id {
          in_recall = asked.filter(it => it.recall_id == standing.recall_id)
          if not in_recall.is_empty() { <QuestionRows waiting={in_recall} standing={standing}/> }
        }
      </ul>
    </div>
  }
}

view InboxRow(handover: Handover, has_unmatched: Bool) {
  live sender = handover.sender.details.name

  <li>
    <div>
      <p class="what">
        "{@sender} says it passed you "
        <b>{figures.units(handover.units)}</b>
        " of {handover.product}, batch {handover.batch}"
      </p>
      <Signature author={handover.author} at={handover.at} note={handover.note}/>
      if has_unmatched {
        <p class="reminder">
          "Your ward has "
          <a href="/recalls/{handover.recall_id}">"a find that isn't matched yet"</a>
          ". If these are the same boxes, withdraw the find."
        </p>
      }
    </div>
    <span class="row">
      <DisputeButton handover={handover}/>
      <button
        class="primary"
        aria-label="Acknowledge {handover.units} from {@sender}"
        on.click={
          await Server.transfers.answer(handover.id, handover.units)
          toasts.show("They're now yours to account for.", kind: :success)
        }
      >
        "Acknowledge"
      </button>
    </span>
  </li>
}

view DisputeButton(handover: Handover) {
  live sender = handover.sender.details.name

  <FormDialog
    title="How many did you get?"
    about="{@sender} recorded {handover.units}. Any that you don't acknowledge stay with them."
    accept="Send answer"
    on.submit={
      await Server.transfers.answer(handover.id, form)
      form.reset()
    }
  >
    view opener(popup) {
      <button aria-label="Dispute {handover.units} from {@sender}" on.click={popup.show()}>
        "That's not right"
      </button>
    }
    <UnitsField label="Units that you got" placeholder="0 if you got none"/>
    <Field label="What happened" name="note" autocomplete="off"/>
  </FormDialog>
}

// `acting_ward` is the id of the ward whose waiting transfers can be withdrawn here.
pub view TransferList(handovers: [Handover], acting_ward: Text? = none) {
  <section>
    <h2>"Transfers"</h2>
    if handovers.is_empty() { <p class="muted">"No transfers have been recorded."</p> }
    <ul class="list transfers">
      for handover in handovers {
        <TransferRow
          handover={handover}
          may_withdraw={handover.outcome is :waiting and handover.sender.id == acting_ward}
        />
      }
    </ul>
  </section>
}

view TransferRow(handover: Handover, may_withdraw: Bool) {
  live receiver = handover.receiver.details.name

  <li>
    <div>
      <p class="what">
        "{handover.sender.details.name} → {@receiver}: {figures.units(handover.units)}"
      </p>
      <Signature author={handover.author} at={handover.at} note={handover.note}/>
      if handover.outcome is :answered(reply) {
        <Signature author="Answered by {reply.author}" at={reply.at} note={reply.note}/>
      }
    </div>
    <OutcomeBadge handover={handover}/>
    if may_withdraw {
      <button
        class="small"
        aria-label="Withdraw {handover.units} to {@receiver}"
        on.click={await Server.transfers.withdraw(handover.id)}
      >
        "Withdraw"
      </button>
    }
  </li>
}

view OutcomeBadge(handover: Handover) {
  match handover.outcome {
    :waiting => <span class="badge warning">"Waiting"</span>
    :withdrawn => <span class="badge">"Withdrawn"</span>
    :answered(reply) if reply.accepted == handover.units => <span class="badge success">
      "Acknowledged"
    </span>
    :answered(reply) if reply.accepted == 0 => <span class="badge danger">"Declined"</span>
    :answered(reply) => <span class="badge danger">"Only {reply.accepted} acknowledged"</span>
  }
}
