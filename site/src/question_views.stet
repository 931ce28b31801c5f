// The questions that are put to a ward about other wards' finds.
import widgets/toasts
import ../../src/findings { Inquiry }
import ../../src/questions
import ../../src/recalls { Standing }
import ../../src/rows { Note }
import ../../src/tally { UnitsOrZero }
import ./decisions { deciding }
import ./figures
import ./form_parts { Field, FormDialog, UnitsField }
import ./signatures { Signature }

// The questions that a ward has to answer in one recall, as items of a list.
pub view QuestionRows(waiting: [Inquiry], standing: Standing) {
  // They share one decision, since an answer to any of them changes the ward's figures.
  live decision = deciding(standing)

  for inquiry in waiting {
    <QuestionRow inquiry={inquiry} standing={standing} decision={@decision}/>
  }
}

view QuestionRow(inquiry: Inquiry, standing: Standing, decision: deciding<Standing>) {
  live finder = inquiry.finder.details.name
  live left = "Your ward has {figures.units(standing.counts.unreported())} left to report."

  fn answer(units: UnitsOrZero, reason: Note) {
    await decision.send(seen => await Server.questions.answer(seen, inquiry.id, units, reason))
  }

  <li>
    <div>
      <p class="what">
        "{@finder} found "
        <b>{figures.units(inquiry.units)}</b>
        " of {inquiry.product}, batch {inquiry.batch}. Were they yours?"
      </p>
      <small>
        if not inquiry.note.is_blank() { <q>{inquiry.note}</q> " · " }
        {@left}
      </small>
    </div>
    <span class="row">
      <FormDialog
        title="How many were yours?"
        about="{@finder} found {inquiry.units.with_commas()}. {@left} You can only answer once."
        accept="Send answer"
        on.submit={
          await answer(form)
          form.reset()
        }
      >
        view opener(popup) {
          <button aria-label="Not all {inquiry.units} found by {@finder}" on.click={popup.show()}>
            "Not all of them"
          </button>
        }
        <UnitsField label="Units that were yours" placeholder="0 if none were"/>
        <Field
          label="Why the rest weren't"
          name="reason"
          placeholder="The other ward can read this."
          autocomplete="off"
        />
      </FormDialog>
      <button
        class="primary"
        aria-label="Agree to {inquiry.units} found by {@finder}"
        on.click={
          await answer(inquiry.units, "")
          toasts.show("They now count as passed on.", kind: :success)
        }
      >
        "They were ours"
      </button>
    </span>
  </li>
}

// Every question that has been put to this ward, if there are any.
pub view QuestionList(inquiries: [Inquiry], ward_id: Str) {
  live asked = inquiries.filter(it => it.asked.id == ward_id).reversed()

  if not @asked.is_empty() {
    <section>
      <h2>"Questions about other wards' finds"</h2>
      <ul class="list questions">
        for inquiry in @asked {
          <li>
            <div>
              <p class="what">
                "{inquiry.asked.details.name} was asked about {figures.units(inquiry.units)} that {inquiry.finder.details.name} found"
              </p>
              if not inquiry.note.is_blank() { <small><q>{inquiry.note}</q></small> }
              <p class="ending"><Ending inquiry={inquiry}/></p>
            </div>
          </li>
        }
      </ul>
    </section>
  }
}

pub view Ending(inquiry: Inquiry) {
  match inquiry.outcome {
    :waiting => "Waiting for an answer."
    :withdrawn => "No longer asked."
    :answered(reply) => {
      "It agreed to {if reply.accepted == 0 { "none" } else { reply.accepted.with_commas() }}."
      <Signature author="Answered by {reply.author}" at={reply.at} note={reply.note}/>
    }
  }
}
