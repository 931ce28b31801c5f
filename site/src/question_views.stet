// The questions that are put to a ward about other wards' finds.
import widgets/toasts
import ../../src/findings { ShownQuestion }
import ../../src/questions
import ../../src/recalls { Standing }
import ../../src/rows { Note }
import ../../src/tally { UnitsOrZero }
import ./decisions { deciding }
import ./figures
import ./form_parts { Field, FormDialog, UnitsField }
import ./signatures { Signature }

// The questions that a ward has to answer in one recall, as items of a list.
pub view QuestionRows(waiting: [ShownQuestion], standing: Standing) {
  // They share one decision, since an answer to any of them changes the ward's figures.
  live decision = deciding(standing)

  for question in waiting {
    <QuestionRow question={question} standing={standing} decision={@decision}/>
  }
}

view QuestionRow(question: ShownQuestion, standing: Standing, decision: deciding<Standing>) {
  live finder = question.finder.details.name
  live left = "Your ward has {figures.units(standing.counts.unreported())} left to report."

  fn answer(units: UnitsOrZero, reason: Note) {
    await decision.send(seen => await Server.questions.answer(seen, question.id, units, reason))
  }

  <li>
    <div>
      <p class="what">
        "{@finder} found "
        <b>{figures.units(question.units)}</b>
        " of {question.product}, batch {question.batch}. Were they yours?"
      </p>
      <small>
        if not question.note.is_blank() { <q>{question.note}</q> " · " }
        {@left}
      </small>
    </div>
    <span class="row">
      <FormDialog
        title="How many were yours?"
        about="{@finder} found {question.units.with_commas()}. {@left} You can only answer once."
        accept="Send answer"
        on.submit={
          await answer(form)
          form.reset()
        }
      >
        view opener(popup) {
          <button aria-label="Not all {question.units} found by {@finder}" on.click={popup.show()}>
            "Not all of them"
          </button>
        }
        <UnitsField label="Units that were yours" placeholder="0 if none were"/>
        <Field
          label="Why the rest weren't"
          name="reason"
          placeholder="The other ward can read this."
          autocomplete="off"
        />
      </FormDialog>
      <button
        class="primary"
        aria-label="Agree to {question.units} found by {@finder}"
        on.click={
          await answer(question.units, "")
          toasts.show("They now count as passed on.", kind: :success)
        }
      >
        "They were ours"
      </button>
    </span>
  </li>
}

// Every question that has been put to this ward, if there are any.
pub view QuestionList(questions: [ShownQuestion], ward_id: Str) {
  live asked = questions.filter(it => it.asked.id == ward_id).reversed()

  if not @asked.is_empty() {
    <section>
      <h2>"Questions about other wards' finds"</h2>
      <ul class="list questions">
        for question in @asked {
          <li>
            <div>
              <p class="what">
                "{question.asked.details.name} was asked about {figures.units(question.units)} that {question.finder.details.name} found"
              </p>
              if not question.note.is_blank() { <small><q>{question.note}</q></small> }
              <p class="ending"><Ending question={question}/></p>
            </div>
          </li>
        }
      </ul>
    </section>
  }
}

pub view Ending(question: ShownQuestion) {
  match question.outcome {
    :waiting => "Waiting for an answer."
    :withdrawn => "No longer asked."
    :answered(reply) => {
      "It agreed to {if reply.accepted == 0 { "none" } else { reply.accepted.with_commas() }}."
      <Signature author="Answered by {reply.author}" at={reply.at} note={reply.note}/>
    }
  }
}
