// The forms in which a ward reports its units, and corrects what it has reported.
import icons { Icon }
import widgets/toasts
import ../../src/recalls { Standing }
import ../../src/reports
import ../../src/rows { Note, Reason }
import ../../src/tally { Pile, Units }
import ../../src/transfers
import ../../src/wards { Ward }
import ./decisions { deciding, reporting }
import ./figures
import ./form_parts { Field, FormDialog, ReasonField, UnitsField }
import ./ward_lists { WardOptions }

table Fate  | label: Str  | hint: Str {
  set_aside | "Set aside" | "Off the shelf, and kept for the storeroom"
  used      | "Used"      | "Already used, so they can't come back"
  passed    | "Passed on" | "Lent to another ward, which has to agree"
}

pub view ReportForm(standing: Standing, other_wards: [Ward]) {
  var is_passing = false
  live decision = reporting(standing, "report", on.blank: @is_passing = false)
  live left = standing.counts.unreported()

  fn save(fate: Fate, units: Units, note: Note, to_id: Text?) {
    await @decision.send(seen => match fate {
      :set_aside => await Server.reports.add(seen, :set_aside, units, note)
      :used => await Server.reports.add(seen, :used, units, note)
      :passed => _ = await Server.transfers.pass(seen, to_id else "", units, note)
    })
  }

  <form
    id="report"
    key={@decision.form_key}
    class="card"
    on.submit={
      await save(form)
      toasts.show("Recorded.", kind: :success)
      form.reset()
    }
  >
    <h2>"Account for units"</h2>
    <fieldset class="fates" name="fate" aria-label="What happened to them">
      for choice in Fate.all {
        <label>
          <input
            type="radio"
            name="fate"
            value={choice.name}
            aria-label={choice.label}
            required
            on.change={@is_passing = choice is :passed}
          />
          <span class="two-lines">{choice.label} <small>{choice.hint}</small></span>
        </label>
      }
    </fieldset>
    if @is_passing {
      <label>
        "To which ward"
        <select name="to_id"><WardOptions choices={other_wards} blank="Choose a ward"/></select>
      </label>
    }
    <UnitsField label="How many" placeholder="Up to {@left.with_commas()}"/>
    <Field
      label="Note"
      name="note"
      placeholder="Optional. No patients' details."
      autocomplete="off"
    />
    <footer><button class="primary">"Record"</button></footer>
  </form>
}

// Takes the form's place once there's nothing left for the ward to say.
pub view NothingToReport(standing: Standing) {
  live counts = standing.counts

  <div class="card empty">
    if @counts.offered > 0 {
      <Icon name={icons.hourglass}/>
      <h2>"Waiting for an answer"</h2>
      <p>"What you've passed on stays yours until the other ward acknowledges it."</p>
    } else if @counts.unmatched > 0 {
      <Icon name={icons.hourglass}/>
      <h2>"Waiting for a match"</h2>
      <p>"What you've found is counted once its lender agrees, or the storeroom matches it."</p>
      <SendBack set_aside={@counts.set_aside}/>
    } else {
      <Icon name={icons.package_check}/>
      <h2>"Every box is accounted for"</h2>
      <SendBack set_aside={@counts.set_aside}/>
    }
  </div>
}

view SendBack(set_aside: Int) {
  if set_aside > 0 {
    <p>"Send the {figures.units(set_aside)} that you've set aside back to the storeroom."</p>
  }
}

pub view CorrectionButton(standing: Standing) {
  live decision = deciding(standing)

  fn save(pile: Pile, units: Units, reason: Reason) {
    await @decision.send(seen => await Server.reports.take_back(seen, pile, units, reason))
  }

  <FormDialog
    title="Take back a report"
    about="These units become outstanding again, and the history keeps both entries."
    accept="Take back"
    on.submit={
      await save(form)
      form.reset()
    }
  >
    view opener(popup) {
      if standing.counts.used + standing.counts.set_aside > 0 {
        <div>
          <button class="small" on.click={popup.show()}>
            <Icon name={icons.undo_2}/>"Correct a mistake"
          </button>
        </div>
      }
    }
    <label>
      "They were counted as"
      <select name="pile">
        <option value={Pile.set_aside}>"Set aside ({standing.counts.set_aside})"</option>
        <option value={Pile.used}>"Used ({standing.counts.used})"</option>
      </select>
    </label>
    <UnitsField label="How many to take back"/>
    <ReasonField/>
  </FormDialog>
}
