// The forms in which a ward reports its units, and corrects what it has reported.
import calls { Seen }
import form_state
import icons { Icon }
import widgets/toasts
import ../../src/recalls { Standing }
import ../../src/reports
import ../../src/rows { Note }
import ../../src/tally { Pile, Units }
import ../../src/wards { Ward }
import ./decisions { deciding }
import ./figures
import ./form_parts { FormDialog, ReasonField, UnitsField }
import ./layout { Field }
import ./wards_screen { WardOptions }
import ../../src/transfers

table Fate  | label: Str  | hint: Str {
  set_aside | "Set aside" | "Off the shelf, and kept for the storeroom"
  used      | "Used"      | "Already used, so they can't come back"
  passed    | "Passed on" | "Lent to another ward, which has to agree"
}

pub view ReportForm(standing: Standing, other_wards: [Ward]) {
  live is_begun = form_state.is_dirty("report")
  live is_saving = Server.reports.add.pending.size + Server.transfers.pass.pending.size > 0
  live decision = deciding(standing, is_begun: @is_begun and not @is_saving)
  live left = standing.counts.unreported()
  var is_passing = false

  // The form's key comes from this. After Back or a reload, Stet only puts an entry back in a form
  // that has the same key, so this follows the figures until an entry is begun.
  var begun_at = standing.revision

  task follow_figures {
    restart on standing.revision, @is_begun

    if @is_begun { return }
    @begun_at = standing.revision
    @is_passing = false
  }

  fn save(seen: Seen<Standing>, fate: Fate, units: Units, note: Note, to_id: Text?) {
    match fate {
      :set_aside => await Server.reports.add(seen, :set_aside, units, note)
      :used => await Server.reports.add(seen, :used, units, note)
      :passed => _ = await Server.transfers.pass(seen, to_id else "", units, note)
    }
  }

  <form
    id="report"
    key="{standing.ward_id} {@begun_at}"
    class="card"
    on.submit={
      await save(@decision.seen, form) catch e { fail @decision.explain(e) }
      toasts.show("Recorded.", kind: :success)
      form.reset()
    }
  >
    <h2>"Account for units"</h2>
    <fieldset class="fates" name="fate" aria-label="What happened to them">
      for choice in Fate.all {
        <label>
          <input
            type="radio"
            name="fate"
            value={choice.name}
            aria-label={choice.label}
            required
            on.change={@is_passing = choice is :passed}
          />
          <span class="two-lines">{choice.label} <small>{choice.hint}</small></span>
        </label>
      }
    </fieldset>
    if @is_passing {
      <label>
        "To which ward"
        <select name="to_id"><WardOptions choices={other_wards} blank="Choose a ward"/></select>
      </label>
    }
    <UnitsField label="How many" placeholder="Up to {@left.with_commas()}"/>
    <Field
      label="Note"
      name="note"
      placeholder="Optional. No patients' details."
      autocomplete="off"
    />
    <footer><button class="primary">"Record"</button></footer>
  </form>
}

// Takes the form's place once there's nothing left for the ward to say.
pub view NothingToReport(standing: Standing) {
  live counts = standing.counts

  <div class="card empty">
    if @counts.offered > 0 {
      <Icon name={icons.hourglass}/>
      <h2>"Waiting for an answer"</h2>
      <p>"What you've passed on stays yours until the other ward acknowledges it."</p>
    } else if @counts.unmatched > 0 {
      <Icon name={icons.hourglass}/>
      <h2>"Waiting for a match"</h2>
      <p>"What you've found is counted once its lender agrees, or the storeroom matches it."</p>
      <SendBack set_aside={@counts.set_aside}/>
    } else {
      <Icon name={icons.package_check}/>
      <h2>"Every box is accounted for"</h2>
      <SendBack set_aside={@counts.set_aside}/>
    }
  </div>
}

view SendBack(set_aside: Int) {
  if set_aside > 0 {
    <p>"Send the {figures.units(set_aside)} that you've set aside back to the storeroom."</p>
  }
}

pub view CorrectionButton(standing: Standing) {
  live decision = deciding(standing)
  var is_open = false

  if standing.counts.used + standing.counts.set_aside > 0 {
    <div>
      <button class="small" on.click={@is_open = true}>
        <Icon name={icons.undo_2}/>"Correct a mistake"
      </button>
    </div>
  }
  if @is_open {
    <FormDialog
      title="Take back a report"
      about="These units become outstanding again, and the history keeps both entries."
      accept="Take back"
      on.close={@is_open = false}
      on.submit={
        await Server.reports.take_back(@decision.seen, form) catch e { fail @decision.explain(e) }
        @is_open = false
      }
    >
      <label>
        "They were counted as"
        <select name="pile">
          <option value={Pile.set_aside}>"Set aside ({standing.counts.set_aside})"</option>
          <option value={Pile.used}>"Used ({standing.counts.used})"</option>
        </select>
      </label>
      <UnitsField label="How many to take back"/>
      <ReasonField/>
    </FormDialog>
  }
}
