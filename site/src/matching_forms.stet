// The storekeeper's buttons for a find's unmatched units. `decision` is on the finder's figures.
import ../../src/findings { Finding }
import ../../src/matching
import ../../src/recalls { Standing }
import ../../src/rows { Reason }
import ../../src/tally { Units }
import ../../src/wards { Ward }
import ./decisions { deciding }
import ./figures
import ./form_parts { FormDialog, ReasonField, UnitsField }
import ./ward_lists { WardOptions }

pub view AskButton(finding: Finding, decision: deciding<Standing>, all_wards: [Ward]) {
  live finder = finding.finder.details.name

  fn save(asked_id: Text) {
    await decision.send(seen => await Server.matching.ask(seen, finding.id, asked_id))
  }

  <FormDialog
    title="Ask a ward"
    about="It's shown that {@finder} found {figures.units(finding.unmatched)}, and the note. Any question that's waiting ends."
    accept="Ask"
    on.submit={
      await save(form)
      form.reset()
    }
  >
    view opener(popup) {
      <button
        class="small"
        aria-label="Ask about {finding.unmatched} found by {@finder}"
        on.click={popup.show()}
      >
        "Ask a ward"
      </button>
    }
    <label>
      "Which ward"
      <select name="asked_id" required>
        <WardOptions
          choices={all_wards.filter(it => it.id != finding.finder.id)}
          blank="Choose a ward"
        />
      </select>
    </label>
  </FormDialog>
}

pub view MatchButton(finding: Finding, decision: deciding<Standing>) {
  live finder = finding.finder.details.name

  fn save(units: Units, reason: Reason) {
    await decision.send(seen => await Server.matching.as_issued(seen, finding.id, units, reason))
  }

  <FormDialog
    title="Match as issued to {@finder}"
    about="Its issue rises, and these count as {figures.state(finding.pile)}. Any question that's waiting ends. The ward can read your reason."
    accept="Match"
    on.submit={
      // allow(unchecked-edit): `save` sends the figures that were seen
      await save(form)
      form.reset()
    }
  >
    view opener(popup) {
      <button
        class="small"
        aria-label="Match {finding.unmatched} as issued to {@finder}"
        on.click={popup.show()}
      >
        "Match as issued"
      </button>
    }
    <UnitsField
      label="Units that it was issued"
      placeholder="Up to {finding.unmatched.with_commas()}"
    />
    <ReasonField/>
  </FormDialog>
}
