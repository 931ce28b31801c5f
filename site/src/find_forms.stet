// The forms in which a ward records a find, and withdraws one.
import icons { Icon }
import widgets/toasts
import ../../src/findings { Finding }
import ../../src/finds
import ../../src/recalls { Standing }
import ../../src/rows { Note, Reason }
import ../../src/tally { Pile, Units }
import ../../src/wards { Ward }
import ./decisions { deciding, searching }
import ./figures
import ./form_parts { Field, FormDialog, ReasonField, UnitsField }
import ./ward_lists { WardOptions }

// The lender's field has this in place of a ward's id, so that it isn't chosen by default.
const unknown = "unknown"

pub view FindButton(search: searching, other_wards: [Ward]) {
  fn save(pile: Pile, units: Units, lender_id: Text, note: Note) {
    lender: Text? = if lender_id == unknown { none } else { lender_id }
    await search.send(seen => {
      _ = await Server.finds.record(seen, pile, units, lender, note)
    })
  }

  <FormDialog
    title="Record a find"
    about="For units beyond your ward's own count. They're counted once their lender agrees, or the storeroom matches them."
    accept="Record it"
    on.submit={
      await save(form)
      toasts.show("Find recorded.", kind: :success)
      form.reset()
    }
  >
    view opener(popup) {
      <button class="small" on.click={popup.show()}>
        <Icon name={icons.package_search}/>"Record a find"
      </button>
    }
    <UnitsField label="Units found"/>
    <fieldset class="fates" name="pile" aria-label="What has happened to them">
      <label>
        <input type="radio" name="pile" value={Pile.set_aside.name} required/>"They're set aside"
      </label>
      <label>
        <input type="radio" name="pile" value={Pile.used.name} required/>"They're already used"
      </label>
    </fieldset>
    <label>
      "Who lent them"
      <select name="lender_id" required>
        <WardOptions choices={other_wards} blank="Choose a ward"/>
        <option value={unknown}>"We don't know"</option>
      </select>
    </label>
    <Field
      label="Note for whoever is asked"
      name="note"
      placeholder="Optional. No patients' details."
      autocomplete="off"
    />
  </FormDialog>
}

pub view WithdrawFindButton(finding: Finding, decision: deciding<Standing>) {
  fn save(reason: Reason) {
    await decision.send(seen => await Server.finds.withdraw(seen, finding.id, reason))
  }

  <FormDialog
    title="Withdraw this find?"
    about="This takes back the {figures.units(finding.unmatched)} still unmatched, and ends any question about them."
    accept="Withdraw it"
    on.submit={
      await save(form)
      form.reset()
    }
  >
    view opener(popup) {
      <button class="small" aria-label="Withdraw {finding.unmatched} found" on.click={popup.show()}>
        "Withdraw"
      </button>
    }
    <ReasonField/>
  </FormDialog>
}
