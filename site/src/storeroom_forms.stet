// The storekeeper's buttons for a ward's account, each with the form that it opens.
import widgets/toasts
import ../../src/recalls { Account }
import ../../src/rows { Note, Reason }
import ../../src/stores
import ../../src/tally { Units, UnitsOrZero }
import ../../src/wards { Ward }
import ./decisions { deciding }
import ./figures
import ./form_parts { Field, FormDialog, ReasonField, UnitsField }
import ./ward_lists { WardOptions }

pub view ReturnButton(account: Account) {
  live decision = deciding(account.standing)
  live name = account.ward.details.name
  live set_aside = account.standing.counts.set_aside

  fn save(units: Units, note: Note) {
    await @decision.send(seen => await Server.stores.confirm_return(seen, units, note))
  }

  <FormDialog
    title="Return from {@name}"
    about="The ward has set aside {figures.units(@set_aside)}. Count what has reached the storeroom."
    accept="Confirm"
    on.submit={
      // allow(unchecked-edit): `save` sends the figures that were seen
      await save(form)
      toasts.show("Return confirmed.", kind: :success)
      form.reset()
    }
  >
    view opener(popup) {
      if @set_aside > 0 {
        <button class="small" aria-label="Confirm return from {@name}" on.click={popup.show()}>
          "Confirm return"
        </button>
      }
    }
    <UnitsField label="Units received" value="{@set_aside}"/>
    <Field
      label="Note"
      name="note"
      placeholder="Optional. The ward can read it."
      autocomplete="off"
    />
  </FormDialog>
}

pub view TakeBackReturnButton(account: Account) {
  live decision = deciding(account.standing)

  fn save(units: Units, reason: Reason) {
    await @decision.send(seen => await Server.stores.take_back_return(seen, units, reason))
  }

  <FormDialog
    title="Take back a return"
    about="These units count as set aside on the ward again. It can read your reason."
    accept="Take back"
    on.submit={
      await save(form)
      form.reset()
    }
  >
    view opener(popup) {
      if account.standing.counts.returned > 0 {
        <button class="small" on.click={popup.show()}>"Take back a return"</button>
      }
    }
    <UnitsField label="How many to take back"/>
    <ReasonField/>
  </FormDialog>
}

pub view CorrectIssueButton(account: Account) {
  live decision = deciding(account.standing)

  fn save(units: UnitsOrZero, reason: Reason) {
    await @decision.send(seen => await Server.stores.correct_issue(seen, units, reason))
  }

  <FormDialog
    title="Issued to {account.ward.details.name}"
    about="The ward's outstanding number changes by the difference. It can read your reason."
    accept="Save"
    on.submit={
      // allow(unchecked-edit): `save` sends the figures that were seen
      await save(form)
      form.reset()
    }
  >
    view opener(popup) {
      <button class="small" on.click={popup.show()}>"Correct what was issued"</button>
    }
    <UnitsField label="Units issued in all" value="{account.standing.counts.issued}"/>
    <ReasonField/>
  </FormDialog>
}

// `choices` are the wards that haven't been issued any.
pub view AddWardButton(recall_id: Text, choices: [Ward]) {
  <FormDialog
    title="Add a ward"
    about="For units that the storeroom issued. Wards record their own loans."
    accept="Add"
    on.submit={
      await Server.stores.add_ward(recall_id, form)
      form.reset()
    }
  >
    view opener(popup) {
      if not choices.is_empty() {
        <button class="small" on.click={popup.show()}>"Add a ward"</button>
      }
    }
    <label>
      "Which ward"
      <select name="ward_id" required>
        <WardOptions choices={choices} blank="Choose a ward"/>
      </select>
    </label>
    <UnitsField label="Units issued"/>
  </FormDialog>
}
