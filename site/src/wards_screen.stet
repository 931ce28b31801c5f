// Where a storekeeper keeps the list of wards.
import editing { Draft }
import ../../src/account
import ../../src/wards { Staffing, Ward }
import ./form_parts { Field, FormDialog }
import ./layout { Shell }
import ./ward_lists { by_name }

view WardsScreen() at "/wards" in Shell {
  live me = await Server.account.me()
  live all_wards = await Server.wards.list()
  live staffing = await Server.wards.staffing()

  <title>"Wards"</title>
  <hgroup>
    <h1>"Wards"</h1>
    <p>"Everywhere that the storeroom issues supplies to."</p>
  </hgroup>
  <div class="columns">
    <section class="wide">
      if @all_wards.is_empty() { <p class="empty">"There are no wards yet."</p> }
      <ul class="list">
        for ward in by_name(@all_wards, it => it.details.name) {
          <WardRow ward={ward} staffing={@staffing.get(ward.id)} may_edit={@me.is_storekeeper}/>
        }
      </ul>
    </section>
    if @me.is_storekeeper { <NewWardForm/> }
  </div>
}

// `staffing` is none for a moment if the ward has only just been added.
view WardRow(ward: Ward, staffing: Staffing?, may_edit: Bool) {
  <li>
    <div>{ward.details.name} <small>{ward.details.phone}</small></div>
    match staffing {
      some(:nobody) => <span class="badge warning">"Nobody on it yet"</span>
      some(:only_invited) => <span class="badge warning">"Invited, but nobody has joined"</span>
      some(:staffed) | none => {}
    }
    <WardEditor ward={ward} may_edit={may_edit}/>
  </li>
}

view NewWardForm() {
  <form
    class="card side-form"
    on.submit={
      _ = await Server.wards.add(form)
      form.reset()
    }
  >
    <h2>"Add a ward"</h2>
    <Field label="Name" name="name" required autocomplete="off"/>
    <Field label="Phone or extension" name="phone" autocomplete="off"/>
    <footer><button class="primary">"Add ward"</button></footer>
  </form>
}

view WardEditor(ward: Ward, may_edit: Bool) {
  var draft = Draft.of(ward.details)

  <FormDialog
    label="Edit ward"
    title="Edit ward"
    accept="Save"
    edits={edit @draft}
    key={ward.id}
    on.submit={
      await Server.wards.update(ward.id, form)
      form.reset()
    }
  >
    view opener(popup) {
      if may_edit {
        <button class="small" aria-label="Edit {ward.details.name}" on.click={popup.show()}>
          "Edit"
        </button>
      }
    }
    <Field label="Ward's name" value={edit @draft.name} required/>
    <Field label="Ward's phone" value={edit @draft.phone}/>
  </FormDialog>
}
