// Pieces that several forms share.
import editing { Draft }
import widgets/dialog
import ../../src/notices { Notice }

// A form in a dialog. `opener` draws the button that shows it, and the dialog stays even if that
// goes. Have `on.submit` close it with `form.reset()`, once it has saved. `label` is the
// dialog's name for a screen reader.
pub view FormDialog(
  title: Str,
  accept: Str,
  opener: view(popup_state),
  children: view(),
  about: Str = "",
  label: Text? = none,
  ...form,
) {
  live popup = popup_state()

  opener(@popup)
  if @popup.is_showing {
    <dialog.Dialog aria-label={label else "{title} form"} on.close={@popup.hide()}>
      <form on.reset={@popup.hide()} ...>
        <hgroup><h2>{title}</h2><p>{about}</p></hgroup>
        children()
        <footer>
          <button type="button" on.click={@popup.hide()}>"Cancel"</button>
          <button class="primary">{accept}</button>
        </footer>
      </form>
    </dialog.Dialog>
  }
}

pub helper popup_state() {
  pub var is_showing = false

  pub fn show() { @is_showing = true }

  pub fn hide() { @is_showing = false }
}

// An input and its label. If what's typed is refused, Stet puts the reason after the label, inside
// the div.
pub view Field(label: Str, ...input) {<div><label>{label} <input .../></label></div>}

pub view UnitsField(label: Str, ...Field) {
  <Field label={label} name="units" inputmode="numeric" required autocomplete="off" .../>
}

pub view ReasonField() {
  <Field label="Reason" name="reason" required autocomplete="off"/>
}

pub view NoticeFields(edit notice: Draft<Notice>) {
  <Field label="Product" value={edit @notice.product} required autocomplete="off"/>
  <Field label="Batch or lot number" value={edit @notice.batch} required autocomplete="off"/>
  <label>
    "What's wrong, and what to do"
    <textarea rows="3" value={edit @notice.advice}></textarea>
  </label>
  <Field label="Deadline, if there is one" type="date" value={edit @notice.due}/>
  <label>
    <input type="checkbox" checked={edit @notice.is_urgent}/> "Urgent: a risk to patients"
  </label>
}
