// Pieces that several forms share.
import widgets/dialog
import ./layout { Field }

// A form in a dialog. The form's `on.submit` is passed on.
pub view FormDialog(title: Str, about: Str, accept: Str, on.close, children: view(), ...form) {
  <dialog.Dialog aria-label="{title} form" on.close={on.close()}>
    <form ...>
      <hgroup><h2>{title}</h2><p>{about}</p></hgroup>
      children()
      <footer>
        <button type="button" on.click={on.close()}>"Cancel"</button>
        <button class="primary">{accept}</button>
      </footer>
    </form>
  </dialog.Dialog>
}

pub view UnitsField(label: Str, ...Field) {
  <Field label={label} name="units" inputmode="numeric" required autocomplete="off" .../>
}

pub view ReasonField() {
  <Field label="Reason" name="reason" required autocomplete="off"/>
}
