// The storekeeper's buttons for a recall as a whole.
import editing { Draft }
import icons { Icon }
import widgets/dialog
import ../../src/closing
import ../../src/notices
import ../../src/recalls { Summary }
import ../../src/rows { Note }
import ./decisions { deciding }
import ./figures
import ./form_parts { FormDialog, ReasonField }
import ./new_recall_screen { NoticeFields }

pub view RecallButtons(recall: Summary) {
  live decision = deciding(recall)
  var is_editing = false
  var is_closing = false

  fn close(reason: Note = "") {
    await @decision.send(seen => await Server.closing.close(seen, reason))
  }

  <div class="row tools">
    if recall.closed_at is none {
      <button class="ghost" on.click={@is_editing = true}>
        <Icon name={icons.pencil}/>"Edit notice"
      </button>
      <button class.primary={recall.counts.is_settled()} on.click={@is_closing = true}>
        "Close recall"
      </button>
    } else {
      <button on.click={await @decision.send(seen => await Server.closing.reopen(seen))}>
        "Reopen"
      </button>
    }
  </div>
  if @is_editing {
    <NoticeEditor recall={recall} on.close={@is_editing = false}/>
  }
  if @is_closing {
    <FormDialog
      title="Close this recall?"
      about={closing_warning(recall)}
      accept="Close it"
      on.close={@is_closing = false}
      on.submit={
        await close(form)
        @is_closing = false
      }
    >
      if not recall.counts.is_settled() { <ReasonField/> }
    </FormDialog>
  }
}

fn closing_warning(recall: Summary) -> Text {
  counts = recall.counts
  if counts.is_settled() {
    return "Every unit has been used or returned. You can reopen it later."
  }

  found: Text = if counts.unmatched > 0 {
    " It also has {counts.unmatched.with_commas()} found, not yet matched."
  } else {
    ""
  }

  "It has {figures.units(counts.outstanding)} unexplained, and {counts.set_aside.with_commas()} set aside but not returned.{found} They stay that way on the record, and wards can't report any more."
}

view NoticeEditor(recall: Summary, on.close) {
  var draft = Draft.of(recall.notice)

  <dialog.Dialog aria-label="Notice" on.close={on.close()}>
    <form
      edits={edit @draft}
      key={recall.id}
      on.submit={
        await Server.notices.amend(recall.id, form)
        on.close()
      }
    >
      <h2>"Edit the notice"</h2>
      <NoticeFields notice={edit @draft}/>
      <footer>
        <button type="button" on.click={on.close()}>"Cancel"</button>
        <button class="primary">"Save"</button>
      </footer>
    </form>
  </dialog.Dialog>
}
