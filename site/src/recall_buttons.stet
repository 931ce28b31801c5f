// The storekeeper's buttons for a recall as a whole.
import editing { Draft }
import icons { Icon }
import ../../src/closing
import ../../src/notices
import ../../src/recalls { Summary }
import ../../src/rows { Note }
import ./decisions { deciding }
import ./figures
import ./form_parts { FormDialog, NoticeFields, ReasonField }

pub view RecallButtons(recall: Summary) {
  live decision = deciding(recall)

  <div class="row tools">
    <NoticeEditor recall={recall}/>
    <CloseButton recall={recall} decision={@decision}/>
    if recall.closed_at is not none {
      <button on.click={await @decision.send(seen => await Server.closing.reopen(seen))}>
        "Reopen"
      </button>
    }
  </div>
}

view CloseButton(recall: Summary, decision: deciding<Summary>) {
  fn save(reason: Note = "") {
    await decision.send(seen => await Server.closing.close(seen, reason))
  }

  <FormDialog
    title="Close this recall?"
    about={closing_warning(recall)}
    accept="Close it"
    on.submit={
      await save(form)
      form.reset()
    }
  >
    view opener(popup) {
      if recall.closed_at is none {
        <button class.primary={recall.counts.is_settled()} on.click={popup.show()}>
          "Close recall"
        </button>
      }
    }
    if not recall.counts.is_settled() { <ReasonField/> }
  </FormDialog>
}

fn closing_warning(recall: Summary) -> Text {
  counts = recall.counts
  if counts.is_settled() {
    return "Every unit has been used or returned. You can reopen it later."
  }

  found: Text = if counts.unmatched > 0 {
    " It also has {counts.unmatched.with_commas()} found, not yet matched."
  } else {
    ""
  }

  "It has {figures.units(counts.outstanding)} unexplained, and {counts.set_aside.with_commas()} set aside but not returned.{found} They stay that way on the record, and wards can't report any more."
}

view NoticeEditor(recall: Summary) {
  var draft = Draft.of(recall.notice)

  <FormDialog
    label="Notice"
    title="Edit the notice"
    accept="Save"
    edits={edit @draft}
    key={recall.id}
    on.submit={
      await Server.notices.amend(recall.id, form)
      form.reset()
    }
  >
    view opener(popup) {
      if recall.closed_at is none {
        <button class="ghost" on.click={popup.show()}>
          <Icon name={icons.pencil}/>"Edit notice"
        </button>
      }
    }
    <NoticeFields notice={edit @draft}/>
  </FormDialog>
}
