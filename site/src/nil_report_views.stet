// Where an empty ward is asked to look for the batch, and says that it has none.
import icons { Icon }
import ../../src/empty_wards { ShownNilReport }
import ../../src/nil_reports
import ../../src/recalls { Standing }
import ../../src/rows { Reason }
import ./decisions { deciding, searching }
import ./form_parts { FormDialog, ReasonField }
import ./signatures { SaidBy }

// Takes the place of the form for reports, in an open recall.
pub view NilReportCard(
  ward_name: Str,
  standing: Standing,
  search: searching,
  nil_report: ShownNilReport?,
) {
  <div class="card empty">
    if nil_report is some(report) {
      <HasLooked ward_name={ward_name} report={report}/>
      // The card takes the margins off its children, and a dialog is centered by its own.
      <div><TakeBackButton standing={standing}/></div>
    } else {
      <AskToLook ward_name={ward_name} search={search}/>
    }
  </div>
}

view AskToLook(ward_name: Str, search: searching) {
  <Icon name={icons.package_search}/>
  <h2>"None of this batch is down to {ward_name}"</h2>
  <p>
    "Look for any that you've borrowed. If you find some, keep them out of use, and record them below as a find."
  </p>
  <button class="primary" on.click={await search.send(seen => await Server.nil_reports.make(seen))}>
    "We've looked, and have none"
  </button>
}

pub view HasLooked(ward_name: Str, report: ShownNilReport) {
  <Icon name={icons.package_check}/>
  <h2>"{ward_name} has looked, and has none"</h2>
  <p><SaidBy report={report}/></p>
}

view TakeBackButton(standing: Standing) {
  live decision = deciding(standing)

  fn save(reason: Reason) {
    await @decision.send(seen => await Server.nil_reports.take_back(seen, reason))
  }

  <FormDialog
    title="Take back that you have none?"
    about="The storeroom will see your ward as yet to say, and the history keeps both entries."
    accept="Take it back"
    on.submit={
      await save(form)
      form.reset()
    }
  >
    view opener(popup) {
      <button class="small" on.click={popup.show()}>
        <Icon name={icons.undo_2}/>"Take that back"
      </button>
    }
    <ReasonField/>
  </FormDialog>
}
