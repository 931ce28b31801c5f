// A recall as a ward sees it.
import ../../src/recalls { Details, Standing }
import ./history_list { History }
import ./report_forms { CorrectionButton, NothingToReport, ReportForm }
import ./ward_account { Balance }

pub view WardRecall(recall: Details, standing: Standing) {
  live is_open = recall.summary.closed_at is none

  <div class="columns">
    <Balance counts={standing.counts}>
      if @is_open { <CorrectionButton standing={standing}/> }
    </Balance>
    if @is_open {
      if standing.counts.unreported() > 0 {
        <ReportForm standing={standing}/>
      } else {
        <NothingToReport standing={standing}/>
      }
    }
  </div>
  <History lines={recall.history}/>
}
