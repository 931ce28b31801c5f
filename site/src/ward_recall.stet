// A recall as a ward sees it.
import ../../src/recalls { Details, Standing }
import ../../src/wards { Ward }
import ./history_list { History }
import ./report_forms { CorrectionButton, NothingToReport, ReportForm }
import ./transfer_views { Inbox, TransferList }
import ./ward_account { Balance }

pub view WardRecall(recall: Details, standing: Standing, all_wards: [Ward]) {
  live is_open = recall.summary.closed_at is none
  live waiting =
    recall.handovers.filter(it => it.receiver.id == standing.ward_id and it.outcome is :waiting)

  if @is_open { <Inbox waiting={@waiting}/> }
  <div class="columns">
    <Balance counts={standing.counts}>
      if @is_open { <CorrectionButton standing={standing}/> }
    </Balance>
    if @is_open {
      if standing.counts.unreported() > 0 {
        <ReportForm
          standing={standing}
          other_wards={all_wards.filter(it => it.id != standing.ward_id)}
        />
      } else {
        <NothingToReport standing={standing}/>
      }
    } else {
      <p class="card empty">"This recall is closed. If you find any more, tell the storeroom."</p>
    }
  </div>
  <div class="columns">
    <TransferList
      handovers={recall.handovers}
      acting_ward={if @is_open { standing.ward_id } else { none }}
    />
    <History lines={recall.history}/>
  </div>
}
