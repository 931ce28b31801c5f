// A recall as a ward sees it.
import ../../src/recalls { RecallDetails, Search, Standing }
import ../../src/wards { Ward }
import ./decisions { ClearedByMove, searching }
import ./find_forms { FindButton, WithdrawFindButton }
import ./find_views { FindRows }
import ./history_list { History }
import ./nil_report_views { HasLooked, NilReportCard }
import ./question_views { QuestionList }
import ./report_forms { CorrectionButton, NothingToReport, ReportForm }
import ./transfer_views { Inbox, TransferList }
import ./ward_account { Balance }

pub view WardRecall(recall: RecallDetails, ward_name: Str, standing: Standing, all_wards: [Ward]) {
  live is_open = recall.summary.closed_at is none
  live waiting =
    recall.handovers.filter(it => it.receiver.id == standing.ward_id and it.outcome is :waiting)
  live asked =
    recall.questions.filter(it => it.asked.id == standing.ward_id and it.outcome is :waiting)
  live other_wards = all_wards.filter(it => it.id != standing.ward_id)
  live notice = recall.summary.notice

  // This is here since a search goes on while its buttons come and go, and through a move.
  live search = searching(Search { standing, product: @notice.product, batch: @notice.batch })

  if @is_open {
    <Inbox waiting={@waiting} asked={@asked} standings={[copy standing]}/>
  }
  <div class="columns">
    <Balance counts={standing.counts}>
      if @is_open {
        <ClearedByMove ward_id={standing.ward_id}>
          <CorrectionButton standing={standing}/>
        </ClearedByMove>
      }
    </Balance>
    if @is_open {
      if standing.counts.is_empty() {
        <ClearedByMove ward_id={standing.ward_id}>
          <NilReportCard
            ward_name={ward_name}
            standing={standing}
            search={@search}
            nil_report={recall.summary.nil_report}
          />
        </ClearedByMove>
      } else if standing.counts.unreported() > 0 {
        <ReportForm standing={standing} other_wards={@other_wards}/>
      } else {
        <NothingToReport standing={standing}/>
      }
    } else {
      <div class="card empty">
        if recall.summary.nil_report is some(report) {
          <HasLooked ward_name={ward_name} report={report}/>
        }
        <p>"This recall is closed. If you find any more, tell the storeroom."</p>
      </div>
    }
  </div>
  <section>
    <header>
      <h2>"Finds"</h2>
      if @is_open {
        <ClearedByMove ward_id={standing.ward_id}>
          <FindButton search={@search} other_wards={@other_wards}/>
        </ClearedByMove>
      }
    </header>
    if recall.findings.is_empty() {
      <p class="muted">"Your ward hasn't recorded any units beyond its own count."</p>
    }
    <ul class="list finds">
      <FindRows recall={recall} standing={standing}>
        view buttons(finding, decision) {
          <WithdrawFindButton finding={finding} decision={decision}/>
        }
      </FindRows>
    </ul>
  </section>
  <QuestionList questions={recall.questions} ward_id={standing.ward_id}/>
  <div class="columns">
    <TransferList
      handovers={recall.handovers}
      acting_ward={if @is_open { standing.ward_id } else { none }}
    />
    <History lines={recall.history}/>
  </div>
}
