// A recall as the storeroom sees it.
import fields
import icons { Icon }
import extra/data_table { column }
import ../../share/counts { Counts }
import ../../src/recalls { Account, RecallDetails }
import ../../src/wards { Ward }
import ./empty_ward_lists { EmptyWardLists }
import ./figures { Bar, Legend, Unmatched }
import ./find_views { FindRows }
import ./history_list { History }
import ./matching_forms { AskButton, MatchButton }
import ./spreadsheet
import ./storeroom_forms { AddWardButton, ReturnButton }
import ./trail { Trail }
import ./transfer_views { TransferList }

pub view StoreroomRecall(recall: RecallDetails, all_wards: [Ward]) {
  live counts = recall.summary.counts
  live is_open = recall.summary.closed_at is none
  live ward_names = Map.of(all_wards, ward => (copy ward.id, Text(ward.details.name)))
  live unissued = all_wards.filter(ward => {
    not recall.accounts.any(it => it.ward.id == ward.id and it.standing.counts.issued > 0)
  })

  // A correction of the batch is in every ward's history too, and is listed just once here.
  live lines = recall.history.filter(it => it.ward_id is none or it.event is not :amended)

  <div class="card stack balance">
    <p class="headline" class.is-clear={@counts.outstanding == 0}>
      <b>{@counts.outstanding.with_commas()}</b>
      " unexplained, of {figures.units(@counts.issued)} issued"
    </p>
    <Bar counts={@counts}/>
    <Legend counts={@counts}/>
    <Unmatched counts={@counts}/>
  </div>
  <Trail recall={recall}/>
  <Finds recall={recall} all_wards={all_wards}/>
  <section>
    <header>
      <h2>"Ward by ward"</h2>
      <button class="small ghost" on.click={spreadsheet.download(recall)}>
        <Icon name={icons.download}/>
        "Download"
      </button>
      if @is_open {
        <AddWardButton recall_id={recall.summary.id} choices={@unissued}/>
      }
    </header>
    <AccountTable accounts={recall.accounts} is_open={@is_open}/>
  </section>
  <EmptyWardLists empty={recall.empty_wards} is_open={@is_open}/>
  <div class="columns">
    <TransferList handovers={recall.handovers}/>
    <History lines={@lines} ward_names={@ward_names}/>
  </div>
}

// The wards that have most unmatched come first.
view Finds(recall: RecallDetails, all_wards: [Ward]) {
  live accounts =
    recall.accounts.sorted_by(it => (-it.standing.counts.unmatched, copy it.ward.details.name))

  if not recall.findings.is_empty() {
    <section>
      <h2>"Finds"</h2>
      <ul class="list finds">
        for account in @accounts key account.ward.id {
          <FindRows recall={recall} standing={account.standing}>
            view buttons(finding, decision) {
              <AskButton finding={finding} decision={decision} all_wards={all_wards}/>
              <MatchButton finding={finding} decision={decision}/>
            }
          </FindRows>
        }
      </ul>
    </section>
  }
}

data AccountRow { ward_id: Text, ward: Text, counts: Counts }

AccountRow is fields.Fields

view AccountTable(accounts: [Account], is_open: Bool) {
  live rows = accounts.map(it => AccountRow {
    ward_id: it.ward.id,
    ward: it.ward.details.name,
    counts: it.standing.counts,
  })

  live columns = [
    column("ward", "Ward"),
    column("counts.issued", "Issued"),
    column("counts.received", "Received"),
    column("counts.passed", "Passed on"),
    column("counts.used", "Used"),
    column("counts.set_aside", "Set aside"),
    column("counts.returned", "Returned"),
    column("counts.outstanding", "Outstanding", cell_class: "key-figure"),
    column("counts.unmatched", "Found, not yet matched"),
    data_table.actions_column("Returns", width: 150),
  ]
  live table = data_table.table(@rows, row => row.ward_id, @columns, default_sort: "ward")

  <data_table.Table table={@table} label="Counts by ward">
    view cell(row, field) {
      account = accounts.first_where(it => it.ward.id == row.ward_id) else return
      match field {
        "ward" => <a href="/recalls/{account.standing.recall_id}/wards/{row.ward_id}">{row.ward}</a>
        "actions" => if is_open { <ReturnButton account={account}/> }
        else => <span class="figure" class.muted={@table.cell_text(row, field) == "0"}>
          "{@table.cell_text(row, field)}"
        </span>
      }
    }
  </data_table.Table>
  if @table.page_count > 1 { <data_table.Footer table={@table}/> }
}
