// The recalls that have ended, with a ward's own counts or else the whole hospital's.
import fields
import locale
import extra/data_table { DataTable, column }
import ../../src/recalls { Summary }
import ./layout { Shell }

data ClosedRow {
  id: Text,
  product: Text,
  batch: Text,
  closed_at: Moment,
  used: Int,
  set_aside: Int,
  returned: Int,
  outstanding: Int,
}

ClosedRow is fields.Fields

fn ClosedRow.new(recall: Summary) -> ClosedRow {
  ClosedRow {
    id: recall.id,
    product: recall.notice.product,
    batch: recall.notice.batch,
    closed_at: recall.closed_at else panic("only closed recalls are listed"),
    used: recall.counts.used,
    set_aside: recall.counts.set_aside,
    returned: recall.counts.returned,
    outstanding: recall.counts.outstanding,
  }
}

view ClosedScreen() at "/closed" in Shell {
  live closed = await Server.recalls.closed()
  live rows = @closed.map(recall => ClosedRow(recall))
  live columns = [
    column("product", "Product", cell_class: "wrap"),
    column("batch", "Batch"),
    column("closed_at", "Closed"),
    column("used", "Used", searchable: false),
    column("set_aside", "Set aside", searchable: false),
    column("returned", "Returned", searchable: false),
    column("outstanding", "Outstanding", cell_class: "key-figure", searchable: false),
  ]
  live table = data_table.table(@rows, row => row.id, @columns, default_sort: "-closed_at")

  <title>"Closed recalls"</title>
  <hgroup>
    <h1>"Closed recalls"</h1>
    <p>
      "These batches are still withdrawn. If one turns up, the storeroom can reopen its recall."
    </p>
  </hgroup>
  <DataTable table={@table} label="Closed recalls" empty="No recall has been closed yet.">
    view cell(row, field) {
      match field {
        "product" => <a class="row-link" href="/recalls/{row.id}">{row.product}</a>
        "batch" => <span class="batch">{row.batch}</span>
        "closed_at" => "{locale.moment_date(row.closed_at)}"
        else => <span class="figure">"{@table.cell_text(row, field)}"</span>
      }
    }
  </DataTable>
}
