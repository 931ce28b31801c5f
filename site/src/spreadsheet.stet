// A recall's counts as a spreadsheet, for the supplier or the regulator.
import browser
import csv
import ../../share/counts { Counts }
import ../../src/recalls { RecallDetails }

const headings: List<Text> = [
  "Ward", "Issued", "Received", "Passed on", "Used", "Set aside", "Returned",
  "Outstanding", "Found, not yet matched",
]

pub fn download(recall: RecallDetails) {
  notice = recall.summary.notice
  var sheet = csv.Writer.for_people(',', [:words])
  sheet.write_row(headings)
  for account in recall.accounts.sorted_by(it => copy it.ward.details.name) {
    sheet.write_row(row(account.ward.details.name, account.standing.counts))
  }

  sheet.write_row(row("All wards", recall.summary.counts))

  // Without the byte-order mark, Excel garbles letters that aren't ASCII.
  text = "\u{feff}{sheet.take_text()}"
  Files.download(File([text], "{notice.product}, batch {notice.batch}.csv"))
}

fn row(ward: Str, counts: Counts) -> List<Text> {
  Counts { issued, received, passed, used, set_aside, returned, outstanding, unmatched, .. } =
    counts
  labels: List<Text> = [ward]
  labels
    + [issued, received, passed, used, set_aside, returned, outstanding, unmatched].map(n => "{n}")
}
