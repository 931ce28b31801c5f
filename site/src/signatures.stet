// Who said something, and when.
import locale
import ../../src/empty_wards { ShownNilReport }

pub view Signature(author: Str, at: Moment, note: Str) {
  <small>
    "{author} · {locale.date_time(at)}"
    if not note.is_blank() { " · " <q>{note}</q> }
  </small>
}

pub view SaidBy(report: ShownNilReport) {
  <span class="said-by"><bdi>{report.author}</bdi>" · {locale.date_time(report.at)}"</span>
}
