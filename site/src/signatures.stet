// Who said something, and when.
import locale
import ../../src/empty_wards { Looked }

pub view Signature(author: Str, at: Moment, note: Str) {
  <small>
    "{author} · {locale.date_time(at)}"
    if not note.is_blank() { " · " <q>{note}</q> }
  </small>
}

pub view SaidBy(looked: Looked) {
  <span class="said-by"><bdi>{looked.author}</bdi>" · {locale.date_time(looked.at)}"</span>
}
