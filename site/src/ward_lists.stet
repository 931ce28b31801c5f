// Pieces for listing wards, which several screens share.
import locale
import ../../src/wards { Staffing, Ward }

// Sorts by the wards' names, as the reader's language does.
pub fn by_name<T: Copy + Owned>(unsorted: [T], name_of: fn(T) -> Text) -> List<T> {
  var sorted: List<T> = unsorted
  locale.sort_by(edit sorted, name_of)
  sorted
}

// The options of a select that picks a ward. `blank` is what it says while none is picked.
pub view WardOptions(choices: [Ward], blank: Str) {
  <option value="">{blank}</option>
  for ward in by_name(choices, it => it.details.name) {
    <option value={ward.id}>{ward.details.name}</option>
  }
}

// Marks a ward that has nobody to report.
pub view Silence(staffing: Staffing?, ...small) {
  if staffing is some(known) and why_silent(known) is some(reason) {
    <small ...><a class="danger" href="/people">{reason}</a></small>
  }
}

// Why no report can come from a ward, even if it has reported before.
table why_silent(staffing: Staffing) -> Str? {
  :nobody       => "Nobody is on this ward to report"
  :only_invited => "Invited, but nobody has joined"
  :staffed      => none
}
