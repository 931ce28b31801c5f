// Who did what, and when.
import locale
import ../../src/history { Line }
import ../../src/rows { Movement }
import ./figures

fn sentence(line: Line) -> Text {
  match line.event {
    :moved(movement) => describe(movement, line.other_ward)
    :asked(it) => "{line.other_ward} was asked about {it.units.with_commas()} found"
    :disowned(it) => "{it.units.with_commas()} found, which {line.other_ward} says weren't its own"
    :nil_reported => "Looked, and had none"
    :nil_taken_back => "Took back that it had none"
    :nil_lapsed => "Asked to look again, since the product or batch was corrected"
    :opened => "Recall opened"
    :amended if line.ward_id is not none => "The product or batch was corrected"
    :amended => "Notice edited"
    :closed => "Recall closed"
    :reopened => "Recall reopened"
  }
}

fn describe(movement: Movement, other_ward: Str) -> Text {
  count = movement.units.with_commas()
  match movement.move {
    :issued => "{count} issued by the storeroom"
    :issue_taken_back => "Correction: {count} fewer issued"
    :used => "{count} used"
    :use_taken_back => "Correction: {count} fewer used"
    :set_aside => "{count} set aside"
    :set_aside_taken_back => "Correction: {count} fewer set aside"
    :returned => "{count} returned to the storeroom"
    :return_taken_back => "Correction: {count} fewer returned"
    :offered => "{count} reported as passed to {other_ward}"
    :offer_withdrawn => "Transfer of {count} to {other_ward} withdrawn"
    :offer_declined => "{count} not acknowledged by {other_ward}"
    :passed => "{count} acknowledged by {other_ward}"
    :received => "{count} received from {other_ward}"
    :found(pile) if other_ward.is_empty() => "{count} found {figures.state(pile)}, lender unknown"
    :found(pile) => "{count} found {figures.state(pile)}, and said to be from {other_ward}"
    :find_withdrawn(_) => "Find of {count} withdrawn"
    :borrowed(pile) => "{count} found {figures.state(pile)}, agreed by {other_ward} to be its own"
    :lent => "{count} passed on to {other_ward}, which found them"
    :matched_as_issued(pile) =>
      "{count} found {figures.state(pile)}, matched as issued by the storeroom"
  }
}

const first_lines = 8

// `ward_names` is by ward id. It's left out where every line is about the same ward.
pub view History(lines: [Line], ward_names: Map<Text, Text> = Map()) {
  var shows_all = false
  live count = if @shows_all { lines.size } else { min(lines.size, first_lines) }

  <section>
    <h2>"History"</h2>
    if lines.is_empty() { <p class="muted">"Nothing has been recorded yet."</p> }
    <ol class="history">
      for i, line in lines[..@count] key i {
        <li>
          <p class="what">
            if ward_names.get(line.ward_id else "") is some(name) { <b>"{name}: "</b> }
            {sentence(line)}
          </p>
          if not line.note.is_blank() { <q>{line.note}</q> }
          <small>
            // Otherwise a right-to-left mark in a name could turn the address around.
            <bdi>{line.author}</bdi>
            " · {line.author_address} · {locale.date_time(line.at)}"
          </small>
        </li>
      }
    </ol>
    if @count < lines.size {
      <div><button class="small" on.click={@shows_all = true}>"Show all {lines.size}"</button></div>
    }
  </section>
}
