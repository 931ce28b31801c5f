// Drawings of how a batch divides into used, set aside, returned and outstanding.
import ../../share/counts { Counts }
import ../../src/tally

table Pile    | label: Str    | class: Literal {
  used        | "Used"        | "used"
  returned    | "Returned"    | "returned"
  set_aside   | "Set aside"   | "set-aside"
  outstanding | "Outstanding" | "outstanding"
}

table units_in(counts: Counts, pile: Pile) -> Int {
  _ | :used        => counts.used
  _ | :returned    => counts.returned
  _ | :set_aside   => counts.set_aside
  _ | :outstanding => counts.outstanding
}

fn describe(counts: Counts) -> Text {
  Pile.all.map(pile => "{units_in(counts, pile)} {pile.label.lower_ascii()}").join(", ")
}

pub fn units(count: Int) -> Text {
  "{count.with_commas()} {if count == 1 { "unit" } else { "units" }}"
}

// How found units were, as in "3 found set aside".
pub table state(pile: tally.Pile) -> Str {
  :used      => "already used"
  :set_aside => "set aside"
}

pub view Bar(counts: Counts) {
  <div class="bar" role="img" aria-label={describe(counts)}>
    for pile in Pile.all if units_in(counts, pile) > 0 {
      <span class="pile {pile.class}" style.flex-grow={units_in(counts, pile)}></span>
    }
  </div>
}

pub view Legend(counts: Counts) {
  <ul class="legend">
    for pile in Pile.all {
      <li>
        <span class="pile {pile.class}"></span>
        "{pile.label} "
        <b>{units_in(counts, pile).with_commas()}</b>
      </li>
    }
  </ul>
}

// These units are in none of the piles, so they're shown apart from them.
pub view Unmatched(counts: Counts) {
  <p class="unmatched" class.in-doubt={counts.unmatched > 0}>
    "Found, not yet matched " <b>{counts.unmatched.with_commas()}</b>
  </p>
}

const most_boxes = 240

// A square for each unit, or a bar if there are too many to take in.
pub view Boxes(counts: Counts) {
  if counts.total() > most_boxes {
    <Bar counts={counts}/>
  } else {
    <div class="boxes" class.many={counts.total() > 60} role="img" aria-label={describe(counts)}>
      for pile in Pile.all {
        for i in 0..units_in(counts, pile) key i { <span class="pile {pile.class}"></span> }
      }
    </div>
  }
}
