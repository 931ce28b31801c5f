// Drawings of how a batch divides into used, set aside, returned and outstanding.
import ../../share/counts { Counts }
import ../../src/tally { Pile }

table Segment | label: Str    | class: Literal {
  used        | "Used"        | "used"
  returned    | "Returned"    | "returned"
  set_aside   | "Set aside"   | "set-aside"
  outstanding | "Outstanding" | "outstanding"
}

table units_in(counts: Counts, segment: Segment) -> Int {
  _ | :used        => counts.used
  _ | :returned    => counts.returned
  _ | :set_aside   => counts.set_aside
  _ | :outstanding => counts.outstanding
}

fn describe(counts: Counts) -> Text {
  Segment.all.map(segment => "{units_in(counts, segment)} {segment.label.lower_ascii()}").join(", ")
}

pub fn units(count: Int) -> Text {
  "{count.with_commas()} {if count == 1 { "unit" } else { "units" }}"
}

// How found units were, as in "3 found set aside".
pub table state(pile: Pile) -> Str {
  :used      => "already used"
  :set_aside => "set aside"
}

pub view Bar(counts: Counts) {
  <div class="bar" role="img" aria-label={describe(counts)}>
    for segment in Segment.all if units_in(counts, segment) > 0 {
      <span class="segment {segment.class}" style.flex-grow={units_in(counts, segment)}></span>
    }
  </div>
}

pub view Legend(counts: Counts) {
  <ul class="legend">
    for segment in Segment.all {
      <li>
        <span class="segment {segment.class}"></span>
        "{segment.label} "
        <b>{units_in(counts, segment).with_commas()}</b>
      </li>
    }
  </ul>
}

// These units are in none of the segments, so they're shown apart from them.
pub view Unmatched(counts: Counts) {
  <p class="unmatched" class.in-doubt={counts.unmatched > 0}>
    "Found, not yet matched " <b>{counts.unmatched.with_commas()}</b>
  </p>
}

const most_boxes = 240

// A square for each unit, or a bar if there are too many to take in.
pub view Boxes(counts: Counts) {
  if counts.total() > most_boxes {
    <Bar counts={counts}/>
  } else {
    <div class="boxes" class.many={counts.total() > 60} role="img" aria-label={describe(counts)}>
      for segment in Segment.all {
        for i in 0..units_in(counts, segment) key i {
          <span class="segment {segment.class}"></span>
        }
      }
    </div>
  }
}
