// Checks a ward's counts against its history. This says what each line means in its own words, and
// doesn't call `Tally.after`, so that a slip there is caught here.
import server/private_rows { Private }
import ./rows { Entry }
import ./rules { inside, tally_in }
import ./state { State }
import ./tally { Move, Pile, Tally, Units }

pub type Figure =
  | issued
  | received
  | passed
  | used
  | set_aside
  | returned
  | offered
  | borrowed
  | lent
  | unmatched_used
  | unmatched_set_aside

pub table figure_in(tally: Tally, figure: Figure) -> Int {
  _ | :issued              => tally.issued
  _ | :received            => tally.received
  _ | :passed              => tally.passed
  _ | :used                => tally.used
  _ | :set_aside           => tally.set_aside
  _ | :returned            => tally.returned
  _ | :offered             => tally.offered
  _ | :borrowed            => tally.borrowed
  _ | :lent                => tally.lent
  _ | :unmatched_used      => tally.unmatched_used
  _ | :unmatched_set_aside => tally.unmatched_set_aside
}

// What a line with this move and these units adds to a figure.
pub table effect(move: Move, figure: Figure, units: Units) -> Int {
  :issued                             | :issued              | _ => units
  :issue_taken_back                   | :issued              | _ => -units
  :received                           | :received            | _ => units
  :passed                             | :passed              | _ => units
  :used                               | :used                | _ => units
  :use_taken_back                     | :used                | _ => -units
  :set_aside or :return_taken_back    | :set_aside           | _ => units
  :set_aside_taken_back or :returned  | :set_aside           | _ => -units
  :returned                           | :returned            | _ => units
  :return_taken_back                  | :returned            | _ => -units
  :offered                            | :offered             | _ => units
  :offer_withdrawn or :offer_declined | :offered             | _ => -units
  :passed                             | :offered             | _ => -units
  :found(:used)                       | :unmatched_used      | _ => units
  :found(:set_aside)                  | :unmatched_set_aside | _ => units
  :find_withdrawn(:used)              | :unmatched_used      | _ => -units
  :find_withdrawn(:set_aside)         | :unmatched_set_aside | _ => -units
  :borrowed(_)                        | :borrowed            | _ => units
  :lent                               | :lent                | _ => units
  :matched_as_issued(_)               | :issued              | _ => units
  :borrowed(pile) or :matched_as_issued(pile) | _            | _ => effect_of_match(pile, figure, units)
  _                                   | _                    | _ => 0
}

table effect_of_match(pile: Pile, figure: Figure, units: Units) -> Int {
  :used      | :used                | _ => units
  :used      | :unmatched_used      | _ => -units
  :set_aside | :set_aside           | _ => units
  :set_aside | :unmatched_set_aside | _ => -units
  _          | _                    | _ => 0
}

// Each figure has moved by just what the new lines say, and they leave no gap in their ward's
// history. A start compares with an empty State, so then the whole history has to add up.
pub fn history_adds_up(before: State, after: State) -> Bool {
  claim if follows(before, after) { result }

  counts_have_lines = after.holdings.all_changes(before.holdings, ((recall_id, ward_id), _, _) => {
    new_lines_add_up(before, after, recall_id, ward_id)
  })

  // A ward's lines are added up just once, at the first of them.
  lines_have_counts = after.history.all_changes(
    before.history,
    ((recall_id, ward_id, line), _, _) => {
      first = before.history.count_under((recall_id, ward_id))
      first <= line < after.history.count_under((recall_id, ward_id))
        and (line > first or new_lines_add_up(before, after, recall_id, ward_id))
    },
  )

  counts_have_lines and lines_have_counts
}

fn new_lines_add_up(before: State, after: State, recall_id: Str, ward_id: Str) -> Bool {
  key = (recall_id, ward_id)
  (was, now) = (tally_in(before.holdings.get(key)), tally_in(after.holdings.get(key)))
  (first, end) = (before.history.count_under(key), after.history.count_under(key))
  Figure.all.all(figure => {
    figure_in(now, figure) - figure_in(was, figure)
      == total_of(after, recall_id, ward_id, figure, first, end)
  })
}

fn total_of(db: State, recall_id: Str, ward_id: Str, figure: Figure, first: Int, end: Int) -> Int {
  claim result == written(db, recall_id, ward_id, figure, first, end)

  var total = 0
  for line in first..end {
    total += effect_of(db.history.get((recall_id, ward_id, line)), figure)
  }

  total
}

fn effect_of(row: Private<Entry>?, figure: Figure) -> Int {
  stored = row else return 0
  if inside(stored)?.event is some(:moved(it)) { effect(it.move, figure, it.units) } else { 0 }
}

// ## For proofs

pub spec fn has_moved(was: Tally, now: Tally, move: Move, units: Units) -> Bool {
  now.issued == was.issued + effect(move, :issued, units)
    and now.received == was.received + effect(move, :received, units)
    and now.passed == was.passed + effect(move, :passed, units)
    and now.used == was.used + effect(move, :used, units)
    and now.set_aside == was.set_aside + effect(move, :set_aside, units)
    and now.returned == was.returned + effect(move, :returned, units)
    and now.offered == was.offered + effect(move, :offered, units)
    and now.borrowed == was.borrowed + effect(move, :borrowed, units)
    and now.lent == was.lent + effect(move, :lent, units)
    and now.unmatched_used == was.unmatched_used + effect(move, :unmatched_used, units)
    and now.unmatched_set_aside
      == was.unmatched_set_aside + effect(move, :unmatched_set_aside, units)
}

// What the lines from `first` up to `end` add to a figure.
spec fn written(
  db: State,
  recall_id: Str,
  ward_id: Str,
  figure: Figure,
  first: Int,
  end: Int,
) -> Int {
  range_list(first, end).sum(line => written_at(db, recall_id, ward_id, figure, line))
}

spec fn written_at(db: State, recall_id: Str, ward_id: Str, figure: Figure, line: Int) -> Int {
  if Int.min_value() <= line <= Int.max_value() {
    effect_of(db.history.row((recall_id, ward_id, line)), figure)
  } else {
    0
  }
}

spec fn length(db: State, recall_id: Str, ward_id: Str) -> Int {
  db.history.count_in(:under((recall_id, ward_id)))
}

spec fn adds_up(before: State, after: State, recall_id: Str, ward_id: Str, figure: Figure) -> Bool {
  key = (recall_id, ward_id)
  figure_in(tally_in(after.holdings.row(key)), figure)
      - figure_in(tally_in(before.holdings.row(key)), figure)
    == written(
      after,
      recall_id,
      ward_id,
      figure,
      length(before, recall_id, ward_id),
      length(after, recall_id, ward_id),
    )
}

// Whether `after` has only added lines to the ends of histories, and made just the moves in them.
pub spec fn follows(before: State, after: State) -> Bool {
  every key: (Text, Text) { ward_follows(before, after, key.0, key.1) }
}

spec fn ward_follows(before: State, after: State, recall_id: Str, ward_id: Str) -> Bool {
  (first, end) = (length(before, recall_id, ward_id), length(after, recall_id, ward_id))
  first <= end
    and every line: Int {
      first <= line < end
        or identical(
          after.history.row((recall_id, ward_id, line)),
          before.history.row((recall_id, ward_id, line)),
        )
    }
    and every figure: Figure { adds_up(before, after, recall_id, ward_id, figure) }
}

// So a change may post any number of moves, one after another.
pub proof fn follows_on(a: State, b: State, c: State) {
  about follows(a, b), follows(b, c)

  require follows(a, b) and follows(b, c)

  claim follows(a, c)

  prove every key: (Text, Text) { ward_follows(a, c, key.0, key.1) } by {
    prove every figure: Figure { adds_up(a, c, key.0, key.1, figure) } by {
      adds_up_on(a, b, c, key.0, key.1, figure)
    }
  }
}

proof fn adds_up_on(a: State, b: State, c: State, recall_id: Str, ward_id: Str, figure: Figure) {
  require ward_follows(a, b, recall_id, ward_id) and ward_follows(b, c, recall_id, ward_id)
  claim adds_up(a, c, recall_id, ward_id, figure)

  (first, middle, end) =
    (length(a, recall_id, ward_id), length(b, recall_id, ward_id), length(c, recall_id, ward_id))
  prove adds_up(a, b, recall_id, ward_id, figure) and adds_up(b, c, recall_id, ward_id, figure)
  prove every line in first..middle {
    written_at(c, recall_id, ward_id, figure, line)
      == written_at(b, recall_id, ward_id, figure, line)
  }

  // The first change's lines are still there, and the second's come after them.
  prove written(c, recall_id, ward_id, figure, first, end)
    == written(b, recall_id, ward_id, figure, first, middle)
      + written(c, recall_id, ward_id, figure, middle, end)
}

// One more line follows, if the ward's figures have moved as it says.
pub proof fn one_line_follows(before: State, after: State, recall_id: Str, ward_id: Str) {
  line = length(before, recall_id, ward_id)
  key = (recall_id, ward_id)

  require line <= 1 << 50
  require length(after, recall_id, ward_id) == line + 1
  require every other: (Text, Text) {
    other == key
      or (length(after, other.0, other.1) == length(before, other.0, other.1)
        and identical(after.holdings.row(other), before.holdings.row(other)))
  }

  require after.history.differs_only_at(before.history, (recall_id, ward_id, line))
  require every figure: Figure {
    figure_in(tally_in(after.holdings.row(key)), figure)
        - figure_in(tally_in(before.holdings.row(key)), figure)
      == written_at(after, recall_id, ward_id, figure, line)
  }

  claim follows(before, after)
}
