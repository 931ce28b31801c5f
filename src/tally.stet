// One ward's count of one recalled batch, and the moves that change it. This is only arithmetic.
// Who may make each move is decided elsewhere.
import ../share/counts { Counts }

pub type Units = Int where 1 <= it <= 1_000_000, "Enter a whole number from 1 to 1,000,000."
pub type UnitsOrZero = Int where 0 <= it <= 1_000_000, "Enter a whole number up to 1,000,000."

// What a ward can say has become of units that are still with it.
pub type Pile = used | set_aside

// What's outstanding isn't saved. It's whatever has come in and is in no other figure, so a unit
// can't be counted twice, or not at all.
pub data Tally {
  issued: Size = 0,
  received: Size = 0,  // from other wards, and acknowledged by this one
  passed: Size = 0,    // to other wards, and acknowledged by them
  used: Size = 0,
  set_aside: Size = 0,
  returned: Size = 0,
  offered: Size = 0,  // passed on but not yet acknowledged, and so still outstanding here

  borrowed: Size = 0,  // found here, and agreed by another ward to be its own
  lent: Size = 0,      // found on another ward, and agreed by this one to be its own

  // Found here and not yet matched, so they're in no other figure.
  unmatched_used: Size = 0,
  unmatched_set_aside: Size = 0,
} where passed + lent + used + set_aside + returned + offered <= issued + received + borrowed

pub type Move =
  | issued
  | issue_taken_back
  | used
  | use_taken_back
  | set_aside
  | set_aside_taken_back
  | returned
  | return_taken_back
  | offered
  | offer_withdrawn
  | offer_declined
  | passed
  | received
  | found(Pile)
  | find_withdrawn(Pile)
  | borrowed(Pile)  // Found units are matched to a lender, whose move is `lent`.
  | lent
  | matched_as_issued(Pile)

pub fn Tally.outstanding(self) -> Int {
  claim result >= @offered >= 0
  claim @used + @set_aside + @returned + result == @issued + @received + @borrowed - @passed - @lent

  @issued + @received + @borrowed - @passed - @lent - @used - @set_aside - @returned
}

// The units that are this ward's responsibility, or have been until they were used or returned.
pub fn Tally.counted(self) -> Int { @used + @set_aside + @returned + @outstanding() }

// A loan is shown in the same way whichever ward recorded it.
pub fn Tally.counts(self) -> Counts {
  claim result.used + result.set_aside + result.returned + result.outstanding == result.total()

  Tally { issued, used, set_aside, returned, offered, .. } = self
  Counts {
    issued,
    received: @received + @borrowed,
    passed: @passed + @lent,
    used,
    set_aside,
    returned,
    outstanding: @outstanding(),
    offered,
    unmatched: @unmatched_used + @unmatched_set_aside,
  }
}

// The outstanding units that the ward has said nothing about yet.
fn Tally.unreported(self) -> Int { @outstanding() - @offered }

pub table Tally.unmatched(self, pile: Pile) -> Int {
  _ | :used      => @unmatched_used
  _ | :set_aside => @unmatched_set_aside
}

// The most units that `move` can take, or none if it brings them in from outside the ward.
pub table Tally.limit(self, move: Move) -> Int? {
  _ | :issued or :received or :found(_)              => none
  _ | :issue_taken_back                              => min(@issued, @unreported())
  _ | :used or :set_aside or :offered or :lent       => @unreported()
  _ | :use_taken_back                                => @used
  _ | :set_aside_taken_back or :returned             => @set_aside
  _ | :return_taken_back                             => @returned
  _ | :offer_withdrawn or :offer_declined or :passed => @offered
  _ | :find_withdrawn(pile) or :borrowed(pile) or :matched_as_issued(pile) => @unmatched(pile)
}

pub fn Tally.allows(self, move: Move, units: Units) -> Bool { units <= (@limit(move) else units) }

pub fn Tally.after(self, move: Move, units: Units) -> Tally {
  require @allows(move, units)

  // Units only come or go by an issue or by a loan that both wards agree on, and then exactly
  // that many do.
  claim result.counted() - @counted() == match move {
    :issued | :received | :borrowed(_) | :matched_as_issued(_) => units
    :issue_taken_back | :passed | :lent => -units
    else => 0
  }

  // Saying that units were passed on doesn't get a ward out of accounting for them.
  claim if move is :offered | :offer_withdrawn | :offer_declined {
    result.outstanding() == @outstanding()
  }

  // Nor does a find, whatever becomes of it, and it never leaves the finder more to account for.
  claim if move is :found(_) | :find_withdrawn(_) | :borrowed(_) | :matched_as_issued(_) {
    result.outstanding() == @outstanding()
  }

  match move {
    :issued => Tally { ..self, issued: @issued + units }
    :issue_taken_back => Tally { ..self, issued: @issued - units }
    :used => Tally { ..self, used: @used + units }
    :use_taken_back => Tally { ..self, used: @used - units }
    :set_aside => Tally { ..self, set_aside: @set_aside + units }
    :set_aside_taken_back => Tally { ..self, set_aside: @set_aside - units }
    :returned => Tally { ..self, set_aside: @set_aside - units, returned: @returned + units }
    :return_taken_back => Tally {
      ..self,
      set_aside: @set_aside + units,
      returned: @returned - units,
    }
    :offered => Tally { ..self, offered: @offered + units }
    :offer_withdrawn | :offer_declined => Tally { ..self, offered: @offered - units }
    :passed => Tally { ..self, offered: @offered - units, passed: @passed + units }
    :received => Tally { ..self, received: @received + units }
    :found(pile) => @plus_unmatched(pile, units)
    :find_withdrawn(pile) => @plus_unmatched(pile, -units)
    :borrowed(pile) => Tally { ..self, borrowed: @borrowed + units }.matched(pile, units)
    :lent => Tally { ..self, lent: @lent + units }
    :matched_as_issued(pile) => Tally { ..self, issued: @issued + units }.matched(pile, units)
  }
}

fn Tally.plus_unmatched(self, pile: Pile, change: Int) -> Tally {
  match pile {
    :used => Tally { ..self, unmatched_used: @unmatched_used + change }
    :set_aside => Tally { ..self, unmatched_set_aside: @unmatched_set_aside + change }
  }
}

// Counts units that have just come in as their find says.
fn Tally.matched(self, pile: Pile, units: Units) -> Tally {
  rest = @plus_unmatched(pile, -units)
  match pile {
    :used => Tally { ..rest, used: @used + units }
    :set_aside => Tally { ..rest, set_aside: @set_aside + units }
  }
}

// A ward is never stuck with units that it can't report, and never gets to report more.
pub proof fn can_report_just_what_is_left(tally: Tally, units: Units) {
  claim every move in [Move.used, Move.set_aside, Move.offered, Move.lent] {
    tally.allows(move, units) == (units + tally.offered <= tally.outstanding())
  }
}
