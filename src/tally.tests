// The model here follows each box by itself, where a Tally only keeps totals.

type Place =
  | on_shelf
  | on_offer
  | in_use
  | in_quarantine
  | in_storeroom
  | on_other_ward
  | unmatched(Pile)

type Few = Int where 1 <= it <= 4

// Where a move finds its boxes, and where it leaves them. None is outside the recall.
table route(move: Move) -> (Place?, Place?) {
  :issued or :received                          => (none, :on_shelf)
  :issue_taken_back                             => (:on_shelf, none)
  :used                                         => (:on_shelf, :in_use)
  :use_taken_back                               => (:in_use, :on_shelf)
  :set_aside                                    => (:on_shelf, :in_quarantine)
  :set_aside_taken_back                         => (:in_quarantine, :on_shelf)
  :returned                                     => (:in_quarantine, :in_storeroom)
  :return_taken_back                            => (:in_storeroom, :in_quarantine)
  :offered                                      => (:on_shelf, :on_offer)
  :offer_withdrawn or :offer_declined           => (:on_offer, :on_shelf)
  :passed                                       => (:on_offer, :on_other_ward)
  :found(pile)                                  => (none, :unmatched(pile))
  :find_withdrawn(pile)                         => (:unmatched(pile), none)
  :borrowed(:used) or :matched_as_issued(:used) => (:unmatched(:used), :in_use)
  :borrowed(:set_aside) or :matched_as_issued(:set_aside) => (:unmatched(:set_aside), :in_quarantine)
  :lent                                         => (:on_shelf, :on_other_ward)
}

pub fn all_moves() -> List<Move> {
  plain: List<Move> = [
    :issued, :issue_taken_back, :used, :use_taken_back, :set_aside, :set_aside_taken_back,
    :returned, :return_taken_back, :offered, :offer_withdrawn, :offer_declined, :passed, :received,
    :lent,
  ]

  plain + Pile.all.flat_map(it => [
    Move.found(it),
    :find_withdrawn(it),
    :borrowed(it),
    :matched_as_issued(it),
  ])
}

fn count_in(boxes: [Place], place: Place) -> Int { boxes.count(it => it == place) }

test "a tally agrees with following each box" (moves: List<(Move, Few)>) {
  var tally = Tally { issued: 6 }, boxes = List.filled(6, Place.on_shelf), issued = 6
  for (move, units) in moves {
    (source, target) = route(move)
    is_possible = (source.map(place => count_in(boxes, place)) else units) >= units
      and (move != :issue_taken_back or units <= issued)
    expect tally.allows(move, units) == is_possible
    if not is_possible { continue }

    tally = tally.after(move, units)
    if move is :issued | :matched_as_issued(_) { issued += units }
    if move is :issue_taken_back { issued -= units }
    for _ in 0..units {
      if source is some(place) {
        _ = boxes.remove(boxes.find(place) else panic("it was counted"))
      }

      if target is some(place) { boxes.push(place) }
    }

    expect tally.issued == issued and tally.counts().passed == count_in(boxes, :on_other_ward)
    expect tally.used == count_in(boxes, :in_use) and tally.offered == count_in(boxes, :on_offer)
    expect tally.set_aside == count_in(boxes, :in_quarantine)
    expect tally.returned == count_in(boxes, :in_storeroom)
    expect Pile.all.all(pile => tally.unmatched(pile) == count_in(boxes, :unmatched(pile)))
    expect tally.outstanding() == count_in(boxes, :on_shelf) + count_in(boxes, :on_offer)
  }
}
