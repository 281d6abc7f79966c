// Totals, and the expectations that compete with them for changes.

part lots, trial

import big { Integer }
import ./pattern { Group, Pattern }
import ./total { Term }

// A pot that's `needed` may leave none of its changes unclaimed. One that's `out` can't add up, and
// is ignored.
pub type Stance = optional | needed | out

// One group of a total. It claims nothing, or else all that its rivals leave, which has to add up.
pub data Pot {
  total: Size,  // The index of its expectation.
  target: Integer,
  terms: List<Term>,
  stance: Stance = :optional,
  claimed: List<Int> = [],
}

// The expectations that have one pattern, and how many groups they may get between them.
pub data Quota { ways: Pattern, least: Size, most: Size, groups: List<Group> = [] }

// The pots and quotas hold the claims of one way to share their changes out.
pub data Contest {
  pots: List<Pot> = [],
  quotas: List<Quota> = [],

  // Totals that have all their pots here, and have to claim a change if those are needed.
  whole_totals: Set<Size> = Set(),
}

// Shares the changes out afresh, so that every stance and quota is kept. If there's no way to, it
// returns false and changes nothing.
pub fn Contest.reshare(edit self) -> Bool {
  lots = @lots()
  costs = Costs { by_lot: List.filled(lots.size, 0), per_pot: 0 }
  takers = @search(lots, costs, 1) else return false
  @adopt(lots, takers)
  true
}

// Moves to the sharing that leaves the fewest side effects, and after that the fewest pots that are
// off. The present one has to keep every stance and quota.
pub fn Contest.tidy(edit self, is_allowed: [Bool]) {
  lots = @lots()
  weight = @pots.size + 1
  by_lot = lots.map(lot => weight * lot.changes.count(change => not is_allowed[change]))
  claimed = @claimed()
  var cost = @pots.count(pot => pot.stance is not :out and not pot.is_clear(claimed))
  for at, lot in lots {
    if not claimed.has(lot.changes[0]) { cost += by_lot[at] }
  }

  if @search(lots, Costs { by_lot, per_pot: 1 }, cost) is some(takers) { @adopt(lots, takers) }
}

pub fn Contest.claimed(self) -> Set<Int> {
  Set.of(@pots.flat_map(pot => pot.claimed) + @quotas.flat_map(quota => quota.groups.flatten()))
}

// Whether it leaves no change unclaimed.
pub fn Pot.is_clear(self, claimed: Set<Int>) -> Bool {
  @terms.all(term => claimed.has(term.change))
}

fn Contest.adopt(edit self, lots: [Lot], takers: [Taker]) {
  for edit pot in @pots { pot.claimed.clear() }

  var seated = @quotas.map(quota => quota.ways.map(way => List.filled(way.size, List<Int>())))
  for at, taker in takers {
    match taker {
      :pot(pot) => @pots[pot].claimed.extend(lots[at].changes)
      :seat(seat) => seated[seat.quota][seat.way][seat.end].extend(lots[at].changes)
      :nobody => {}
    }
  }

  for index, ways in seated {
    @quotas[index].groups =
      ways.flat_map(ends => List.filled_by(ends[0].size, rank => ends.map(end => end[rank])))
  }
}
