// A contest is among the expectations that have a choice of the same changes, or that compete for a
// limit's room. A total takes part as pots, and any other expectation in a quota. A contest may
// have no pot, and then it only matters for the room that it leaves the limits.

part lots, room, shortage, shortcuts, trial, visits

import big { Integer }
import graph { Graph }
import ./coverage { Coverage, Limit }
import ./pattern { Group, Pattern }
import ./rivalry { Rivalry }
import ./search { Problem }
import ./total { Term }

// A pot that's `needed` may leave none of its changes unclaimed. One that's `out` can't add up, and
// is ignored.
pub type Stance = optional | needed | out

// One group of a total. It claims nothing, or else all that its rivals leave, which has to add up.
pub data Pot {
  total: Size,  // The index of its expectation.
  target: Integer,
  terms: List<Term>,
  stance: Stance = :optional,
  claimed: List<Int> = [],
}

// The expectations that have one pattern, and how many groups they get between them.
pub data Quota { members: List<Int> = [], ways: Pattern, count: Size, groups: List<Group> = [] }

// How many changes it takes.
fn Quota.seats(self) -> Int { @count * @ways[0].size }

// The pots and quotas hold the claims of one way to share their changes out.
pub data Contest {
  pots: List<Pot> = [],
  quotas: List<Quota> = [],

  // Totals that have all their pots here, and have to claim a change if those are needed.
  whole_totals: Set<Size> = Set(),
  claimed: Set<Int> = Set(),  // By any pot or quota.
}

// Takes these changes out of the quotas' ways, and drops any quota that has no way left.
pub fn Contest.deny_quotas(edit self, taken: Set<Int>) {
  for edit quota in @quotas { quota.ways = pattern.without(quota.ways, taken) }
  @quotas.retain(quota => not quota.ways.is_empty())
}

// Lets each pot in turn claim what the quotas and the earlier pots leave it, if that adds up.
pub fn Contest.claim_leftovers(edit self) {
  @recount()
  for edit pot in @pots {
    left = pot.terms.filter(term => not @claimed.has(term.change))
    if sum(left) == pot.target {
      pot.claimed = left.map(term => term.change)
      @claimed.extend(pot.claimed)
    }
  }
}

fn sum(terms: [Term]) -> Integer {
  var sum = Integer.from_int(0)
  for term in terms { sum = sum.add(term.amount) }
  sum
}

// Makes these pots needed, which are all that one total has here. It returns whether they can be.
pub fn Contest.meet(edit self, pots: [Int]) -> Bool {
  for pot in pots { @pots[pot].stance = :needed }

  lacks_a_claim =
    @whole_totals.has(@pots[pots[0]].total) and pots.all(pot => @pots[pot].claimed.is_empty())
  (pots.all(pot => @is_clear(@pots[pot])) and not lacks_a_claim) or @reshare()
}

// Shares the changes out afresh, so that every stance and quota is kept. If there's no way to, it
// returns false and changes nothing.
fn Contest.reshare(edit self) -> Bool {
  lots = @lots()
  takers = @search(lots, Costs { by_lot: List.filled(lots.size, Stray {}) }, 1) else return false
  @adopt(lots, takers)
  true
}

// Moves to the sharing that leaves the fewest side effects, and after that the fewest pots that are
// off. The present one has to keep every stance and quota. The limits have no change that's allowed
// anyway, or that's claimed outside this contest. It returns whether it moved.
pub fn Contest.tidy(edit self, is_allowed: [Bool], limits: [Limit] = []) -> Bool {
  // With no pot in play, the quotas still have the best groups that they could find alone.
  if not @has_pots() { return false }

  lots = @lots()
  coverage = Coverage.of_all_but(limits, if limits.is_empty() { Set() } else { Set.of(@changes()) })
  by_lot = lots.map(lot => {
    Stray {
      count: lot.changes.count(change => not is_allowed[change]),
      limited: lot.changes.filter(change => lot.can_be_left and coverage.class(change) is not none),
    }
  })

  var costs = Costs { by_lot, per_change: @pots.size + 1, per_pot: 1, coverage }
  var cost = @pots.count(pot => pot.stance is not :out and not @is_clear(pot))
  var present = copy coverage
  for at, lot in lots {
    if not @claimed.has(lot.changes[0]) { cost += costs.leave(at, edit present, 1) }
  }

  if cost == 0 { return false }
  costs.shortage = @shortage(lots, is_allowed, limits, coverage)
  takers = @search(lots, costs, cost) else return false
  @adopt(lots, takers)
  true
}

// Whether any pot is in play.
fn Contest.has_pots(self) -> Bool { @pots.any(pot => pot.stance is not :out) }

// Whether the pot's total has to claim a change here.
fn Contest.must_claim(self, pot: Pot) -> Bool {
  pot.stance is :needed and @whole_totals.has(pot.total)
}

// Whether none of the pot's changes is left unclaimed.
fn Contest.is_clear(self, pot: Pot) -> Bool { pot.terms.all(term => @claimed.has(term.change)) }

// Works out `claimed` from what the pots and quotas have.
pub fn Contest.recount(edit self) {
  @claimed =
    Set.of(@pots.flat_map(pot => pot.claimed) + @quotas.flat_map(quota => quota.groups.flatten()))
}

fn Contest.adopt(edit self, lots: [Lot], takers: [Taker]) {
  for edit pot in @pots { pot.claimed.clear() }

  var seated = @quotas.map(quota => quota.ways.map(way => List.filled(way.size, List<Int>())))
  for at, taker in takers {
    match taker {
      :pot(pot) => @pots[pot].claimed.extend(lots[at].changes)
      :seat(seat) => seated[seat.quota][seat.way][seat.end].extend(lots[at].changes)
      :nobody => {}
    }
  }

  for index, ways in seated {
    @quotas[index].groups =
      ways.flat_map(ends => List.filled_by(ends[0].size, rank => ends.map(end => end[rank])))
  }

  @recount()
}
