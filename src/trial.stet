// Tries every taker for each lot in turn, and turns back as soon as a pot or a quota is hopeless.
// That's a subset sum, so it's NP-hard.

part of contest

// What it costs to have a side effect, and to leave a pot off. `coverage` has what the limits cover
// before any lot is left unclaimed.
type Costs {
  by_lot: List<Stray>,
  per_change: Int = 0,
  per_pot: Int = 0,
  coverage: Coverage = Coverage.new([]),
  shortage: Shortage = Shortage {},
}

// How many of a lot's changes aren't allowed outright, and those of them that a limit might cover.
type Stray { count: Int = 0, limited: List<Int> = [] }

// Leaves a lot unclaimed if `step` is 1, and takes that back if it's -1. Returns what that adds to
// the cost.
fn Costs.leave(self, at: Size, edit coverage: Coverage, step: Int) -> Int {
  Stray { count, limited } = @by_lot[at]
  var side_effects = count
  for change in limited {
    is_covered = if step > 0 { coverage.cover(change) } else { coverage.take_back(change) }
    if is_covered { side_effects -= 1 }
  }

  step * side_effects * @per_change
}

// `excess` is how far a pot would be over its target if it got all its remaining lots.
type Tally { excess: Integer, taken: Int = 0, left: Int = 0 }

// For each end of a way, how many changes it has, and how many it could come to have.
type Bench { filled: List<Int>, possible: List<Int> }

// The fewest and the most groups that a quota can end up with.
type Benches { by_way: List<Bench>, fewest: Int = 0, most: Int }

// Where things stand, once some of the lots have been given away.
type Trial {
  tallies: List<Tally>,    // By pot.
  benches: List<Benches>,  // By quota.
  taken_by_total: Map<Size, Int> = Map(),
  free_seats: Int,  // How many more changes the quotas have to take.
  coverage: Coverage,
  cost: Int = 0,
  least_cost: Int,  // What it will come to at least, going by the shortage.
}

// Returns each lot's taker in the cheapest sharing, if that costs less than `limit`.
fn Contest.search(self, lots: [Lot], costs: Costs, limit: Int) -> List<Taker>? {
  var trial = @start(costs), cost_to_beat = limit, best: List<Size>? = none

  // After each lot, how many changes that aren't allowed outright no pot could claim.
  var potless = List.filled(lots.size, 0)
  for at in reverse 1..lots.size {
    potless[at - 1] = potless[at]
      + if lots[at].stakes.is_empty() { costs.by_lot[at].count } else { 0 }
  }

  // There may be too many lots for a recursion, so this keeps its own stack.
  var choices = List<Size>(), next: Size = 0, visits = @no_visits(lots, costs)
  while cost_to_beat > 0 {
    at = choices.size
    if lots.get(at) is some(lot) and lot.taker(next) is some(taker) {
      @give(edit trial, lot, at, taker, costs, 1)
      choices.push(next)
      next = 0
      if trial.lower_bound(potless[at], costs) < cost_to_beat
          and @is_hopeful(trial, lot)
          and visits.enter(at, trial) {
        continue
      }
    } else if at == lots.size {
      best = choices
      cost_to_beat = trial.cost
    }

    choice = choices.pop() else break
    last = choices.size
    @give(edit trial, lots[last], last, lots[last].chosen(choice), costs, -1)
    next = choice + 1
  }

  found = try best
  List.filled_by(lots.size, at => lots[at].chosen(found[at]))
}

// What the sharing will cost at least, if `potless` of the changes that are still to be given away
// need a seat or a limit. It's the greater of two bounds, since each sees what the other misses.
//
// The first follows this trial's own choices, such as giving a seat to a change that a pot could
// have had. But it counts all the seats and room as one, so it's fooled by any that those changes
// can't use. `least_cost` isn't, but it only looks ahead for the quotas and limits that were full
// before the search began.
fn Trial.lower_bound(self, potless: Int, costs: Costs) -> Int {
  homeless = max(potless - @free_seats - @coverage.room, 0)
  max(@cost + homeless * costs.per_change, @least_cost)
}

fn Lot.chosen(self, choice: Size) -> Taker { @taker(choice) else panic("only a taker is chosen") }

fn Contest.start(self, costs: Costs) -> Trial {
  tallies = @pots.map(pot => Tally { excess: sum(pot.terms).sub(pot.target) })
  benches = @quotas.map(quota => {
    by_way = quota.ways.map(way => {
      Bench { filled: List.filled(way.size, 0), possible: way.map(end => Int(end.size)) }
    })

    Benches { by_way, most: by_way.sum(bench => bench.most()) }
  })

  free_seats = @quotas.sum(quota => quota.seats())
  least_cost = costs.shortage.least * costs.per_change
  Trial { tallies, benches, free_seats, coverage: costs.coverage, least_cost }
}

fn Trial.has_claimed(self, total: Size) -> Bool {
  @taken_by_total.get(total) is some(count) and count > 0
}

fn Bench.fewest(self) -> Int { @filled.max() else panic("a way has an end") }
fn Bench.most(self) -> Int { @possible.min() else panic("a way has an end") }

// Gives a lot away if `step` is 1, and takes that back if it's -1.
fn Contest.give(
  self,
  edit trial: Trial,
  lot: Lot,
  at: Size,
  taker: Taker,
  costs: Costs,
  step: Int,
) {
  if taker is :nobody { trial.cost += costs.leave(at, edit trial.coverage, step) }
  if taker is :seat(_) { trial.free_seats -= step }
  trial.least_cost += step * costs.shortage.added_by(at, taker) * costs.per_change

  for stake in lot.stakes {
    edit tally = trial.tallies[stake.pot]
    if taker == :pot(stake.pot) {
      tally.taken += step
      trial.taken_by_total.get_or_insert(@pots[stake.pot].total, 0) += step
      continue
    }

    tally.excess = if step > 0 {
      tally.excess.sub(stake.amount)
    } else {
      tally.excess.add(stake.amount)
    }

    if taker is :nobody {
      was_off = tally.left > 0
      tally.left += step
      if was_off != (tally.left > 0) {
        trial.cost += step * costs.per_pot
        trial.least_cost += step * costs.per_pot
      }
    }
  }

  for seat in lot.seats {
    edit benches = trial.benches[seat.quota]
    edit bench = benches.by_way[seat.way]
    (fewest, most) = (bench.fewest(), bench.most())
    if taker == :seat(seat) {
      bench.filled[seat.end] += step
    } else {
      bench.possible[seat.end] -= step
    }

    benches.fewest += bench.fewest() - fewest
    benches.most += bench.most() - most
  }
}

// Whether all that wanted this lot could still be satisfied. After their last lot, that's exact.
fn Contest.is_hopeful(self, trial: Trial, lot: Lot) -> Bool {
  lot.stakes.all(stake => {
    tally = trial.tallies[stake.pot]
    if tally.left > 0 { return tally.taken == 0 }

    reach = if trial.free_seats > 0 { stake.by_any } else { stake.by_pots }
    tally.taken == 0 or reach.has(tally.excess)
  })
    and lot.ends_totals.all(total => trial.has_claimed(total))
    and lot.seats.all(seat => {
      benches = trial.benches[seat.quota]
      bench = benches.by_way[seat.way]
      bench.fewest() <= bench.most() and benches.fewest <= @quotas[seat.quota].count <= benches.most
    })
}
