// Remembers where the search has been. Many ways to give away the first lots leave the same sums
// and counts for the rest, and only the cheapest of those is worth going on from.

part of contest

// These two only bound the time and memory that remembering takes. They never change an answer.
const most_parties = 32
const most_visits = 1_000_000

// Something that has a say in who takes a lot.
type Party = pot(Size) | total(Size) | way(Size, Size) | quota(Size) | class(Int)

// All that matters to the lots after the one at `at`.
type Situation { at: Size, counts: List<Int> = [], excesses: List<Integer> = [] }

type Visits {
  // After each lot, the parties that are partway through theirs, unless there are too many.
  open: List<List<Party>?>,
  costs: Map<Situation, Int> = Map(),
}

fn Contest.no_visits(self, lots: [Lot], costs: Costs) -> Visits {
  var last_lots = Map<Party, Int>(), open = Set<Party>()
  var parties = lots.map(lot => @parties(lot))
  for at, classes in classes_by_lot(costs) { parties[at].extend(classes.map(Party.class)) }
  for at, own in parties {
    for party in own { last_lots[party] = at }
  }

  Visits {
    open: List.filled_by(lots.size, at => {
      for party in parties[at] {
        if last_lots[party] == at { open.swap_remove(party) } else { open.add(party) }
      }

      if open.size <= most_parties { open.keys() } else { none }
    }),
  }
}

// The classes of the changes in each lot that a limit might cover. A class matters for as long as
// any that it competes with does, so it's listed for the last lot of those too.
fn classes_by_lot(costs: Costs) -> Map<Int, Set<Int>> {
  circles = costs.coverage.circles()
  var by_lot = Map<Int, Set<Int>>(), last_lots = Map<Size, Int>()
  for at, stray in costs.by_lot {
    for class in stray.limited.filter_map(change => costs.coverage.class(change)) {
      by_lot.get_or_insert(at, Set()).add(class)
      last_lots[circles[class]] = at
    }
  }

  for class in Set.of(by_lot.values().flat_map(classes => classes.keys())) {
    by_lot[last_lots[circles[class]]].add(class)
  }

  by_lot
}

fn Contest.parties(self, lot: Lot) -> List<Party> {
  var parties = List<Party>()
  for stake in lot.stakes {
    parties.push(:pot(stake.pot))
    if @must_claim(@pots[stake.pot]) { parties.push(:total(@pots[stake.pot].total)) }
  }

  for seat in lot.seats {
    parties.extend([:way(seat.quota, seat.way), :quota(seat.quota)])
  }

  parties
}

// Records a visit, and returns false if the search has been here before at no greater cost.
fn Visits.enter(edit self, at: Size, trial: Trial) -> Bool {
  parties = @open[at] else return true
  var situation = Situation { at }
  for party in parties {
    match party {
      :pot(pot) => {
        tally = trial.tallies[pot]
        situation.counts.push(if tally.left > 0 { -1 } else { min(tally.taken, 1) })
        if tally.left == 0 { situation.excesses.push(tally.excess) }
      }
      :total(total) => situation.counts.push(Int(trial.has_claimed(total)))
      :way(quota, way) => situation.counts.extend(trial.benches[quota].by_way[way].filled)
      :quota(quota) => situation.counts.push(trial.benches[quota].fewest)
      :class(class) => situation.counts.push(trial.coverage.covered(class))
    }
  }

  if @costs.get(situation) is some(cost) and cost <= trial.cost { return false }
  if @costs.size == most_visits { @costs.clear() }
  @costs[situation] = trial.cost
  true
}
