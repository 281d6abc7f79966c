// Shows that a branch of the search is hopeless, where pooling can't, or else which way to go.
//
// Put any price on each change. A solution uses no change twice, so its bill can't exceed the price
// of all the changes together. If even the cheapest groups do, there's no solution. To find such
// prices, each round raises those of changes that are wanted twice, and lowers those of changes
// that aren't wanted. This is Lagrangian relaxation. Poor prices only fail to show anything, so
// they can't make an answer wrong.

part of search

// Claims on allowed changes are scarce too, since a solution has to beat the best so far. The
// surcharge is the price of one.
type Prices { by_change: Map<Int, Int> = Map(), surcharge: Int = 0 }

// A group, and the way that it comes from.
type Pick { pattern: Size, way: Size, group: Group }

// Adjusts the prices for some rounds, and returns how many groups they drew from the ways of
// `watched`, on average. It returns none if they show that nothing here beats the best so far.
fn Problem.haggle(self, search: Search, edit prices: Prices, rounds: Int, watched: Pool) -> Int? {
  if rounds == 0 { return watched.count }

  var drawn = 0
  for _ in 0..rounds {
    picks = search.pools.flat_map(pool => @cheapest_picks(pool, prices))
    drawn += picks.count(
      pick => pick.pattern == watched.pattern and watched.from <= pick.way < watched.to
    )

    wanted = picks.flat_map(pick => pick.group)
    budget = min(search.cost_to_beat - 1, wanted.size)
    over_budget = wanted.count(change => @is_allowed[change]) - budget
    bill = wanted.sum(change => prices.of(change)) + prices.surcharge * over_budget
    if bill > prices.by_change.values().sum() { return none }
    prices.adjust(wanted, over_budget)
  }

  (drawn + rounds / 2) / rounds
}

// It lets ways and ends overlap, so no real groups for the pool are cheaper.
fn Problem.cheapest_picks(self, pool: Pool, prices: Prices) -> List<Pick> {
  if pool.count == 0 { return [] }

  var picks = List<Pick>()
  for way in pool.from..pool.to {
    ends = @patterns[pool.pattern][way].map(end => end.sorted_by(change => @price(change, prices)))
    for rank in 0..@capacities[pool.pattern][way] {
      picks.push(Pick { pattern: pool.pattern, way, group: ends.map(end => end[rank]) })
    }
  }

  picks.sort_by_int(pick => pick.group.sum(change => @price(change, prices)))
  picks.truncate(pool.count)
  picks
}

fn Problem.price(self, change: Int, prices: Prices) -> Int {
  prices.of(change) + if @is_allowed[change] { prices.surcharge } else { 0 }
}

// Every price starts at 0.
fn Prices.of(self, change: Int) -> Int { @by_change.get(change) else 0 }

// No price may be negative, or leaving a change unclaimed would raise a solution's bill.
fn Prices.adjust(edit self, wanted: [Int], over_budget: Int) {
  for change in wanted { @by_change.increment(change) }
  for _, edit price in @by_change { price = max(price - 1, 0) }
  @surcharge = max(@surcharge + over_budget, 0)
}
