// Finds a given number of groups for each pattern, with no change in two of them.
//
// With links this is NP-hard, so it's a branch and bound. Each step pools a pattern's ways, as if
// any candidate for one end went with any for another, which leaves a plain matching. If even that
// has no answer, or none better than the best so far, the branch is dead. If the changes that it
// picks do form groups, the branch is solved. If a pool of pairs falls short, the step is tried
// again with that pool's real pairs. Failing that, one pool is split, and each division of its
// groups between the halves is tried. With no links, or just one that has two ends, the first step
// settles it.

part prices

import ./matching { Demand }
import ./pairing
import ./pattern { Group, Pattern, Way }

// The groups that each pattern gets.
pub type Solution = List<List<Group>>

// Asks for `count` groups from the ways `from..to` of one pattern.
type Pool { pattern: Size, from: Size, to: Size, count: Size }

pub type Problem {
  pub readonly patterns: [Pattern],
  is_allowed: [Bool],
  pub readonly capacities: List<List<Int>>,  // By pattern, and then by way.
}

type Aim = any_solution | fewest_side_effects

// Every solution claims equally many changes, so the one with the fewest side effects is the one
// that spends the fewest claims on allowed changes. That number is its cost.
type Search {
  aim: Aim,
  pools: List<Pool>,
  dead_ends: List<Int>,  // How often splitting each pattern has led to nothing better.
  best: Solution? = none,
  cost_to_beat: Int = Int.max_value(),
}

pub fn Problem.new(patterns: [Pattern], is_allowed: [Bool]) -> Problem {
  Problem { patterns, is_allowed, capacities: patterns.map(ways => ways.map(capacity)) }
}

// An upper bound on the groups that a way can supply.
fn capacity(way: Way) -> Int {
  var most = Set.of(way.flatten()).size / way.size
  for candidates in way { most = min(most, candidates.size) }
  most
}

pub fn Problem.is_solvable(self, counts: [Size]) -> Bool {
  @search(counts, :any_solution) is not none
}

pub fn Problem.best_solution(self, counts: [Size]) -> Solution? {
  @search(counts, :fewest_side_effects)
}

fn Problem.search(self, counts: [Size], aim: Aim) -> Solution? {
  require counts.size == @patterns.size

  pools = List.filled_by(counts.size, pattern => {
    Pool { pattern, from: 0, to: @patterns[pattern].size, count: counts[pattern] }
  })

  if pools.any(pool => pool.count > @capacity(pool)) { return none }

  var search = Search { aim, pools, dead_ends: List.filled(counts.size, 0) }
  @explore(edit search, Prices {})
  search.best
}

// The pool to split next, by its index, and a cost that no solution in the branch can beat.
type Branch { pool: Size, least_cost: Int }

// Leaves the search's pools as it found them.
fn Problem.explore(self, edit search: Search, take starting_prices: Prices) {
  branch = @solve_pooled(edit search) else return
  pool = search.pools[branch.pool]
  pool_count = search.pools.size
  cost_on_entry = search.cost_to_beat

  var prices = starting_prices, untried = @splits(pool)
  while not untried.is_empty() and search.cost_to_beat > branch.least_cost {
    decreases untried.size

    // Pricing gets more effort as the search gets harder, so an easy one pays nothing for it.
    low_count = @haggle(search, edit prices, search.dead_ends.sum(), pool.low_half()) else break
    nearest = untried.find_min_by(pieces => (pieces[0].count - low_count).abs())
      else panic("a split is left")

    search.pools[branch.pool].count = 0
    search.pools.append(untried.remove(nearest))

    // allow(may-not-terminate): each level splits a pool's ways, and there are only so many.
    @explore(edit search, prices)
    search.pools.truncate(pool_count)
    search.pools[branch.pool] = pool
  }

  if search.cost_to_beat == cost_on_entry { search.dead_ends[pool.pattern] += 1 }
}

// Takes one step, and returns none if that settles the branch.
fn Problem.solve_pooled(self, edit search: Search) -> Branch? {
  shares = try matching.fill(search.pools.flat_map(pool => @demands(pool)), @is_allowed)
  var groups = @groups_by_pool(search.pools, shares), cost = @cost(shares)
  if cost >= search.cost_to_beat { return none }

  if search.next_to_split(groups) is some(index) and @ways(search.pools[index])[0].size == 2 {
    pool = search.pools[index]
    var others = copy search.pools
    others[index].count = 0
    demands = others.flat_map(other => @demands(other))
    paired = try pairing.fill(@ways(pool), pool.count, demands, @is_allowed)
    cost = @cost(paired.pairs) + @cost(paired.shares)
    if cost >= search.cost_to_beat { return none }

    groups = @groups_by_pool(others, paired.shares)
    groups[index] = paired.pairs
  }

  if search.next_to_split(groups) is some(pool) {
    // Links that each have enough pairs may not have enough between them.
    least_cost = max(cost, try @cost_as_one_link(search.pools))
    return if least_cost < search.cost_to_beat { Branch { pool, least_cost } } else { none }
  }

  var solution: Solution = List.filled(@patterns.size, List<Group>())
  for index, found in take groups { solution[search.pools[index].pattern].append(found) }
  search.best = solution
  search.cost_to_beat = match search.aim {
    :any_solution => 0  // Nothing beats this, so the search ends.
    :fewest_side_effects => cost
  }

  none
}

// The least cost if all the pools that have a choice of pairs could use each other's ways, or none
// if even that has no answer.
fn Problem.cost_as_one_link(self, pools: [Pool]) -> Int? {
  var ways = List<Way>(), count = 0, demands = List<Demand>()
  for pool in pools {
    if pool.count > 0 and @ways(pool).size > 1 and @ways(pool)[0].size == 2 {
      ways.extend(@ways(pool))
      count += pool.count
    } else {
      demands.append(@demands(pool))
    }
  }

  paired = try pairing.fill(ways, count, demands, @is_allowed)
  @cost(paired.pairs) + @cost(paired.shares)
}

fn Problem.cost(self, claims: [List<Int>]) -> Int {
  claims.sum(changes => changes.count(change => @is_allowed[change]))
}

// The groups that each pool can form, given a share for each of the pools' demands.
fn Problem.groups_by_pool(self, pools: [Pool], shares: [List<Int>]) -> List<List<Group>> {
  var next_share = 0
  pools.map(pool => {
    if pool.count == 0 { return List<Group>() }
    first_share = next_share
    next_share += @ways(pool)[0].size
    form_groups(@ways(pool), shares[first_share..next_share])
  })
}

// The index of a pool that has too few groups, if any does. Taking the most troublesome pattern
// first keeps a conflict between a few links from being found again for every choice that the
// others could make.
fn Search.next_to_split(self, groups: [List<Group>]) -> Size? {
  List
    .filled_by(@pools.size, index => Size(index))
    .filter(index => groups[index].size < @pools[index].count)
    .max_by(index => @dead_ends[@pools[index].pattern])
}

// A demand for each end of the pool's groups.
fn Problem.demands(self, pool: Pool) -> List<Demand> {
  if pool.count == 0 { return [] }
  ways = @ways(pool)
  List.filled_by(ways[0].size, end => {
    Demand { candidates: Set.of(ways.flat_map(way => way[end])).into_list(), count: pool.count }
  })
}

// Groups the changes that each end was given. It's greedy, so with several ways it may miss a
// grouping, which splitting then finds. With one way it groups them all.
fn form_groups(ways: [Way], shares: [List<Int>]) -> List<Group> {
  var unused = shares.map(share => Set.of(share)), groups = List<Group>()
  for way in ways {
    offers = List.filled_by(way.size, end => way[end].filter(change => unused[end].has(change)))
    var rank = 0
    while offers.all(offer => rank < offer.size) {
      group = offers.map(offer => offer[rank])
      for end, change in group { unused[end].swap_remove(change) }
      groups.push(group)
      rank += 1
    }
  }

  groups
}

// Lists of smaller pools, such that any groups that fill `pool` fill one of the lists.
fn Problem.splits(self, pool: Pool) -> List<List<Pool>> {
  require pool.to - pool.from >= 2

  // With no room to spare there's nothing to choose, since every way has to be full.
  if pool.count == @capacity(pool) {
    return [
      List.filled_by(pool.to - pool.from, offset => {
        way = pool.from + offset
        Pool { ..pool, from: way, to: way + 1, count: @capacities[pool.pattern][way] }
      }),
    ]
  }

  low = pool.low_half()
  high = Pool { ..pool, from: low.to }
  var splits = List<List<Pool>>()
  for count in reverse max(0, pool.count - @capacity(high))..min(pool.count, @capacity(low)) + 1 {
    splits.push([Pool { ..low, count }, Pool { ..high, count: pool.count - count }])
  }

  splits
}

fn Pool.low_half(self) -> Pool { Pool { ..self, to: (@from + @to) / 2 } }

fn Problem.ways(self, pool: Pool) -> [Way] { @patterns[pool.pattern][pool.from..pool.to] }

fn Problem.capacity(self, pool: Pool) -> Int { @capacities[pool.pattern][pool.from..pool.to].sum() }
