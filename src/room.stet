// Chooses the contests' claims so that the limited allowances cover as much as they can of the
// rest. A limit ties together contests that have no change in common, since they compete for its
// room.

part of contest

// Returns the same pots and quotas, with the claims that leave the fewest side effects. The limits
// have no change that's allowed anyway, or that's claimed outside these contests.
pub fn make_room(
  take contests: List<Contest>,
  limits: [Limit],
  is_allowed: [Bool],
) -> List<Contest> {
  covering = Coverage.new(limits)
  var done = List<Contest>(), open = List<Contest>()
  for contest in take contests {
    at_stake = contest.changes().filter(change => not is_allowed[change])
    classes = Set.of(at_stake.map(change => covering.class(change)))

    // If its changes are all alike to the limits, the quotas do best to claim as many as they can,
    // which they have.
    if contest.is_flawless(is_allowed) or (not contest.has_pots() and classes.size <= 1) {
      done.push(contest)
    } else {
      open.push(contest)
    }
  }

  remaining = coverage.without(limits, merged(done).claimed)
  with_spares = is_allowed + List.filled(remaining.sum(limit => limit.usable()), true)
  var is_excused = copy is_allowed
  for cluster in take clusters(open, remaining) {
    var settling = cluster
    if settling.settle_apart(edit is_excused) {
      done.append(settling.contests)
    } else {
      done.push(settling.settled_together(is_allowed, with_spares))
    }
  }

  done
}

// Whether it leaves no pot off, and no change that isn't allowed.
fn Contest.is_flawless(self, is_allowed: [Bool]) -> Bool {
  @pots.all(pot => pot.stance is :out or @is_clear(pot))
    and @changes().all(change => is_allowed[change] or @claimed.has(change))
}

// The changes that may be claimed here.
fn Contest.changes(self) -> List<Int> {
  @pot_changes() + @quotas.flat_map(quota => quota.ways.flatten().flatten())
}

fn Contest.pot_changes(self) -> List<Int> {
  @pots.filter(pot => pot.stance is not :out).flat_map(pot => pot.terms.map(term => term.change))
}

// Contests, and the limits that they compete for.
type Cluster { contests: List<Contest> = [], limits: List<Limit> = [] }

// Divides the contests and limits into clusters that have no change in common, and drops any that
// has no contest.
fn clusters(take contests: List<Contest>, limits: [Limit]) -> List<Cluster> {
  // The contests are numbered first, and then the limits.
  contest_count = contests.size
  var rivalry = Rivalry.new()
  for party, contest in contests { rivalry.add(party, contest.changes()) }
  for rank, limit in limits { rivalry.add(contest_count + rank, limit.changes) }

  var by_set = Map<Size, Cluster>()
  for party, contest in take contests {
    by_set.get_or_insert(rivalry.set_of(party), Cluster {}).contests.push(contest)
  }

  for rank, limit in limits {
    if edit by_set.get(rivalry.set_of(contest_count + rank)) is some(cluster) {
      cluster.limits.push(limit)
    }
  }

  by_set.values()
}

// How often a cluster's contests choose alone before they're searched together. It never changes
// how many side effects there are.
const rounds = 3

// Lets each contest choose alone, and returns true if that's sure to be best.
//
// Suppose that the limits which aren't stuck had no end of room, and that the stuck ones covered
// their full number whatever was left. No sharing would have more side effects than it really has,
// and the present one would have just as many. So if no contest could do better then, none can.
fn Cluster.settle_apart(edit self, edit is_excused: List<Bool>) -> Bool {
  for _ in 0..rounds {
    covering = Coverage.of_all_but(@limits, merged(@contests).claimed)
    for limit in @limits {
      for change in limit.changes { is_excused[change] = not covering.is_stuck(change) }
    }

    var is_best = true
    for edit contest in @contests {
      if contest.improve(is_excused) { is_best = false }
    }

    if is_best or @limits.is_empty() { return true }
  }

  false
}

// Moves to the best sharing with no limits, and returns whether that's better than the present one.
fn Contest.improve(edit self, is_allowed: [Bool]) -> Bool {
  if @is_flawless(is_allowed) { return false }

  var other = copy self
  other.regroup([], is_allowed, is_allowed.size)
  is_better =
    other.claimed.count(change => is_allowed[change]) < @claimed.count(change => is_allowed[change])
  if is_better { self = other }
  @tidy(is_allowed) or is_better
}

// Makes one contest of them all, with the best sharing. `with_spares` goes on from `is_allowed`.
fn Cluster.settled_together(self, is_allowed: [Bool], with_spares: [Bool]) -> Contest {
  var whole = merged(@contests)
  limits = coverage.narrowed_to(@limits, Set.of(whole.changes()))
  whole.regroup(limits, with_spares, is_allowed.size)
  _ = whole.tidy(is_allowed, limits)
  whole
}

fn merged(contests: [Contest]) -> Contest {
  var whole = Contest {}
  for contest in contests {
    whole.pots.extend(contest.pots)
    whole.quotas.extend(contest.quotas)
    whole.whole_totals.add_all(contest.whole_totals)
    whole.claimed.add_all(contest.claimed)
  }

  whole
}

// Chooses again those of the quotas' groups that have nothing to do with a pot. That's far quicker
// than `tidy`, and may leave it nothing to improve.
//
// It searches as if each limit were one more quota. To be sure of its count, a limit gets that many
// spare changes, numbered from `first_spare`. Those are allowed, so it takes as few as it can.
fn Contest.regroup(edit self, limits: [Limit], is_allowed: [Bool], first_spare: Int) {
  terms = Set.of(@pot_changes())
  for edit quota in @quotas {
    quota.groups.retain(group => group.any(change => terms.has(change)))
  }

  @recount()

  taken = terms.union(@claimed)
  var patterns = @quotas.map(quota => pattern.without(quota.ways, taken))
  var counts: List<Size> = @quotas.map(quota => quota.count - quota.groups.size)
  var next_spare = first_spare
  positions = @candidate_positions()
  for limit in coverage.without(limits, @claimed) {
    spares = List.filled_by(limit.usable(), rank => next_spare + rank)
    next_spare += spares.size
    changes = limit.changes.sorted_by(change => positions.get(change) else -1)
    patterns.push(pattern.single(changes + spares))
    counts.push(spares.size)
  }

  solution = Problem.new(patterns, is_allowed).best_solution(counts)
    else panic("the quotas had groups before")
  for index in 0..@quotas.size { @quotas[index].groups.extend(solution[index]) }
  @recount()
}

// Puts the quotas' candidates in an order that keeps the ends of each likely group together. A
// limit begins by taking its first changes, and each link that it breaks takes a search to mend.
fn Contest.candidate_positions(self) -> Map<Int, Int> {
  var order = Set<Int>()
  for way in @quotas.flat_map(quota => quota.ways) {
    for rank in 0..way.sum(end => end.size) { order.extend(way.filter_map(end => end.get(rank))) }
  }

  Map.of_pairs(List.filled_by(order.size, at => (order.key_at(at), at)))
}
