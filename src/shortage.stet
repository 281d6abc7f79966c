// Finds a least number of side effects for the search, from the quotas and limits that are full.
//
// If some changes can only go to certain quotas and limits, whatever doesn't fit there is a side
// effect, however much room there is elsewhere. That holds for any choice of them, so a poor choice
// can't make an answer wrong. The telling one is those that the present side effects are stuck in.

part of contest

// There are at least `least` side effects, and more for what's done with the lots that it hasn't
// counted already.
type Shortage {
  least: Int = 0,
  is_full: List<Bool> = [],  // By quota.

  // For each of those lots, how many of its changes are at stake and have only full limits.
  uncounted: Map<Int, Int> = Map(),
}

// How many more side effects are certain once the lot at `at` goes to this taker.
fn Shortage.added_by(self, at: Size, taker: Taker) -> Int {
  stranded = @uncounted.get(at) else return 0
  match taker {
    :seat(seat) => Int(@is_full[seat.quota])
    :pot(_) => 0
    :nobody => stranded
  }
}

// Like the search, it leaves out the side effects that the limits have whatever is claimed here.
// `outside` is their coverage of just the changes that aren't in this contest.
fn Contest.shortage(
  self,
  lots: [Lot],
  is_allowed: [Bool],
  limits: [Limit],
  outside: Coverage,
) -> Shortage {
  if @quotas.is_empty() { return Shortage {} }

  // The homes of each change that isn't allowed, which are the limits and quotas that it could go
  // to. The limits are numbered first. What a pot wants has a quota only if the search gives it
  // one.
  var homes = Map<Int, List<Int>>(), terms = Set<Int>()
  for index, limit in limits {
    for change in limit.changes { homes.get_or_insert(change, []).push(index) }
  }

  for lot in lots {
    for change in lot.changes.filter(change => not is_allowed[change]) {
      edit own = homes.get_or_insert(change, [])
      if lot.stakes.is_empty() {
        own.extend(lot.seats.map(seat => limits.size + seat.quota))
      } else {
        terms.add(change)
      }
    }
  }

  is_full = @full_homes(homes, terms, limits)
  confined = homes.filter((change, own) => not terms.has(change) and own.all(at => is_full[at]))
  var shortage = Shortage {
    least: confined.size - outside.refused(),
    is_full: copy is_full[limits.size..],
  }

  for at, size in limits.map(limit => Int(limit.usable())) + @quotas.map(quota => quota.seats()) {
    if is_full[at] { shortage.least -= size }
  }

  for at, lot in lots {
    if confined.has(lot.changes[0]) { continue }
    shortage.uncounted[at] = lot.changes.count(change => {
      homes.get(change) is some(own) and own.all(home => home >= limits.size or is_full[home])
    })
  }

  shortage
}

// For each home, whether a side effect could go there if what's there moved on, however
// indirectly.
fn Contest.full_homes(
  self,
  homes: Map<Int, List<Int>>,
  terms: Set<Int>,
  limits: [Limit],
) -> List<Bool> {
  left = homes.keys().filter(change => not @claimed.has(change))
  shares = coverage.share(limits, left)
  covered = Set.of(shares.flatten())
  held = shares + @quotas.map(quota => {
    quota.groups.flatten().filter(change => homes.has(change) and not terms.has(change))
  })

  starts = left.filter(change => not covered.has(change)).flat_map(change => homes[change])

  // allow(slow-guard): it's one more pass over the starts.
  Graph.of_lists(held.map(own => own.flat_map(change => homes[change]))).reached(starts)
}
