// Lays a contest's changes out in the order in which the search gives them away.

part of contest

// One end of one of a quota's ways.
type Seat { quota: Size, way: Size, end: Size }

type Taker = seat(Seat) | pot(Size) | nobody

// A change that the search gives away, or all those that only one pot wants, which go together.
type Lot {
  changes: List<Int>,
  seats: List<Seat> = [],
  stakes: List<Stake> = [],
  ends_totals: List<Size> = [],  // The whole totals that have no later lot.
  can_be_left: Bool = true,      // It can't if a needed pot wants it.
}

// What a lot is worth to a pot, and how much of the pot's later lots its rivals could take.
type Stake { pot: Size, amount: Integer, by_any: Reach = Reach {}, by_pots: Reach = Reach {} }

// Bounds on the sum of any choice of some amounts.
type Reach { low: Integer = Integer.from_int(0), high: Integer = Integer.from_int(0) }

fn Reach.add(edit self, amount: Integer) {
  if amount.negative { @low = @low.add(amount) } else { @high = @high.add(amount) }
}

fn Reach.has(self, sum: Integer) -> Bool { @low.compare(sum) <= 0 and sum.compare(@high) <= 0 }

// Its takers are numbered in the order in which they're tried.
fn Lot.taker(self, choice: Size) -> Taker? {
  if @seats.get(choice) is some(seat) { return :seat(seat) }
  if @stakes.get(choice - @seats.size) is some(stake) { return :pot(stake.pot) }
  if @can_be_left and choice == @seats.size + @stakes.size { :nobody } else { none }
}

fn Lot.is_uncontested(self) -> Bool { @seats.is_empty() and @stakes.size == 1 }

// The narrowest ways and pots come first, with their lots together, so that a wrong choice shows
// soon. In each, large amounts come before small ones. A change's own number breaks no tie.
fn Contest.lots(self) -> List<Lot> {
  var by_change = Map<Int, Lot>(), runs = List<List<Int>>()
  for pot, Pot { terms, stance, .. } in @pots {
    if stance is :out { continue }
    runs.push(terms.map(term => term.change))
    for Term { change, amount, .. } in terms {
      edit lot = by_change.get_or_insert(change, Lot { changes: [change] })
      lot.stakes.push(Stake { pot, amount })
      if stance is :needed { lot.can_be_left = false }
    }
  }

  for quota, Quota { ways, .. } in @quotas {
    for way, ends in ways {
      runs.push(ends.flatten())
      for end, changes in ends {
        for change in changes {
          by_change.get_or_insert(change, Lot { changes: [change] }).seats
            .push(Seat { quota, way, end })
        }
      }
    }
  }

  runs.sort_by_int(run => run.size)
  for edit run in runs {
    run.sort_by_int(change => {
      if by_change[change].stakes.first() is some(stake) {
        -stake.amount.magnitude.bit_length()
      } else {
        0
      }
    })
  }

  var lots = bundled(Set.of(runs.flatten()).map(change => by_change[change]))
  @look_ahead(edit lots)
  lots
}

// Makes one lot of each pot's uncontested changes, which comes before its others.
fn bundled(take singles: List<Lot>) -> List<Lot> {
  var bundles = Map<Size, Lot>()
  for lot in singles {
    if not lot.is_uncontested() { continue }
    stake = lot.stakes[0]
    if edit bundles.get(stake.pot) is some(bundle) {
      bundle.changes.extend(lot.changes)
      bundle.stakes[0].amount = bundle.stakes[0].amount.add(stake.amount)
    } else {
      bundles[stake.pot] = lot
    }
  }

  var lots = List<Lot>()
  for lot in take singles {
    for stake in lot.stakes {
      if bundles.swap_remove(stake.pot) is some(bundle) { lots.push(bundle) }
    }

    if not lot.is_uncontested() { lots.push(lot) }
  }

  lots
}

// Tells each lot what comes after it.
fn Contest.look_ahead(self, edit lots: List<Lot>) {
  var by_any = List.filled(@pots.size, Reach {}), by_pots = List.filled(@pots.size, Reach {})
  var seen_totals = Set<Size>()
  for at in reverse 0..lots.size {
    edit lot = lots[at]
    is_shared = lot.stakes.size > 1
    for edit stake in lot.stakes {
      stake.by_any = by_any[stake.pot]
      stake.by_pots = by_pots[stake.pot]
      by_any[stake.pot].add(stake.amount)
      if is_shared { by_pots[stake.pot].add(stake.amount) }

      pot = @pots[stake.pot]
      if @must_claim(pot) and seen_totals.put(pot.total) { lot.ends_totals.push(pot.total) }
    }
  }
}
