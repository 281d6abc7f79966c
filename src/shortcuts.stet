// Settles the pots that need no search: those that can't add up whatever their rivals do, and those
// that have no choice. That's most of them in most checks, and it keeps the contests small.

part of contest

// Every choice of a pot's contested changes is tried if it has no more than this. With more, the
// search decides.
const few = 10

// What may claim a change: a pot, or one way of a quota.
type Claimant = pot(Size) | way(quota: Size, way: Size)

// Drops pots that can't add up and so keep their totals from being met, and returns those totals.
pub fn Contest.drop_hopeless(edit self) -> Set<Size> {
  var claimants = Map<Int, List<Claimant>>()
  pot_counts = @pot_counts()
  for index, pot in @pots {
    for term in pot.terms { claimants.get_or_insert(term.change, []).push(:pot(index)) }
  }

  for quota, Quota { ways, .. } in @quotas {
    for way, ends in ways {
      for change in ends.flatten() { claimants.get_or_insert(change, []).push(:way(quota, way)) }
    }
  }

  var lost = Set<Size>()
  for index in 0..@pots.size {
    pot = @pots[index]
    if not pot.claimed.is_empty() { continue }

    // If rivals could take all its changes, the total's other pots might still meet it.
    own = pot.terms.filter(term => claimants[term.change].size == 1)
    if (own.is_empty() and pot_counts[pot.total] > 1) or @may_add_up(index, own, claimants) {
      continue
    }

    lost.add(pot.total)
    for term in pot.terms {
      claimants[term.change].retain(claimant => claimant != :pot(index))
    }

    @pots[index].stance = :out
  }

  @pots.retain(pot => pot.stance is not :out)
  lost
}

// Takes a small total's changes from its rivals, if it's sure to be met and needs them all for
// that. It's sure to be if `claim_leftovers` satisfied it and every pot before it, apart from those
// of the totals that are `lost`.
pub fn Contest.reserve(edit self, lost: Set<Size>) {
  pot_counts = @pot_counts()
  var reserved = Set<Int>(), owners = Set<Size>()
  for pot in @pots {
    if lost.has(pot.total) { continue }
    if pot.claimed.is_empty() { break }
    if pot_counts[pot.total] == 1
        and pot.claimed.size == pot.terms.size <= few
        and possible_sums([], pot.terms).count(sum => sum == pot.target) == 1 {
      reserved.extend(pot.claimed)
      owners.add(pot.total)
    }
  }

  for edit pot in @pots {
    if not owners.has(pot.total) { pot.terms.retain(term => not reserved.has(term.change)) }
  }

  @pots.retain(pot => not pot.terms.is_empty())
  @deny_quotas(reserved)
}

fn Contest.pot_counts(self) -> Map<Size, Int> {
  var counts = Map<Size, Int>()
  for pot in @pots { counts.increment(pot.total) }
  counts
}

// `own` has the pot's terms that nothing else wants, and `claimants` all that want each change.
fn Contest.may_add_up(self, index: Size, own: [Term], claimants: Map<Int, List<Claimant>>) -> Bool {
  pot = @pots[index]
  contested = pot.terms.filter(term => claimants[term.change].size > 1)
  if contested.size <= few { return possible_sums(own, contested).has(pot.target) }

  amounts = Map.of(pot.terms, term => (term.change, term.amount))
  rivals = Set.of(contested.flat_map(term => claimants[term.change]))
  sum(pot.terms) == pot.target
    or rivals.any(rival => rival != :pot(index) and not @takes_zero(rival, amounts))
}

// The sums of all of `own` and any of `contested`, with at least one term.
fn possible_sums(own: [Term], contested: [Term]) -> List<Integer> {
  var sums: List<Integer> = if own.is_empty() { [] } else { [sum(own)] }
  for term in contested {
    sums.append(sums.map(earlier => earlier.add(term.amount)))
    if own.is_empty() { sums.push(term.amount) }
  }

  sums
}

// Whether all that a rival may take is among these amounts, and plainly cancels out, as a transfer
// does.
fn Contest.takes_zero(self, rival: Claimant, amounts: Map<Int, Integer>) -> Bool {
  match rival {
    :pot(pot) => @pots[pot].target.is_zero()
      and @pots[pot].terms.all(term => amounts.get(term.change) == term.amount)
    :way(quota, way) => {
      var net = Integer.from_int(0)
      for end in @quotas[quota].ways[way] {
        amount = amounts.get(end[0]) else return false
        if end.any(change => amounts.get(change) != amount) { return false }
        net = net.add(amount)
      }

      net.is_zero()
    }
  }
}
