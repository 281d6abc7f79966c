// Decides which changes each total claims, and which totals to blame.
//
// The other expectations are settled first, as if there were no totals, and those that are met stay
// met. The totals take what's left. Only where that isn't good enough does a search share the
// changes out again, among just the rivals that are involved.

import big { Integer }
import graph { UnionFind }
import ./assignment { Expectation }
import ./contest { Contest, Pot, Quota }
import ./pattern { Group, Pattern }

// Takes what `assignment.assign` gave each expectation, and returns the claims with totals too.
// Each change that a total claims is a group of one.
pub fn balance(
  expectations: [Expectation],
  take others: List<List<Group>>,
  is_allowed: [Bool],
) -> List<List<Group>> {
  if expectations.all(expectation => expectation.total is none) { return others }

  order = assignment.in_order_of_favor(expectations)
  var claims = others, whole = whole_contest(expectations, order, claims)
  whole.claim_leftovers()
  lost = whole.drop_hopeless()
  whole.reserve(lost)
  var contests = split(whole)
  meet_totals(edit contests, order.filter(index => not lost.has(index)))
  var counts = claims.map(groups => Size(groups.size))
  grant_in_part(edit contests, expectations, order, edit counts)
  for edit contest in contests {
    contest.tidy(is_allowed)
    for edit quota in contest.quotas {
      for index in quota.members {
        claims[index] = quota.groups.split_off(quota.groups.size - counts[index])
      }
    }

    for pot in contest.pots {
      for change in pot.claimed { claims[pot.total].push([change]) }
    }
  }

  claims
}

// Every pot and quota that has a choice to make, in order of favor. An expectation that needs all
// its candidates has none, as when it names its records, so it's left out, along with those
// changes.
fn whole_contest(expectations: [Expectation], order: [Int], claims: [List<Group>]) -> Contest {
  var by_pattern = Map<Pattern, List<Int>>()
  for index in order {
    if expectations[index].total is none and expectations[index].times > 0 {
      by_pattern.get_or_insert(expectations[index].pattern, []).push(index)
    }
  }

  var contest = Contest {}, settled = Set<Int>()
  for ways, members in by_pattern {
    candidates = pattern.candidates(ways)
    granted = members
      .filter(index => claims[index].size == expectations[index].times)
      .flat_map(index => claims[index])
    if granted.flatten().size == candidates.size {
      settled.add_all(candidates)
    } else {
      most = members.sum(index => min(Int(expectations[index].times), candidates.size))
      groups = members.flat_map(index => claims[index])
      contest.quotas.push(Quota { members, ways, least: granted.size, most, groups })
    }
  }

  contest.deny_quotas(settled)

  for index in order {
    total = expectations[index].total else continue
    open = total.terms.filter(term => not settled.has(term.change))
    for _, terms in take open.group_by(term => term.group) {
      contest.pots.push(Pot { total: index, target: Integer.from_i128(total.target), terms })
    }
  }

  contest
}

// Divides a contest into those that have no change in common, and drops any that has no pot.
fn split(take whole: Contest) -> List<Contest> {
  // The pots are numbered first, and then the quotas.
  wants = whole.pots.map(pot => pot.terms.map(term => term.change))
    + whole.quotas.map(quota => pattern.candidates(quota.ways).into_list())
  var sets = UnionFind.new(), first_to_want = Map<Int, Int>(), contested = Set<Int>()
  for party, changes in wants {
    for change in changes {
      first = first_to_want.get_or_insert(change, party)
      if first != party { contested.add(change) }
      _ = sets.union(party, first)
    }
  }

  // A total has to claim something. If it has a change that nothing else wants, it can't be met
  // without doing so, and its pots can be searched apart. Otherwise they're kept together.
  var has_own = Set<Size>(), first_pots = Map<Size, Int>()
  for party, pot in whole.pots {
    if wants[party].any(change => not contested.has(change)) { has_own.add(pot.total) }
  }

  for party, pot in whole.pots {
    if not has_own.has(pot.total) {
      _ = sets.union(party, first_pots.get_or_insert(pot.total, party))
    }
  }

  pot_count = whole.pots.size
  var contests = Map<Size, Contest>()
  for party, pot in take whole.pots {
    edit contest = contests.get_or_insert(sets.find(party), Contest {})
    if not has_own.has(pot.total) { contest.whole_totals.add(pot.total) }
    contest.pots.push(pot)
  }

  for rank, quota in take whole.quotas {
    if edit contests.get(sets.find(pot_count + rank)) is some(contest) {
      contest.quotas.push(quota)
    }
  }

  for _, edit contest in contests { contest.recount() }
  contests.values()
}

// Makes each total's pots needed, if it can be met together with those before it.
fn meet_totals(edit contests: List<Contest>, order: [Int]) {
  // For each total, its pots in each contest.
  var places = Map<Int, Map<Int, List<Int>>>()
  for at, contest in contests {
    for rank, pot in contest.pots {
      places.get_or_insert(pot.total, Map()).get_or_insert(at, []).push(rank)
    }
  }

  for index in order {
    own = places.get(index) else continue
    if own.all((at, pots) => contests[at].meet(pots)) { continue }

    // A total with one pot would be met if that added up.
    is_single = own.values().flatten().size == 1
    for at, pots in own {
      for pot in pots {
        contests[at].pots[pot].stance = if is_single { :out } else { :optional }
      }
    }
  }
}

// Raises the quotas by as much as each unmet expectation can still have. `counts` begins with how
// many groups each got with no totals, and ends with how many it gets now.
fn grant_in_part(
  edit contests: List<Contest>,
  expectations: [Expectation],
  order: [Int],
  edit counts: List<Size>,
) {
  var places = Map<Int, (Int, Int)>()
  for at, contest in contests {
    for rank, quota in contest.quotas {
      for index in quota.members { places[index] = (at, rank) }
    }
  }

  // One can only get more than it had if a rival has had to settle for less.
  var has_loser = List.filled(contests.size, false)
  for index in order {
    (at, quota) = places.get(index) else continue
    times = expectations[index].times
    if counts[index] == times { continue }

    had = replace(edit counts[index], 0)
    ceiling = if has_loser[at] { times } else { had }
    while counts[index] < ceiling and contests[at].raise(quota) { counts[index] += 1 }
    if counts[index] < had { has_loser[at] = true }
  }
}
