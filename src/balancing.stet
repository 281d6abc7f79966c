// Decides which changes each total claims and which totals to blame, and has the expectations leave
// the most room in the limited allowances.
//
// The other expectations are settled first, as if there were no totals, and each keeps as many
// groups as it found. The totals take what's left. Only where that isn't good enough does a search
// share the changes out again, among just the rivals that are involved. The same goes for making
// room, which comes last and changes no count.

import big { Integer }
import ./assignment { Expectation }
import ./contest { Contest, Pot, Quota }
import ./coverage { Limit }
import ./pattern { Group, Pattern }
import ./rivalry { Rivalry }

// Takes what `assignment.assign` gave each expectation, and returns the claims with totals too.
// Each change that a total claims is a group of one.
pub fn balance(
  expectations: [Expectation],
  take others: List<List<Group>>,
  is_allowed: [Bool],
  limits: [Limit],
) -> List<List<Group>> {
  var contests = if limits.is_empty() {
    best_without_limits(expectations, others, is_allowed)
  } else {
    best_with_limits(expectations, others, is_allowed, limits)
  }

  var claims = others
  for edit contest in contests {
    for edit quota in contest.quotas {
      for index in quota.members {
        claims[index] = quota.groups.split_off(quota.groups.size - claims[index].size)
      }
    }

    for pot in contest.pots {
      for change in pot.claimed { claims[pot.total].push([change]) }
    }
  }

  claims
}

// Only a total can call for another sharing here, since `assign` gave the rest their best.
fn best_without_limits(
  expectations: [Expectation],
  claims: [List<Group>],
  is_allowed: [Bool],
) -> List<Contest> {
  if expectations.all(expectation => expectation.total is none) { return [] }

  var (contests, _) = with_totals_met(expectations, claims)
  contests.retain(contest => not contest.pots.is_empty())
  for edit contest in contests { _ = contest.tidy(is_allowed) }
  contests
}

// Even a contest with no pot may have to choose again, since `assign` knows nothing of limits.
fn best_with_limits(
  expectations: [Expectation],
  claims: [List<Group>],
  is_allowed: [Bool],
  limits: [Limit],
) -> List<Contest> {
  (contests, settled) = with_totals_met(expectations, claims)
  contest.make_room(contests, in_play(limits, settled, is_allowed), is_allowed)
}

// The contests, once it's decided which totals are met, and the changes that are sure to be claimed
// outside them.
fn with_totals_met(
  expectations: [Expectation],
  claims: [List<Group>],
) -> (List<Contest>, Set<Int>) {
  order = assignment.in_order_of_favor(expectations)
  var (whole, settled) = whole_contest(expectations, order, claims)
  whole.claim_leftovers()
  lost = whole.drop_hopeless()
  whole.reserve(lost)
  var contests = split(whole)
  meet_totals(edit contests, order.filter(index => not lost.has(index)))
  (contests, settled)
}

// The limits, without the changes that need none. Neither their own order nor that of the accessors
// decides their order.
fn in_play(limits: [Limit], take settled: Set<Int>, is_allowed: [Bool]) -> List<Limit> {
  for change, allowed in is_allowed {
    if allowed { settled.add(change) }
  }

  coverage.without(limits, settled)
    .sorted_by(limit => (limit.field[..], limit.changes[..], limit.most))
}

// Every pot and quota that has a choice to make, in order of favor. An expectation that needs all
// its candidates has none, as when it names its records, so it's left out, along with those
// changes. It also returns the changes that are sure to be claimed.
fn whole_contest(
  expectations: [Expectation],
  order: [Int],
  claims: [List<Group>],
) -> (Contest, Set<Int>) {
  var by_pattern = Map<Pattern, List<Int>>()
  for index in order {
    if not claims[index].is_empty() {
      by_pattern.get_or_insert(expectations[index].pattern, []).push(index)
    }
  }

  var contest = Contest {}, settled = Set<Int>()
  for ways, members in by_pattern {
    candidates = pattern.candidates(ways)
    groups = members.flat_map(index => claims[index])
    if groups.flatten().size == candidates.size {
      settled.add_all(candidates)
    } else {
      contest.quotas.push(Quota { members, ways, count: groups.size, groups })
    }
  }

  contest.deny_quotas(settled)

  // A plain expectation that falls short would take any candidate that its rivals left, so none of
  // those can go to a total.
  for index, Expectation { pattern: ways, times, total, .. } in expectations {
    if total is none and claims[index].size < times and ways.all(way => way.size == 1) {
      settled.add_all(pattern.candidates(ways))
    }
  }

  for index in order {
    total = expectations[index].total else continue
    open = total.terms.filter(term => not settled.has(term.change))
    for _, terms in take open.group_by(term => term.group) {
      contest.pots.push(Pot { total: index, target: Integer.from_i128(total.target), terms })
    }
  }

  (contest, settled)
}

// Divides a contest into those that have no change in common.
fn split(take whole: Contest) -> List<Contest> {
  // The pots are numbered first, and then the quotas.
  pot_count = whole.pots.size
  var rivalry = Rivalry.new()
  for party, pot in whole.pots { rivalry.add(party, pot.terms.map(term => term.change)) }
  for rank, quota in whole.quotas {
    rivalry.add(pot_count + rank, quota.ways.flatten().flatten())
  }

  // A total has to claim something. If it has a change that nothing else wants, it can't be met
  // without doing so, and its pots can be searched apart. Otherwise they're kept together.
  var has_own = Set<Size>(), first_pots = Map<Size, Int>()
  for pot in whole.pots {
    if pot.terms.any(term => not rivalry.is_contested(term.change)) { has_own.add(pot.total) }
  }

  for party, pot in whole.pots {
    if not has_own.has(pot.total) {
      rivalry.join(party, first_pots.get_or_insert(pot.total, party))
    }
  }

  var contests = Map<Size, Contest>()
  for party, pot in take whole.pots {
    edit contest = contests.get_or_insert(rivalry.set_of(party), Contest {})
    if not has_own.has(pot.total) { contest.whole_totals.add(pot.total) }
    contest.pots.push(pot)
  }

  for rank, quota in take whole.quotas {
    contests.get_or_insert(rivalry.set_of(pot_count + rank), Contest {}).quotas.push(quota)
  }

  for _, edit contest in contests { contest.recount() }
  contests.values()
}

// Makes each total's pots needed, if it can be met together with those before it.
fn meet_totals(edit contests: List<Contest>, order: [Int]) {
  // For each total, its pots in each contest.
  var pots_by_total = Map<Int, Map<Int, List<Int>>>()
  for at, contest in contests {
    for rank, pot in contest.pots {
      pots_by_total.get_or_insert(pot.total, Map()).get_or_insert(at, []).push(rank)
    }
  }

  for index in order {
    own = pots_by_total.get(index) else continue
    if own.all((at, pots) => contests[at].meet(pots)) { continue }

    // A total with one pot would be met if that added up.
    is_single = own.values().flatten().size == 1
    for at, pots in own {
      for pot in pots {
        contests[at].pots[pot].stance = if is_single { :out } else { :optional }
      }
    }
  }
}
