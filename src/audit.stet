// Checks the search's answer without trusting any of its steps, so that a bug there can't make a
// check pass.

import big { Integer }
import ./assignment { Expectation }
import ./coverage { Limit }
import ./pattern { Group, Way, fits }
import ./total { Total, owned_sum }

// Returns the expectation that claims each change, by its index. It returns none if a change is
// claimed twice, or an expectation claims too many groups or one that doesn't meet its condition.
pub fn claimants(
  expectations: [Expectation],
  claims: [List<Group>],
  change_count: Size,
) -> List<Size?>? {
  require claims.size == expectations.size

  claim if result is some(owners) {
    owners.size == change_count and every index, groups in claims {
      are_acceptable(groups, expectations[index]) and owns_exactly(owners, index, groups.flatten())
    }
  }

  claim if result is some(owners) { are_all_below(owners, expectations.size) }

  claim if result is some(owners) {
    every index, groups in claims {
      every group in groups { owns_all(owners, index, group) }
    }
  }

  var owners = List<Size?>.filled(change_count, none)
  for index, groups in claims {
    invariant owners.size == change_count and are_all_below(owners, index)

    expectation = expectations[index]
    if expectation.total is none and groups.size > expectation.times { return none }
    if not all_fit(groups, expectation.pattern) { return none }
    if not give(edit owners, index, groups.flatten()) { return none }
  }

  owners
}

// Whether the total with this index claims just the groups that add up, and leaves nothing of
// those.
pub fn adds_up(total: Total, index: Size, owners: [Size?]) -> Bool {
  claim if result { is_balanced(total, index, owners) }

  target = Integer.from_i128(total.target)
  unclaimed = total.sums(owners, none)
  for group, claimed in total.sums(owners, index) {
    if claimed is some(sum) {
      if sum != target or unclaimed[group] is not none { return false }
    } else if unclaimed[group] == target {
      return false
    }
  }

  true
}

// Whether each group in which the total claims a change has no change that nothing claims, and adds
// up.
pub spec fn is_balanced(total: Total, index: Size, owners: [Size?]) -> Bool {
  (every term in total.terms { 0 <= term.change < owners.size }) and every term in total.terms {
    if is_owner(owners[term.change], index) {
      owned_sum(total.terms, term.group, owners, index) == total.target
        and every other in total.terms {
          if other.group == term.group { owners[other.change] is not none }
        }
    }
  }
}

// Returns the changes that the limits cover, given the share of each. It returns none if a change
// is in two shares, or one of them isn't fair.
pub fn covered(limits: [Limit], shares: [List<Int>], is_left: [Bool]) -> Set<Int>? {
  require shares.size == limits.size

  claim if result is some(all) {
    (every change: Int { all.has(change) == is_in(shares, change) })
      and (every change in all { is_left.get(change) == true })
      and has_no_repeats(shares.flatten())
      and every index, limit in limits { is_fair(shares[index], limit, is_left, all) }
  }

  changes = shares.flatten()
  var all = Set<Int>()
  for at, change in changes {
    invariant every other: Int { all.has(other) == changes[..at].has(other) }

    if is_left.get(change) != true or not all.put(change) { return none }
  }

  for index, limit in limits {
    if not passes_as_fair(shares[index], limit, is_left, all) { return none }
  }

  all
}

pub spec fn is_in(shares: [List<Int>], change: Int) -> Bool {
  any share in shares { share.has(change) }
}

pub spec fn has_no_repeats(changes: [Int]) -> Bool {
  every at, change in changes {
    every earlier in 0..at { changes[earlier] != change }
  }
}

// Whether the share is within its limit, and is full of earlier changes if the limit has one that's
// left and isn't covered.
pub spec fn is_fair(share: [Int], limit: Limit, is_left: [Bool], covered: Set<Int>) -> Bool {
  is_within(share, limit) and every change in limit.changes {
    if is_left.get(change) == true and not covered.has(change) {
      is_full_before(share, limit, change)
    }
  }
}

pub spec fn is_within(share: [Int], limit: Limit) -> Bool {
  share.size <= limit.most and every change in share { limit.changes.has(change) }
}

pub spec fn is_full_before(share: [Int], limit: Limit, change: Int) -> Bool {
  share.size == limit.most and every earlier in share { earlier < change }
}

fn passes_as_fair(share: [Int], limit: Limit, is_left: [Bool], covered: Set<Int>) -> Bool {
  claim if result { is_fair(share, limit, is_left, covered) }

  selected = Set.of(limit.changes)
  if share.size > limit.most or not share.all(change => selected.has(change)) { return false }

  missed = limit.changes.filter(change => is_left[change] and not covered.has(change))
  first_missed = missed.min() else return true
  share.size == limit.most and share.all(change => change < first_missed)
}

pub spec fn are_acceptable(groups: [Group], expectation: Expectation) -> Bool {
  (expectation.total is not none or groups.size <= expectation.times) and every group in groups {
    any way in expectation.pattern { fits(group, way) }
  }
}

// Whether an expectation owns just these changes, and none of them is listed twice.
pub spec fn owns_exactly(owners: [Size?], index: Int, changes: [Int]) -> Bool {
  (every change in changes { 0 <= change < owners.size }) and every change, owner in owners {
    changes.count(other => other == change) == if is_owner(owner, index) { 1 } else { 0 }
  }
}

pub spec fn owns_all(owners: [Size?], index: Int, changes: [Int]) -> Bool {
  every change in changes {
    0 <= change < owners.size and is_owner(owners[change], index)
  }
}

pub spec fn is_owner(owner: Size?, index: Int) -> Bool { owner is some(found) and found == index }

pub spec fn are_all_below(owners: [Size?], limit: Int) -> Bool {
  every owner in owners {
    if owner is some(index) { index < limit }
  }
}

// Gives the changes to an expectation, and returns false if one isn't there for the taking.
fn give(edit owners: List<Size?>, index: Size, changes: [Int]) -> Bool {
  claim owners.size == old owners.size
  claim if result { were_given(old owners, owners, index, changes) }

  for change in changes {
    if change < 0 or change >= owners.size or owners[change] is not none { return false }
    owners[change] = index
  }

  true
}

spec fn were_given(before: [Size?], after: [Size?], index: Int, changes: [Int]) -> Bool {
  after.size == before.size
    and (every change in changes { 0 <= change < after.size })
    and every change, owner in after {
      times = changes.count(other => other == change)
      if times == 0 {
        owner == before[change]
      } else {
        times == 1 and before[change] is none and is_owner(owner, index)
      }
    }
}

fn all_fit(groups: [Group], ways: [Way]) -> Bool {
  claim if result {
    every group in groups {
      any way in ways { fits(group, way) }
    }
  }

  sets = ways.map(way => way.map(candidates => Set.of(candidates)))
  ways_by_head = index_by_head(ways)
  groups.all(group => {
    head = group.first() else return false
    indexes = ways_by_head.get(head) else return false
    indexes.any(index => is_drawn_from(group, sets[index]))
  })
}

// The indexes of the ways whose first end each change is a candidate for.
fn index_by_head(ways: [Way]) -> Map<Int, List<Int>> {
  var ways_by_head = Map<Int, List<Int>>()
  for index, way in ways {
    for change in way[0] { ways_by_head.get_or_insert(change, []).push(index) }
  }

  ways_by_head
}

fn is_drawn_from(group: Group, ends: [Set<Int>]) -> Bool {
  group.size == ends.size and every end, change in group { ends[end].has(change) }
}
