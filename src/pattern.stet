// An expectation's condition, reduced to the combinations of changes that meet it.

import big { Integer }

// Changes that meet a condition together: one for a plain expectation, and several for a link.
pub type Group = List<Int>

// The candidates for each end of a group. Any choice of different changes, one for each end, meets
// the condition. For opposite amounts, one way is all the falls of 5 and all the rises of 5.
pub type Way = List<List<Int>>

// All the ways to meet a condition. They have the same number of ends.
pub type Pattern = List<Way>

pub spec fn fits(group: [Int], way: [List<Int>]) -> Bool {
  group.size == way.size and every end, change in group { way[end].has(change) }
}

pub spec fn meets(group: [Int], ways: [Way]) -> Bool {
  any way in ways { fits(group, way) }
}

// Any one of the candidates.
pub fn single(candidates: [Int]) -> Pattern {
  claim every group: Group {
    meets(group, result) == (group is [change] and candidates.has(change))
  }

  [[copy candidates]]
}

// A candidate from each end, where `are_related` accepts the group. It's asked about every
// combination, including those that repeat a change, which the search never picks.
pub fn linked(ends: [List<Int>], are_related: fn([Int]) -> Bool) -> Pattern {
  claim every group: Group {
    if meets(group, result) { fits(group, ends) and are_related(group) }
  }

  var chosen = Group()
  without_reorderings(ways_to_finish(edit chosen, ends, are_related))
}

// Candidates that can be followed by the same changes share a way, so the search needn't try them
// one by one.
fn ways_to_finish(
  edit chosen: Group,
  ends: [List<Int>],
  are_related: fn([Int]) -> Bool,
) -> Pattern {
  claim chosen == old chosen
  claim every way in result { only_finishes(way, chosen, ends, are_related) }

  if ends.is_empty() {
    return if are_related(chosen) { [[]] } else { [] }
  }

  var heads_by_tail = Map<Way, List<Int>>()
  for change in ends[0] {
    invariant chosen == old chosen
    invariant every tail, heads in heads_by_tail {
      every head in heads {
        ends[0].has(head) and only_finishes(tail, chosen + [head], ends[1..], are_related)
      }
    }

    chosen.push(change)

    // allow(may-not-terminate): there is one level for each end of the link.
    for tail in ways_to_finish(edit chosen, ends[1..], are_related) {
      heads_by_tail.get_or_insert(tail, []).push(change)
    }

    _ = chosen.pop()
  }

  prove every tail, heads in heads_by_tail {
    only_finishes([heads] + tail, chosen, ends, are_related)
  } by {
    one_end_earlier(heads, tail, chosen, ends, are_related)
  }

  heads_by_tail.map((tail, heads) => [heads] + tail)
}

// Whether every group that starts with `chosen` and goes on by `way` is drawn from `ends` from
// there on, and is related.
spec fn only_finishes(
  way: [List<Int>],
  chosen: [Int],
  ends: [List<Int>],
  are_related: fn([Int]) -> Bool,
) -> Bool {
  every group: Group {
    if chosen.is_prefix_of(group) and fits(group[chosen.size..], way) {
      fits(group[chosen.size..], ends) and are_related(group)
    }
  }
}

proof fn one_end_earlier(
  heads: List<Int>,
  tail: [List<Int>],
  chosen: [Int],
  ends: [List<Int>],
  are_related: fn([Int]) -> Bool,
) {
  require ends.size > 0,
    every head in heads {
      ends[0].has(head) and only_finishes(tail, chosen + [head], ends[1..], are_related)
    }

  claim only_finishes([heads] + tail, chosen, ends, are_related)
}

// Two changes whose amounts cancel out, given each end's candidates by amount.
pub fn opposite(first: Map<Integer, List<Int>>, second: Map<Integer, List<Int>>) -> Pattern {
  claim every group: Group {
    if meets(group, result) {
      group is [a, b] and any amount, changes in first {
        changes.has(a) and any other, partners in second {
          partners.has(b) and amount.value() + other.value() == 0
        }
      }
    }
  }

  var ways = Pattern()
  for amount, changes in first {
    if second.get(amount.neg()) is some(partners) { ways.push([changes, partners]) }
  }

  without_reorderings(ways)
}

// Ways that differ only in the order of their ends claim the same changes, so one of them will do.
fn without_reorderings(take ways: Pattern) -> Pattern {
  claim every way in result { ways.has(way) }

  var seen = Set<Way>()
  ways.retain(way => seen.put(way.sorted()))
  ways
}

// The ways that are left once these changes are taken.
pub fn without(ways: [Way], taken: Set<Int>) -> Pattern {
  ways
    .map(way => way.map(end => end.filter(change => not taken.has(change))))
    .filter(way => way.all(end => not end.is_empty()))
}

// Each change that's a candidate for some end.
pub fn candidates(ways: [Way]) -> Set<Int> { Set.of(ways.flatten().flatten()) }
