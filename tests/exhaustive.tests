// Judges a report by trying every assignment. It's written from SPEC.md and NOTES.md, and uses
// nothing of the package's. A model numbers its changes, and a set of them is a bit mask.

import onlychanged { Change, Report }

// An expectation, with every set of changes that meets it once.
pub data Demand { groups: Set<Int>, times: Size }

// An allowance for at most `most` of the changes in a mask.
pub data Cap { mask: Int, most: Size }

pub data Puzzle { changes: List<Int>, allowed: Int, caps: List<Cap>, demands: List<Demand> }

pub fn has(mask: Int, change: Int) -> Bool { ((mask >> change) & 1) == 1 }

// Every choice of a different change for each end that `are_related` accepts.
pub fn groups(ends: [List<Int>], are_related: fn([Int]) -> Bool) -> Set<Int> {
  var tuples: List<List<Int>> = [[]]
  for candidates in ends {
    var longer = List<List<Int>>()
    for tuple in tuples {
      for change in candidates {
        if not tuple.has(change) { longer.push(tuple + [change]) }
      }
    }

    tuples = longer
  }

  tuples.retain(tuple => are_related(tuple))
  Set.of(tuples.map(tuple => tuple.sum(change => 1 << change)))
}

// Every set of these changes that the caps can cover between them.
pub fn coverable(changes: [Int], caps: [Cap]) -> Set<Int> {
  var sets = Set.of([0])
  for cap in caps {
    own = changes.filter(change => has(cap.mask, change))
    for _ in 0..cap.most {
      for set in sets.keys() { sets.extend(own.map(change => set | (1 << change))) }
    }
  }

  sets
}

// How many of the changes that are `left` go uncovered at best, given what's `coverable`.
pub fn fewest_uncovered(left: Int, coverable: Set<Int>) -> Int {
  coverable.map(set => u64(left & ~set).count_ones()).min() else panic("the empty set is coverable")
}

// Expects the allowed changes to be those with no limit, and the first that the caps can cover.
pub fn expect_first_covered<Row: Copy>(
  report: Report<Int, Row>,
  allowed: Int,
  caps: [Cap],
  number_of: fn(Change<Int, Row>) -> Int,
) {
  unclaimed = report.findings.filter(finding => finding.fate is not :claimed(_))
  numbers = unclaimed.map(finding => number_of(finding.change))
  best = coverable(numbers.filter(change => not has(allowed, change)), caps)
      .keys()
      .max_by(set => (u64(set).count_ones(), numbers.map(change => has(set, change))))
    else panic("the empty set is coverable")
  expect unclaimed.map(finding => finding.fate is :allowed)
    == numbers.map(change => has(allowed | best, change))
}

// Every set of changes that can be claimed by meeting each demand the given number of times.
fn Puzzle.assignments(self, counts: [Size]) -> Set<Int> {
  var claimed_sets = Set.of([0])
  for index, demand in @demands {
    for _ in 0..counts[index] {
      var larger = Set<Int>()
      for claimed in claimed_sets {
        for group in demand.groups {
          if (claimed & group) == 0 { larger.add(claimed | group) }
        }
      }

      claimed_sets = larger
    }
  }

  claimed_sets
}

// It's none if the demands can't be met that many times.
fn Puzzle.fewest_side_effects(self, counts: [Size]) -> Int? {
  needed = @changes.filter(change => not has(@allowed, change))
  all = needed.sum(change => 1 << change)
  sets = coverable(needed, @caps)
  @assignments(counts).map(claimed => fewest_uncovered(all & ~claimed, sets)).min()
}

fn Puzzle.expect_valid_claims<Row: Copy>(
  self,
  report: Report<Int, Row>,
  number_of: fn(Change<Int, Row>) -> Int,
) {
  expect report.findings.map(finding => number_of(finding.change)).sorted() == @changes.sorted()
  expect_first_covered(report, @allowed, @caps, number_of)

  for index, outcome in report.outcomes {
    claimed = report.findings.filter(finding => finding.fate == :claimed(index))
    var counts = List<Size>.filled(@demands.size, 0)
    counts[index] = outcome.found
    expect @assignments(counts).has(claimed.sum(finding => 1 << number_of(finding.change)))
  }
}

fn Puzzle.expect_fair_blame<Row: Copy>(self, report: Report<Int, Row>) {
  found = report.outcomes.map(outcome => outcome.found)
  expect @fewest_side_effects(found) == report.side_effects().size

  for index, outcome in report.outcomes {
    if outcome.found == outcome.expected { continue }
    var one_more = copy found
    one_more[index] += 1
    expect @assignments(one_more).is_empty()

    var with_the_met: List<Size> = report.outcomes.map(other => {
      if other.found == other.expected { other.found } else { 0 }
    })

    with_the_met[index] = outcome.expected
    expect @assignments(with_the_met).is_empty()
  }
}

// `number_of` gives the model's number for a change in the report.
pub fn Puzzle.expect_agreement<Row: Copy>(
  self,
  report: Report<Int, Row>,
  number_of: fn(Change<Int, Row>) -> Int,
) {
  fewest = @fewest_side_effects(@demands.map(demand => demand.times))
  expect report.passed() == (fewest == 0)
  expect report.unmet().is_empty() == (fewest is not none)
  @expect_valid_claims(report, number_of)
  @expect_fair_blame(report)
}
