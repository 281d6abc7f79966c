// Judges a report by trying every assignment. It's written from SPEC.md and NOTES.md, and uses
// nothing of the package's. A model numbers its changes, and a set of them is a bit mask.

import onlychanged { Change, Report }

// An expectation, with every set of changes that meets it once.
pub data Demand { groups: Set<Int>, times: Size }

pub data Puzzle { changes: List<Int>, allowed: Int, demands: List<Demand> }

pub fn has(mask: Int, change: Int) -> Bool { ((mask >> change) & 1) == 1 }

// Every choice of a different change for each end that `are_related` accepts.
pub fn groups(ends: [List<Int>], are_related: fn([Int]) -> Bool) -> Set<Int> {
  var tuples: List<List<Int>> = [[]]
  for candidates in ends {
    var longer = List<List<Int>>()
    for tuple in tuples {
      for change in candidates {
        if not tuple.has(change) { longer.push(tuple + [change]) }
      }
    }

    tuples = longer
  }

  tuples.retain(tuple => are_related(tuple))
  Set.of(tuples.map(tuple => tuple.sum(change => 1 << change)))
}

// Every set of changes that can be claimed by meeting each demand the given number of times.
fn Puzzle.assignments(self, counts: [Size]) -> Set<Int> {
  var claimed_sets = Set.of([0])
  for index, demand in @demands {
    for _ in 0..counts[index] {
      var larger = Set<Int>()
      for claimed in claimed_sets {
        for group in demand.groups {
          if (claimed & group) == 0 { larger.add(claimed | group) }
        }
      }

      claimed_sets = larger
    }
  }

  claimed_sets
}

// It's none if the demands can't be met that many times.
fn Puzzle.fewest_side_effects(self, counts: [Size]) -> Int? {
  @assignments(counts)
    .map(claimed => @changes.count(change => not has(claimed | @allowed, change)))
    .min()
}

fn Puzzle.expect_valid_claims<Row: Copy>(
  self,
  report: Report<Int, Row>,
  number_of: fn(Change<Int, Row>) -> Int,
) {
  expect report.findings.map(finding => number_of(finding.change)).sorted() == @changes.sorted()
  for finding in report.findings {
    expect finding.fate is :claimed(_)
      or (finding.fate is :allowed) == has(@allowed, number_of(finding.change))
  }

  for index, outcome in report.outcomes {
    claimed = report.findings.filter(finding => finding.fate == :claimed(index))
    var counts = List<Size>.filled(@demands.size, 0)
    counts[index] = outcome.found
    expect @assignments(counts).has(claimed.sum(finding => 1 << number_of(finding.change)))
  }
}

fn Puzzle.expect_fair_blame<Row: Copy>(self, report: Report<Int, Row>) {
  found = report.outcomes.map(outcome => outcome.found)
  expect @fewest_side_effects(found) == report.side_effects().size

  for index, outcome in report.outcomes {
    if outcome.found == outcome.expected { continue }
    var one_more = copy found
    one_more[index] += 1
    expect @assignments(one_more).is_empty()

    var with_the_met: List<Size> = report.outcomes.map(other => {
      if other.found == other.expected { other.found } else { 0 }
    })

    with_the_met[index] = outcome.expected
    expect @assignments(with_the_met).is_empty()
  }
}

// `number_of` gives the model's number for a change in the report.
pub fn Puzzle.expect_agreement<Row: Copy>(
  self,
  report: Report<Int, Row>,
  number_of: fn(Change<Int, Row>) -> Int,
) {
  fewest = @fewest_side_effects(@demands.map(demand => demand.times))
  expect report.passed() == (fewest == 0)
  expect report.unmet().is_empty() == (fewest is not none)
  @expect_valid_claims(report, number_of)
  @expect_fair_blame(report)
}
