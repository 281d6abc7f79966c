// Compares the package with a model that tries every assignment, on small checks whose conditions
// overlap heavily. The model is written from SPEC.md, and uses nothing of the package's.

import onlychanged { Check, Report }
import random { Rng }

// Record i moves by `amounts[i]`, and a set of records is a bit mask.
type World { amounts: List<Int>, allowed: Int, rules: List<Rule> }
type Rule { label: Text, relation: Relation, ends: List<Int>, times: Size }
type Relation = alone | opposite | ascending | scattered

fn has(mask: Int, record: Int) -> Bool { ((mask >> record) & 1) == 1 }

// A sparse relation with no structure for the search to use.
fn are_scattered(records: [Int]) -> Bool {
  (records[0] + records.sum(record => record * record * record)) % 5 == 0
}

fn random_world(edit rng: Rng) -> World {
  size = 2 + rng.below(7)
  masks = 1 << size
  amounts = List.filled_by(size, _ => [-3, -2, -1, -1, 0, 1, 1, 2, 3][rng.below(9)])
  rules = List.filled_by(1 + rng.below(4), index => {
    relation = Relation.all[rng.below(4)]
    end_count = match relation {
      :alone => 1
      :opposite => 2
      :ascending | :scattered => 2 + rng.below(2)
    }

    ends = List.filled_by(end_count, _ => {
      if rng.below(3) == 0 { masks - 1 } else { rng.below(masks) }
    })

    Rule { label: "rule {index}", relation, ends, times: [0, 1, 1, 1, 1, 1, 2, 3][rng.below(8)] }
  })

  World { amounts, allowed: rng.below(masks), rules }
}

// Its links want most of its records, so the search has to backtrack.
fn crowded_world(edit rng: Rng) -> World {
  masks = 1 << 14
  rules = List.filled_by(2 + rng.below(2), index => {
    ends = List.filled_by(2, _ => rng.below(masks) | rng.below(masks))
    Rule { label: "rule {index}", relation: :scattered, ends, times: 1 + rng.below(3) }
  })

  World { amounts: List.filled(14, 1), allowed: rng.below(masks), rules }
}

fn World.report(self) -> Report<Int, Int> {
  before = Map.of_pairs(List.filled_by(@amounts.size, record => (record, 0)))
  after = Map.of_pairs(List.filled_by(@amounts.size, record => (record, @amounts[record])))
  var check = Check(before, after)
  moves = check.number("n", n => n)
  check.allows(moves.matching(move => has(@allowed, move.key)))
  for rule in @rules {
    ends = rule.ends.map(mask => moves.matching(move => has(mask, move.key)))
    match rule.relation {
      :alone => check.expects(rule.label, ends[0], rule.times)
      :opposite => check.expects_opposite(rule.label, ends[0], ends[1], rule.times)
      :scattered => {
        check.expects_linked(
          rule.label,
          ends,
          group => are_scattered(group.map(move => move.key)),
          rule.times,
        )
      }
      :ascending => {
        check.expects_linked(
          rule.label,
          ends,
          group => group.is_sorted_by(move => move.amount()),
          rule.times,
        )
      }
    }
  }

  check.report()
}

// Every set of changed records that meets the rule once.
fn World.groups(self, rule: Rule) -> Set<Int> {
  var tuples: List<List<Int>> = [[]]
  for mask in rule.ends {
    var longer = List<List<Int>>()
    for tuple in tuples {
      for record, amount in @amounts {
        if amount != 0 and has(mask, record) and not tuple.has(record) {
          longer.push(tuple + [record])
        }
      }
    }

    tuples = longer
  }

  tuples.retain(tuple => match rule.relation {
    :alone => true
    :opposite => tuple.sum(record => @amounts[record]) == 0
    :scattered => are_scattered(tuple)
    :ascending => tuple.is_sorted_by(record => @amounts[record])
  })

  Set.of(tuples.map(tuple => tuple.sum(record => 1 << record)))
}

// Every set of records that can be claimed by meeting each rule the given number of times.
fn World.assignments(self, counts: [Size]) -> Set<Int> {
  var claimed_sets = Set.of([0])
  for index, rule in @rules {
    groups = @groups(rule)
    for _ in 0..counts[index] {
      var larger = Set<Int>()
      for claimed in claimed_sets {
        for group in groups {
          if (claimed & group) == 0 { larger.add(claimed | group) }
        }
      }

      claimed_sets = larger
    }
  }

  claimed_sets
}

// It's none if the rules can't be met that many times.
fn World.fewest_side_effects(self, counts: [Size]) -> Int? {
  records = List.filled_by(@amounts.size, record => record)
  @assignments(counts)
    .map(claimed => {
      records.count(record => @amounts[record] != 0 and not has(claimed | @allowed, record))
    })
    .min()
}

fn World.expect_valid_claims(self, report: Report<Int, Int>) {
  expect report.findings.map(finding => Int(finding.change.amount()))
    == @amounts.filter(n => n != 0)
  for finding in report.findings {
    expect finding.fate is :claimed(_)
      or (finding.fate is :allowed) == has(@allowed, finding.change.key)
  }

  for index, outcome in report.outcomes {
    claimed = report.findings.filter(finding => finding.fate == :claimed(index))
    var counts = List<Size>.filled(@rules.size, 0)
    counts[index] = outcome.found
    expect @assignments(counts).has(claimed.sum(finding => 1 << finding.change.key))
  }
}

fn World.expect_fair_blame(self, report: Report<Int, Int>) {
  found = report.outcomes.map(outcome => outcome.found)
  expect @fewest_side_effects(found) == report.side_effects().size

  for index, outcome in report.outcomes {
    if outcome.found == outcome.expected { continue }
    var one_more = copy found
    one_more[index] += 1
    expect @assignments(one_more).is_empty()

    var with_the_met: List<Size> = report.outcomes.map(other => {
      if other.found == other.expected { other.found } else { 0 }
    })

    with_the_met[index] = outcome.expected
    expect @assignments(with_the_met).is_empty()
  }
}

// Returns whether the check passed.
fn World.expect_agreement(self) -> Bool {
  report = @report()
  fewest = @fewest_side_effects(@rules.map(rule => rule.times))
  expect report.passed() == (fewest == 0)
  expect report.unmet().is_empty() == (fewest is not none)
  @expect_valid_claims(report)
  @expect_fair_blame(report)
  report.passed()
}

test "a check passes just when some assignment satisfies it" (seed: u64) {
  var rng = random.new(seed)
  _ = random_world(edit rng).expect_agreement()
}

test "it agrees on 5,000 fixed worlds, of which many pass and many fail" {
  set_time_limit(120s)
  var rng = random.new(1), passes = 0
  for _ in 0..5000 {
    if random_world(edit rng).expect_agreement() { passes += 1 }
  }

  expect 250 < passes < 4750
}

test "it agrees on 1,000 crowded worlds" {
  set_time_limit(120s)
  var rng = random.new(2), passes = 0
  for _ in 0..1000 {
    if crowded_world(edit rng).expect_agreement() { passes += 1 }
  }

  expect 50 < passes < 950
}

test "the order of declaration changes nothing but the order of the report's lines" (seed: u64) {
  var rng = random.new(seed)
  var world = random_world(edit rng)
  declared = "{world.report()}"
  rng.shuffle(edit world.rules)
  expect "{world.report()}".lines().sorted() == declared.lines().sorted()
}
