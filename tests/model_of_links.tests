// Compares the package with a model that tries every assignment, on small checks whose conditions
// overlap heavily. The model is written from SPEC.md, and uses nothing of the package's.

import onlychanged { Check, Report }
import random { Rng }
import ./exhaustive { Cap, Demand, Puzzle, has }

// Record i moves by `amounts[i]`, and a set of records is a bit mask.
type World { amounts: List<Int>, allowed: Int, rules: List<Rule>, caps: List<Cap> = [] }
type Rule { label: Text, relation: Relation, ends: List<Int>, times: Size }
type Relation = alone | opposite | ascending | scattered

// A sparse relation with no structure for the search to use.
fn are_scattered(records: [Int]) -> Bool {
  (records[0] + records.sum(record => record * record * record)) % 5 == 0
}

fn random_world(edit rng: Rng) -> World {
  size = 2 + rng.below(7)
  masks = 1 << size
  amounts = List.filled_by(size, _ => [-3, -2, -1, -1, 0, 1, 1, 2, 3][rng.below(9)])
  rules = List.filled_by(1 + rng.below(4), index => {
    relation = Relation.all[rng.below(4)]
    end_count = match relation {
      :alone => 1
      :opposite => 2
      :ascending | :scattered => 2 + rng.below(2)
    }

    ends = List.filled_by(end_count, _ => {
      if rng.below(3) == 0 { masks - 1 } else { rng.below(masks) }
    })

    Rule { label: "rule {index}", relation, ends, times: [0, 1, 1, 1, 1, 1, 2, 3][rng.below(8)] }
  })

  World { amounts, allowed: rng.below(masks), rules }
}

// Its links want most of its records, so the search has to backtrack.
fn crowded_world(edit rng: Rng) -> World {
  masks = 1 << 14
  rules = List.filled_by(2 + rng.below(2), index => {
    ends = List.filled_by(2, _ => rng.below(masks) | rng.below(masks))
    Rule { label: "rule {index}", relation: :scattered, ends, times: 1 + rng.below(3) }
  })

  World { amounts: List.filled(14, 1), allowed: rng.below(masks), rules }
}

// One link with two ends competes with plain expectations, and many changes are allowed.
fn one_link_world(edit rng: Rng) -> World {
  masks = 1 << 12
  var rules = List.filled_by(rng.below(3), index => {
    ends: List<Int> = [rng.below(masks) & rng.below(masks)]
    Rule { label: "rule {index}", relation: :alone, ends, times: 1 + rng.below(2) }
  })

  ends = List.filled_by(2, _ => rng.below(masks) | rng.below(masks) | rng.below(masks))
  rules.push(Rule { label: "link", relation: :scattered, ends, times: 1 + rng.below(5) })
  World { amounts: List.filled(12, 1), allowed: rng.below(masks) | rng.below(masks), rules }
}

// The same world, with limited allowances in place of some of what it allowed.
fn World.limited(self, edit rng: Rng) -> World {
  masks = 1 << @amounts.size
  caps = List.filled_by(1 + rng.below(3), _ => {
    Cap {
      mask: [masks - 1, rng.below(masks), rng.below(masks), rng.below(masks)][rng.below(4)],
      most: rng.below(3),
    }
  })

  World { ..self, allowed: @allowed & rng.below(masks), caps }
}

fn World.report(self) -> Report<Int, Int> {
  before = Map.of_pairs(List.filled_by(@amounts.size, record => (record, 0)))
  after = Map.of_pairs(List.filled_by(@amounts.size, record => (record, @amounts[record])))
  var check = Check(before, after)
  moves = check.number("n", n => n)
  check.allows(moves.matching(move => has(@allowed, move.key)))
  for cap in @caps {
    check.allows(moves.matching(move => has(cap.mask, move.key)), cap.most)
  }

  for rule in @rules {
    ends = rule.ends.map(mask => moves.matching(move => has(mask, move.key)))
    match rule.relation {
      :alone => check.expects(rule.label, ends[0], rule.times)
      :opposite => check.expects_opposite(rule.label, ends[0], ends[1], rule.times)
      :scattered => {
        check.expects_linked(
          rule.label,
          ends,
          group => are_scattered(group.map(move => move.key)),
          rule.times,
        )
      }
      :ascending => {
        check.expects_linked(
          rule.label,
          ends,
          group => group.is_sorted_by(move => move.amount()),
          rule.times,
        )
      }
    }
  }

  check.report()
}

fn World.puzzle(self) -> Puzzle {
  changes = List.filled_by(@amounts.size, record => record).filter(record => @amounts[record] != 0)
  demands = @rules.map(rule => {
    ends = rule.ends.map(mask => changes.filter(record => has(mask, record)))
    groups = exhaustive.groups(ends, tuple => match rule.relation {
      :alone => true
      :opposite => tuple.sum(record => @amounts[record]) == 0
      :scattered => are_scattered(tuple)
      :ascending => tuple.is_sorted_by(record => @amounts[record])
    })

    Demand { groups, times: rule.times }
  })

  Puzzle { changes, allowed: @allowed, caps: @caps, demands }
}

// Returns whether the check passed.
fn World.expect_agreement(self) -> Bool {
  report = @report()
  expect report.findings.map(finding => Int(finding.change.amount()))
    == @amounts.filter(n => n != 0)
  @puzzle().expect_agreement(report, change => change.key)
  report.passed()
}

test "a check passes just when some assignment satisfies it" (seed: u64) {
  var rng = random.new(seed)
  _ = random_world(edit rng).expect_agreement()
}

test "it agrees on 5,000 fixed worlds, of which many pass and many fail" {
  set_time_limit(120s)
  var rng = random.new(1), passes = 0
  for _ in 0..5000 {
    if random_world(edit rng).expect_agreement() { passes += 1 }
  }

  expect 250 < passes < 4750
}

test "it agrees on 1,000 crowded worlds" {
  set_time_limit(120s)
  var rng = random.new(2), passes = 0
  for _ in 0..1000 {
    if crowded_world(edit rng).expect_agreement() { passes += 1 }
  }

  expect 50 < passes < 950
}

test "it agrees on 2,000 worlds with one link" {
  set_time_limit(120s)
  var rng = random.new(3), passes = 0
  for _ in 0..2000 {
    if one_link_world(edit rng).expect_agreement() { passes += 1 }
  }

  expect 100 < passes < 1900
}

test "it agrees on 6,000 worlds with limits, in any order of declaration" {
  set_time_limit(120s)
  var rng = random.new(4), passes = 0
  for round in 0..6000 {
    plain = match round % 20 {
      0 => crowded_world(edit rng)
      1..=4 => one_link_world(edit rng)
      else => random_world(edit rng)
    }

    var world = plain.limited(edit rng)
    if world.expect_agreement() { passes += 1 }

    declared = "{world.report()}"
    rng.shuffle(edit world.rules)
    rng.shuffle(edit world.caps)
    expect "{world.report()}".lines().sorted() == declared.lines().sorted()
  }

  expect 300 < passes < 5700
}

test "the order of declaration changes nothing but the order of the report's lines" (seed: u64) {
  var rng = random.new(seed)
  var world = random_world(edit rng)
  declared = "{world.report()}"
  rng.shuffle(edit world.rules)
  expect "{world.report()}".lines().sorted() == declared.lines().sorted()
}
