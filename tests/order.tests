// The order of the accessors decides how changes are numbered, which mustn't decide a tie.

import onlychanged { Check }
import random { Rng }
import ./exhaustive { has }

data Row { a: Int = 0, b: Int = 0, c: Int = 0 }

test "of two links that are alike but for their fields, the same one is always blamed" {
  var check = Check(Map.of_pairs([(1, Row {})]), Map.of_pairs([(1, Row { a: -1, b: 1, c: 1 })]))
  a = check.number("a", row => row.a)
  for name in each(["b", "c"], ["c", "b"]) {
    rise = check.number(name, row => if name == "b" { row.b } else { row.c })
    check.expects_opposite("moved", a, rise)
  }

  expect "{check.report()}" == "unmet: moved (found 0 of 1)\nside effect: 1: c 0 -> 1 (+1)"
}

fn random_row(edit rng: Rng) -> Row {
  Row { a: rng.below(3) - 1, b: rng.below(3) - 1, c: rng.below(3) - 1 }
}

// The report's lines for the check that `seed` draws, with its accessors declared in this order.
fn lines(seed: u64, order: [Int], has_limits: Bool) -> List<Text> {
  var rng = random.new(seed)
  size = 2 + rng.below(4)
  before = Map.of_pairs(List.filled_by(size, key => (key, Row {})))
  after = Map.of_pairs(List.filled_by(size, key => (key, random_row(edit rng))))
  var check = Check(before, after)
  var fields = List.filled(3, check.added())
  for at in order {
    fields[at] = check.number(["a", "b", "c"][at], row => [row.a, row.b, row.c][at])
  }

  for _ in 0..1 + rng.below(4) {
    label = "rule {rng.below(2)}"
    times = 1 + rng.below(2)
    salt = rng.below(3)
    ends = List.filled_by(2 + rng.below(2), _ => {
      fields[rng.below(3)].matching(_ => rng.below(4) > 0)
    })

    match rng.below(4) {
      0 => check.allows(ends[0])
      1 => check.expects(label, ends[0], times)
      2 => check.expects_opposite(label, ends[0], ends[1], times)
      else => check.expects_linked(label, ends, legs => legs.sum(leg => leg.key) % 3 == salt, times)
    }
  }

  if has_limits {
    for at in order {
      var own = random.new(seed * 3 + u64(at))
      for _ in 0..2 {
        check.allows(fields[at].matching(_ => own.below(3) > 0), own.below(2))
      }
    }
  }

  "{check.report()}".lines().map(line => Text(line)).sorted()
}

test "the order of the accessors changes nothing but the order of the report's lines" {
  set_time_limit(120s)
  has_limits = each(false, true)
  for seed in 0..3000 {
    expect lines(u64(seed), [2, 1, 0], has_limits) == lines(u64(seed), [0, 1, 2], has_limits)
  }
}

// A link has to choose its pairs well to fill the limits, and some side effects are left anyway.
fn crowded_lines(seed: u64, fields: [Int], limits: [Int]) -> List<Text> {
  keys = List.filled_by(12, key => key)
  var check =
    Check(Map.of(keys, key => (key, Row {})), Map.of(keys, key => (key, Row { a: -1, b: 1 })))
  var ends = List.filled(2, check.added()), rng = random.new(seed)
  for at in fields {
    ends[at] = check.number(["a", "b"][at], row => [row.a, row.b][at])
  }

  partners = keys.map(_ => rng.below(12))
  check.expects_linked("link", ends, legs => partners[legs[0].key] == legs[1].key, 4)
  groups = keys.map(_ => [1, 2, 4, 3, 5, 6, 0][rng.below(7)])
  sizes = List.filled_by(6, _ => Size(1 + rng.below(4)))
  for at in limits {
    check.allows(ends[at % 2].matching(change => has(groups[change.key], at / 2)), sizes[at])
  }

  "{check.report()}".lines().map(line => Text(line)).sorted()
}

test "nor does the order of limits that an expectation has to share its claims between" {
  set_time_limit(120s)
  for seed in 0..3000 {
    expect crowded_lines(u64(seed), [1, 0], [5, 4, 3, 2, 1, 0])
      == crowded_lines(u64(seed), [0, 1], [0, 1, 2, 3, 4, 5])
  }
}
