// Amounts at every size that a field can have, judged by arithmetic that can't overflow.

import big { Integer }
import onlychanged { Check }
import ./helpers { expect_panic, one_row }

data Move { from: i128, to: i128 }

fn Move.amount(self) -> Integer { Integer.from_i128(@to).sub(Integer.from_i128(@from)) }

fn check_moves(moves: [Move]) -> Check<Int, i128> {
  before = Map.of_pairs(List.filled_by(moves.size, key => (key, moves[key].from)))
  Check(before, Map.of_pairs(List.filled_by(moves.size, key => (key, moves[key].to))))
}

fn expect_exact(move: Move) {
  amount = move.amount()
  var check = check_moves([move])
  numbers = check.number("n", n => n)
  printed = "{move.from} -> {move.to} ({if amount.sign() > 0 { "+" } else { "" }}{amount})"
  expect amount.is_zero() or "{check.report()}" == "side effect: 0: n {printed}"

  // A difference that wrapped would be `wrapped`.
  wrapped = move.to -% move.from
  for (selection, is_right) in [
    (numbers.rose(), amount.sign() > 0),
    (numbers.fell(), amount.sign() < 0),
    (numbers.by(wrapped), not amount.is_zero() and amount.to_i128() == wrapped),
    (numbers.by(wrapped +% 1), false),
  ] {
    var trial = copy check
    trial.expects("moves", selection)
    expect trial.report().passed() == is_right
  }

  if amount.to_i128() is some(small) and small != 0 {
    expect check.report().findings[0].change.amount() == small
  }
}

fn expect_exactly_opposite(a: Move, b: Move) {
  var check = check_moves([a, b])
  numbers = check.number("n", n => n)
  check.expects_opposite("transfer", numbers.at(0), numbers.at(1))
  expect check.report().passed() == (a.from != a.to and a.amount().add(b.amount()).is_zero())
}

fn each_edge() -> i128 {
  each<i128>(i128.min_value(), i128.min_value() + 1, -1, 0, 1 << 64, i128.max_value())
}

test "any two whole numbers are compared exactly" (move: Move, other: Move) {
  expect_exact(move)
  expect_exactly_opposite(move, other)
  expect_exactly_opposite(move, Move { from: move.to, to: move.from })
}

test "so are those at the ends of the range, whose amounts may not fit in it" {
  move = Move { from: each_edge(), to: each_edge() }
  expect_exact(move)
  expect_exactly_opposite(move, Move { from: each_edge(), to: each_edge() })
}

test "a rise across the whole range can be expected, but asking for its amount panics" {
  var check = one_row(i128.min_value(), i128.max_value())
  check.expects("rises", check.number("n", n => n).rose())
  report = check.report()
  expect report.passed()
  change = report.findings[0].change
  expect_panic(() => { _ = change.amount() })
}
