// Runs limits on 100,000 changes, with just enough room and with one too little.
import onlychanged { Check, Selection }
import ./support/reports { confirm_counts, confirm_text, wrong_report }

const size = 100_000

// What's expected. Each claims half of the changes, and may or may not have a choice of which.
type Rival =
  | named_links
  | any_changes
  | any_transfers
  | total
  | total_and_a_rise
  | total_and_any_changes

// The limits on the other half.
type Shape = one | by_sign | by_transfer | overlapping | one_and_many

type Balance = Selection<Int, Int>

fn evictions(limit: Size, expected: Str) {
  var check = Check(Map.of_pairs(List.filled_by(size, at => (at + 1, 5))), Map())
  check.allows(check.removed(), limit)
  confirm_text("{limit} evictions", check.report(), expected)
}

// Each even account pays the next one a different amount. All the payers come first.
fn transfers() -> Check<Int, Int> {
  keys = List.filled_by(size, key => key).sorted_by(key => key % 2)
  after = Map.of(keys, key => (key, if key % 2 == 0 { -key - 2 } else { key + 1 }))
  Check(Map.of(keys, key => (key, 0)), after)
}

fn declare(edit check: Check<Int, Int>, balance: Balance, rival: Rival) {
  first_half = balance.matching(change => change.key < size / 2)
  match rival {
    :named_links => {
      for key in 0..size / 2 by 2 {
        check.expects_opposite("{key}", balance.at(key), balance.at(key + 1))
      }
    }
    :any_changes => check.expects("changes", balance, size / 2)
    :any_transfers => check.expects_opposite("transfers", balance, balance, size / 4)
    :total => check.expects_total("books", [first_half], 0)
    :total_and_a_rise => {
      check.expects_total("books", [first_half], -size / 2)
      check.expects("a rise", balance.rose())
    }
    :total_and_any_changes => {
      check.expects_total("first", [balance.at(0), balance.at(1)], 0)
      check.expects("changes", balance, size / 2 - 2)
    }
  }
}

fn allow(edit check: Check<Int, Int>, balance: Balance, shape: Shape, shortfall: Int) {
  last = size / 4 - shortfall
  match shape {
    :one => check.allows(balance, size / 4 + last)
    :by_sign => {
      check.allows(balance.rose(), size / 4)
      check.allows(balance.fell(), last)
    }
    :by_transfer => {
      check.allows(balance.matching(change => change.key % 4 < 2), size / 4)
      check.allows(balance.matching(change => change.key % 4 >= 2), last)
    }
    :overlapping => {
      check.allows(balance.matching(change => change.key % 3 != 0), size / 4)
      check.allows(balance.matching(change => change.key % 3 != 1), last)
    }
    :one_and_many => {
      for key in size / 2..size by 2 { check.allows(balance.at(key), 1) }
      check.allows(balance, last)
    }
  }
}

fn confirm(rival: Rival, shape: Shape, shortfall: Int) {
  var check = transfers()
  balance = check.number("balance", n => n)
  declare(edit check, balance, rival)
  allow(edit check, balance, shape, shortfall)
  confirm_counts("{rival}, {shape}, {shortfall} short", check.report(), 0, shortfall)
}

// Each of a hundred links has a choice of two transfers, and the limits have room for the rest only
// if they choose well.
fn small_links() {
  var check = transfers()
  balance = check.number("balance", n => n)
  for first in 0..400 by 4 {
    own = balance.matching(change => first <= change.key < first + 4)
    check.expects_opposite("{first}", own, own)
  }

  check.allows(balance.matching(change => change.key % 4 < 2), size / 2 - 120)
  check.allows(balance.matching(change => change.key % 4 >= 2), size / 2 - 80)
  check.verify()
}

// There's one rise too many, and the only fall is the total's, so its allowance covers nothing.
fn idle_allowance() {
  keys = List.filled_by(size, key => key)
  after = Map.of(keys, key => (key, if key == 0 { -3 } else { 1 }))
  var check = Check(Map.of(keys, key => (key, 0)), after)
  n = check.number("n", row => row)
  check.expects_total("payroll", [n.at(0), n.at(1), n.at(2), n.at(3)], 0)
  check.expects("rises", n.rose(), times: 50_000)
  check.allows(n.rose().matching(change => change.key % 2 == 0), limit: 24_998)
  check.allows(n.rose().matching(change => change.key % 2 == 1), limit: 24_997)
  check.allows(n.fell(), limit: 1)
  report = check.report()
  if not report.unmet().is_empty() or report.side_effects().map(change => change.amount()) != [1] {
    fail wrong_report("idle allowance", "{report}")
  }
}

fn main() {
  evictions(size, "only the expected things changed")
  evictions(size - 1, "side effect: 100000: removed")
  small_links()
  idle_allowance()
  for rival in Rival.all {
    for shape in Shape.all {
      for shortfall in 0..2 { confirm(rival, shape, shortfall) }
    }
  }
}
