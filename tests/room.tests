// Failing checks in which some room goes unused. A search that counts on it fails these by their
// time limit.

import onlychanged { Check }

fn changing(size: Size, amount_of: fn(Int) -> Int) -> Check<Int, Int> {
  keys = List.filled_by(size, key => key)
  Check(Map.of(keys, key => (key, 0)), Map.of(keys, key => (key, amount_of(key))))
}

test "an allowance for a fall that a total claims doesn't stall the report" {
  odd_limit: Size = each(97, 98)
  var check = changing(400, key => if key == 0 { -3 } else { 1 })
  n = check.number("n", row => row)
  check.expects_total("payroll", [n.at(0), n.at(1), n.at(2), n.at(3)], 0)
  check.expects("rises", n.rose(), times: 200)
  check.allows(n.rose().matching(change => change.key % 2 == 0), limit: 98)
  check.allows(n.rose().matching(change => change.key % 2 == 1), limit: odd_limit)
  check.allows(n.fell(), limit: 1)
  report = check.report()
  expect report.unmet().is_empty()
  expect report.side_effects().map(change => change.amount()) == List.filled(98 - odd_limit, 1)
}

// What else is declared about the falls, none of which can help with the rises.
type Aside =
  | nothing
  | limit_on_the_total
  | limit_on_each
  | roomy_limit
  | rival_with_a_limit
  | rival_of_allowed_changes

// The first keys are the total's: a fall, and then `paid` rises. The last ten are falls, and the
// rest are rises. The total has to give `spare` of its rises to the broad expectation.
test "however room goes unused, a check that's short of some reports just that many side effects" {
  (paid, spare) = each((3, 0), (3, 1), (14, 0), (14, 2))
  (shortfall, aside) = (each(0, 1, 2), each(Aside.all))
  var check = changing(600, key => if key == 0 { -30 } else if key < 590 { 1 } else { -1 })
  n = check.number("n", row => row)
  payroll = n.matching(change => change.key <= paid)
  check.expects_total("payroll", [payroll], paid - spare - 30)
  check.expects("rises", n.rose(), times: 300)
  left = 589 - (paid - spare) - 300 - shortfall
  check.allows(n.rose().matching(change => change.key % 2 == 0), limit: left / 3)
  check.allows(n.rose().matching(change => change.key % 2 == 1), limit: left - left / 3)

  others = n.by(-1)
  if aside is not :roomy_limit | :rival_with_a_limit { check.allows(others) }
  match aside {
    :nothing => {}
    :limit_on_the_total => check.allows(payroll, limit: 5)
    :limit_on_each => for key in 0..=paid { check.allows(n.at(key), limit: 1) }
    :roomy_limit => check.allows(n.fell(), limit: 1000)
    :rival_with_a_limit => {
      check.expects("falls", n.fell(), times: 6)
      check.allows(others, limit: 10)
    }
    :rival_of_allowed_changes => check.expects("falls", n.fell(), times: 6)
  }

  report = check.report()
  expect report.unmet().is_empty()
  expect report.side_effects().map(change => change.amount()) == List.filled(shortfall, 1)
}
