// Failing checks in which some room goes unused. A search that counts on it fails these by their
// time limit.

import onlychanged { Check }

fn changing(size: Size, amount_of: fn(Int) -> Int) -> Check<Int, Int> {
  keys = List.filled_by(size, key => key)
  Check(Map.of(keys, key => (key, 0)), Map.of(keys, key => (key, amount_of(key))))
}

test "an allowance for a fall that a total claims doesn't stall the report" {
  odd_limit: Size = each(97, 98)
  var check = changing(400, key => if key == 0 { -3 } else { 1 })
  n = check.number("n", row => row)
  check.expects_total("payroll", [n.at(0), n.at(1), n.at(2), n.at(3)], 0)
  check.expects("rises", n.rose(), times: 200)
  check.allows(n.rose().matching(change => change.key % 2 == 0), limit: 98)
  check.allows(n.rose().matching(change => change.key % 2 == 1), limit: odd_limit)
  check.allows(n.fell(), limit: 1)
  report = check.report()
  expect report.unmet().is_empty()
  expect report.side_effects().map(change => change.amount()) == List.filled(98 - odd_limit, 1)
}
