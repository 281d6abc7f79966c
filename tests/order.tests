// The order of the accessors decides how changes are numbered, which mustn't decide a tie.

import onlychanged { Check }

data Row { a: Int = 0, b: Int = 0, c: Int = 0 }

test "of two links that are alike but for their fields, the same one is always blamed" {
  var check = Check(Map.of_pairs([(1, Row {})]), Map.of_pairs([(1, Row { a: -1, b: 1, c: 1 })]))
  a = check.number("a", row => row.a)
  for name in each(["b", "c"], ["c", "b"]) {
    rise = check.number(name, row => if name == "b" { row.b } else { row.c })
    check.expects_opposite("moved", a, rise)
  }

  expect "{check.report()}" == "unmet: moved (found 0 of 1)\nside effect: 1: c 0 -> 1 (+1)"
}
