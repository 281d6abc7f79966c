fn updated(take kind: Kind) -> Change<Text, Int> {
  Change { key: "ann", kind, before: 1, after: 2 }
}

test "amounts are exact at the ends of the range" {
  expect updated(:number("n", Int.min_value(), Int.max_value())).amount() == (1 << 64) - 1
  expect updated(:number("n", u64.max_value(), Int.min_value())).amount() == 1 - 3 * (1 << 63)
}

expect "{updated(:number("balance", 10, 13))}" == `"ann": balance 10 -> 13 (+3)`
expect "{updated(:number("balance", 10, 7))}" == `"ann": balance 10 -> 7 (-3)`
expect "{updated(:unwatched("owner"))}" == `"ann": owner changed, unseen by any accessor`

expect updated(:unwatched("")).row() == 2
expect Change<Int, Int> { key: 0, kind: :removed, before: 1, after: none }.row() == 1
