expect single([4, 7]) is [[[4, 7]]]

test "candidates with the same partners share a way" {
  ways = linked([[0, 1, 2], [3, 4, 5]], group => group[0] % 2 == group[1] % 2)
  expect ways is [[[0, 2], [4]], [[1], [3, 5]]]
  expect candidates(ways).size == 6
}

test "a link can have three ends" {
  ways = linked([[1, 2], [3, 4], [6, 9]], group => group[0] + group[1] == group[2])
  expect ways is [[[2], [4], [6]]]
}

test "a link with an empty end can't be met" { expect linked([[1], []], _ => true).is_empty() }

test "opposite amounts are paired once, when both ends have the same candidates" {
  amounts: List<(Int, List<Int>)> = [(5, [0, 1]), (-5, [2]), (7, [3])]
  by_amount = Map.of(amounts, ((amount, changes)) => (Integer.from_int(amount), changes))
  expect opposite(by_amount, by_amount) is [[[0, 1], [2]]]
}

expect without([[[0, 1], [2]], [[3], [1]]], Set.of([1])) is [[[0], [2]]]
