fn wanting(label: Str, times: Size, candidates: [Int]) -> Expectation {
  Expectation { label, pattern: pattern.single(candidates), times }
}

test "overlapping expectations are both met, in either order" {
  broad = wanting("broad", 1, [0, 1])
  narrow = wanting("narrow", 1, [0])
  expect assign([broad, narrow], [false; 2]) is [[[1]], [[0]]]
  expect assign([narrow, broad], [false; 2]) is [[[0]], [[1]]]
}

test "the vaguer expectation is blamed, and keeps what's left" {
  expectations = [wanting("broad", 3, [0, 1, 2]), wanting("narrow", 1, [1])]
  expect assign(expectations, [false; 3]) is [[[0], [2]], [[1]]]
}

test "a hopeless expectation doesn't starve one that can be met" {
  expectations = [wanting("hopeless", 2, [0]), wanting("possible", 2, [0, 1])]
  expect assign(expectations, [false; 2]) is [[], [[0], [1]]]
}

test "a tie goes by label, and not by order" {
  a = wanting("a", 1, [0])
  b = wanting("b", 1, [0])
  expect assign([a, b], [false]) is [[[0]], []]
  expect assign([b, a], [false]) is [[], [[0]]]
}

test "the largest counts don't overflow" {
  expectations = List.filled(200, wanting("greedy", 1 << 56, [0]))
  expect assign(expectations, [false]).flatten() is [[0]]
}

expect assign([], [false]).is_empty()

test "a broad expectation doesn't stall the blame of 20,000 others that fall short" {
  orders = List.filled_by(20_000, order => wanting("order {order}", 2, [order]))
  broad = wanting("one more line", 1, List.filled_by(20_001, line => line))
  expect assign(orders + [broad], [false; 20_001])
    == List.filled_by(20_001, line => [[line].list()].list())
}
