fn wanting(label: Str, times: Size, candidates: [Int]) -> Expectation {
  Expectation { label, pattern: pattern.single(candidates), times }
}

test "overlapping expectations are both met, in either order" {
  broad = wanting("broad", 1, [0, 1])
  narrow = wanting("narrow", 1, [0])
  expect assign([broad, narrow], [false; 2]) is [[[1]], [[0]]]
  expect assign([narrow, broad], [false; 2]) is [[[0]], [[1]]]
}

test "the vaguer expectation is blamed, and keeps what's left" {
  expectations = [wanting("broad", 3, [0, 1, 2]), wanting("narrow", 1, [1])]
  expect assign(expectations, [false; 3]) is [[[0], [2]], [[1]]]
}

test "a hopeless expectation doesn't starve one that can be met" {
  expectations = [wanting("hopeless", 2, [0]), wanting("possible", 2, [0, 1])]
  expect assign(expectations, [false; 2]) is [[], [[0], [1]]]
}

test "a tie goes by label, and not by order" {
  a = wanting("a", 1, [0])
  b = wanting("b", 1, [0])
  expect assign([a, b], [false]) is [[[0]], []]
  expect assign([b, a], [false]) is [[], [[0]]]
}

test "the largest counts don't overflow" {
  expectations = List.filled(200, wanting("greedy", 1 << 56, [0]))
  expect assign(expectations, [false]).flatten() is [[0]]
}

expect assign([], [false]).is_empty()

test "a broad expectation doesn't stall the blame of 20,000 others that fall short" {
  orders = List.filled_by(20_000, order => wanting("order {order}", 2, [order]))
  broad = wanting("one more line", 1, List.filled_by(20_001, line => line))
  expect assign(orders + [broad], [false; 20_001])
    == List.filled_by(20_001, line => [[line].list()].list())
}

// What goes wrong in each of many records, whose changes are `at` and the next.
type Mistake = too_few | two_for_one | link_loses_an_end | link_too_few | neighbors_too_few

fn Mistake.expectations(self, at: Int) -> List<Expectation> {
  link = Expectation { label: "link {at}", pattern: [[[at], [at + 1]]], times: 1 }
  match self {
    :too_few => [wanting("{at}", 3, [at, at + 1])]
    :two_for_one => [wanting("a", 1, [at]), wanting("b", 1, [at]), wanting("c", 1, [at + 1])]
    :link_loses_an_end => [wanting("{at}", 1, [at]), link]
    :link_too_few => [Expectation { ..link, times: 2 }]
    :neighbors_too_few => [wanting("{at}", 4, [at, at + 1, at + 2])]
  }
}

test "whatever goes wrong in every record, it's blamed soon beside broad expectations" {
  records = 5000
  mistake = each(Mistake.all)
  changes = List.filled_by(2 * records + 10, change => change)
  narrow = List.filled_by(records, record => mistake.expectations(2 * record)).flatten()

  // They fit beside the rest, or take what those that fall short would have, or are hopeless.
  times: Size = each(2, records / 2, 3 * records)
  broad = [wanting("all", times, changes), wanting("most", times, changes[1..])][..each(1, 2)]
  claims = assign(narrow + broad, List.filled(changes.size, false))

  // Those that fall short still take what they can, which for a link may be nothing.
  claimed = Set.of(claims.flatten().flatten())
  expect claimed.size == claims.flatten().flatten().size
  if times == 3 * records {
    expect claimed.size == changes.size
  } else if mistake is :two_for_one and times > 10 {
    // The narrower ones that can be met come first, and leave just the changes outside the records.
    expect claimed.size == changes.size and claims[narrow.size..].flatten().size == 10
  } else {
    expect claims[narrow.size..].all(groups => groups.size == times)
    expect mistake is :link_loses_an_end or changes[..2 * records].all(id => claimed.has(id))
  }
}
