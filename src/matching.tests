test "a broad demand leaves a narrow one its only candidate" {
  broad = Demand { candidates: [0, 1, 2], count: 2 }
  narrow = Demand { candidates: [0], count: 1 }
  expect fill([broad, narrow], [false; 3]) is some([[1, 2], [0]])
  expect fill([narrow, broad], [false; 3]) is some([[0], [1, 2]])
}

test "two demands can't share one change" {
  demand = Demand { candidates: [0], count: 1 }
  expect fill([demand, demand], [false]) is none
}

test "an allowed change is taken only when it's needed" {
  expect fill([Demand { candidates: [0, 1], count: 1 }], [true, false]) is some([[1]])
  expect fill([Demand { candidates: [0, 1], count: 2 }], [true, false]) is some([[0, 1]])
}

test "a demand may ask for nothing, or for far too much" {
  expect fill([], []) is some([])
  expect fill([Demand { candidates: [0], count: 0 }], [false]) is some([[]])
  expect fill([Demand { candidates: [0], count: 1 << 40 }], [false]) is none
}

test "a long chain of demands all move over for the last" {
  var demands = List.filled_by(5000, i => Demand { candidates: [i, i + 1], count: 1 })
  demands.push(Demand { candidates: [0], count: 1 })
  expect fill(demands, [false; 5001]) is some([[1], [2], .., [5000], [0]])
}
