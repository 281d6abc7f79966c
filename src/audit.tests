import ./total { Term }

// The link is met by 0 with 1, by 2 with 3, or by 3 with itself, and the other by 0 or 2.
fn audit(link: [Group], plain: [Group]) -> List<Size?>? {
  expectations = [
    Expectation { label: "link", pattern: [[[0], [1]], [[2, 3], [3]]], times: 1 },
    Expectation { label: "plain", pattern: [[[0, 2]]], times: 1 },
  ]

  claimants(expectations, [copy link, copy plain], 4)
}

test "a right answer gives each change's claimant" {
  expect audit([[0, 1]], [[2]]) is some([some(0), some(0), some(1), none])
  expect audit([], []) is some([none, none, none, none])
}

test "a change can't be claimed twice" {
  expect audit([[0, 1]], [[0]]) is none
  expect audit([[3, 3]], []) is none
}

test "a group has to fit one way, at every end" {
  expect audit([[0, 3]], []) is none
  expect audit([[1, 0]], []) is none
  expect audit([[0]], []) is none
  expect audit([[]], []) is none
  expect audit([], [[1]]) is none
}

test "an expectation can't claim more than it asked for" { expect audit([], [[0], [2]]) is none }

// A total of 0, in which changes 0 and 1 are one group and change 2 is another.
fn is_accepted(amounts: [Int], owners: [Size?]) -> Bool {
  terms = List.filled_by(3, change => {
    Term { change, amount: Integer.from_int(amounts[change]), group: change / 2 }
  })

  adds_up(Total { target: 0, terms, groups: [some("a"), some("b")] }, 0, owners)
}

test "a total claims a group just if it adds up" {
  expect is_accepted([5, -5, 1], [some(0), some(0), none])
  expect not is_accepted([5, -5, 1], [some(0), some(0), some(0)])
  expect not is_accepted([5, -5, 1], [none, none, none])
}

test "a total can only leave out what another expectation claims" {
  expect is_accepted([0, 7, 1], [some(0), some(1), none])
  expect not is_accepted([0, 7, 1], [some(0), none, none])
}

// One limit has room for two of changes 0 to 3, and another for change 0. Change 1 isn't left.
fn is_covering(first: [Int], second: [Int]) -> Bool {
  limits = [Limit { changes: [0, 1, 2, 3], most: 2 }, Limit { changes: [0, 5], most: 1 }]
  covered(limits, [copy first, copy second], [true, false, true, true, true, true]) is not none
}

test "a limit covers no more than it may, and only its own changes that are left" {
  expect is_covering([2, 3], [0]) and is_covering([0, 2], [5])
  expect not is_covering([0, 2, 3], [5])
  expect not is_covering([0, 1], [5])
  expect not is_covering([0, 2], [4])
}

test "a limit turns a change away only if it's full of earlier ones, which no other covers" {
  expect not is_covering([2], [0])
  expect not is_covering([0, 3], [5])
  expect not is_covering([0, 2], [0])
}
