// The link is met by 0 with 1, by 2 with 3, or by 3 with itself, and the other by 0 or 2.
fn audit(link: [Group], plain: [Group]) -> List<Size?>? {
  expectations = [
    Expectation { label: "link", pattern: [[[0], [1]], [[2, 3], [3]]], times: 1 },
    Expectation { label: "plain", pattern: [[[0, 2]]], times: 1 },
  ]

  claimants(expectations, [copy link, copy plain], 4)
}

test "a right answer gives each change's claimant" {
  expect audit([[0, 1]], [[2]]) is some([some(0), some(0), some(1), none])
  expect audit([], []) is some([none, none, none, none])
}

test "a change can't be claimed twice" {
  expect audit([[0, 1]], [[0]]) is none
  expect audit([[3, 3]], []) is none
}

test "a group has to fit one way, at every end" {
  expect audit([[0, 3]], []) is none
  expect audit([[1, 0]], []) is none
  expect audit([[0]], []) is none
  expect audit([[]], []) is none
  expect audit([], [[1]]) is none
}

test "an expectation can't claim more than it asked for" { expect audit([], [[0], [2]]) is none }
