fn shares(limits: [Limit], change_count: Size) -> List<List<Int>> {
  share_out(limits, List.filled(change_count, true))
}

test "a limit covers the first of those that are left" {
  limit = Limit { changes: [3, 2, 1, 0], most: 2 }
  expect share_out([limit], [true, false, true, true, true]) == [[0, 2]]
}

test "a long chain of changes all move over for the last" {
  limits = List.filled_by(5001, at => {
    Limit { changes: if at == 0 { [0, 5000] } else { [at - 1, min(at, 4999)] }, most: 1 }
  })

  expect shares(limits, 5001) is [[5000], [0], [1], .., [4999]]
}
