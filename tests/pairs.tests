// One link between two changes, on more records than the exhaustive models can take.

import onlychanged { Check }

// Records 0 to `size` - 1 each gain 1.
fn gains(size: Size) -> Check<Int, Int> {
  keys = List.filled_by(size, key => key)
  Check(Map.of(keys, key => (key, 0)), Map.of(keys, key => (key, 1)))
}

test "eight owners of three accounts each can't make nine pairs" {
  var check = gains(24)
  balance = check.number("balance", balance => balance)
  check.expects_linked(
    "two accounts of one owner",
    [balance, balance],
    pair => pair[0].key != pair[1].key and pair[0].key % 8 == pair[1].key % 8,
    times: 9,
  )

  expect check.report().unmet().map(outcome => outcome.found) == [8]
}
