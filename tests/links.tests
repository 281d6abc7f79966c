import ./accounts { check_balances }

test "a transfer that loses a cent is unmet, and shows both amounts" {
  var check = check_balances([("a", 50), ("b", 0)], [("a", 20), ("b", 29)])
  balance = check.number("balance", account => account.balance)
  check.expects_opposite("transfer", balance.at("a"), balance.at("b"))
  expect "{check.report()}" == """
    unmet: transfer (found 0 of 1)
    side effect: "a": balance 50 -> 20 (-30)
    side effect: "b": balance 0 -> 29 (+29)
    """
}

test "a transfer may go either way, unless an end is narrowed" {
  var check = check_balances([("a", 0), ("b", 5)], [("a", 5), ("b", 0)])
  balance = check.number("balance", account => account.balance)
  is_narrowed = each(false, true)
  payer = if is_narrowed { balance.at("a").fell() } else { balance.at("a") }
  check.expects_opposite("transfer", payer, balance)
  expect check.report().passed() != is_narrowed
}

test "amounts that only cancel when they wrap aren't opposite" {
  var check = check_balances([("a", 0), ("b", 0)], [("a", Int.min_value()), ("b", Int.min_value())])
  balance = check.number("balance", account => account.balance)
  check.expects_opposite("transfer", balance, balance)
  expect check.report().unmet().size == 1
}

test "a vague link leaves the pair that later expectations need" {
  var check = check_balances(
    [("a", 5), ("b", 0), ("c", 7), ("d", 0)],
    [("a", 0), ("b", 5), ("c", 0), ("d", 7)],
  )
  balance = check.number("balance", account => account.balance)
  check.expects_opposite("some transfer", balance, balance)
  check.expects("some fall", balance.fell())
  check.expects("this rise", balance.at(each("b", "d")))
  check.verify()
}

test "three amounts can be required to balance" {
  fee = each(1, 2, 3)
  var check =
    check_balances([("a", 10), ("b", 0), ("bank", 0)], [("a", 0), ("b", 8), ("bank", fee)])
  balance = check.number("balance", account => account.balance)
  ends = [balance.at("a"), balance.rose(), balance.at("bank")]
  check.expects_linked("payment with a fee", ends, legs => legs.sum(leg => leg.amount()) == 0)
  expect check.report().passed() == (fee == 2)
}

test "a new row can be linked to an amount" {
  deposit = each(4, 5)
  var check = check_balances([("a", 10)], [("a", 6), ("savings", deposit)])
  balance = check.number("balance", account => account.balance)
  ends = [check.added(), balance.at("a")]
  check.expects_linked("opened from a", ends, pair => pair[0].row().balance == -pair[1].amount())
  expect check.report().passed() == (deposit == 4)
}
