// The claims would hold of a check that never passed, so these show that the right states do.

fn accounts(balances: [Int]) -> Map<Int, Account> {
  Map.of_pairs(
    List.filled_by(balances.size, key => (key, Account { balance: balances[key], owner: "ann" }))
  )
}

test "a deposit passes just for its exact amount, however large the balances" (from: Int, to: Int) {
  amount = to.checked_sub(from) else return
  expect passes_deposit(accounts([from, 7]), accounts([to, 7]), 0, amount) == (amount != 0)
  expect not passes_deposit(accounts([from, 7]), accounts([to, 7]), 0, amount ^ 1)
}

test "a transfer passes if the money arrives" {
  expect passes_transfer(accounts([9, 0]), accounts([4, 5]), 0, 1)
  expect not passes_transfer(accounts([9, 0]), accounts([4, 4]), 0, 1)
}

test "books pass if a split payment arrives in full" {
  expect passes_books(accounts([9, 0, 0]), accounts([4, 2, 3]))
  expect not passes_books(accounts([9, 0, 0]), accounts([4, 2, 4]))
}

test "two evictions pass, and three don't" {
  kept = each(0..5)
  expect passes_evictions(accounts([7; 4]), accounts(List.filled(kept, 7))) == (kept >= 2)
}

expect not passes_twice(accounts([0]), accounts([3]), 0)

test "private records pass if they're untouched" {
  private = Map.of_pairs([(1, Private { balance: 3, owner: "ann" })])
  expect passes_private(private, private)

  nested = Map.of_pairs([(1, Holder { inner: Entity { id: 1, balance: 3, owner: "ann" } })])
  expect passes_nested(nested, nested)
}

test "trusted accessors pass a change to the record that they look into" {
  empty = Private { balance: 0, owner: "ann" }
  wallet = Wallet { note: "", inner: empty, other: empty }
  paid = Wallet { ..wallet, inner: Private { balance: 3, owner: "ann" } }
  expect passes_trusted(Map.of_pairs([(1, wallet)]), Map.of_pairs([(1, paid)]))
}
