// Amounts for records that come or go.

import onlychanged { Check }
import ./accounts { check_balances }
import ./helpers { expect_panic, passed }

test "a fall can be the opposite of a new record, which is still one change" {
  var check = check_balances([("ann", 100)], [("ann", 85), ("eve", 15)])
  balance = check.number("balance", account => account.balance)
  opened = check.added().worth(account => account.balance)
  check.expects_opposite("opened", balance.at("ann"), opened.by(15))
  check.verify()
  check.expects("a new record", check.added())
  expect not check.report().passed()
}

test "a new record rises to its worth, and a removed one falls from it" {
  worth = each(-4, 0, 4)
  is_added = each(true, false)
  check = if is_added {
    check_balances([], [("a", worth)])
  } else {
    check_balances([("a", worth)], [])
  }

  plain = if is_added { check.added() } else { check.removed() }
  valued = plain.worth(account => account.balance)
  amount = if is_added { worth } else { -worth }
  for (selection, is_selected) in [
    (valued.by(amount), true),
    (valued.by(amount + 1), false),
    (valued.rose(), amount > 0),
    (valued.fell(), amount < 0),
    (valued.at("a").matching(change => change.amount() == amount), true),
    (valued.matching(change => change.kind is :added), is_added),
    (valued.worth(_ => none).by(amount), false),
    (plain.by(amount), false),
  ] {
    var trial = copy check
    trial.allows(selection)
    expect "{trial.report()}"
      == if is_selected {
        passed
      } else {
        "side effect: \"a\": {if is_added { "added" } else { "removed" }}"
      }
  }
}

test "a record that's worth 0 is nothing's opposite" {
  worth = each(0, 1)
  var check = check_balances([("a", worth)], [("b", worth)])
  closed = check.removed().worth(account => account.balance)
  check.expects_opposite("moved", closed, check.added().worth(account => account.balance))
  expect check.report().passed() == (worth != 0)
}

test "each end of a link sees the worth that its own selection gives" {
  var check = check_balances([], [("a", 2), ("b", 3)])
  ends = [
    check.added().worth(account => account.balance),
    check.added().worth(account => 10 * account.balance),
  ]

  sum = each(5, 23, 32, 50)
  check.expects_linked("opened", ends, legs => legs.sum(leg => leg.amount()) == sum)
  expect check.report().passed() == (sum is 23 | 32)
}

test "a removed record's amount needn't fit an i128" {
  lowest = i128.min_value()
  var check = Check(Map.of_pairs([(1, lowest)]), Map.of_pairs([(2, lowest)]))
  closed = check.removed().worth(n => n)
  check.expects_opposite("moved", closed.rose(), check.added().worth(n => n))
  check.verify()
}

test "a change to a field can't be given a worth" {
  expect_panic(() => {
    var check = check_balances([("a", 0)], [("a", 3)])
    _ = check.number("balance", account => account.balance).worth(account => account.balance)
  })
}

test "a record with no worth has no amount to ask for" {
  expect_panic(() => {
    _ = check_balances([], [("a", 3)]).added().matching(change => change.amount() == 3)
  })
}

test "in a report, a number's kind has an amount, and a new record's has none despite its worth" {
  var check = Check(Map.of_pairs([(1, 10)]), Map.of_pairs([(1, 7), (2, 4)]))
  _ = check.number("n", n => n)
  check.allows(check.added().worth(n => n))
  amounts = Map.of(check.report().findings, found => (found.change.key, found.change.kind.amount()))
  expect amounts.size == 2 and amounts[1] == -3 and amounts[2] is none
}
