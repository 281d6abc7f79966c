// Rows with private fields, which can only be compared as a whole.

import onlychanged { Check, Compared }

const doubt = "side effect: 1: may have other changes, since its fields are hidden"

type Account { id: Int = 1, balance: Int = 0, owner: Text = "ann" }

fn compare(before: [Account], after: [Account]) -> Check<Int, Account> {
  Check.of_lists(before, after, account => account.id)
}

fn expect_rise<Row: Compared + Copy + Owned>(
  edit check: Check<Int, Row>,
  balance_of: fn(Row) -> Int,
) {
  balance = check.number("balance", row => balance_of(row))
  check.expects("gains 3", balance.at(1).by(3))
}

test "an expected change doesn't hide damage to a private field" {
  var check = compare([Account {}], [Account { balance: 3, owner: "thief" }])
  expect_rise(edit check, account => account.balance)
  expect "{check.report()}" == doubt
}

type Mixed { pub id: Int = 1, pub balance: Int = 0, pub owner: Text = "ann", pin: Int = 0 }

test "one private field hides the public ones too" {
  var check = Check.of_lists([Mixed {}], [Mixed { balance: 3, owner: "thief" }], row => row.id)
  expect_rise(edit check, row => row.balance)
  expect "{check.report()}" == doubt
}

type Entity { id: Int = 1, balance: Int = 0, owner: Text = "ann" }

Entity is Equal {
  fn equals(self, other: Entity) -> Bool { @id == other.id }
}

test "a row is in doubt even if its own == sees no change" {
  var check = Check.of_lists([Entity {}], [Entity { balance: 3, owner: "thief" }], row => row.id)
  expect_rise(edit check, row => row.balance)
  expect "{check.report()}" == doubt
}
