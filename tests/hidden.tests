// Rows with private fields, which can only be compared as a whole.

import onlychanged { Check, Compared }

const doubt = "side effect: 1: may have other changes, since its fields are hidden"

type Account { id: Int = 1, balance: Int = 0, owner: Text = "ann" }

fn compare(before: [Account], after: [Account]) -> Check<Int, Account> {
  Check.of_lists(before, after, account => account.id)
}

fn expect_rise<Row: Compared + Copy + Owned>(
  edit check: Check<Int, Row>,
  balance_of: fn(Row) -> Int,
) {
  balance = check.number("balance", row => balance_of(row))
  check.expects("gains 3", balance.at(1).by(3))
}

test "an expected change doesn't hide damage to a private field" {
  var check = compare([Account {}], [Account { balance: 3, owner: "thief" }])
  expect_rise(edit check, account => account.balance)
  expect "{check.report()}" == doubt
}

test "an undamaged row is in doubt too, until its whole record is allowed" {
  var check = compare([Account {}], [Account { balance: 3 }])
  balance = check.number("balance", account => account.balance)
  check.expects("gains 3", balance.at(1).by(3))
  expect "{check.report()}" == doubt
  check.allows(balance)
  check.allows_record(2)
  expect "{check.report()}" == doubt
  check.allows_record(1)
  check.verify()
}

test "no expectation can claim the doubt" {
  var check = compare([Account {}], [Account { balance: 3 }])
  check.expects("anything", check.number("balance", account => account.balance), times: 2)
  expect "{check.report()}" == "unmet: anything (found 1 of 2)\n{doubt}"
}

test "a record is doubted once, however many accessors see it change" {
  var check = compare([Account {}], [Account { balance: 3, owner: "thief" }])
  expect_rise(edit check, account => account.balance)
  _ = check.field("owner", account => account.owner)
  expect "{check.report()}".lines() == [`side effect: 1: owner "ann" -> "thief"`, doubt]
}

test "a record in which no accessor saw a change gets only the line that says so" {
  var check = compare(
    [Account {}, Account { id: 2, owner: "bob" }, Account { id: 3 }],
    [Account { balance: 3 }, Account { id: 2, owner: "thief" }, Account { id: 3 }],
  )
  expect_rise(edit check, account => account.balance)
  expect "{check.report()}".lines() == [doubt, "side effect: 2: changed, unseen by any accessor"]
}

test "added, removed and unchanged records aren't in doubt" {
  var check = compare([Account {}, Account { id: 2 }], [Account {}, Account { id: 3 }])
  _ = check.number("balance", account => account.balance)
  check.expects("one goes", check.removed())
  check.expects("one comes", check.added())
  check.verify()
}

test "a row that's just a whole number isn't in doubt" {
  var check = Check(Map.of_pairs([(1, 0)]), Map.of_pairs([(1, 3)]))
  expect_rise(edit check, number => number)
  check.verify()
}

type Opened { id: Int = 1, balance: Int = 0, owner: Text = "ann" }

Opened is Compared { may read }

fn opened_report(owner: Str) -> Text {
  var check = Check.of_lists([Opened {}], [Opened { balance: 3, owner }], row => row.id)
  expect_rise(edit check, row => row.balance)
  "{check.report()}"
}

test "opening a row's fields settles the doubt" {
  expect opened_report("thief") == "side effect: 1: owner changed, unseen by any accessor"
  expect opened_report("ann") == "only the expected things changed"
}

type Mixed { pub id: Int = 1, pub balance: Int = 0, pub owner: Text = "ann", pin: Int = 0 }

test "one private field hides the public ones too" {
  var check = Check.of_lists([Mixed {}], [Mixed { balance: 3, owner: "thief" }], row => row.id)
  expect_rise(edit check, row => row.balance)
  expect "{check.report()}" == doubt
}

type Entity { id: Int = 1, balance: Int = 0, owner: Text = "ann" }

Entity is Equal {
  fn equals(self, other: Entity) -> Bool { @id == other.id }
}

test "a row is in doubt even if its own == sees no change" {
  var check = Check.of_lists([Entity {}], [Entity { balance: 3, owner: "thief" }], row => row.id)
  expect_rise(edit check, row => row.balance)
  expect "{check.report()}" == doubt
}
