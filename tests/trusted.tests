// What trusting the accessors excuses in a public row that holds private records or collections.

import onlychanged { Check, Compared }

const passed = "only the expected things changed"

type Account { balance: Int = 0, owner: Text = "ann" }

data Row { id: Int = 1, note: Text = "", inner: Account = Account {}, other: Account = Account {} }

const gained = Account { balance: 3 }

fn unseen(key: Int, field: Str) -> Text {
  "side effect: {key}: {field} changed, unseen by any accessor"
}

fn expect_rise(edit check: Check<Int, Row>) {
  check.expects("gains 3", check.number("inner.balance", row => row.inner.balance).at(1).by(3))
}

type Trust = first | last | absent

fn report_on(after: Row, trust: Trust) -> Text {
  var check = Check.of_lists([Row {}], [after], row => row.id)
  if trust is :first { check.trusts_accessors() }
  expect_rise(edit check)
  _ = check.field("inner.owner", row => row.inner.owner)
  if trust is :last { check.trusts_accessors() }
  "{check.report()}"
}

test "trust reaches a private record inside a public row, wherever it's declared" {
  expect report_on(Row { inner: gained }, each(:first, :last)) == passed
  expect report_on(Row { inner: gained }, :absent) == unseen(1, "inner")
}

test "damage that an accessor sees in it is the only line" {
  robbed = Row { inner: Account { balance: 3, owner: "thief" } }
  expect report_on(robbed, :last) == `side effect: 1: inner.owner "ann" -> "thief"`
}

test "its accessors excuse neither a public field nor another private record" {
  robbed = Row { note: "paid", inner: gained, other: Account { owner: "thief" } }
  expect report_on(robbed, :last).lines() == [unseen(1, "note"), unseen(1, "other")]
}

test "nor the same field in a row where they saw no change" {
  after = [Row { inner: gained }, Row { id: 2, inner: Account { owner: "thief" } }]
  var check = Check.of_lists([Row {}, Row { id: 2 }], after, row => row.id)
  expect_rise(edit check)
  check.trusts_accessors()
  expect "{check.report()}" == unseen(2, "inner")
}

data Holder<Inner> { id: Int = 1, inner: Inner }

// The report of a check that trusts one accessor, and allows every change that it sees.
fn trusting<Inner: Compared + Copy + Owned>(
  take before: Inner,
  take after: Inner,
  name: Str,
  number_of: fn(Inner) -> Int?,
) -> Text {
  var check = Check.of_lists([Holder { inner: before }], [Holder { inner: after }], row => row.id)
  check.allows(check.number(name, row => number_of(row.inner)))
  check.trusts_accessors()
  "{check.report()}"
}

test "nor a record that appears or vanishes" {
  expect trusting<Account?>(none, gained, "inner.balance", it => it?.balance) == unseen(1, "inner")
  expect trusting<Account?>(gained, none, "inner.balance", it => it?.balance) == unseen(1, "inner")
}

data Tagged { id: Int = 1, tags: List<Int> }

test "trust reaches a collection in a field" {
  var check = Check.of_lists([Tagged { tags: [1] }], [Tagged { tags: [1, 2] }], row => row.id)
  check.expects("one more", check.number("tags.size", row => row.tags.size).by(1))
  expect "{check.report()}" == unseen(1, "tags")
  check.trusts_accessors()
  expect "{check.report()}" == passed
}
