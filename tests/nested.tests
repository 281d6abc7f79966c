// Public rows that hold a record with private fields.

import ./helpers { doubt, one_row, unseen }

type Entity { id: Int = 1, balance: Int = 0, owner: Text = "ann" }

Entity is Equal {
  fn equals(self, other: Entity) -> Bool { @id == other.id }
}

type Private { balance: Int = 0, owner: Text = "ann" }

data Row<Inner> { inner: Inner, visits: Int = 0, tags: List<Int> = [], roles: Set<Int> = Set() }

test "damage beside an expected change fails the check, though the record's == misses both" {
  robbed = Row { inner: Entity { balance: 3, owner: "thief" }, visits: each(0, 1) }
  var check = one_row(Row { inner: Entity {} }, robbed)
  balance = check.number(each("inner.balance", "balance", "inner"), row => row.inner.balance)
  check.expects("gains 3", balance.by(3))
  check.allows(check.number("visits", row => row.visits))
  expect "{check.report()}" == doubt
}

test "trusting the accessors settles that doubt, and so does allowing the record" {
  var check = one_row(Row { inner: Entity {} }, Row { inner: Entity { balance: 3 } })
  check.allows(check.number("inner.balance", row => row.inner.balance))
  expect "{check.report()}" == doubt
  if each(true, false) { check.trusts_accessors() } else { check.allows_record(1) }
  check.verify()
}

test "a change to a public field casts no doubt on the record beside it" {
  var check = one_row(Row { inner: Entity {} }, Row { inner: Entity {}, visits: 1 })
  _ = check.number("inner.balance", row => row.inner.balance)
  check.expects("a visit", check.number("visits", row => row.visits).by(1))
  check.verify()
}

test "a record whose == sees the change is reported by its field's name, until it's trusted" {
  var check = one_row(Row { inner: Private {} }, Row { inner: Private { balance: 3 } })
  check.allows(check.number("inner.balance", row => row.inner.balance))
  expect "{check.report()}" == unseen("inner")
  check.trusts_accessors()
  check.verify()
}

test "an accessor that's named after the record stands for all of it, if its == sees the change" {
  var check = one_row(Row { inner: Private {} }, Row { inner: Private { balance: 3 } })
  check.allows(check.number("inner", row => row.inner.balance))
  check.verify()
}

test "a computed number casts no doubt on a row that hides nothing" {
  var check = one_row(Row { inner: 0 }, Row { inner: 1, visits: 2 })
  check.allows(check.number("inner", row => row.inner))
  check.allows(check.number("visits", row => row.visits))
  check.expects("three more", check.number("total", row => row.inner + row.visits).by(3))
  check.verify()
}
