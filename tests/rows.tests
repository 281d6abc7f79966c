// Rows that aren't plain `data` records.

import onlychanged { Check, Compared }

fn one_row<Row: Compared + Copy + Owned>(take before: Row, take after: Row) -> Check<Int, Row> {
  Check(Map.of_pairs([(1, before)]), Map.of_pairs([(1, after)]))
}

type Closed { shown: Int, hidden: Int }

test "a row with private fields is compared as a whole" {
  var check = one_row(Closed { shown: 0, hidden: 0 }, Closed { shown: 0, hidden: 1 })
  check.allows(check.number("shown", row => row.shown))
  expect "{check.report()}" == "side effect: 1: changed, unseen by any accessor"
}

type Lent { shown: Int, hidden: Int }

Lent is Compared { may read }

test "a row that lends its private fields is compared field by field" {
  var check = one_row(Lent { shown: 0, hidden: 0 }, Lent { shown: 1, hidden: 1 })
  check.allows(check.number("shown", row => row.shown))
  expect "{check.report()}" == "side effect: 1: hidden changed, unseen by any accessor"
}

type Entity { id: Int, name: Text? }

Entity is Equal {
  fn equals(self, other: Entity) -> Bool { @id == other.id }
}

test "an accessor sees a field that the row's own == ignores" {
  var check = one_row(Entity { id: 1, name: none }, Entity { id: 1, name: "none" })
  _ = check.field("name", row => row.name)
  expect "{check.report()}" == `side effect: 1: name none -> "none"`
}

type Usd = Decimal(2)

test "money moves by its units" {
  var check = one_row<Usd>(0.10, 0.30)
  cents = check.number("price", price => price.units)
  check.expects("up 20 cents", cents.by(20))
  check.verify()
}
