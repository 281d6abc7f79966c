// Rows that aren't plain `data` records.

import onlychanged { Check, Compared }

fn one_row<Row: Compared + Copy + Owned>(take before: Row, take after: Row) -> Check<Int, Row> {
  Check(Map.of_pairs([(1, before)]), Map.of_pairs([(1, after)]))
}

type Closed { shown: Int, hidden: Int }

test "a row with private fields is compared as a whole" {
  var check = one_row(Closed { shown: 0, hidden: 0 }, Closed { shown: 0, hidden: 1 })
  check.allows(check.number("shown", row => row.shown))
  expect "{check.report()}" == "side effect: 1: changed, unseen by any accessor"
}

type Lent { shown: Int, hidden: Int }

Lent is Compared { may read }

test "a row that lends its private fields is compared field by field" {
  var check = one_row(Lent { shown: 0, hidden: 0 }, Lent { shown: 1, hidden: 1 })
  check.allows(check.number("shown", row => row.shown))
  expect "{check.report()}" == "side effect: 1: hidden changed, unseen by any accessor"
}

type Entity { id: Int, name: Text? }

Entity is Equal {
  fn equals(self, other: Entity) -> Bool { @id == other.id }
}

test "an accessor sees a field that the row's own == ignores" {
  var check = one_row(Entity { id: 1, name: none }, Entity { id: 1, name: "none" })
  _ = check.field("name", row => row.name)
  expect "{check.report()}" == """
    side effect: 1: name none -> "none"
    side effect: 1: may have other changes, since its fields are hidden
    """
}

type Usd = Decimal(2)

test "money moves by its units" {
  var check = one_row<Usd>(0.10, 0.30)
  cents = check.number("price", price => price.units)
  check.expects("up 20 cents", cents.by(20))
  check.verify()
}

fn expect_no_doubt<Row: Compared + Copy + Owned + Shown>(take before: Row, take after: Row) {
  var check = one_row(before, after)
  check.expects("it changes", check.field("value", row => row))
  check.verify()
}

type Digit = Int where 0 <= it <= 9
type Name = distinct Text
type Count = unknown | known(Int)

test "a row that's a single value has no fields to hide" {
  expect_no_doubt<Int>(0, 3)
  expect_no_doubt<i8>(0, 3)
  expect_no_doubt<i16>(0, 3)
  expect_no_doubt<i32>(0, 3)
  expect_no_doubt<i128>(0, 3)
  expect_no_doubt<u8>(0, 3)
  expect_no_doubt<u16>(0, 3)
  expect_no_doubt<u32>(0, 3)
  expect_no_doubt<u64>(0, 3)
  expect_no_doubt<F32>(0.0, 0.5)
  expect_no_doubt<F64>(0.0, 0.5)
  expect_no_doubt<Text>("a", "b")
  expect_no_doubt<Literal>("a", "b")
  expect_no_doubt<Char>('a', 'b')
  expect_no_doubt(false, true)
  expect_no_doubt(1s, 2s)
  expect_no_doubt(Moment.epoch(), Moment.from_ms(3))
}

type Graph { nodes: List<Int> }
type NodeId = index of Graph.nodes

test "nor has one that only wraps a single value" {
  expect_no_doubt<Digit>(0, 3)
  expect_no_doubt<Size>(0, 3)
  expect_no_doubt(Name("a"), Name("b"))
  expect_no_doubt(NodeId(0), NodeId(3))
  expect_no_doubt(Count.known(0), Count.known(3))
  expect_no_doubt(Frozen.of(0), Frozen.of(3))
}

test "a reading of the monotonic clock is a single value too" {
  start = Clock.monotonic()
  var check = one_row(start, start + 3s)
  check.expects("3 s later", check.number("elapsed", time => (time - start).seconds()).by(3))
  check.verify()
}

type Handmade { shown: Int, hidden: Int }

Handmade is Compared {
  fn differences(self, other: Handmade) -> List<Text> {
    if self == other { [] } else if @hidden == other.hidden { ["shown"] } else { [""] }
  }
}

test "a row that lists its own differences is in doubt only if it can't name them" {
  hidden = each(0, 1)
  var check = one_row(Handmade { shown: 0, hidden: 0 }, Handmade { shown: 1, hidden })
  check.allows(check.number("shown", row => row.shown))
  expect check.report().passed() == (hidden == 0)
}

type Status = active | frozen | closed

test "a change of status can be expected, where the row is just that" {
  var check = one_row(Status.active, Status.frozen)
  check.expects("it's frozen", check.field("status", status => status))
  expect "{check.report()}" == "only the expected things changed"
}

test "so can a number's becoming none" {
  var check = one_row<Int?>(3, none)
  check.expects("it's cleared", check.number("limit", limit => limit))
  expect "{check.report()}" == "only the expected things changed"
}
