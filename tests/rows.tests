// Rows that aren't plain `data` records.

import onlychanged { Check, Compared }
import time { Date, Timestamp }
import ./helpers { doubt, one_row, passed, unseen }

type Closed { shown: Int, hidden: Int }

test "a row with private fields is compared as a whole" {
  var check = one_row(Closed { shown: 0, hidden: 0 }, Closed { shown: 0, hidden: 1 })
  check.allows(check.number("shown", row => row.shown))
  expect "{check.report()}" == "side effect: 1: changed, unseen by any accessor"
}

type Lent { shown: Int, hidden: Int }

Lent is Compared { may read }

test "a row that lends its private fields is compared field by field" {
  var check = one_row(Lent { shown: 0, hidden: 0 }, Lent { shown: 1, hidden: 1 })
  check.allows(check.number("shown", row => row.shown))
  expect "{check.report()}" == unseen("hidden")
}

type Entity { id: Int, name: Text? }

Entity is Equal {
  fn equals(self, other: Entity) -> Bool { @id == other.id }
}

test "an accessor sees a field that the row's own == ignores" {
  var check = one_row(Entity { id: 1, name: none }, Entity { id: 1, name: "none" })
  _ = check.field("name", row => row.name)
  expect "{check.report()}" == """
    side effect: 1: name none -> "none"
    side effect: 1: may have other changes, since its fields are hidden
    """
}

type Usd = Decimal(2)

test "money moves by its units" {
  var check = one_row<Usd>(0.10, 0.30)
  cents = check.number("price", price => price.units)
  check.expects("up 20 cents", cents.by(20))
  check.verify()
}

fn expect_no_doubt<Row: Compared + Copy + Owned + Shown>(take before: Row, take after: Row) {
  var check = one_row(before, after)
  check.expects("it changes", check.field("value", row => row))
  check.verify()
}

type Digit = Int where 0 <= it <= 9
type Name = distinct Text
type Count = unknown | known(Int)

test "a row that's a single value has no fields to hide" {
  expect_no_doubt<Int>(0, 3)
  expect_no_doubt<i8>(0, 3)
  expect_no_doubt<i16>(0, 3)
  expect_no_doubt<i32>(0, 3)
  expect_no_doubt<i128>(0, 3)
  expect_no_doubt<u8>(0, 3)
  expect_no_doubt<u16>(0, 3)
  expect_no_doubt<u32>(0, 3)
  expect_no_doubt<u64>(0, 3)
  expect_no_doubt<F32>(0.0, 0.5)
  expect_no_doubt<F64>(0.0, 0.5)
  expect_no_doubt<Text>("a", "b")
  expect_no_doubt<Literal>("a", "b")
  expect_no_doubt<Char>('a', 'b')
  expect_no_doubt(false, true)
  expect_no_doubt(1s, 2s)
  expect_no_doubt(Moment.epoch(), Moment.from_ms(3))
}

type Graph { nodes: List<Int> }
type NodeId = index of Graph.nodes

test "nor has one that only wraps a single value" {
  expect_no_doubt<Digit>(0, 3)
  expect_no_doubt<Size>(0, 3)
  expect_no_doubt(Name("a"), Name("b"))
  expect_no_doubt(NodeId(0), NodeId(3))
  expect_no_doubt(Count.known(0), Count.known(3))
  expect_no_doubt(Frozen.of(0), Frozen.of(3))
}

test "a reading of the monotonic clock is a single value too" {
  start = Clock.monotonic()
  var check = one_row(start, start + 3s)
  check.expects("3 s later", check.number("elapsed", time => (time - start).seconds()).by(3))
  check.verify()
}

fn report_on_value<Row: Compared + Copy + Owned + Shown>(
  take before: Row,
  take after: Row,
) -> Text {
  var check = one_row(before, after)
  check.expects("it changes", check.field("value", row => row))
  "{check.report()}"
}

test "a Date has public fields and a Timestamp has private ones, so neither is a single value" {
  first = Date { year: 2027, month: 1, day: 1 }
  expect report_on_value(first, Date { ..first, day: 2 }) == unseen("day")
  expect report_on_value(Timestamp.from_nanos(0), Timestamp.from_nanos(1)) == doubt
}

type Handmade { shown: Int, hidden: Int }

Handmade is Compared {
  fn differences(self, other: Handmade) -> List<Text> {
    if self == other { [] } else if @hidden == other.hidden { ["shown"] } else { [""] }
  }
}

test "a row that lists its own differences is in doubt only if it can't name them" {
  hidden = each(0, 1)
  var check = one_row(Handmade { shown: 0, hidden: 0 }, Handmade { shown: 1, hidden })
  check.allows(check.number("shown", row => row.shown))
  expect check.report().passed() == (hidden == 0)
}

type Status = active | frozen | closed

test "a change of status can be expected, where the row is just that" {
  var check = one_row(Status.active, Status.frozen)
  check.expects("it's frozen", check.field("status", status => status))
  expect "{check.report()}" == passed
}

test "so can a number's becoming none" {
  var check = one_row<Int?>(3, none)
  check.expects("it's cleared", check.number("limit", limit => limit))
  expect "{check.report()}" == passed
}

// For any two of the values, the change is reported once, and expecting it is all that's needed.
fn expect_one_change<Row: Compared + Copy + Owned>(values: [Row]) {
  from = each(0..values.size)
  to = each(0..values.size)
  times: Size = if from == to { 0 } else { 1 }
  var check = one_row(values[from], values[to])
  expect check.report().side_effects().size == times
  check.expects("it changes", check.number("value", row => values.find(row)), times)
  expect check.report().passed()
}

fn expect_one_change_however_held<T: Compared + Copy + Owned>(values: [T]) {
  match each("bare", "frozen", "optional", "optional box") {
    "bare" => expect_one_change(values)
    "frozen" => expect_one_change(values.map(value => Frozen.of(value)))
    "optional" => expect_one_change<T?>(values.map(value => some(value)) + [none])
    else => expect_one_change<Box<T>?>(values.map(value => some(Box.of(value))) + [none])
  }
}

test "any move of a row that's a single value, or none, is one change" {
  match each(0..8) {
    0 => expect_one_change_however_held(Status.all)
    1 => expect_one_change_however_held([false, true])
    2 => expect_one_change_however_held([0, 3])
    3 => expect_one_change_however_held<Text>(["", "a"])
    4 => expect_one_change_however_held([0.0, 0.5])
    5 => expect_one_change_however_held<F32>([0.0, 0.5])
    6 => expect_one_change_however_held<Usd>([0.10, 0.30])
    else => expect_one_change_however_held([Name("a"), Name("b")])
  }
}

type Funds = held(Int) | owed(Int) | gone

fn Funds.amount(self) -> Int {
  if self is :held(amount) | :owed(amount) { amount } else { 0 }
}

fn allows_only<Row: Compared + Copy + Owned>(
  take before: Row,
  take after: Row,
  name: Str,
  number_of: fn(Row) -> Int,
) -> Text {
  var check = one_row(before, after)
  check.allows(check.number(name, row => number_of(row)))
  "{check.report()}"
}

test "where there's more to a row than one value, a change of number doesn't excuse one of case" {
  moved = "side effect: 1: (case) changed, unseen by any accessor"
  after = each(Funds.owed(3), Funds.gone)
  expect allows_only(Funds.held(5), after, "amount", Funds.amount) == moved
  expect allows_only<Funds?>(:held(5), none, "amount", row => row?.amount() else 0) == moved
  expect allows_only<(Int, Int)?>((5, 6), none, "0", row => row?.0 else 0) == moved
  expect allows_only<List<Int>?>([5, 6], none, "size", row => row?.size else 0) == moved
  expect allows_only<Closed?>(
    Closed { shown: 5, hidden: 6 },
    none,
    "shown",
    row => row?.shown else 0,
  ) == moved
}

test "an accessor that's named (case) stands for a move to another case" {
  var check = one_row(Funds.held(5), each(Funds.owed(3), Funds.gone))
  check.expects("it moves", check.field("(case)", funds => funds))
  expect check.report().passed()
}
