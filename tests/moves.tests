// Rows that move to another case.

import onlychanged { Check, Compared }
import time { Timestamp }
import ./helpers { doubt, passed, unseen }

// A check of one row that expects just its move.
fn moving<Row: Compared + Copy + Owned>(before: Row, after: Row) -> Check<Int, Row> {
  var check = Check.of_lists([before], [after], _ => 1)
  check.expects("it moves", check.field("(case)", row => Compared.differences(row, before).size))
  check
}

type Order =
  | pending(amount: Int, owner: Text)
  | paid(amount: Int, owner: Text)
  | refunded(amount: Int, reason: Text)
  | void

const pending = Order.pending(100, "ann")
const robbed = Order.paid(0, "thief")

fn Order.amount(self) -> Int? {
  match self {
    :pending(amount, _) | :paid(amount, _) | :refunded(amount, _) => amount
    :void => none
  }
}

test "a move doesn't hide damage to the fields that both cases have, with or without trust" {
  (after, lines) = each(
    (Order.paid(100, "ann"), Text(passed)),
    (robbed, unseen("amount") + "\n" + unseen("owner")),
  )
  var check = moving(pending, after)
  if each(false, true) { check.trusts_accessors() }
  expect "{check.report()}" == lines
}

test "a change to such a field can be expected, and the record can be allowed" {
  var check = moving(pending, robbed)
  check.expects("emptied", check.number("amount", order => order.amount()).by(-100))
  expect "{check.report()}" == unseen("owner")

  check = moving(pending, robbed)
  check.allows_record(1)
  check.verify()
}

test "a field that only one case has is part of the move" {
  moving(pending, each(Order.refunded(100, "late"), Order.void)).verify()
  expect "{moving(pending, Order.refunded(0, "late")).report()}" == unseen("amount")
}

data Account { balance: Int = 100, owner: Text = "ann" }
type Door<T> = open(T) | closed(T)

test "the fields of each case's one unnamed record are compared" {
  moving(Door.open(Account {}), Door.closed(Account {})).verify()
  check = moving(Door.open(Account {}), Door.closed(Account { balance: 0 }))
  expect "{check.report()}" == unseen("balance")
}

type Funds = held(Int) | owed(Int)

expect moving(Funds.held(5), Funds.owed(3)).report().passed()

// The rest compare a move with the same change in a row that stays in its case.

data Held<T> { tick: Int, item: T }

type Stage<T> =
  | first(tick: Int, item: T)
  | second(extra: Bool, item: T, tick: Int)
  | bare(Held<T>)
  | boxed(Box<Held<T>>?)
  | nested(Door<Held<T>>)

fn row_of<T: Copy + Owned>(case: Int, tick: Int, take item: T) -> Stage<T> {
  match case {
    0 => :first(tick, item)
    1 => :second(true, item, tick)
    2 => :bare(Held { tick, item })
    3 => :boxed(Box.of(Held { tick, item }))
    4 => :nested(:open(Held { tick, item }))
    else => :nested(:closed(Held { tick, item }))
  }
}

// An accessor with this name, if it has one, sees a change that's allowed.
data Plan { from: Int, to: Int, is_trusted: Bool, name: Text?, is_wrapped: Bool }

const names: List<Text> = ["item", "item.size", "item.price", "item.payer", "item.payer.pin"]

fn each_plan() -> Plan {
  (from, to) = each((0, 1), (1, 2), (2, 3), (3, 4), (4, 5), (5, 0))
  name = names.get(each(0..names.size + 1)).map(name => Text(name))
  Plan { from, to, is_trusted: each(false, true), name, is_wrapped: from % 2 == 1 }
}

// The side effects if the item changes while its row goes to the case `to`.
fn Plan.lines<T: Compared + Copy + Owned>(self, before: T, after: T, to: Int) -> List<Text> {
  (old_row, new_row) = (row_of(@from, 0, before), row_of(to, 1, after))
  if not @is_wrapped { return @side_effects(old_row, new_row) }
  @side_effects(some(Frozen.of(old_row)), some(Frozen.of(new_row)))
}

fn Plan.side_effects<R: Compared + Copy + Owned>(self, before: R, after: R) -> List<Text> {
  var check = Check.of_lists([before], [after], _ => 1)
  for name in ["(case)", "tick", @name else "nothing"] {
    if name == "nothing" { continue }
    check.allows(check.field(name, row => Compared.differences(row, before).size))
  }

  if @is_trusted { check.trusts_accessors() }
  check.report().side_effects().map(change => "side effect: {change}")
}

fn Plan.expect_as_if_it_stayed<T: Compared + Copy + Owned>(self, values: [T]) {
  for before in values {
    for after in values {
      expect @lines(before, after, @to) == @lines(before, after, @from)
    }
  }
}

type Usd = Decimal(2)
type Name = distinct Text
type Graph { nodes: List<Int> }
type NodeId = index of Graph.nodes

test "a single value gets the lines that it would if its row had stayed" {
  plan = each_plan()
  nan = 0.0 / 0.0
  plan.expect_as_if_it_stayed([0, -1, Int.max_value()])
  plan.expect_as_if_it_stayed<u64>([0, u64.max_value(), u64.max_value() - 1])
  plan.expect_as_if_it_stayed<Text>(["", " ", "a".repeat(2000) + "b", "a".repeat(2000) + "c"])
  plan.expect_as_if_it_stayed([0.0, -0.0, 0.3, 0.1 + 0.2, nan, -nan, F64.infinity()])
  plan.expect_as_if_it_stayed<F32>([0.0, 0.5])
  plan.expect_as_if_it_stayed<Usd>([0.10, 1.00, 10.00, 100.00, 0.00])
  plan.expect_as_if_it_stayed<Char>(['a', 'é'])
  plan.expect_as_if_it_stayed([false, true])
  plan.expect_as_if_it_stayed([1000h, 1000h + 1us])
  plan.expect_as_if_it_stayed([Moment.epoch(), Moment.epoch() + 1us])
  plan.expect_as_if_it_stayed([Clock.monotonic(), Clock.monotonic() + 1us])
  plan.expect_as_if_it_stayed([Name("a"), Name("b")])
  plan.expect_as_if_it_stayed([NodeId(0), NodeId(1)])
  plan.expect_as_if_it_stayed<Int??>([none, some(none), some(some(0))])
}

type Small = Int where 0 <= it <= 2

data Line { price: Small, payer: (Bool, Small)? }

type Goods =
  | nothing
  | gone
  | pair(Small, Small)
  | one(Line)
  | priced(price: Small, size: Bool)
  | list(List<Line>)
  | array([Line; 2])
  | deque(Deque<Line>)
  | map(Map<(Small, Bool), Line>)
  | set(Set<List<Small>>)

const line = Line { price: 0, payer: (false, 0) }

test "so does a record, a variant or a collection" {
  plan = each_plan()
  dearer = Line { ..line, price: 1 }
  plan.expect_as_if_it_stayed([line, dearer, Line { price: 1, payer: (false, 1) }])
  plan.expect_as_if_it_stayed([pending, robbed, Order.paid(0, "ann"), :void])
  plan.expect_as_if_it_stayed<List<Line>>([[], [line], [dearer], [dearer, line], [line, line]])
  plan.expect_as_if_it_stayed(
    [[(1, line), (2, dearer)], [(2, dearer), (1, line)], [(2, line), (1, dearer)]].map(
      pairs => Map.of_pairs(pairs.list())
    )
  )
  plan.expect_as_if_it_stayed([Set.of(["a", "b"].map(Text)), Set.of(["b", "a"].map(Text)), Set()])
}

test "so do generated values" (
  before: Goods,
  after: Goods,
  from: Small,
  name: u8,
  is_trusted: Bool,
) {
  chosen = names.get(name % 6).map(found => Text(found))
  plan = Plan { from, to: from + 3, is_trusted, name: chosen, is_wrapped: false }
  plan.expect_as_if_it_stayed([before, after])
}

type Private { pin: Int }

Private is Equal

data Paid { price: Int, payer: Private }

// A move can add the line about hidden fields, or have it in place of others.
fn Plan.expect_no_damage_hidden<T: Compared + Copy + Owned>(self, values: [T]) {
  for before in values {
    for after in values {
      stayed = @lines(before, after, @from)
      moved = @lines(before, after, @to)
      expect moved.all(text => text == doubt or stayed.has(text))
      expect moved.has(doubt) or stayed.all(text => text == doubt or moved.has(text))
    }
  }
}

test "a move hides no damage to a private record, wherever it's held" {
  plan = each_plan()
  records = [Private { pin: 0 }, Private { pin: 1 }]
  paid = [0, 1].flat_map(price => records.map(payer => Paid { price, payer }))
  plan.expect_no_damage_hidden(records)
  plan.expect_no_damage_hidden(records.map(record => some(record)) + [none])
  plan.expect_no_damage_hidden(paid)
  plan.expect_no_damage_hidden(paid.map(item => [item].list()) + [[], paid])
  plan.expect_no_damage_hidden(paid.map(item => Map.of_pairs([(1, item)])))
  plan.expect_no_damage_hidden(paid.map(item => Map.of_pairs([
    (item.payer, Line { ..line, price: item.price }),
  ])))
  plan.expect_no_damage_hidden(records.map(record => Set.of([record])) + [Set.of(records)])
}

type Ticket<A, B> = issued(item: A) | used(item: B)

fn lines_for<A: Compared + Copy + Owned, B: Compared + Copy + Owned>(before: A, after: B) -> Text {
  "{moving(Ticket<A, B>.issued(before), Ticket<A, B>.used(after)).report()}"
}

// It lists its own differences, which only works between two of its type.
data Handmade { count: Int }

Handmade is Compared {
  fn differences(self, _other: Handmade) -> List<Text> { [] }
}

const private = Private { pin: 0 }

test "a shared field that can't be compared gets the line about hidden fields" {
  expect lines_for(private, private) == doubt
  expect lines_for(Handmade { count: 0 }, Handmade { count: 0 }) == doubt
  expect lines_for(Set.of([private]), Set.of([private])) == doubt
  expect lines_for(Paid { price: 0, payer: private }, Paid { price: 1, payer: private }).lines()
    == [unseen("item.price"), doubt]
  expect lines_for<Private?, Private?>(none, none) == passed
  expect lines_for<Private?, Private?>(none, private) == unseen("item")
}

test "an accessor for all of it settles that if it saw a change, or is trusted" {
  (is_changed, is_trusted) = (each(false, true), each(false, true))
  before = Ticket<Private, Private>.issued(private)
  var check = moving(before, :used(Private { pin: Int(is_changed) }))
  name = each("item", "item.pin")
  check.allows(check.number(name, ticket => match ticket {
    :issued(item) | :used(item) => item.pin
  }))

  if is_trusted { check.trusts_accessors() }
  is_settled = if name == "item" { is_changed or is_trusted } else { is_changed and is_trusted }
  expect "{check.report()}" == if is_settled { passed } else { doubt }
}

type Dated = pending(amount: Int, created: Timestamp) | paid(amount: Int, created: Timestamp)

test "for a Timestamp that stays the same, neither trust nor an accessor is enough alone" {
  (is_watched, is_trusted) = (each(false, true), each(false, true))
  created = Timestamp.from_nanos(5)
  var check = moving(Dated.pending(100, created), Dated.paid(100, created))
  if is_watched {
    _ = check.field("created", order => match order {
      :pending(_, time) | :paid(_, time) => time
    })
  }

  if is_trusted { check.trusts_accessors() }
  expect "{check.report()}" == if is_watched and is_trusted { passed } else { doubt }
}

test "allowing the record settles it too" {
  var check = moving(Ticket<Private, Private>.issued(private), :used(private))
  check.allows_record(1)
  check.verify()
}

test "a case's one unnamed private record is in doubt, until a trusted accessor sees it change" {
  (is_changed, is_trusted) = (each(false, true), each(false, true))
  var check = moving(Door.open(private), Door.closed(Private { pin: Int(is_changed) }))
  check.allows(check.number("pin", door => match door {
    :open(item) | :closed(item) => item.pin
  }))

  if is_trusted { check.trusts_accessors() }
  expect "{check.report()}" == if is_changed and is_trusted { passed } else { doubt }
}

type Mixed = secret(Private) | count(Int) | pair(Account, Int) | named(pin: Int) | gone

test "that's only if the other case has a named field, and an unnamed value is part of the move" {
  rows = [Mixed.secret(private), :count(1), :pair(Account {}, 1), :named(1), :gone]
  (from, to) = (each(0..5), each(0..5))
  if from == to { return }
  may_share = (from, to) is (0, 3) | (3, 0)
  expect "{moving(rows[from], rows[to]).report()}" == if may_share { doubt } else { passed }
  moving(Door.open((1, 2)), Door.closed((3, 4))).verify()
  moving(Door.open([private]), Door.closed([Private { pin: 1 }])).verify()
}

type Rounded = Decimal(2)

Rounded is Shown {
  fn text(self) -> Text { "about a dollar" }
}

type Pin = distinct Int
type Age = Int where 0 <= it <= 150

Pin is Shown {
  fn text(self) -> Text { "****" }
}

Age is Shown {
  fn text(self) -> Text { "an adult" }
}

data Reversed { owner: Text = "ann", balance: Int = 100 }

test "a shared field goes by its value, whatever its type in each case, and however that prints" {
  expect lines_for<Int, u8?>(100, 100) == passed
  expect lines_for<Int, Usd>(100, 100.00) == passed
  expect lines_for(Account {}, Reversed {}) == passed
  expect lines_for<Int, Text>(100, "100") == unseen("item")
  expect lines_for(Account {}, line) == unseen("item")
  expect lines_for<Rounded, Rounded>(1.00, 1.01) == unseen("item")
  expect lines_for(Pin(1), Pin(2)) == unseen("item")
  expect lines_for<Age, Age>(30, 31) == unseen("item")
}

data Parcel { order: Order }

test "in a field, a move is just a change to that field" {
  var check = Check.of_lists([Parcel { order: pending }], [Parcel { order: robbed }], _ => 1)
  expect "{check.report()}" == unseen("order")
  check.expects("paid", check.field("order", parcel => parcel.order is :paid(_, _)))
  check.verify()
}
