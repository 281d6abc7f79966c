// What trusting the accessors excuses in a public row that holds private records or collections.

import onlychanged { Check, Compared }
import ./helpers { one_row, passed, unseen }

type Account { balance: Int = 0, owner: Text = "ann" }

data Row { id: Int = 1, note: Text = "", inner: Account = Account {}, other: Account = Account {} }

const gained = Account { balance: 3 }

fn expect_rise(edit check: Check<Int, Row>) {
  check.expects("gains 3", check.number("inner.balance", row => row.inner.balance).at(1).by(3))
}

type Trust = first | last | absent

fn report_on(after: Row, trust: Trust) -> Text {
  var check = Check.of_lists([Row {}], [after], row => row.id)
  if trust is :first { check.trusts_accessors() }
  expect_rise(edit check)
  _ = check.field("inner.owner", row => row.inner.owner)
  if trust is :last { check.trusts_accessors() }
  "{check.report()}"
}

test "trust reaches a private record inside a public row, wherever it's declared" {
  expect report_on(Row { inner: gained }, each(:first, :last)) == passed
  expect report_on(Row { inner: gained }, :absent) == unseen("inner")
}

test "damage that an accessor sees in it is the only line" {
  robbed = Row { inner: Account { balance: 3, owner: "thief" } }
  expect report_on(robbed, :last) == `side effect: 1: inner.owner "ann" -> "thief"`
}

test "its accessors excuse neither a public field nor another private record" {
  robbed = Row { note: "paid", inner: gained, other: Account { owner: "thief" } }
  expect report_on(robbed, :last).lines() == [unseen("note"), unseen("other")]
}

test "nor the same field in a row where they saw no change" {
  after = [Row { inner: gained }, Row { id: 2, inner: Account { owner: "thief" } }]
  var check = Check.of_lists([Row {}, Row { id: 2 }], after, row => row.id)
  expect_rise(edit check)
  check.trusts_accessors()
  expect "{check.report()}" == unseen("inner", key: 2)
}

data Holder<Inner> { id: Int = 1, inner: Inner }

// The report of a check that trusts one accessor, and allows every change that it sees.
fn trusting<Inner: Compared + Copy + Owned>(
  take before: Inner,
  take after: Inner,
  name: Str,
  number_of: fn(Inner) -> Int?,
) -> Text {
  var check = Check.of_lists([Holder { inner: before }], [Holder { inner: after }], row => row.id)
  check.allows(check.number(name, row => number_of(row.inner)))
  check.trusts_accessors()
  "{check.report()}"
}

test "nor a record that appears or vanishes" {
  expect trusting<Account?>(none, gained, "inner.balance", it => it?.balance) == unseen("inner")
  expect trusting<Account?>(gained, none, "inner.balance", it => it?.balance) == unseen("inner")
}

data Tagged { id: Int = 1, tags: List<Int> }

test "trust reaches a collection in a field" {
  var check = Check.of_lists([Tagged { tags: [1] }], [Tagged { tags: [1, 2] }], row => row.id)
  check.expects("one more", check.number("tags.size", row => row.tags.size).by(1))
  expect "{check.report()}" == unseen("tags")
  check.trusts_accessors()
  expect "{check.report()}" == passed
}

type Slot<T> = vacant | taken(T)

// Makes that move in the field "inner", however it's held, beside a count that trusted accessors
// see rise. The count goes by `name`, so it's the name and the move that decide what's excused.
fn is_excused<T: Compared + Copy + Owned>(before: T, after: T, name: Str) -> Bool {
  match each("bare", "boxed", "optional", "case") {
    "bare" => is_excused_beside(before, after, name)
    "boxed" => is_excused_beside(Box.of(before), Box.of(after), name)
    "optional" => is_excused_beside(some(before), some(after), name)
    else => is_excused_beside(Slot.taken(before), Slot.taken(after), name)
  }
}

data Counted<Inner> { inner: Inner, count: Int }

Counted<Inner: Compared> is Compared { skip count }

fn is_excused_beside<T: Compared + Copy + Owned>(before: T, after: T, name: Str) -> Bool {
  var check = Check.of_lists(
    [Counted { inner: before, count: 0 }],
    [Counted { inner: after, count: 1 }],
    _ => 1,
  )
  check.allows(check.number(name, row => row.count))
  check.trusts_accessors()
  check.report().passed()
}

type Opened { balance: Int = 0 }

Opened is Compared { may read }

type Funds = held(Account) | owed(Account) | gone

// It names one of its fields, and hides the other.
type Handmade { shown: Int = 0, hidden: Int = 0 }

Handmade is Compared {
  fn differences(self, other: Handmade) -> List<Text> {
    var paths = List<Text>()
    if @shown != other.shown { paths.push("shown") }
    if @hidden != other.hidden { paths.push("") }
    paths
  }
}

test "what's compared as a whole is excused just by an accessor that's named for a part of it" {
  name = each("inner.size", "inner.a.b", "innermost.size", "other.inner.size", "size")
  was_excused = match each(0..7) {
    0 => is_excused(Account {}, gained, name)
    1 => is_excused(Handmade {}, Handmade { hidden: 1 }, name)
    2 => is_excused<List<Account>>([], [gained], name)
    3 => is_excused([1, 2], [1, 3], name)
    4 => is_excused(Deque.of([1].list()), Deque<Int>(), name)
    5 => is_excused(Map<Int, Int>(), Map.of_pairs([(1, 2)]), name)
    else => is_excused(Set.of([1]), Set.of([2]), name)
  }

  expect was_excused == (name is "inner.size" | "inner.a.b")
}

test "what the package can see for itself is never excused by an accessor of a part" {
  name =
    each("inner.size", "inner.balance.size", "inner.shown.size", "inner.1.size", "inner.(case)")
  expect not match each(0..12) {
    0 => is_excused(0, 3, name)
    1 => is_excused<Text>("a", "ab", name)
    2 => is_excused(0.0, 0.5, name)
    3 => is_excused(Opened {}, Opened { balance: 3 }, name)
    4 => is_excused(Handmade {}, Handmade { shown: 1, hidden: 1 }, name)
    5 => is_excused((Account {}, 0), (Account {}, 3), name)
    6 => is_excused<Account?>(none, gained, name)
    7 => is_excused<Account?>(gained, none, name)
    8 => is_excused<List<Int>?>(none, [1], name)
    9 => is_excused(Funds.held(Account {}), Funds.owed(gained), name)
    10 => is_excused([Funds.held(gained)], [Funds.gone], name)
    else => is_excused(Funds.held(gained), Funds.gone, name)
  }
}

test "a private record deep in a row isn't excused by an accessor of what holds it" {
  name = each("inner.inner.balance", "inner.total", "inner.other.balance")
  expect is_excused(Row {}, Row { inner: gained }, name) == (name == "inner.inner.balance")
}

data Line { id: Int, price: Int = 5, payer: Account = Account {} }

// Whether that move is excused, in a List, a Deque or a Map by id.
fn are_lines_excused(before: List<Line>, after: List<Line>, name: Str) -> Bool {
  match each("list", "deque", "map") {
    "list" => is_excused_beside(before, after, name)
    "deque" => is_excused_beside(Deque.of(before), Deque.of(after), name)
    else => is_excused_beside(by_id(before), by_id(after), name)
  }
}

fn by_id(lines: [Line]) -> Map<Int, Line> { Map.of(lines, line => (line.id, line)) }

test "items may come or go anywhere in a collection, but damage to one that stays is reported" {
  all = List.filled_by(4, id => Line { id })
  var some_of = all.filter(_ => each(false, true))
  damage = each("nothing", "price", "payer")
  if damage != "nothing" {
    if some_of.is_empty() { return }
    edit line = some_of[each(0..some_of.size)]
    if damage == "price" { line.price = 0 } else { line.payer.owner = "thief" }
  }

  (before, after) = if each(false, true) { (all, some_of) } else { (some_of, all) }
  expect are_lines_excused(before, after, "inner.size") == (damage == "nothing")
}

test "a change to an item's field takes an accessor that's named for that field" {
  name = each("inner.size", "inner.price", "inner.payer", "inner.payer.balance")
  added: List<Line> = if each(false, true) { [Line { id: 2 }] } else { [] }
  before: List<Line> = [Line { id: 0 }, Line { id: 1 }]
  if each(false, true) {
    after = [Line { id: 0, price: 6 }, Line { id: 1 }].list() + added
    expect are_lines_excused(before, after, name) == (name == "inner.price")
  } else {
    after = [Line { id: 0, payer: gained }, Line { id: 1 }].list() + added
    expect are_lines_excused(before, after, name) == name.starts_with("inner.payer")
  }
}

data Priced { price: Int }
data Basket { lines: List<Priced> }

fn basket(prices: [Int]) -> Basket { Basket { lines: prices.map(price => Priced { price }) } }

test "an item may come before the others, but those that change places look changed" {
  (prices, text) = each(([3, 1, 2], Text(passed)), ([2, 1, 3], unseen("lines")))
  var check = one_row(basket([1, 2]), basket(prices))
  check.trusts_accessors()
  check.expects("one more", check.number("lines.size", row => row.lines.size).by(1))
  expect "{check.report()}" == text
}
