// Rows that hold a collection.

import onlychanged { Check, Compared }
import ./helpers { one_row, unseen }

// Its == looks only at the id, so it's opened to the package, as README.md advises.
type Opened { id: Int = 1, owner: Text = "ann" }

Opened is Compared { may read }

Opened is Equal {
  fn equals(self, other: Opened) -> Bool { @id == other.id }
}

data Row<Items> { items: Items, visits: Int = 0 }

test "damage to an opened record in an array fails the check" {
  check = one_row(Row { items: [Opened {}] }, Row { items: [Opened { owner: "thief" }] })
  expect "{check.report()}" == unseen("items")
}

test "a NaN that stays in an array isn't a change" {
  row = Row { items: [1.0, 0.0 / 0.0] }
  expect one_row(row, row).report().passed()
}

test "an array of numbers casts no doubt on a computed number" {
  var check = one_row(Row { items: [4, 5] }, Row { items: [4, 5], visits: 1 })
  check.allows(check.number("visits", row => row.visits))
  check.expects("one more", check.number("total", row => row.items.sum() + row.visits).by(1))
  expect check.report().passed()
}

// An item's value is a position in this list, so two items differ just when their positions do.
const readings: List<F64> = [0.0, 1.0, 0.0 / 0.0]

// Whether the check passes, when it allows only a visit and a number that's computed from it.
fn passes_visit<Items: Compared + Copy + Owned>(take before: Items, take after: Items) -> Bool {
  var check = one_row(Row { items: before }, Row { items: after, visits: 1 })
  check.allows(check.number("visits", row => row.visits))
  check.allows(check.number("twice", row => 2 * row.visits))
  check.report().passed()
}

fn expect_verdict<Item: Compared + Copy + Owned>(
  before: [Int],
  after: [Int],
  item_of: fn(Int) -> Item,
) {
  is_unchanged = before == after
  old_items = before.map(item_of)
  new_items = after.map(item_of)
  expect passes_visit(old_items, new_items) == is_unchanged
  expect passes_visit(Deque.of(old_items), Deque.of(new_items)) == is_unchanged
  if old_items is [a, b] and new_items is [c, d] {
    expect passes_visit([a, b], [c, d]) == is_unchanged
  }
}

fn each_sequence() -> List<Int> { List.filled_by(each(0..3), _ => each(0..readings.size)) }

test "a sequence of visible items passes just when they're unchanged, whatever holds them" {
  before = each_sequence()
  after = each_sequence()
  expect_verdict(before, after, at => readings[at])
  expect_verdict(before, after, at => Opened { owner: "{at}" })
}

test "an accessor that returns a slice sees a change just when there is one" {
  before = each_sequence()
  after = each_sequence()
  var check = one_row(
    Row { items: before.map(at => readings[at]) },
    Row { items: after.map(at => readings[at]) },
  )
  _ = check.field("items", row => row.items[..])
  expect check.report().findings.size == if before == after { 0 } else { 1 }
}
