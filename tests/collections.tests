// Rows that hold a collection.

import onlychanged { Check, Compared }

// Its == looks only at the id, so it's opened to the package, as README.md advises.
type Opened { id: Int = 1, owner: Text = "ann" }

Opened is Compared { may read }

Opened is Equal {
  fn equals(self, other: Opened) -> Bool { @id == other.id }
}

data Row<Items> { items: Items, visits: Int = 0 }

fn compare<R: Compared + Copy + Owned>(take before: R, take after: R) -> Check<Int, R> {
  Check(Map.of_pairs([(1, before)]), Map.of_pairs([(1, after)]))
}

test "damage to an opened record in an array fails the check" {
  check = compare(Row { items: [Opened {}] }, Row { items: [Opened { owner: "thief" }] })
  expect "{check.report()}" == "side effect: 1: items changed, unseen by any accessor"
}

test "a NaN that stays in an array isn't a change" {
  row = Row { items: [1.0, 0.0 / 0.0] }
  expect compare(row, row).report().passed()
}

test "an array of numbers casts no doubt on a computed number" {
  var check = compare(Row { items: [4, 5] }, Row { items: [4, 5], visits: 1 })
  check.allows(check.number("visits", row => row.visits))
  check.expects("one more", check.number("total", row => row.items.sum() + row.visits).by(1))
  expect check.report().passed()
}
