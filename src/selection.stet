// Picks out the changes that an expectation or an allowance is about.

import ./change { Change }

// A change, and its position among all those that its check has seen.
internal data Entry<K: Owned, Row: Owned> { id: Int, change: Frozen<Change<K, Row>> }

// Some changes of one sort: additions, removals, or changes to one field. Each method returns a
// narrower selection.
pub type Selection<K: Key + Copy + Owned, Row: Owned> { internal entries: Map<K, Entry<K, Row>> }

// Whether it has the change with this id.
internal spec fn Selection.has(self, id: Int) -> Bool {
  any _, entry in @entries { entry.id == id }
}

// Whether it has just those of the `wider` selection's changes that pass.
spec fn Selection.narrows(
  self,
  wider: Selection<K, Row>,
  passes: fn(Change<K, Row>) -> Bool,
) -> Bool {
  (every key, entry in @entries {
    identical(wider.entries.get(key), entry) and passes(entry.change.value)
  })
    and every key, entry in wider.entries {
      if passes(entry.change.value) { @entries.has(key) }
    }
}

// The change to the record with this key.
pub fn Selection.at(self, key: K) -> Selection<K, Row> {
  claim identical(result.entries.get(key), @entries.get(key))
  claim every other, _ in result.entries { other == key }

  var entries = Map<K, Entry<K, Row>>()
  if @entries.get(key) is some(entry) { entries[key] = entry }
  Selection { entries }
}

// Those whose row passed the test before the action. An added row never does.
pub fn Selection.was(self, passes: fn(Row) -> Bool) -> Selection<K, Row> {
  claim result.narrows(self, change => change.before is some(row) and passes(row))

  @matching(change => change.before is some(row) and passes(row))
}

// Those whose row passes the test after the action. A removed row never does.
pub fn Selection.now(self, passes: fn(Row) -> Bool) -> Selection<K, Row> {
  claim result.narrows(self, change => change.after is some(row) and passes(row))

  @matching(change => change.after is some(row) and passes(row))
}

// The whole numbers that rose by exactly this amount, or fell if it's negative.
pub fn Selection.by(self, amount: i128) -> Selection<K, Row> {
  claim every key: K {
    result.entries.has(key)
      == (@entries.get(key) is some(entry)
        and entry.change.kind is :number(_, before, after)
        and before + amount == after)
  }

  claim result.narrows(
    self,
    change => change.kind is :number(_, before, after) and before + amount == after,
  )

  @matching(
    change => change.kind is :number(_, before, after) and after.checked_sub(before) == amount
  )
}

// The whole numbers that rose.
pub fn Selection.rose(self) -> Selection<K, Row> {
  claim result.narrows(self, change => change.kind is :number(_, before, after) and after > before)

  @matching(change => change.kind is :number(_, before, after) and after > before)
}

// The whole numbers that fell.
pub fn Selection.fell(self) -> Selection<K, Row> {
  claim result.narrows(self, change => change.kind is :number(_, before, after) and after < before)

  @matching(change => change.kind is :number(_, before, after) and after < before)
}

// Those that pass a test of your own, which sees the key and both rows.
pub fn Selection.matching(self, passes: fn(Change<K, Row>) -> Bool) -> Selection<K, Row> {
  claim result.narrows(self, passes)

  Selection { entries: @entries.filter((_, entry) => passes(entry.change.value)) }
}
