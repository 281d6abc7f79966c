// Picks out the changes that an expectation or an allowance is about.

import ./change { Change, Whole, difference }
import ./total { Term }

// A change, and its position among all those that its check has seen.
internal data Entry<K: Owned, Row: Owned> { id: Int, change: Frozen<Change<K, Row>> }

// Some changes of one sort: additions, removals, or changes to one field. Each method but `worth`
// returns a narrower selection.
pub type Selection<K: Key + Copy + Owned, Row: Owned> { internal entries: Map<K, Entry<K, Row>> }

// Whether it has the change with this id.
internal spec fn Selection.has(self, id: Int) -> Bool {
  any _, entry in @entries { entry.id == id }
}

// Whether it has the change with this id, and gives it this amount.
internal spec fn Selection.gives(self, id: Int, amount: Int) -> Bool {
  any _, entry in @entries {
    entry.id == id and entry.change.movement() is some((before, after)) and before + amount == after
  }
}

// Whether it has just those of the `wider` selection's changes that pass.
spec fn Selection.narrows(
  self,
  wider: Selection<K, Row>,
  passes: fn(Change<K, Row>) -> Bool,
) -> Bool {
  (every key, entry in @entries {
    identical(wider.entries.get(key), entry) and passes(entry.change.value)
  })
    and every key, entry in wider.entries {
      if passes(entry.change.value) { @entries.has(key) }
    }
}

// Gives amounts to added or removed records. A new one rises from 0 to its number, and a removed
// one falls from it to 0. They have those amounts only in this selection, and those narrowed from
// it.
pub fn Selection.worth<K, Row: Copy + Owned>(
  self,
  number_of: fn(Row) -> Whole?,
) -> Selection<K, Row> {
  claim every key: K { result.entries.has(key) == @entries.has(key) }
  claim every key, entry in result.entries {
    change = @entries[key].change.value
    entry.id == @entries[key].id
      and identical(entry.change.value, Change { ..change, worth: number_of(change.row()) })
  }

  var entries = Map<K, Entry<K, Row>>()
  for key, entry in @entries {
    change = entry.change.value
    if change.kind is not :added | :removed { panic("only an added or removed record has a worth") }
    valued = Change { ..change, worth: number_of(change.row()) }
    entries[key] = Entry { id: entry.id, change: Frozen.of(valued) }
  }

  Selection { entries }
}

// The change to the record with this key.
pub fn Selection.at(self, key: K) -> Selection<K, Row> {
  claim identical(result.entries.get(key), @entries.get(key))
  claim every other, _ in result.entries { other == key }

  var entries = Map<K, Entry<K, Row>>()
  if @entries.get(key) is some(entry) { entries[key] = entry }
  Selection { entries }
}

// Those whose row passed the test before the action. An added row never does.
pub fn Selection.was(self, passes: fn(Row) -> Bool) -> Selection<K, Row> {
  claim result.narrows(self, change => change.before is some(row) and passes(row))

  @matching(change => change.before is some(row) and passes(row))
}

// Those whose row passes the test after the action. A removed row never does.
pub fn Selection.now(self, passes: fn(Row) -> Bool) -> Selection<K, Row> {
  claim result.narrows(self, change => change.after is some(row) and passes(row))

  @matching(change => change.after is some(row) and passes(row))
}

// Those that rose by exactly this amount, or fell if it's negative.
pub fn Selection.by(self, amount: i128) -> Selection<K, Row> {
  claim every key: K {
    result.entries.has(key)
      == (@entries.get(key) is some(entry)
        and entry.change.movement() is some((before, after))
        and before + amount == after)
  }

  claim result.narrows(
    self,
    change => change.movement() is some((before, after)) and before + amount == after,
  )

  @matching(
    change => change.movement() is some((before, after)) and after.checked_sub(before) == amount
  )
}

// Those whose amount is a rise.
pub fn Selection.rose(self) -> Selection<K, Row> {
  claim result.narrows(
    self,
    change => change.movement() is some((before, after)) and after > before,
  )

  @matching(change => change.movement() is some((before, after)) and after > before)
}

// Those whose amount is a fall.
pub fn Selection.fell(self) -> Selection<K, Row> {
  claim result.narrows(
    self,
    change => change.movement() is some((before, after)) and after < before,
  )

  @matching(change => change.movement() is some((before, after)) and after < before)
}

// Those that pass a test of your own, which sees the key and both rows.
pub fn Selection.matching(self, passes: fn(Change<K, Row>) -> Bool) -> Selection<K, Row> {
  claim result.narrows(self, passes)

  Selection { entries: @entries.filter((_, entry) => passes(entry.change.value)) }
}

// Whether it gives any record a worth.
internal fn Selection.has_worths(self) -> Bool {
  claim result == any _, entry in @entries { entry.change.worth is not none }

  @entries.any((_, entry) => entry.change.worth is not none)
}

// A term in the first group for each change that has an amount.
internal fn Selection.terms(self) -> List<Term> {
  claim every _, entry in @entries {
    if entry.change.movement() is some((before, after)) {
      any term in result {
        term.change == entry.id and before + term.amount.value() == after
      }
    }
  }

  claim every term in result { term.group == 0 and @gives(term.change, term.amount.value()) }

  @entries.filter_map((_, entry) => {
    (before, after) = try entry.change.movement()
    Term { change: entry.id, amount: difference(before, after), group: 0 }
  })
}
