// Turns a list of rows into a state, by their keys.

import ./printing { printed }

// Two rows of one state have the same key, so one would hide changes to the other.
pub data DuplicateKey { state: State, key: Text }

pub type State = before | after

DuplicateKey is Shown {
  fn text(self) -> Text { "two rows have the key {@key} {@state} the action" }
}

pub spec fn repeat_a_key<K: Equal, Row>(rows: [Row], key_of: fn(Row) -> K) -> Bool {
  any at, row in rows {
    any earlier in 0..at { key_of(rows[earlier]) == key_of(row) }
  }
}

pub spec fn holds_just<K: Key, Row>(
  by_key: Map<K, Row>,
  rows: [Row],
  key_of: fn(Row) -> K,
) -> Bool {
  by_key.size == rows.size and every row in rows { identical(by_key.get(key_of(row)), row) }
}

pub fn keyed<K: Key + Shown, Row: Copy>(
  rows: [Row],
  state: State,
  key_of: fn(Row) -> K,
) -> Map<K, Row> {
  claim fails == repeat_a_key(rows, key_of)
  claim if succeeds { holds_just(result, rows, key_of) }

  var by_key = Map<K, Row>()
  for at, row in rows {
    invariant every key, _ in by_key {
      any earlier in 0..at { key_of(rows[earlier]) == key }
    }

    key = key_of(row)
    if by_key.has(key) { fail DuplicateKey { state, key: printed(key) } }
    by_key.put(key, row)
  }

  by_key
}
