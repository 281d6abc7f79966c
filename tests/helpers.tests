// What many of the tests use.

import onlychanged { Check, Compared, DuplicateKey }
import sim
import tasks

// The text of a report that passed.
pub const passed = "only the expected things changed"

// The line about hidden fields, for the record with the key 1.
pub const doubt = "side effect: 1: may have other changes, since its fields are hidden"

// The line for a field whose change no accessor saw.
pub fn unseen(field: Str, key: Int = 1) -> Text {
  "side effect: {key}: {field} changed, unseen by any accessor"
}

// A check of one record, whose key is 1.
pub fn one_row<Row: Compared + Copy + Owned>(take before: Row, take after: Row) -> Check<Int, Row> {
  Check(Map.of_pairs([(1, before)]), Map.of_pairs([(1, after)]))
}

pub fn expect_panic(misuse: concurrent fn() fails DuplicateKey) {
  sim.allow_panics(1)
  expect tasks.isolated(misuse) fails tasks.StopReport { .. }
}
