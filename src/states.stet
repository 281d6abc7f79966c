// The records before and after an action, and the changes that can be seen between them.

import ./change { Change, Kind, Whole, printed }
import ./fields { Compared }

pub data States<K: Key + Copy + Owned, Row: Compared + Copy + Owned> {
  before: Map<K, Row>,
  after: Map<K, Row>,
}

// Whether the change has the rows that its record has in these states.
pub spec fn States.has_rows_of(self, change: Change<K, Row>) -> Bool {
  identical(change.before, @before.get(change.key))
    and identical(change.after, @after.get(change.key))
}

pub spec fn have_distinct_keys<K: Equal, Row>(changes: [Change<K, Row>]) -> Bool {
  every at, change in changes {
    every earlier in 0..at { changes[earlier].key != change.key }
  }
}

pub fn States.additions(self) -> List<Change<K, Row>> {
  claim every key, _ in @after {
    @before.has(key) or any change in result { change.key == key }
  }

  claim every change in result {
    change.kind is :added and @after.has(change.key) and not @before.has(change.key)
  }

  claim have_distinct_keys(result) and every change in result { @has_rows_of(change) }

  @after.filter_map((key, row) => {
    if @before.has(key) { none } else { Change { key, kind: :added, before: none, after: row } }
  })
}

pub fn States.removals(self) -> List<Change<K, Row>> {
  claim every key, _ in @before {
    @after.has(key) or any change in result { change.key == key }
  }

  claim every change in result {
    change.kind is :removed and @before.has(change.key) and not @after.has(change.key)
  }

  claim have_distinct_keys(result) and every change in result { @has_rows_of(change) }

  @before.filter_map((key, row) => {
    if @after.has(key) { none } else { Change { key, kind: :removed, before: row, after: none } }
  })
}

// The change that `compare` finds, if any, in each record that's in both states.
pub fn States.updates(self, compare: fn(Row, Row) -> Kind?) -> List<Change<K, Row>> {
  @before.filter_map((key, before) => {
    after = try @after.get(key)
    Change { key, kind: try compare(before, after), before, after }
  })
}

// The differences that none of the changes in `seen` accounts for, and those that they could be
// masking, unless the row `is_covered` by its accessors.
pub fn States.unwatched(
  self,
  seen: [Frozen<Change<K, Row>>],
  is_covered: Bool,
) -> List<Change<K, Row>> {
  var names_by_key = Map<K, List<Text>>()
  for change in seen {
    if change.kind.accessor_name() is some(name) {
      names_by_key.get_or_insert(change.key, []).push(name)
    }
  }

  var changes = List<Change<K, Row>>()
  for key, before in @before {
    after = @after.get(key) else continue
    for kind in unseen(before, after, names_by_key.get(key) else [], is_covered) {
      changes.push(Change { key, kind, before, after })
    }
  }

  changes
}

// The same for one record, in which the accessors with these names saw a change.
fn unseen<Row: Compared>(before: Row, after: Row, names: [Text], is_covered: Bool) -> List<Kind> {
  paths = before.differences(after)
  var kinds =
    paths.filter(path => not names.any(name => fields.accounts_for(name, path))).map(Kind.unwatched)
  if not is_covered and names.any(name => may_mask(name, before, after, paths)) {
    kinds.push(:hidden)
  }

  kinds
}

// Whether the change that this accessor saw may have come with others that nothing can see. If it
// matches none of the `paths` at which the rows differ, it may be in a record whose == missed it.
fn may_mask<Row: Compared>(name: Str, before: Row, after: Row, paths: [Text]) -> Bool {
  before.hides_fields(after)
    or (not paths.any(path => fields.overlap(name, path)) and before.has_blind_spot(after))
}

pub fn compare_values<V: Compared + Shown>(name: Str, before: V?, after: V?) -> Kind? {
  claim if fields.are_same(before, after) {
    result is none
  } else {
    result is some(:value(field, _, _)) and field == name
  }

  if fields.are_same(before, after) { return none }
  :value(name, printed_or_none(before), printed_or_none(after))
}

pub fn compare_numbers(name: Str, before: Whole?, after: Whole?) -> Kind? {
  claim (result is none) == (before == after)
  claim if result is some(kind) { kind.accessor_name() == name }
  claim if before is some(from) and after is some(to) and from != to {
    result is some(kind) and kind.amount() is some(amount) and from + amount == to
  }

  if before == after { return none }
  if before is some(from) and after is some(to) { return :number(name, from, to) }
  :value(name, printed_or_none(before), printed_or_none(after))
}

fn printed_or_none<V: Shown>(value: V?) -> Text {
  if value is some(found) { printed(found) } else { "none" }
}
