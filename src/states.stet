// The records before and after an action, and the changes that can be seen between them.

import ./accessors {
  Accessors, accounts_for, answers_for, is_part_of, is_watched_whole, overlap, vouch_for,
}
import ./change { Change, Kind, Whole }
import ./comparison { Comparison }
import ./fields { Compared, Detail }
import ./printing { printed }

pub data States<K: Key + Copy + Owned, Row: Compared + Copy + Owned> {
  before: Map<K, Row>,
  after: Map<K, Row>,
}

// Whether the change has the rows that its record has in these states.
pub spec fn States.has_rows_of(self, change: Change<K, Row>) -> Bool {
  identical(change.before, @before.get(change.key))
    and identical(change.after, @after.get(change.key))
}

pub spec fn have_distinct_keys<K: Equal, Row>(changes: [Change<K, Row>]) -> Bool {
  every at, change in changes {
    every earlier in 0..at { changes[earlier].key != change.key }
  }
}

pub fn States.additions(self) -> List<Change<K, Row>> {
  claim every key, _ in @after {
    @before.has(key) or any change in result { change.key == key }
  }

  claim every change in result {
    change.kind is :added and @after.has(change.key) and not @before.has(change.key)
  }

  claim have_distinct_keys(result) and every change in result { @has_rows_of(change) }

  @after.filter_map((key, row) => {
    if @before.has(key) { none } else { Change { key, kind: :added, before: none, after: row } }
  })
}

pub fn States.removals(self) -> List<Change<K, Row>> {
  claim every key, _ in @before {
    @after.has(key) or any change in result { change.key == key }
  }

  claim every change in result {
    change.kind is :removed and @before.has(change.key) and not @after.has(change.key)
  }

  claim have_distinct_keys(result) and every change in result { @has_rows_of(change) }

  @before.filter_map((key, row) => {
    if @after.has(key) { none } else { Change { key, kind: :removed, before: row, after: none } }
  })
}

// The change that `compare` finds, if any, in each record that's in both states.
pub fn States.updates(self, compare: fn(Row, Row) -> Kind?) -> List<Change<K, Row>> {
  @before.filter_map((key, before) => {
    after = try @after.get(key)
    Change { key, kind: try compare(before, after), before, after }
  })
}

// The differences that none of the changes in `seen` accounts for, and those that they could be
// masking. Trusted accessors mask nothing, and also vouch for the private records and collections
// that they look into.
pub fn States.unwatched(
  self,
  seen: [Frozen<Change<K, Row>>],
  accessors: Accessors,
) -> List<Change<K, Row>> {
  claim every key, _ in @before { @miss_nothing_in(key, seen, accessors, result) }
  claim every change in result { @is_unwatched(change, seen, accessors) }

  by_key = witnesses_by_key(seen)
  var changes = List<Change<K, Row>>()
  for key, before in @before {
    invariant every done, _ in @before {
      _rest.has(done) or @miss_nothing_in(done, seen, accessors, changes)
    }

    invariant every change in changes { @is_unwatched(change, seen, accessors) }

    after = @after.get(key) else continue
    witnesses = by_key.get(key) else []
    spec comparison = Comparison(before, after, accessors)
    prove every path in comparison.paths() {
      vouch_for(witnesses, path, comparison.details())
        == is_vouched_for(seen, key, path, comparison.details())
    }

    kinds = unseen(before, after, witnesses, accessors)
    prove kinds.has(:hidden) == is_in_doubt(seen, key, before, after, accessors)
    spec earlier = changes
    changes.append(kinds.map(kind => Change { key, kind, before, after }))
    prove every kind in kinds {
      any change in changes { change.key == key and change.kind == kind }
    }

    prove @miss_nothing_in(key, seen, accessors, changes)
    prove every done: K {
      if @miss_nothing_in(done, seen, accessors, earlier) {
        @miss_nothing_in(done, seen, accessors, changes)
      }
    }
  }

  changes
}

// Whether each field of this record that differs was seen by an accessor or is listed in `rest`. If
// an accessor's change may mask others, that's listed too. With trust it needn't be, and nor need a
// field that's vouched for. What a move leaves unknown is doubted either way.
pub spec fn States.miss_nothing_in(
  self,
  key: K,
  seen: [Frozen<Change<K, Row>>],
  accessors: Accessors,
  rest: [Change<K, Row>],
) -> Bool {
  before = @before.get(key) else return true
  after = @after.get(key) else return true
  comparison = Comparison(before, after, accessors)
  (every path in comparison.paths() {
    was_seen(seen, key, path)
      or (accessors.is_trusted and is_vouched_for(seen, key, path, comparison.details()))
      or any change in rest {
        change.key == key and change.kind is :unwatched(listed) and listed == path
      }
  })
    and if is_in_doubt(seen, key, before, after, accessors) {
      any change in rest { change.key == key and change.kind is :hidden }
    }
}

// Whether the change is a real difference that no accessor saw, or a doubt that's called for.
pub spec fn States.is_unwatched(
  self,
  change: Change<K, Row>,
  seen: [Frozen<Change<K, Row>>],
  accessors: Accessors,
) -> Bool {
  before = @before.get(change.key) else return false
  after = @after.get(change.key) else return false
  comparison = Comparison(before, after, accessors)
  @has_rows_of(change) and match change.kind {
    :unwatched(path) => comparison.paths().has(path)
      and not was_seen(seen, change.key, path)
      and not (accessors.is_trusted
        and is_vouched_for(seen, change.key, path, comparison.details()))
    :hidden => is_in_doubt(seen, change.key, before, after, accessors)
    :added | :removed | :number(_, _, _) | :value(_, _, _) => false
  }
}

spec fn was_seen<K: Equal + Owned, Row: Owned>(
  seen: [Frozen<Change<K, Row>>],
  key: K,
  path: Str,
) -> Bool {
  any change in seen {
    change.key == key
      and change.kind.accessor_name() is some(name)
      and (path == "" or is_part_of(path, name))
  }
}

// Whether what's at `path` is compared as a whole, and accessors saw a change in each part of it
// that the package knows to differ.
spec fn is_vouched_for<K: Equal + Owned, Row: Owned>(
  seen: [Frozen<Change<K, Row>>],
  key: K,
  path: Str,
  details: [Detail],
) -> Bool {
  (any detail in details { detail.path == path and detail.is_hidden }) and every detail in details {
    if is_part_of(detail.path, path) {
      any change in seen {
        change.key == key
          and change.kind.accessor_name() is some(name)
          and (is_part_of(detail.path, name)
            or (detail.is_hidden and is_part_of(name, detail.path)))
      }
    }
  }
}

spec fn is_in_doubt<K: Equal + Owned, Row: Compared + Owned>(
  seen: [Frozen<Change<K, Row>>],
  key: K,
  before: Row,
  after: Row,
  accessors: Accessors,
) -> Bool {
  opaque

  (not accessors.is_trusted and any change in seen {
    change.key == key
      and change.kind.accessor_name() is some(name)
      and is_among_hidden(name, before, after, accessors)
  })
    or any path in Comparison(before, after, accessors).unknowns() {
      not is_watched_whole(path, accessors) and not any change in seen {
        change.key == key
          and change.kind.accessor_name() is some(name)
          and answers_for(name, path, accessors)
      }
    }
}

// Whether the row hides its fields, or else has a blind spot, and no difference by this name.
spec fn is_among_hidden<Row: Compared>(
  name: Str,
  before: Row,
  after: Row,
  accessors: Accessors,
) -> Bool {
  before.hides_fields(after)
    or (before.has_blind_spot(after)
      and every path in Comparison(before, after, accessors).paths() {
        not is_part_of(path, name) and not is_part_of(name, path)
      })
}

fn witnesses_by_key<K: Key + Copy + Owned, Row: Owned>(
  seen: [Frozen<Change<K, Row>>],
) -> Map<K, List<Text>> {
  claim every change in seen {
    if change.kind.accessor_name() is some(name) {
      result.get(change.key) is some(witnesses) and witnesses.has(name)
    }
  }

  claim every key, witnesses in result {
    every name in witnesses {
      any change in seen { change.key == key and change.kind.accessor_name() == name }
    }
  }

  var by_key = Map<K, List<Text>>()
  for change in seen {
    if change.kind.accessor_name() is some(name) { by_key.get_or_insert(change.key, []).push(name) }
  }

  by_key
}

// What `unwatched` finds in one record.
fn unseen<Row: Compared>(
  before: Row,
  after: Row,
  witnesses: [Text],
  accessors: Accessors,
) -> List<Kind> {
  spec found = Comparison(before, after, accessors)

  claim every path in found.paths() {
    (any name in witnesses { path == "" or is_part_of(path, name) })
      or (accessors.is_trusted and vouch_for(witnesses, path, found.details()))
      or any kind in result { kind is :unwatched(listed) and listed == path }
  }

  claim result.has(:hidden)
    == ((not accessors.is_trusted
        and any name in witnesses { is_among_hidden(name, before, after, accessors) })
      or any path in found.unknowns() {
        not is_watched_whole(path, accessors)
          and not any name in witnesses { answers_for(name, path, accessors) }
      })

  claim every kind in result {
    match kind {
      :unwatched(path) => found.paths().has(path)
        and (every name in witnesses { path != "" and not is_part_of(path, name) })
        and not (accessors.is_trusted and vouch_for(witnesses, path, found.details()))
      :hidden => true
      else => false
    }
  }

  comparison = Comparison(before, after, accessors)
  paths = comparison.paths()
  var rest = paths.filter(path => not witnesses.any(name => accounts_for(name, path)))
  if accessors.is_trusted and not rest.is_empty() {
    details = comparison.details()
    rest.retain(path => not vouch_for(witnesses, path, details))
  }

  prove every path in rest {
    paths.has(path) and every name in witnesses { path != "" and not is_part_of(path, name) }
  }

  var kinds = rest.map(Kind.unwatched)
  is_masked =
    not accessors.is_trusted and witnesses.any(name => may_mask(name, before, after, paths))
  has_unknown = comparison.unknowns().any(path => not accessors.settle(path, witnesses))

  if is_masked or has_unknown { kinds.push(:hidden) }
  kinds
}

// Whether the change that this accessor saw may have come with others that nothing can see. If it
// matches none of the `paths` at which the rows differ, it may be in a record whose == missed it.
fn may_mask<Row: Compared>(name: Str, before: Row, after: Row, paths: [Text]) -> Bool {
  before.hides_fields(after)
    or (not paths.any(path => overlap(name, path)) and before.has_blind_spot(after))
}

pub fn compare_values<V: Compared + Shown>(name: Str, before: V?, after: V?) -> Kind? {
  claim if fields.are_same(before, after) {
    result is none
  } else {
    result is some(:value(field, _, _)) and field == name
  }

  if fields.are_same(before, after) { return none }
  :value(name, printed_or_none(before), printed_or_none(after))
}

pub fn compare_numbers(name: Str, before: Whole?, after: Whole?) -> Kind? {
  claim (result is none) == (before == after)
  claim if result is some(kind) { kind.accessor_name() == name }
  claim if before is some(from) and after is some(to) and from != to {
    result is some(:number(_, first, second)) and first == from and second == to
  }

  if before == after { return none }
  if before is some(from) and after is some(to) { return :number(name, from, to) }
  :value(name, printed_or_none(before), printed_or_none(after))
}

fn printed_or_none<V: Shown>(value: V?) -> Text {
  if value is some(found) { printed(found) } else { "none" }
}
