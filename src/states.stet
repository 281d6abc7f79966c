// The records before and after an action, and the changes that can be seen between them.

import ./change { Change, Kind, Whole }
import ./fields { Compared, Detail, details_between, paths_between, unknowns_between }
import ./printing { printed }

pub data States<K: Key + Copy + Owned, Row: Compared + Copy + Owned> {
  before: Map<K, Row>,
  after: Map<K, Row>,
}

// Whether the change has the rows that its record has in these states.
pub spec fn States.has_rows_of(self, change: Change<K, Row>) -> Bool {
  identical(change.before, @before.get(change.key))
    and identical(change.after, @after.get(change.key))
}

pub spec fn have_distinct_keys<K: Equal, Row>(changes: [Change<K, Row>]) -> Bool {
  every at, change in changes {
    every earlier in 0..at { changes[earlier].key != change.key }
  }
}

pub fn States.additions(self) -> List<Change<K, Row>> {
  claim every key, _ in @after {
    @before.has(key) or any change in result { change.key == key }
  }

  claim every change in result {
    change.kind is :added and @after.has(change.key) and not @before.has(change.key)
  }

  claim have_distinct_keys(result) and every change in result { @has_rows_of(change) }

  @after.filter_map((key, row) => {
    if @before.has(key) { none } else { Change { key, kind: :added, before: none, after: row } }
  })
}

pub fn States.removals(self) -> List<Change<K, Row>> {
  claim every key, _ in @before {
    @after.has(key) or any change in result { change.key == key }
  }

  claim every change in result {
    change.kind is :removed and @before.has(change.key) and not @after.has(change.key)
  }

  claim have_distinct_keys(result) and every change in result { @has_rows_of(change) }

  @before.filter_map((key, row) => {
    if @after.has(key) { none } else { Change { key, kind: :removed, before: row, after: none } }
  })
}

// The change that `compare` finds, if any, in each record that's in both states.
pub fn States.updates(self, compare: fn(Row, Row) -> Kind?) -> List<Change<K, Row>> {
  @before.filter_map((key, before) => {
    after = try @after.get(key)
    Change { key, kind: try compare(before, after), before, after }
  })
}

// The differences that none of the changes in `seen` accounts for, and those that they could be
// masking. If the row `is_covered` by its accessors, they mask nothing, and also vouch for the
// private records and collections that they look into. `accessors` has the names of them all,
// whether or not they saw a change.
pub fn States.unwatched(
  self,
  seen: [Frozen<Change<K, Row>>],
  is_covered: Bool,
  accessors: [Text],
) -> List<Change<K, Row>> {
  claim every key, _ in @before { @miss_nothing_in(key, seen, is_covered, accessors, result) }
  claim every change in result { @is_unwatched(change, seen, is_covered, accessors) }

  names_by_key = accessor_names_by_key(seen)
  var changes = List<Change<K, Row>>()
  for key, before in @before {
    invariant every done, _ in @before {
      _rest.has(done) or @miss_nothing_in(done, seen, is_covered, accessors, changes)
    }

    invariant every change in changes { @is_unwatched(change, seen, is_covered, accessors) }

    after = @after.get(key) else continue
    names = names_by_key.get(key) else []
    prove every path in paths_between(before, after, accessors) {
      fields.vouch_for(names, path, details_between(before, after, accessors))
        == is_vouched_for(seen, key, path, details_between(before, after, accessors))
    }

    kinds = unseen(before, after, names, is_covered, accessors)
    prove kinds.has(:hidden) == is_in_doubt(seen, key, before, after, is_covered, accessors)
    spec earlier = changes
    changes.append(kinds.map(kind => Change { key, kind, before, after }))
    prove every kind in kinds {
      any change in changes { change.key == key and change.kind == kind }
    }

    prove @miss_nothing_in(key, seen, is_covered, accessors, changes)
    prove every done: K {
      if @miss_nothing_in(done, seen, is_covered, accessors, earlier) {
        @miss_nothing_in(done, seen, is_covered, accessors, changes)
      }
    }
  }

  changes
}

// Whether each field of this record that differs was seen by an accessor or is listed in `rest`. If
// an accessor's change may mask others, that's listed too. If the row `is_covered`, it needn't be,
// and nor need a field that's vouched for. What a move leaves unknown is doubted either way.
pub spec fn States.miss_nothing_in(
  self,
  key: K,
  seen: [Frozen<Change<K, Row>>],
  is_covered: Bool,
  accessors: [Text],
  rest: [Change<K, Row>],
) -> Bool {
  before = @before.get(key) else return true
  after = @after.get(key) else return true
  (every path in paths_between(before, after, accessors) {
    was_seen(seen, key, path)
      or (is_covered and is_vouched_for(seen, key, path, details_between(before, after, accessors)))
      or any change in rest {
        change.key == key and change.kind is :unwatched(listed) and listed == path
      }
  })
    and if is_in_doubt(seen, key, before, after, is_covered, accessors) {
      any change in rest { change.key == key and change.kind is :hidden }
    }
}

// Whether the change is a real difference that no accessor saw, or a doubt that's called for.
pub spec fn States.is_unwatched(
  self,
  change: Change<K, Row>,
  seen: [Frozen<Change<K, Row>>],
  is_covered: Bool,
  accessors: [Text],
) -> Bool {
  @has_rows_of(change)
    and @before.get(change.key) is some(before)
    and @after.get(change.key) is some(after)
    and match change.kind {
      :unwatched(path) => paths_between(before, after, accessors).has(path)
        and not was_seen(seen, change.key, path)
        and not (is_covered
          and is_vouched_for(seen, change.key, path, details_between(before, after, accessors)))
      :hidden => is_in_doubt(seen, change.key, before, after, is_covered, accessors)
      :added | :removed | :number(_, _, _) | :value(_, _, _) => false
    }
}

spec fn was_seen<K: Equal + Owned, Row: Owned>(
  seen: [Frozen<Change<K, Row>>],
  key: K,
  path: Str,
) -> Bool {
  any change in seen {
    change.key == key
      and change.kind.accessor_name() is some(name)
      and (path == "" or fields.is_part_of(path, name))
  }
}

// Whether what's at `path` is compared as a whole, and accessors saw a change in each part of it
// that the package knows to differ.
internal spec fn is_vouched_for<K: Equal + Owned, Row: Owned>(
  seen: [Frozen<Change<K, Row>>],
  key: K,
  path: Str,
  details: [Detail],
) -> Bool {
  (any detail in details { detail.path == path and detail.is_hidden }) and every detail in details {
    if fields.is_part_of(detail.path, path) {
      any change in seen {
        change.key == key
          and change.kind.accessor_name() is some(name)
          and (fields.is_part_of(detail.path, name)
            or (detail.is_hidden and fields.is_part_of(name, detail.path)))
      }
    }
  }
}

spec fn is_in_doubt<K: Equal + Owned, Row: Compared + Owned>(
  seen: [Frozen<Change<K, Row>>],
  key: K,
  before: Row,
  after: Row,
  is_covered: Bool,
  accessors: [Text],
) -> Bool {
  opaque

  (not is_covered and any change in seen {
    change.key == key
      and change.kind.accessor_name() is some(name)
      and is_among_hidden(name, before, after, accessors)
  })
    or any path in unknowns_between(before, after, accessors, is_covered) {
      not is_watched_whole(path, is_covered, accessors) and not any change in seen {
        change.key == key
          and change.kind.accessor_name() is some(name)
          and fields.settles(name, path, is_covered)
      }
    }
}

// Whether the row hides its fields, or else has a blind spot, and no difference by this name.
spec fn is_among_hidden<Row: Compared>(
  name: Str,
  before: Row,
  after: Row,
  accessors: [Text],
) -> Bool {
  before.hides_fields(after)
    or (before.has_blind_spot(after) and every path in paths_between(before, after, accessors) {
      not fields.is_part_of(path, name) and not fields.is_part_of(name, path)
    })
}

fn accessor_names_by_key<K: Key + Copy + Owned, Row: Owned>(
  seen: [Frozen<Change<K, Row>>],
) -> Map<K, List<Text>> {
  claim every change in seen {
    if change.kind.accessor_name() is some(name) {
      result.get(change.key) is some(names) and names.has(name)
    }
  }

  claim every key, names in result {
    every name in names {
      any change in seen { change.key == key and change.kind.accessor_name() == name }
    }
  }

  var names_by_key = Map<K, List<Text>>()
  for change in seen {
    if change.kind.accessor_name() is some(name) {
      names_by_key.get_or_insert(change.key, []).push(name)
    }
  }

  names_by_key
}

// What `unwatched` finds in one record, in which the accessors with these names saw a change.
fn unseen<Row: Compared>(
  before: Row,
  after: Row,
  names: [Text],
  is_covered: Bool,
  accessors: [Text],
) -> List<Kind> {
  claim every path in paths_between(before, after, accessors) {
    (any name in names { path == "" or fields.is_part_of(path, name) })
      or (is_covered and fields.vouch_for(names, path, details_between(before, after, accessors)))
      or any kind in result { kind is :unwatched(listed) and listed == path }
  }

  claim result.has(:hidden)
    == ((not is_covered and any name in names { is_among_hidden(name, before, after, accessors) })
      or any path in unknowns_between(before, after, accessors, is_covered) {
        not is_watched_whole(path, is_covered, accessors)
          and not any name in names { fields.settles(name, path, is_covered) }
      })

  claim every kind in result {
    match kind {
      :unwatched(path) => paths_between(before, after, accessors).has(path)
        and (every name in names { path != "" and not fields.is_part_of(path, name) })
        and not (is_covered
          and fields.vouch_for(names, path, details_between(before, after, accessors)))
      :hidden => true
      else => false
    }
  }

  paths = paths_between(before, after, accessors)
  var rest = paths.filter(path => not names.any(name => fields.accounts_for(name, path)))
  if is_covered and not rest.is_empty() {
    details = details_between(before, after, accessors)
    rest.retain(path => not fields.vouch_for(names, path, details))
  }

  prove every path in rest {
    paths.has(path) and every name in names { path != "" and not fields.is_part_of(path, name) }
  }

  var kinds = rest.map(Kind.unwatched)
  is_masked = not is_covered and names.any(name => may_mask(name, before, after, paths))
  has_unknown = unknowns_between(before, after, accessors, is_covered).any(path => {
    not is_watched_whole(path, is_covered, accessors)
      and not names.any(name => fields.settles(name, path, is_covered))
  })

  if is_masked or has_unknown { kinds.push(:hidden) }
  kinds
}

// Whether a trusted accessor returns all that's at `path`, and so would have seen any change there.
fn is_watched_whole(path: Str, is_covered: Bool, accessors: [Text]) -> Bool {
  claim result
    == (is_covered and path != "" and any name in accessors { fields.is_part_of(path, name) })

  is_covered and path != "" and accessors.any(name => fields.accounts_for(name, path))
}

// Whether the change that this accessor saw may have come with others that nothing can see. If it
// matches none of the `paths` at which the rows differ, it may be in a record whose == missed it.
fn may_mask<Row: Compared>(name: Str, before: Row, after: Row, paths: [Text]) -> Bool {
  before.hides_fields(after)
    or (not paths.any(path => fields.overlap(name, path)) and before.has_blind_spot(after))
}

pub fn compare_values<V: Compared + Shown>(name: Str, before: V?, after: V?) -> Kind? {
  claim if fields.are_same(before, after) {
    result is none
  } else {
    result is some(:value(field, _, _)) and field == name
  }

  if fields.are_same(before, after) { return none }
  :value(name, printed_or_none(before), printed_or_none(after))
}

pub fn compare_numbers(name: Str, before: Whole?, after: Whole?) -> Kind? {
  claim (result is none) == (before == after)
  claim if result is some(kind) { kind.accessor_name() == name }
  claim if before is some(from) and after is some(to) and from != to {
    result is some(:number(_, first, second)) and first == from and second == to
  }

  if before == after { return none }
  if before is some(from) and after is some(to) { return :number(name, from, to) }
  :value(name, printed_or_none(before), printed_or_none(after))
}

fn printed_or_none<V: Shown>(value: V?) -> Text {
  if value is some(found) { printed(found) } else { "none" }
}
