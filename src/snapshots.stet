// Compares the fields that a row has both before and after it moves to another case.
//
// Generic code can't tell that two cases' fields have the same type, so it can't give one to the
// other's `==`. Instead both are copied into snapshots, which are compared as any two values are.

part of fields

// A value without its type.
internal type Snapshot =
  | text(Text)
  | single(Text)  // Any other single value, written exactly.
  | absent(Int)   // None, inside this many `some`s.
  | parts(Box<Parts>)
  | items(List<Snapshot>)
  | entries(Map<Text, Snapshot>)
  | unknown  // Only its own code can compare it, so it passes for unchanged, but casts a doubt.

// A record, or one case of a variant.
internal data Parts {
  case: Text = "",
  is_recursive: Bool = false,
  by_path: Map<Text, Snapshot> = Map(),
}

// It's compared as the blocks for records and variants would. Having other fields is like a move.
pub Parts is Compared {
  fn differences(self, other: Parts) -> List<Text> { @outline(other, :everywhere) }
  fn is_same(self, other: Parts) -> Bool { @outline(other, :nowhere).is_empty() }

  fn outline(self, other: Parts, focus: Focus) -> List<Text> {
    if not @is_like(other) { return [other_case] }
    var paths = List<Text>()
    for path, value in @by_path {
      add_paths(edit paths, Field { name: path }, value, other.by_path[path], focus, @is_recursive)
    }

    paths
  }

  fn details(self, other: Parts, focus: Focus) -> List<Detail> {
    if not @is_like(other) { return visible([other_case]) }
    var found = List<Detail>()
    for path, value in @by_path {
      found.append(field_details(Field { name: path }, value, other.by_path[path], focus))
    }

    found
  }
}

fn Parts.is_like(self, other: Parts) -> Bool {
  @case == other.case
    and @by_path.size == other.by_path.size
    and @by_path.all((path, _) => other.by_path.has(path))
}

// Entries are paired by their keys' snapshots. Where those can't tell keys apart, there's no saying
// which value to compare with which, so the entry is unknown, in a part that no accessor reads.
fn snapshot_of_entries(take entries: List<(Snapshot, Snapshot)>) -> Snapshot {
  var by_key = Map<Text, Snapshot>()
  for (key, value) in take entries {
    written = "{key}"
    if key.unknown_paths(:nowhere).is_empty() and not by_key.has(written) {
      by_key[written] = value
    } else {
      // Any key will do that no other entry has. The count only grows, and a written key begins
      // with its case's name, so it's never a bare number.
      unpaired = Map.of_pairs([(Text("(entry)"), Snapshot.unknown)])
      by_key["{by_key.size}"] = :parts(Box.of(Parts { by_path: unpaired }))
    }
  }

  :entries(by_key)
}

// Where it holds something unknown. It doesn't tell apart what's outside the focus. A collection is
// one field, except to trusted accessors.
internal fn Snapshot.unknown_paths(self, focus: Focus, is_trusted: Bool = false) -> Set<Text> {
  for_items: Focus = if is_trusted { focus } else { :nowhere }
  var paths = Set<Text>()
  match self {
    :text(_) | :single(_) | :absent(_) => {}
    :unknown => paths.add("")
    :items(items) => for item in items { paths.add_all(item.unknown_paths(for_items, is_trusted)) }
    :entries(entries) => for _, value in entries {
      paths.add_all(value.unknown_paths(for_items, is_trusted))
    }
    :parts(parts) => for name, value in parts.by_path {
      for path in value.unknown_paths(focus.within(Field { name }), is_trusted) {
        paths.add(if focus is :nowhere { "" } else { join(name, path) })
      }
    }
  }

  paths
}

// Each row with just the named fields that both have, if it moved to another case.
internal fn shared_fields<T: Compared>(a: T, b: T) -> (Snapshot, Snapshot)? {
  if not a.has_moved(b) { return none }
  match (try named_fields(a.snapshot()), try named_fields(b.snapshot())) {
    (:parts(first), :parts(second)) => {
      var before = first, after = second
      before.by_path.retain((name, _) => after.by_path.has(name))
      after.by_path.retain((name, _) => before.by_path.has(name))
      (:parts(before), :parts(after))
    }

    // A record that hides its fields may have any of the other's.
    else => (:unknown, :unknown)
  }
}

// A row's named fields, which may be those of a case's one unnamed value. It's none if it has none.
fn named_fields(take row: Snapshot) -> Snapshot? {
  var inner = row
  while edit inner is :parts(parts) and parts.by_path.swap_remove("") is some(value) {
    inner = value
  }

  if inner is :unknown { return inner }
  :parts(found) = take inner else return none
  var named = found
  named.case = ""  // The move is a change of its own, and would mask the fields.
  named.by_path.retain((path, _) => is_a_name(path))
  if named.by_path.is_empty() { none } else { :parts(named) }
}

// A value with no name goes by its index, and no name can begin with a digit. Two cases' values at
// one index have nothing to do with each other, so they're part of the move.
fn is_a_name(path: Str) -> Bool { not path[0].is_digit() }
