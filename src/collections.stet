// Compares collections. Each is one field, whose items are paired and then compared as rows are.

part of fields

// A collection whose items are in order.
trait Sequence {
  type Item
  length(self) -> Size uses nothing
  item(self, at: Int) -> read Self.Item uses nothing
}

List<T> is Sequence {
  fn length(self) -> Size { @size }
  fn item(self, at: Int) -> read T { self[at] }
}

Array<T, n> is Sequence {
  fn length(self) -> Size { @size }
  fn item(self, at: Int) -> read T { self[at] }
}

Slice<T> is Sequence {
  fn length(self) -> Size { @size }
  fn item(self, at: Int) -> read T { self[at] }
}

Deque<T> is Sequence {
  fn length(self) -> Size { @size }
  fn item(self, at: Int) -> read T { self[at] }
}

// It's compared item by item. Its == would go by theirs, which misses what an opened record
// ignores, and calls a NaN changed.
every Sequence of Compared is Compared {
  fn differences(self, other: Self) -> List<Text> { whole_unless(@is_same(other)) }

  fn is_same(self, other: Self) -> Bool {
    size = @length()
    size == other.length() and every at in 0..size { @item(at).is_same(other.item(at)) }
  }

  fn hides_fields(self, _other: Self) -> Bool { true }

  fn has_blind_spot(self, other: Self) -> Bool {
    @is_same(other) and any at in 0..@length() { @item(at).has_blind_spot(other.item(at)) }
  }

  // An item that comes or goes shifts the rest, so they're only paired by position if more than
  // that happened. It asks for an item's details just once, or each level of nesting would double
  // the time.
  fn details(self, other: Self, focus: Focus) -> List<Detail> {
    if @is_same(other) { return [] }
    var of_items = List<Detail>()
    if not only_came_or_only_went(self, other) {
      for at in 0..min(@length(), other.length()) {
        of_items.append(@item(at).details(other.item(at), focus))
      }
    }

    collection_details(of_items)
  }

  fn snapshot(self) -> Snapshot {
    :items(List.filled_by(@length(), at => @item(at).snapshot()))
  }
}

// Whether the longer one has all the other's items, unchanged and in order.
fn only_came_or_only_went<S: Sequence of Compared>(a: S, b: S) -> Bool {
  (size, other_size) = (a.length(), b.length())
  shorter = min(size, other_size)
  var kept = 0
  for at in 0..max(size, other_size) {
    if kept == shorter { break }
    is_kept = if size > other_size {
      are_same(a.item(at), b.item(kept))
    } else {
      are_same(a.item(kept), b.item(at))
    }

    if is_kept { kept += 1 }
  }

  kept == shorter
}

// A collection that differs is hidden, which stands for each item that has no field to name.
fn collection_details(of_items: [Detail]) -> List<Detail> {
  of_items.filter(detail => detail.path != "") + [Detail { path: "", is_hidden: true }]
}

Map<K: Key + Compared, V: Compared> is Compared {
  fn differences(self, other: Map<K, V>) -> List<Text> {
    whole_unless(
      @size == other.size
        and @all((key, value) => { other.get(key) is some(found) and are_same(value, found) })
    )
  }

  fn hides_fields(self, _other: Map<K, V>) -> Bool { true }

  fn has_blind_spot(self, other: Map<K, V>) -> Bool {
    are_same(self, other) and @any((key, value) => value.has_blind_spot(other[key]))
  }

  fn details(self, other: Map<K, V>, focus: Focus) -> List<Detail> {
    if are_same(self, other) { return [] }
    var of_items = List<Detail>()
    for key, value in self {
      if other.get(key) is some(found) { of_items.append(value.details(found, focus)) }
    }

    collection_details(of_items)
  }

  fn snapshot(self) -> Snapshot {
    snapshot_of_entries(@map((key, value) => (key.snapshot(), value.snapshot())))
  }
}

// A key can't have an == of its own, so a Set's misses nothing.
Set<K: Key + Compared> is Compared {
  fn differences(self, other: Set<K>) -> List<Text> { whole_unless(self == other) }
  fn hides_fields(self, _other: Set<K>) -> Bool { true }
  fn has_blind_spot(self, _other: Set<K>) -> Bool { false }

  // It's copied as a Map that has none under every key, so that only the keys can differ.
  fn snapshot(self) -> Snapshot {
    snapshot_of_entries(@map(key => (key.snapshot(), :absent(0))))
  }
}
