// Compares collections. Each is one field, whose items are paired and then compared as rows are.

part of fields

// A sequence is compared item by item. Its == would go by theirs, which misses what an opened
// record ignores, and calls a NaN changed.
List<T: Compared> is Compared {
  fn differences(self, other: List<T>) -> List<Text> { whole_unless(have_same_items(self, other)) }
  fn hides_fields(self, _other: List<T>) -> Bool { true }
  fn has_blind_spot(self, other: List<T>) -> Bool { have_blind_item(self, other) }

  fn details(self, other: List<T>, focus: Focus) -> List<Detail> {
    slice_details(self, other, focus)
  }

  fn snapshot(self) -> Snapshot { :items(@map(item => item.snapshot())) }
}

Array<T: Compared, n> is Compared {
  fn differences(self, other: [T; n]) -> List<Text> { whole_unless(have_same_items(self, other)) }
  fn hides_fields(self, _other: [T; n]) -> Bool { true }
  fn has_blind_spot(self, other: [T; n]) -> Bool { have_blind_item(self, other) }

  fn details(self, other: [T; n], focus: Focus) -> List<Detail> {
    slice_details(self, other, focus)
  }

  fn snapshot(self) -> Snapshot { :items(@map(item => item.snapshot())) }
}

Slice<T: Compared> is Compared {
  fn differences(self, other: [T]) -> List<Text> { whole_unless(have_same_items(self, other)) }
  fn hides_fields(self, _other: [T]) -> Bool { true }
  fn has_blind_spot(self, other: [T]) -> Bool { have_blind_item(self, other) }
  fn details(self, other: [T], focus: Focus) -> List<Detail> { slice_details(self, other, focus) }

  fn snapshot(self) -> Snapshot { :items(@map(item => item.snapshot())) }
}

fn have_same_items<T: Compared>(a: [T], b: [T]) -> Bool {
  a.size == b.size and every at, item in a { are_same(item, b[at]) }
}

fn have_blind_item<T: Compared>(a: [T], b: [T]) -> Bool {
  have_same_items(a, b) and any at, item in a { item.has_blind_spot(b[at]) }
}

fn slice_details<T: Compared>(a: [T], b: [T], focus: Focus) -> List<Detail> {
  if have_same_items(a, b) { return [] }
  sequence_details(
    a.size,
    b.size,
    (at, other_at) => are_same(a[at], b[other_at]),
    at => a[at].details(b[at], focus),
  )
}

// The details of two sequences that differ. An item that comes or goes shifts the rest, so they're
// only paired by position if more than that happened. It asks for an item's details just once, or
// each level of nesting would double the time.
fn sequence_details(
  size: Size,
  other_size: Size,
  are_same_at: fn(Int, Int) -> Bool,
  details_at: fn(Int) -> List<Detail>,
) -> List<Detail> {
  shorter = min(size, other_size)
  var kept = 0
  for at in 0..max(size, other_size) {
    if kept == shorter { break }
    is_kept = if size > other_size { are_same_at(at, kept) } else { are_same_at(kept, at) }
    if is_kept { kept += 1 }
  }

  var of_items = List<Detail>()
  if kept < shorter {
    for at in 0..shorter { of_items.append(details_at(at)) }
  }

  collection_details(of_items)
}

// A collection that differs is hidden, which stands for each item that has no field to name.
fn collection_details(of_items: [Detail]) -> List<Detail> {
  of_items.filter(detail => detail.path != "") + [Detail { path: "", is_hidden: true }]
}

Deque<T: Compared> is Compared {
  fn differences(self, other: Deque<T>) -> List<Text> {
    whole_unless(@size == other.size and every at in 0..@size { are_same(self[at], other[at]) })
  }

  fn hides_fields(self, _other: Deque<T>) -> Bool { true }

  fn has_blind_spot(self, other: Deque<T>) -> Bool {
    are_same(self, other) and any at in 0..@size { self[at].has_blind_spot(other[at]) }
  }

  fn details(self, other: Deque<T>, focus: Focus) -> List<Detail> {
    if are_same(self, other) { return [] }
    sequence_details(
      @size,
      other.size,
      (at, other_at) => are_same(self[at], other[other_at]),
      at => self[at].details(other[at], focus),
    )
  }

  fn snapshot(self) -> Snapshot { :items(@map(item => item.snapshot())) }
}

Map<K: Key + Compared, V: Compared> is Compared {
  fn differences(self, other: Map<K, V>) -> List<Text> {
    whole_unless(
      @size == other.size
        and @all((key, value) => { other.get(key) is some(found) and are_same(value, found) })
    )
  }

  fn hides_fields(self, _other: Map<K, V>) -> Bool { true }

  fn has_blind_spot(self, other: Map<K, V>) -> Bool {
    are_same(self, other) and @any((key, value) => value.has_blind_spot(other[key]))
  }

  fn details(self, other: Map<K, V>, focus: Focus) -> List<Detail> {
    if are_same(self, other) { return [] }
    var of_items = List<Detail>()
    for key, value in self {
      if other.get(key) is some(found) { of_items.append(value.details(found, focus)) }
    }

    collection_details(of_items)
  }

  fn snapshot(self) -> Snapshot {
    snapshot_of_entries(@map((key, value) => (key.snapshot(), value.snapshot())))
  }
}

// A key can't have an == of its own, so a Set's misses nothing.
Set<K: Key + Compared> is Compared {
  fn differences(self, other: Set<K>) -> List<Text> { whole_unless(self == other) }
  fn hides_fields(self, _other: Set<K>) -> Bool { true }
  fn has_blind_spot(self, _other: Set<K>) -> Bool { false }

  fn snapshot(self) -> Snapshot {
    snapshot_of_entries(@map(key => (key.snapshot(), :absent(0))))
  }
}
