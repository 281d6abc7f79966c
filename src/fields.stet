// Finds the fields in which two values differ, without accessors. It's the safety net for a field
// that the tester didn't think of.

part snapshots

import type_parts { Array, Optional, Slice }

// The path for a variant that moved to another case. It isn't "", which any accessor accounts for,
// and it only shows where no field holds the variant.
internal const other_case = "(case)"

// A recursive value can differ in any number of places, and each would be a change with a long path
// and its own copy of the rows. So in such a value, a field with more than this is one place,
// unless an accessor is named for a part of it. That never changes whether a check passes.
const most_places = 10

// A place where two values differ. It's hidden if what's there has parts, but is compared as a
// whole.
internal data Detail { path: Text, is_hidden: Bool }

// The parts of a value that a comparison has to tell apart. Usually that's those that the accessors
// are named for, and `prefix` is how the names of this value's parts begin.
internal type Focus = nowhere | along(names: [Text], prefix: Str) | everywhere

// One of a record's or a case's values. If it has no name, it goes by its index, unless it's alone.
data Field { name: Str, index: Int = 0, is_alone: Bool = true }

fn Field.path(self) -> Text {
  if @name == "" and not @is_alone { "{@index}" } else { @name }
}

// The focus for one of the value's fields.
fn Focus.within(self, field: Field) -> Focus {
  :along(names, prefix) = self else return self
  path: Str = if field.name == "" { field.path() } else { field.name }
  if path == "" { return self }
  for name in names {
    if name.strip_prefix(prefix)?.strip_prefix(path)?.strip_prefix(".") is some(rest) {
      return :along(names, name[..name.size - rest.size])
    }
  }

  :nowhere
}

// Any type that has == meets this. One with private fields is compared as a whole, unless its
// module says `pub T is onlychanged.Compared { may read }`.
pub trait Compared: Equal reads {
  // The path of each field that differs, such as "address.city". The path is "" for a value that
  // can't be looked into.
  differences(self, other: Self) -> List<Text> uses nothing

  // Whether the two are compared as a whole although they have parts, so that a change to one part
  // says nothing of the rest. It's about the values themselves, and not a field that has a path.
  hides_fields(self, other: Self) -> Bool uses nothing { @differences(other).has("") }

  // Whether some part, at any depth, passes for unchanged only on the word of its own ==, which may
  // ignore a field.
  has_blind_spot(self, other: Self) -> Bool uses nothing {
    @hides_fields(other) and @differences(other).is_empty()
  }

  // Whether no value of this type has parts, so an accessor that sees a change has seen all there
  // is.
  is_single_value(self) -> Bool uses nothing { false }

  // Whether there are no differences. It stops at the first.
  internal is_same(self, other: Self) -> Bool uses nothing { @differences(other).is_empty() }

  // Like `differences`, but keeps to `most_places` outside the focus.
  internal outline(self, other: Self, _focus: Focus) -> List<Text> uses nothing {
    @differences(other)
  }

  // Like `differences`, but says which are hidden, and adds the fields that differ in a
  // collection's items, as "lines.price". It's what trusted accessors have to vouch for. They can't
  // vouch for a part of a field that's outside the focus, so it doesn't look into one.
  internal details(self, other: Self, _focus: Focus) -> List<Detail> uses nothing {
    @differences(other).map(path => Detail { path, is_hidden: path == "" and @hides_fields(other) })
  }

  // Whether the value itself, and not a field of it, moved between two cases that hold something.
  internal has_moved(self, _other: Self) -> Bool uses nothing { false }

  internal snapshot(self) -> Snapshot uses nothing { :unknown }
}

// A single value that == compares exactly.
trait Scalar: Equal + Shown {
  written(self) -> Snapshot uses nothing { :single("{self}") }
}

Bool is Scalar

Char is Scalar {
  fn written(self) -> Snapshot { :text("{self}") }
}

Text is Scalar {
  fn written(self) -> Snapshot { :text(self) }
}

Literal is Scalar {
  fn written(self) -> Snapshot { :text("{self}") }
}

Int is Scalar
i8 is Scalar
i16 is Scalar
i32 is Scalar
i128 is Scalar
u8 is Scalar
u16 is Scalar
u32 is Scalar
u64 is Scalar
Duration is Scalar
Moment is Scalar
every Index is Scalar {}

// Its type may have a text of its own, which may round it.
every Decimal is Scalar {
  fn written(self) -> Snapshot {
    var units = @units, places = Self.places
    while places > 0 and units % 10 == 0 {
      units /= 10
      places -= 1
    }

    :single(if places == 0 { "{units}" } else { "{units}e-{places}" })
  }
}

every Scalar is Compared {
  fn differences(self, other: Self) -> List<Text> { whole_unless(self == other) }
  fn hides_fields(self, _other: Self) -> Bool { false }
  fn is_single_value(self) -> Bool { true }
  fn snapshot(self) -> Snapshot { @written() }
}

every record of Compared is Compared {
  fn differences(self, other: Self) -> List<Text> { @outline(other, :everywhere) }

  fn is_same(self, other: Self) -> Bool {
    for part in Self {
      if not self[part].is_same(other[part]) { return false }
    }

    true
  }

  fn outline(self, other: Self, focus: Focus) -> List<Text> {
    var paths = List<Text>()
    for part in Self {
      field = Field { name: part.name, index: part.index, is_alone: false }
      add_paths(edit paths, field, self[part], other[part], focus, Self.facts.nests)
    }

    paths
  }

  fn hides_fields(self, _other: Self) -> Bool { false }

  fn has_blind_spot(self, other: Self) -> Bool {
    for part in Self {
      if self[part].has_blind_spot(other[part]) { return true }
    }

    false
  }

  fn details(self, other: Self, focus: Focus) -> List<Detail> {
    var found = List<Detail>()
    for part in Self {
      field = Field { name: part.name, index: part.index, is_alone: false }
      found.append(field_details(field, self[part], other[part], focus))
    }

    found
  }

  fn snapshot(self) -> Snapshot {
    var parts = Parts { is_recursive: Self.facts.nests }
    for part in Self {
      field = Field { name: part.name, index: part.index, is_alone: false }
      parts.by_path[field.path()] = self[part].snapshot()
    }

    :parts(Box.of(parts))
  }
}

// A case's name isn't part of a path.
every variant of Compared is Compared {
  fn differences(self, other: Self) -> List<Text> { @outline(other, :everywhere) }

  fn is_same(self, other: Self) -> Bool {
    match self {
      for case(values) => {
        case(others) = other else return false
        for part in case {
          if not values[part].is_same(others[part]) { return false }
        }
      }
    }

    true
  }

  fn outline(self, other: Self, focus: Focus) -> List<Text> {
    var paths = List<Text>()
    match self {
      for case(values) => {
        case(others) = other else return [path_of_new_case(self)]
        for part in case {
          field = Field { name: part.name, index: part.index, is_alone: case.size == 1 }
          add_paths(edit paths, field, values[part], others[part], focus, Self.facts.nests)
        }
      }
    }

    paths
  }

  // A case's only value has no path of its own unless it's named, and so stands for the variant.
  fn hides_fields(self, other: Self) -> Bool {
    match self {
      for case(values) => {
        case(others) = other else return false
        for part in case {
          if part.name == "" and case.size == 1 { return values[part].hides_fields(others[part]) }
        }
      }
    }

    false
  }

  fn has_blind_spot(self, other: Self) -> Bool {
    match self {
      for case(values) => {
        case(others) = other else return false
        for part in case {
          if values[part].has_blind_spot(others[part]) { return true }
        }
      }
    }

    false
  }

  fn is_single_value(self) -> Bool {
    for case in Self {
      if case.size > 0 { return false }
    }

    true
  }

  fn details(self, other: Self, focus: Focus) -> List<Detail> {
    var found = List<Detail>()
    match self {
      for case(values) => {
        case(others) = other else return visible(@differences(other))
        for part in case {
          field = Field { name: part.name, index: part.index, is_alone: case.size == 1 }
          found.append(field_details(field, values[part], others[part], focus))
        }
      }
    }

    found
  }

  fn has_moved(self, other: Self) -> Bool {
    match self {
      for case(values) => {
        case(others) = other else return case.size > 0 and holds_something(other)
        for part in case {
          if part.name == "" and case.size == 1 { return values[part].has_moved(others[part]) }
        }
      }
    }

    false
  }

  fn holds_something(value: Self) -> Bool {
    match value {
      for case(_) => case.size > 0
    }
  }

  fn snapshot(self) -> Snapshot {
    match self {
      for case(values) => {
        var parts = Parts { case: case.name, is_recursive: Self.facts.nests }
        for part in case {
          field = Field { name: part.name, index: part.index, is_alone: case.size == 1 }
          parts.by_path[field.path()] = values[part].snapshot()
        }

        :parts(Box.of(parts))
      }
    }
  }
}

fn add_paths<T: Compared>(
  edit paths: List<Text>,
  field: Field,
  a: T,
  b: T,
  focus: Focus,
  is_recursive: Bool,
) {
  inner = focus.within(field)
  found = a.outline(b, inner)
  if is_recursive and inner is :nowhere and found.size > most_places {
    paths.push(field.path())
  } else {
    for path in found { paths.push(join(field.path(), path)) }
  }
}

fn field_details<T: Compared>(field: Field, a: T, b: T, focus: Focus) -> List<Detail> {
  inner = focus.within(field)
  found = if inner is :nowhere {
    visible(whole_unless(are_same(a, b)))
  } else {
    a.details(b, inner)
  }

  found.map(detail => Detail { ..detail, path: join(field.path(), detail.path) })
}

// An optional adds nothing to a path, so `address: Address?` still has "address.city". A single
// value that comes or goes is one change.
Optional<T: Compared> is Compared {
  fn differences(self, other: T?) -> List<Text> { Compared.outline(self, other, :everywhere) }

  fn is_same(self, other: T?) -> Bool {
    value = self else return other is none
    other is some(found) and value.is_same(found)
  }

  fn outline(self, other: T?, focus: Focus) -> List<Text> {
    if self is some(value) {
      if other is some(found) { value.outline(found, focus) } else { [path_of_new_case(value)] }
    } else {
      if other is some(found) { [path_of_new_case(found)] } else { [] }
    }
  }

  fn hides_fields(self, other: T?) -> Bool {
    self is some(value) and other is some(found) and value.hides_fields(found)
  }

  fn has_blind_spot(self, other: T?) -> Bool {
    self is some(value) and other is some(found) and value.has_blind_spot(found)
  }

  fn details(self, other: T?, focus: Focus) -> List<Detail> {
    if self is some(value) and other is some(found) { return value.details(found, focus) }
    visible(Compared.differences(self, other))
  }

  fn has_moved(self, other: T?) -> Bool {
    self is some(value) and other is some(found) and value.has_moved(found)
  }

  fn snapshot(self) -> Snapshot {
    value = self else return :absent(0)
    inner = value.snapshot()
    if inner is :absent(depth) { :absent(depth + 1) } else { inner }
  }
}

fn path_of_new_case<T: Compared>(value: T) -> Text {
  if value.is_single_value() { "" } else { other_case }
}

every wrapper of Compared is Compared {
  fn differences(self, other: Self) -> List<Text> { @outline(other, :everywhere) }

  fn is_same(self, other: Self) -> Bool {
    for part in Self {
      if not self[part].is_same(other[part]) { return false }
    }

    true
  }

  fn outline(self, other: Self, focus: Focus) -> List<Text> {
    var paths = List<Text>()
    for part in Self { paths.append(self[part].outline(other[part], focus)) }
    paths
  }

  fn hides_fields(self, other: Self) -> Bool {
    for part in Self {
      if self[part].hides_fields(other[part]) { return true }
    }

    false
  }

  fn has_blind_spot(self, other: Self) -> Bool {
    for part in Self {
      if self[part].has_blind_spot(other[part]) { return true }
    }

    false
  }

  fn is_single_value(self) -> Bool {
    for part in Self {
      if not self[part].is_single_value() { return false }
    }

    true
  }

  fn details(self, other: Self, focus: Focus) -> List<Detail> {
    var found = List<Detail>()
    for part in Self { found.append(self[part].details(other[part], focus)) }
    found
  }

  fn has_moved(self, other: Self) -> Bool {
    for part in Self {
      if self[part].has_moved(other[part]) { return true }
    }

    false
  }

  fn snapshot(self) -> Snapshot {
    for part in Self { return self[part].snapshot() }
    panic("a wrapper has one part")
  }
}

// Its own == may ignore a field, so it hides its fields even where the two are equal.
every other type is Compared {
  fn differences(self, other: Self) -> List<Text> { whole_unless(self == other) }
  fn hides_fields(self, _other: Self) -> Bool { true }
}

// It would be a Scalar if it could be printed.
MonotonicTime is Compared {
  fn differences(self, other: Self) -> List<Text> { whole_unless(self == other) }
  fn hides_fields(self, _other: Self) -> Bool { false }
  fn is_single_value(self) -> Bool { true }
  fn snapshot(self) -> Snapshot {
    :single("{self - MonotonicTime.distant_past()} on the clock")
  }
}

// NaN isn't equal to itself, but one that stays NaN hasn't changed.
F64 is Compared {
  fn differences(self, other: F64) -> List<Text> {
    whole_unless(self == other or (@is_nan() and other.is_nan()))
  }

  fn hides_fields(self, _other: F64) -> Bool { false }
  fn is_single_value(self) -> Bool { true }
  fn snapshot(self) -> Snapshot { :single("{self}") }
}

F32 is Compared {
  fn differences(self, other: F32) -> List<Text> { F64(self).differences(F64(other)) }
  fn hides_fields(self, _other: F32) -> Bool { false }
  fn is_single_value(self) -> Bool { true }
  fn snapshot(self) -> Snapshot { F64(self).snapshot() }
}

// A sequence is compared item by item. Its == would go by theirs, which misses what an opened
// record ignores, and calls a NaN changed.
List<T: Compared> is Compared {
  fn differences(self, other: List<T>) -> List<Text> { whole_unless(have_same_items(self, other)) }
  fn hides_fields(self, _other: List<T>) -> Bool { true }
  fn has_blind_spot(self, other: List<T>) -> Bool { have_blind_item(self, other) }

  fn details(self, other: List<T>, focus: Focus) -> List<Detail> {
    slice_details(self, other, focus)
  }

  fn snapshot(self) -> Snapshot { :items(@map(item => item.snapshot())) }
}

Array<T: Compared, n> is Compared {
  fn differences(self, other: [T; n]) -> List<Text> { whole_unless(have_same_items(self, other)) }
  fn hides_fields(self, _other: [T; n]) -> Bool { true }
  fn has_blind_spot(self, other: [T; n]) -> Bool { have_blind_item(self, other) }

  fn details(self, other: [T; n], focus: Focus) -> List<Detail> {
    slice_details(self, other, focus)
  }

  fn snapshot(self) -> Snapshot { :items(@map(item => item.snapshot())) }
}

Slice<T: Compared> is Compared {
  fn differences(self, other: [T]) -> List<Text> { whole_unless(have_same_items(self, other)) }
  fn hides_fields(self, _other: [T]) -> Bool { true }
  fn has_blind_spot(self, other: [T]) -> Bool { have_blind_item(self, other) }
  fn details(self, other: [T], focus: Focus) -> List<Detail> { slice_details(self, other, focus) }

  fn snapshot(self) -> Snapshot { :items(@map(item => item.snapshot())) }
}

fn have_same_items<T: Compared>(a: [T], b: [T]) -> Bool {
  a.size == b.size and every at, item in a { are_same(item, b[at]) }
}

fn have_blind_item<T: Compared>(a: [T], b: [T]) -> Bool {
  have_same_items(a, b) and any at, item in a { item.has_blind_spot(b[at]) }
}

fn slice_details<T: Compared>(a: [T], b: [T], focus: Focus) -> List<Detail> {
  if have_same_items(a, b) { return [] }
  sequence_details(
    a.size,
    b.size,
    (at, other_at) => are_same(a[at], b[other_at]),
    at => a[at].details(b[at], focus),
  )
}

// The details of two sequences that differ. An item that comes or goes shifts the rest, so they're
// only paired by position if more than that happened. It asks for an item's details just once, or
// each level of nesting would double the time.
fn sequence_details(
  size: Size,
  other_size: Size,
  are_same_at: fn(Int, Int) -> Bool,
  details_at: fn(Int) -> List<Detail>,
) -> List<Detail> {
  shorter = min(size, other_size)
  var kept = 0
  for at in 0..max(size, other_size) {
    if kept == shorter { break }
    is_kept = if size > other_size { are_same_at(at, kept) } else { are_same_at(kept, at) }
    if is_kept { kept += 1 }
  }

  var of_items = List<Detail>()
  if kept < shorter {
    for at in 0..shorter { of_items.append(details_at(at)) }
  }

  collection_details(of_items)
}

// A collection that differs is hidden, which stands for each item that has no field to name.
fn collection_details(of_items: [Detail]) -> List<Detail> {
  of_items.filter(detail => detail.path != "") + [Detail { path: "", is_hidden: true }]
}

Deque<T: Compared> is Compared {
  fn differences(self, other: Deque<T>) -> List<Text> {
    whole_unless(@size == other.size and every at in 0..@size { are_same(self[at], other[at]) })
  }

  fn hides_fields(self, _other: Deque<T>) -> Bool { true }

  fn has_blind_spot(self, other: Deque<T>) -> Bool {
    are_same(self, other) and any at in 0..@size { self[at].has_blind_spot(other[at]) }
  }

  fn details(self, other: Deque<T>, focus: Focus) -> List<Detail> {
    if are_same(self, other) { return [] }
    sequence_details(
      @size,
      other.size,
      (at, other_at) => are_same(self[at], other[other_at]),
      at => self[at].details(other[at], focus),
    )
  }

  fn snapshot(self) -> Snapshot { :items(@map(item => item.snapshot())) }
}

Map<K: Key + Compared, V: Compared> is Compared {
  fn differences(self, other: Map<K, V>) -> List<Text> {
    whole_unless(
      @size == other.size
        and @all((key, value) => { other.get(key) is some(found) and are_same(value, found) })
    )
  }

  fn hides_fields(self, _other: Map<K, V>) -> Bool { true }

  fn has_blind_spot(self, other: Map<K, V>) -> Bool {
    are_same(self, other) and @any((key, value) => value.has_blind_spot(other[key]))
  }

  fn details(self, other: Map<K, V>, focus: Focus) -> List<Detail> {
    if are_same(self, other) { return [] }
    var of_items = List<Detail>()
    for key, value in self {
      if other.get(key) is some(found) { of_items.append(value.details(found, focus)) }
    }

    collection_details(of_items)
  }

  fn snapshot(self) -> Snapshot {
    snapshot_of_entries(@map((key, value) => (key.snapshot(), value.snapshot())))
  }
}

// A key can't have an == of its own, so a Set's misses nothing.
Set<K: Key + Compared> is Compared {
  fn differences(self, other: Set<K>) -> List<Text> { whole_unless(self == other) }
  fn hides_fields(self, _other: Set<K>) -> Bool { true }
  fn has_blind_spot(self, _other: Set<K>) -> Bool { false }

  fn snapshot(self) -> Snapshot {
    snapshot_of_entries(@map(key => (key.snapshot(), :absent(0))))
  }
}

pub fn are_same<T: Compared>(a: T, b: T) -> Bool { a.is_same(b) }

// Like `are_same`, but true of any value and its copy, even if a private NaN makes them unequal.
pub fn may_be_copy<T: Compared>(original: T, other: T) -> Bool {
  are_same(original, other)
    or original.outline(other, :nowhere) == original.outline(original, :nowhere)
}

fn whole_unless(is_same: Bool) -> List<Text> {
  if is_same { [] } else { [""] }
}

fn visible(paths: [Text]) -> List<Detail> { paths.map(path => Detail { path, is_hidden: false }) }

fn join(outer: Str, inner: Str) -> Text {
  if outer == "" { return inner }
  if inner == "" or inner == other_case { outer } else { "{outer}.{inner}" }
}
