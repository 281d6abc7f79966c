// Finds the fields in which two values differ, without accessors. It's the safety net for a field
// that the tester didn't think of.

// A type gets the first block that fits it, so the blocks for shapes have to come after the others.
part collections, scalars, shapes, snapshots

import type_parts { Array, Optional, Slice }

// The path for a variant that moved to another case. It isn't "", which any accessor accounts for,
// and it only shows where no field holds the variant.
internal const other_case = "(case)"

// A recursive value can differ in any number of places, and each would be a change with a long path
// and its own copy of the rows. So in such a value, a field with more than this is one place,
// unless an accessor is named for a part of it. That never changes whether a check passes.
const most_places = 10

// A place where two values differ. It's hidden if what's there has parts, but is compared as a
// whole.
internal data Detail { path: Text, is_hidden: Bool }

// The parts of a value that a comparison has to tell apart. Usually that's those that the accessors
// are named for, and `prefix` is how the names of this value's parts begin.
internal type Focus = nowhere | along(names: [Text], prefix: Str) | everywhere

// One of a record's or a case's values. If it has no name, it goes by its index, unless it's alone.
data Field { name: Str, index: Int = 0, is_alone: Bool = true }

fn Field.of_record(name: Str, index: Int) -> Field { Field { name, index, is_alone: false } }

fn Field.of_case(name: Str, index: Int, size: Int) -> Field {
  Field { name, index, is_alone: size == 1 }
}

fn Field.path(self) -> Text {
  if @name == "" and not @is_alone { "{@index}" } else { @name }
}

// The focus for one of the value's fields.
fn Focus.within(self, field: Field) -> Focus {
  :along(names, prefix) = self else return self
  path: Str = if field.name == "" { field.path() } else { field.name }
  if path == "" { return self }
  for name in names {
    if name.strip_prefix(prefix)?.strip_prefix(path)?.strip_prefix(".") is some(rest) {
      return :along(names, name[..name.size - rest.size])
    }
  }

  :nowhere
}

// Any type that has == meets this. One with private fields is compared as a whole, unless its
// module says `pub T is onlychanged.Compared { may read }`.
//
// Four members say how two values differ. `differences` is the definition, and the only one of them
// that a user's type can write, so the other three default to it. They're there because:
// - `is_same` builds no paths, which in a deep value cost far more than the comparing does.
// - `outline` keeps a recursive value from filling the report. It's what the report lists.
// - `details` tells trust what's hidden, and what differs inside a collection.
//
// A block that gives its own has to keep them in agreement:
// - All four find nothing for the same pairs of values, whatever the focus.
// - Each path of `differences` is one of `outline`'s, or inside one, or else damage would be lost.
// - `details` spells a path as `outline` does, since that's how trust finds what to excuse.
pub trait Compared: Equal reads {
  // The path of each field that differs, such as "address.city". The path is "" for a value that
  // can't be looked into.
  differences(self, other: Self) -> List<Text> uses nothing

  // Whether the two are compared as a whole although they have parts, so that a change to one part
  // says nothing of the rest. It's about the values themselves, and not a field that has a path.
  hides_fields(self, other: Self) -> Bool uses nothing { @differences(other).has("") }

  // Whether some part, at any depth, passes for unchanged only on the word of its own ==, which may
  // ignore a field.
  has_blind_spot(self, other: Self) -> Bool uses nothing {
    @hides_fields(other) and @differences(other).is_empty()
  }

  // Whether no value of this type has parts, so an accessor that sees a change has seen all there
  // is.
  is_single_value(self) -> Bool uses nothing { false }

  // Whether there are no differences. It stops at the first.
  internal is_same(self, other: Self) -> Bool uses nothing { @differences(other).is_empty() }

  // Like `differences`, but keeps to `most_places` outside the focus.
  internal outline(self, other: Self, _focus: Focus) -> List<Text> uses nothing {
    @differences(other)
  }

  // Like `differences`, but says which are hidden, and adds the fields that differ in a
  // collection's items, as "lines.price". It's what trusted accessors have to vouch for. They can't
  // vouch for a part of a field that's outside the focus, so it doesn't look into one.
  internal details(self, other: Self, _focus: Focus) -> List<Detail> uses nothing {
    @differences(other).map(path => Detail { path, is_hidden: path == "" and @hides_fields(other) })
  }

  // Whether the value itself, and not a field of it, moved between two cases that hold something.
  internal has_moved(self, _other: Self) -> Bool uses nothing { false }

  internal snapshot(self) -> Snapshot uses nothing { :unknown }
}

pub fn are_same<T: Compared>(a: T, b: T) -> Bool { a.is_same(b) }

// Like `are_same`, but true of any value and its copy, even if a private NaN makes them unequal.
pub fn may_be_copy<T: Compared>(original: T, other: T) -> Bool {
  are_same(original, other)
    or original.outline(other, :nowhere) == original.outline(original, :nowhere)
}

// Adds one field's share of an `outline`.
fn add_paths<T: Compared>(
  edit paths: List<Text>,
  field: Field,
  a: T,
  b: T,
  focus: Focus,
  is_recursive: Bool,
) {
  inner = focus.within(field)
  found = a.outline(b, inner)
  if is_recursive and inner is :nowhere and found.size > most_places {
    paths.push(field.path())
  } else {
    for path in found { paths.push(join(field.path(), path)) }
  }
}

// One field's share of the `details`.
fn field_details<T: Compared>(field: Field, a: T, b: T, focus: Focus) -> List<Detail> {
  inner = focus.within(field)
  found = if inner is :nowhere {
    visible(whole_unless(are_same(a, b)))
  } else {
    a.details(b, inner)
  }

  found.map(detail => Detail { ..detail, path: join(field.path(), detail.path) })
}

fn whole_unless(is_same: Bool) -> List<Text> {
  if is_same { [] } else { [""] }
}

fn visible(paths: [Text]) -> List<Detail> { paths.map(path => Detail { path, is_hidden: false }) }

fn join(outer: Str, inner: Str) -> Text {
  if outer == "" { return inner }
  if inner == "" or inner == other_case { outer } else { "{outer}.{inner}" }
}
