// Finds the fields in which two values differ, without accessors. It's the safety net for a field
// that the tester didn't think of.

// The path for a variant that moved to another case. It isn't "", which any accessor accounts for,
// and it only shows where no field holds the variant.
const other_case = "(case)"

// Any type that has == meets this. One with private fields is compared as a whole, unless its
// module says `pub T is onlychanged.Compared { may read }`.
pub trait Compared: Equal reads {
  // The path of each field that differs, such as "address.city". The path is "" for a value that
  // can't be looked into.
  differences(self, other: Self) -> List<Text> uses nothing
}

every record of Compared is Compared {
  fn differences(self, other: Self) -> List<Text> {
    var paths = List<Text>()
    for part in Self {
      for path in self[part].differences(other[part]) {
        paths.push(join(if part.name == "" { "{part.index}" } else { part.name }, path))
      }
    }

    paths
  }
}

// A case's name isn't part of a path, so `address: Address?` still has "address.city".
every variant of Compared is Compared {
  fn differences(self, other: Self) -> List<Text> {
    var paths = List<Text>()
    match self {
      for case(values) => {
        case(others) = other else return [other_case]
        for part in case {
          name: Text = if part.name == "" and case.size > 1 { "{part.index}" } else { part.name }
          for path in values[part].differences(others[part]) { paths.push(join(name, path)) }
        }
      }
    }

    paths
  }
}

every wrapper of Compared is Compared {
  fn differences(self, other: Self) -> List<Text> {
    var paths = List<Text>()
    for part in Self { paths.append(self[part].differences(other[part])) }
    paths
  }
}

every other type is Compared {
  fn differences(self, other: Self) -> List<Text> { whole_unless(self == other) }
}

// NaN isn't equal to itself, but one that stays NaN hasn't changed.
F64 is Compared {
  fn differences(self, other: F64) -> List<Text> {
    whole_unless(self == other or (@is_nan() and other.is_nan()))
  }
}

F32 is Compared {
  fn differences(self, other: F32) -> List<Text> { F64(self).differences(F64(other)) }
}

List<T: Compared> is Compared {
  fn differences(self, other: List<T>) -> List<Text> {
    whole_unless(@size == other.size and every at, item in self { are_same(item, other[at]) })
  }
}

Map<K: Key, V: Compared> is Compared {
  fn differences(self, other: Map<K, V>) -> List<Text> {
    whole_unless(
      @size == other.size
        and @all((key, value) => { other.get(key) is some(found) and are_same(value, found) })
    )
  }
}

pub fn are_same<T: Compared>(a: T, b: T) -> Bool { a.differences(b).is_empty() }

// Whether a change seen by the accessor with this name accounts for a difference at `path`. An
// accessor speaks for the field that it's named after and all that's inside it. Where a row can't
// be looked into, any accessor has to do.
pub fn accounts_for(name: Str, path: Str) -> Bool {
  path == "" or path == name or path.starts_with("{name}.")
}

fn whole_unless(is_same: Bool) -> List<Text> {
  if is_same { [] } else { [""] }
}

fn join(outer: Str, inner: Str) -> Text {
  if outer == "" { return inner }
  if inner == "" or inner == other_case { outer } else { "{outer}.{inner}" }
}
