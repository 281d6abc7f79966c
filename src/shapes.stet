// Compares records, variants, optionals and wrappers by their parts, and any other type as a whole.

part of fields

every record of Compared is Compared {
  fn differences(self, other: Self) -> List<Text> { @outline(other, :everywhere) }

  fn is_same(self, other: Self) -> Bool {
    for part in Self {
      if not self[part].is_same(other[part]) { return false }
    }

    true
  }

  fn outline(self, other: Self, focus: Focus) -> List<Text> {
    var paths = List<Text>()
    for part in Self {
      field = Field.of_record(part.name, part.index)
      add_paths(edit paths, field, self[part], other[part], focus, Self.facts.nests)
    }

    paths
  }

  fn hides_fields(self, _other: Self) -> Bool { false }

  fn has_blind_spot(self, other: Self) -> Bool {
    for part in Self {
      if self[part].has_blind_spot(other[part]) { return true }
    }

    false
  }

  fn details(self, other: Self, focus: Focus) -> List<Detail> {
    var found = List<Detail>()
    for part in Self {
      field = Field.of_record(part.name, part.index)
      found.append(field_details(field, self[part], other[part], focus))
    }

    found
  }

  fn snapshot(self) -> Snapshot {
    var parts = Parts { is_recursive: Self.facts.nests }
    for part in Self {
      field = Field.of_record(part.name, part.index)
      parts.by_path[field.path()] = self[part].snapshot()
    }

    :parts(Box.of(parts))
  }
}

// A case's name isn't part of a path.
every variant of Compared is Compared {
  fn differences(self, other: Self) -> List<Text> { @outline(other, :everywhere) }

  fn is_same(self, other: Self) -> Bool {
    match self {
      for case(values) => {
        case(others) = other else return false
        for part in case {
          if not values[part].is_same(others[part]) { return false }
        }
      }
    }

    true
  }

  fn outline(self, other: Self, focus: Focus) -> List<Text> {
    var paths = List<Text>()
    match self {
      for case(values) => {
        case(others) = other else return [path_of_new_case(self)]
        for part in case {
          field = Field.of_case(part.name, part.index, case.size)
          add_paths(edit paths, field, values[part], others[part], focus, Self.facts.nests)
        }
      }
    }

    paths
  }

  // A case's only value has no path of its own unless it's named, and so stands for the variant.
  fn hides_fields(self, other: Self) -> Bool {
    match self {
      for case(values) => {
        case(others) = other else return false
        for part in case {
          if part.name == "" and case.size == 1 { return values[part].hides_fields(others[part]) }
        }
      }
    }

    false
  }

  fn has_blind_spot(self, other: Self) -> Bool {
    match self {
      for case(values) => {
        case(others) = other else return false
        for part in case {
          if values[part].has_blind_spot(others[part]) { return true }
        }
      }
    }

    false
  }

  fn is_single_value(self) -> Bool {
    for case in Self {
      if case.size > 0 { return false }
    }

    true
  }

  fn details(self, other: Self, focus: Focus) -> List<Detail> {
    var found = List<Detail>()
    match self {
      for case(values) => {
        case(others) = other else return visible(@differences(other))
        for part in case {
          field = Field.of_case(part.name, part.index, case.size)
          found.append(field_details(field, values[part], others[part], focus))
        }
      }
    }

    found
  }

  fn has_moved(self, other: Self) -> Bool {
    match self {
      for case(values) => {
        case(others) = other else return case.size > 0 and holds_something(other)
        for part in case {
          if part.name == "" and case.size == 1 { return values[part].has_moved(others[part]) }
        }
      }
    }

    false
  }

  fn holds_something(value: Self) -> Bool {
    match value {
      for case(_) => case.size > 0
    }
  }

  fn snapshot(self) -> Snapshot {
    match self {
      for case(values) => {
        var parts = Parts { case: case.name, is_recursive: Self.facts.nests }
        for part in case {
          field = Field.of_case(part.name, part.index, case.size)
          parts.by_path[field.path()] = values[part].snapshot()
        }

        :parts(Box.of(parts))
      }
    }
  }
}

// An optional adds nothing to a path, so `address: Address?` still has "address.city". A single
// value that comes or goes is one change.
Optional<T: Compared> is Compared {
  fn differences(self, other: T?) -> List<Text> { Compared.outline(self, other, :everywhere) }

  fn is_same(self, other: T?) -> Bool {
    value = self else return other is none
    other is some(found) and value.is_same(found)
  }

  fn outline(self, other: T?, focus: Focus) -> List<Text> {
    if self is some(value) {
      if other is some(found) { value.outline(found, focus) } else { [path_of_new_case(value)] }
    } else {
      if other is some(found) { [path_of_new_case(found)] } else { [] }
    }
  }

  fn hides_fields(self, other: T?) -> Bool {
    self is some(value) and other is some(found) and value.hides_fields(found)
  }

  fn has_blind_spot(self, other: T?) -> Bool {
    self is some(value) and other is some(found) and value.has_blind_spot(found)
  }

  fn details(self, other: T?, focus: Focus) -> List<Detail> {
    if self is some(value) and other is some(found) { return value.details(found, focus) }
    visible(Compared.differences(self, other))
  }

  fn has_moved(self, other: T?) -> Bool {
    self is some(value) and other is some(found) and value.has_moved(found)
  }

  fn snapshot(self) -> Snapshot {
    value = self else return :absent(0)
    inner = value.snapshot()
    if inner is :absent(depth) { :absent(depth + 1) } else { inner }
  }
}

fn path_of_new_case<T: Compared>(value: T) -> Text {
  if value.is_single_value() { "" } else { other_case }
}

every wrapper of Compared is Compared {
  fn differences(self, other: Self) -> List<Text> { @outline(other, :everywhere) }

  fn is_same(self, other: Self) -> Bool {
    for part in Self {
      if not self[part].is_same(other[part]) { return false }
    }

    true
  }

  fn outline(self, other: Self, focus: Focus) -> List<Text> {
    var paths = List<Text>()
    for part in Self { paths.append(self[part].outline(other[part], focus)) }
    paths
  }

  fn hides_fields(self, other: Self) -> Bool {
    for part in Self {
      if self[part].hides_fields(other[part]) { return true }
    }

    false
  }

  fn has_blind_spot(self, other: Self) -> Bool {
    for part in Self {
      if self[part].has_blind_spot(other[part]) { return true }
    }

    false
  }

  fn is_single_value(self) -> Bool {
    for part in Self {
      if not self[part].is_single_value() { return false }
    }

    true
  }

  fn details(self, other: Self, focus: Focus) -> List<Detail> {
    var found = List<Detail>()
    for part in Self { found.append(self[part].details(other[part], focus)) }
    found
  }

  fn has_moved(self, other: Self) -> Bool {
    for part in Self {
      if self[part].has_moved(other[part]) { return true }
    }

    false
  }

  fn snapshot(self) -> Snapshot {
    for part in Self { return self[part].snapshot() }
    panic("a wrapper has one part")
  }
}

// Its own == may ignore a field, so it hides its fields even where the two are equal.
every other type is Compared {
  fn differences(self, other: Self) -> List<Text> { whole_unless(self == other) }
  fn hides_fields(self, _other: Self) -> Bool { true }
}
