// Compares single values, which have no parts.

part of fields

// A single value that == compares exactly.
trait Scalar: Equal + Shown {
  written(self) -> Snapshot uses nothing { :single("{self}") }
}

Bool is Scalar

Char is Scalar {
  fn written(self) -> Snapshot { :text("{self}") }
}

Text is Scalar {
  fn written(self) -> Snapshot { :text(self) }
}

Literal is Scalar {
  fn written(self) -> Snapshot { :text("{self}") }
}

Int is Scalar
i8 is Scalar
i16 is Scalar
i32 is Scalar
i128 is Scalar
u8 is Scalar
u16 is Scalar
u32 is Scalar
u64 is Scalar
Duration is Scalar
Moment is Scalar
every Index is Scalar {}

// Its type may have a text of its own, which may round it.
every Decimal is Scalar {
  fn written(self) -> Snapshot {
    var units = @units, places = Self.places
    while places > 0 and units % 10 == 0 {
      units /= 10
      places -= 1
    }

    :single(if places == 0 { "{units}" } else { "{units}e-{places}" })
  }
}

every Scalar is Compared {
  fn differences(self, other: Self) -> List<Text> { whole_unless(self == other) }
  fn hides_fields(self, _other: Self) -> Bool { false }
  fn is_single_value(self) -> Bool { true }
  fn snapshot(self) -> Snapshot { @written() }
}

// It would be a Scalar if it could be printed.
MonotonicTime is Compared {
  fn differences(self, other: Self) -> List<Text> { whole_unless(self == other) }
  fn hides_fields(self, _other: Self) -> Bool { false }
  fn is_single_value(self) -> Bool { true }
  fn snapshot(self) -> Snapshot {
    :single("{self - MonotonicTime.distant_past()} on the clock")
  }
}

// NaN isn't equal to itself, but one that stays NaN hasn't changed.
F64 is Compared {
  fn differences(self, other: F64) -> List<Text> {
    whole_unless(self == other or (@is_nan() and other.is_nan()))
  }

  fn hides_fields(self, _other: F64) -> Bool { false }
  fn is_single_value(self) -> Bool { true }
  fn snapshot(self) -> Snapshot { :single("{self}") }
}

F32 is Compared {
  fn differences(self, other: F32) -> List<Text> { F64(self).differences(F64(other)) }
  fn hides_fields(self, _other: F32) -> Bool { false }
  fn is_single_value(self) -> Bool { true }
  fn snapshot(self) -> Snapshot { F64(self).snapshot() }
}
