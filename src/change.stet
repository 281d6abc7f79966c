// One difference between the two states.

import big { Integer }
import ./printing { printed }

// Every integer type widens to this. The difference of two may not fit in it.
pub type Whole = i128

pub type Kind =
  | added
  | removed
  | number(field: Text, before: Whole, after: Whole)
  | value(field: Text, before: Text, after: Text)  // The values are as they're printed.
  | unwatched(field: Text)  // No accessor saw it. The field is "" if the row hides its fields.

  // There may be other changes. Either an accessor saw one among hidden fields, or the row moved to
  // another case with a field that can't be compared, whether or not any accessor saw a change.
  | hidden

// `before` is none if the record was added, and `after` if it was removed. Such a record has a
// `worth` only in a selection that gave it one.
pub data Change<K, Row> { key: K, kind: Kind, before: Row?, after: Row?, worth: Whole? = none }
  where before is not none or after is not none

// The row as it is now, or as it last was if it's been removed.
pub fn Change.row(self) -> read Row {
  if @after is some(row) { return row }
  @before else panic("a change has at least one row")
}

// The numbers that it went from and to, if it has an amount.
internal fn Change.movement(self) -> (Whole, Whole)? {
  claim match @kind {
    :number(_, before, after) => result is some((from, to)) and from == before and to == after
    :added if @worth is some(worth) => result is some((0, to)) and to == worth
    :removed if @worth is some(worth) => result is some((from, 0)) and from == worth
    else => result is none
  }

  match @kind {
    :number(_, before, after) => (before, after)
    :added => (0, try @worth)
    :removed => (try @worth, 0)
    :value(_, _, _) | :unwatched(_) | :hidden => none
  }
}

// How much a whole number or a record's worth rose, which is negative if it fell. It panics if that
// doesn't fit an i128.
pub fn Change.amount(self) -> i128 {
  claim @movement() is some((before, after)) and before + result == after

  (before, after) =
    @movement() else panic("only a whole number, or a record with a worth, has an amount")
  rise(before, after)
}

pub fn Kind.amount(self) -> i128? {
  claim if self is :number(_, before, after) {
    result is some(amount) and before + amount == after
  } else {
    result is none
  }

  :number(_, before, after) = self else return none
  rise(before, after)
}

fn rise(before: Whole, after: Whole) -> i128 {
  after.checked_sub(before) else panic("the amount doesn't fit an i128, so compare the two numbers")
}

// Like `amount`, however large that is.
internal fn difference(before: Whole, after: Whole) -> Integer {
  claim before + result.value() == after

  Integer.from_i128(after).sub(Integer.from_i128(before))
}

// The name of the accessor that saw the change, if one did.
internal fn Kind.accessor_name(self) -> Str? {
  claim match self {
    :number(name, _, _) | :value(name, _, _) => result == name
    :added | :removed | :unwatched(_) | :hidden => result is none
  }

  if self is :number(name, _, _) | :value(name, _, _) { name } else { none }
}

Kind is Shown {
  fn text(self) -> Text {
    match self {
      :added => "added"
      :removed => "removed"
      :number(field, before, after) => {
        sign = if after > before { "+" } else { "" }
        "{field} {before} -> {after} ({sign}{difference(before, after)})"
      }
      :value(field, before, after) => "{field} {before} -> {after}"
      :unwatched("") => "changed, unseen by any accessor"
      :unwatched(field) => "{field} changed, unseen by any accessor"
      :hidden => "may have other changes, since its fields are hidden"
    }
  }
}

Change<K: Shown, Row> is Shown {
  fn text(self) -> Text { "{printed(@key)}: {@kind}" }
}
