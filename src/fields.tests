import ./accessors { accounts_for }

data Address { city: Text = "Oslo", zip: Int = 150 }

data Person {
  name: Text = "Ann",
  home: Address = Address {},
  work: Address? = none,
  position: (Int, Int) = (0, 0),
  scores: List<F64> = [],
  seen: Moment = Moment.epoch(),
}

fn paths<T: Compared>(a: T, b: T) -> Text { a.differences(b).join(" ") }

expect are_same(Person {}, Person {})
expect paths(Person {}, Person { name: "Bo", home: Address { zip: 1 } }) == "name home.zip"
expect paths(Person {}, Person { position: (0, 1), scores: [1.0] }) == "position.1 scores"
expect paths(Person {}, Person { seen: Moment.from_ms(5) }) == "seen"
expect paths(Person {}, Person { work: Address {} }) == "work"
expect paths(Person { work: Address {} }, Person { work: Address { city: "Rome" } }) == "work.city"
expect paths(Frozen.of(Address {}), Frozen.of(Address { zip: 1 })) == "zip"

type Shape = point | box(Int, Int)

expect paths(Shape.box(1, 2), Shape.box(1, 3)) == "1"
expect paths(Shape.box(1, 2), Shape.point) == "(case)"

test "a NaN that stays NaN hasn't changed" {
  nan = 0.0 / 0.0
  expect are_same(Person { scores: [nan] }, Person { scores: [nan] })
  expect not are_same(Person { scores: [nan] }, Person { scores: [1.0] })
  expect are_same(Map.of_pairs([(1, F32(nan))]), Map.of_pairs([(1, F32(nan))]))
}

test "other values are the same just when they're equal" (
  a: (Shape?, Map<Bool, List<Bool>>),
  b: (Shape?, Map<Bool, List<Bool>>),
) {
  expect are_same(a, a)
  expect are_same(a, b) == (a == b)
  expect are_same(a.1, b.1) == (a.1 == b.1)
}

type Value =
  | flag(Bool)
  | pair(left: Value, right: Value)
  | list(List<Value>)
  | map(Map<Bool, Value>)
  | maybe(Box<Value>?)

test "the four ways to compare agree" (a: Value, b: Value, c: Value) {
  (before, after) = (Value.pair(a, c), Value.pair(each(a, b), c))
  names: List<Text> = ["left.left"]
  focus = each(Focus.nowhere, Focus.along(names, ""), Focus.everywhere)
  differences = Compared.differences(before, after)
  outline = Compared.outline(before, after, focus)
  details = Compared.details(before, after, focus)
  expect [Compared.is_same(before, after), outline.is_empty(), details.is_empty()]
    == [differences.is_empty(); 3]
  expect differences.all(path => outline.any(outer => accounts_for(outer, path)))
  if focus is :everywhere {
    expect outline.all(path => details.any(detail => detail.path == path))
  }
}
