// Tries every way to change, watch and permit three fields, in each sort of row that can hold them.
// What counts as damage is worked out from the plan alone, with nothing of the package's.

import onlychanged { Check, Compared }

type Treatment = unwatched | watched | expected | allowed
type Field { is_changed: Bool, treatment: Treatment }
type Plan { fields: List<Field>, is_trusted: Bool, has_neighbors: Bool }

const names: List<Text> = ["a", "b", "c"]

fn each_plan() -> Plan {
  fields = names.map(_ => Field { is_changed: each(false, true), treatment: each(Treatment.all) })
  Plan { fields, is_trusted: each(false, true), has_neighbors: each(false, true) }
}

fn Plan.is_unchanged(self) -> Bool { @fields.all(field => not field.is_changed) }

fn Plan.has_damage(self) -> Bool {
  @fields.any(field => field.is_changed and field.treatment is :unwatched | :watched)
}

fn Plan.has_unmet(self) -> Bool {
  @fields.any(field => not field.is_changed and field.treatment is :expected)
}

fn Plan.has_watched_change(self) -> Bool {
  @fields.any(field => field.is_changed and field.treatment is not :unwatched)
}

fn Plan.has_watched_damage(self) -> Bool {
  @fields.any(field => field.is_changed and field.treatment is :watched)
}

// The verdict on a value that's compared as a whole, if the accessors are named for its parts.
fn Plan.should_pass_as_whole(self) -> Bool {
  is_vouched_for = @is_trusted and @has_watched_change() and not @has_watched_damage()
  (@is_unchanged() or is_vouched_for) and not @has_unmet()
}

// Carries the plan out on one row, which `row_of` builds from its fields' values. The fields are at
// the path `within`. Of its neighbors, one is untouched, and one changes throughout but is allowed.
fn Plan.passes<Row: Compared + Copy + Owned>(
  self,
  row_of: fn([Int]) -> Row,
  value_of: fn(Row, Int) -> Int,
  within: Str = "",
) -> Bool {
  keys: List<Int> = if @has_neighbors { [0, 1, 2] } else { [1] }
  values: List<List<Int>> = [
    [1, 1, 1],
    @fields.map(field => if field.is_changed { 3 } else { 0 }),
    [0, 0, 0],
  ]
  before = Map.of(keys, key => (key, row_of([0, 0, 0])))
  var check = Check(before, Map.of(keys, key => (key, row_of(values[key]))))
  if @has_neighbors { check.allows_record(0) }
  for at, field in @fields {
    if field.treatment is :unwatched { continue }
    changes = check.number(within + names[at], row => value_of(row, at))
    if field.treatment is :expected { check.expects(names[at], changes.by(3)) }
    if field.treatment is :allowed { check.allows(changes) }
  }

  if @is_trusted { check.trusts_accessors() }
  check.report().passed()
}

data Public { a: Int, b: Int, c: Int }
type Opened { a: Int, b: Int, c: Int }
type Private { a: Int, b: Int, c: Int }
type Mixed { pub a: Int, pub b: Int, c: Int }
type AlwaysEqual { values: List<Int> }
type OpenedEqual { a: Int, b: Int, c: Int }
type Distinct = distinct Private
type Slot = vacant | taken(Private)
data Holder<Inner> { id: Int = 1, inner: Inner }
type Named<Inner> = vacant | taken(inner: Inner)

Opened is Compared { may read }

AlwaysEqual is Equal {
  fn equals(self, _other: AlwaysEqual) -> Bool { true }
}

OpenedEqual is Compared { may read }

OpenedEqual is Equal {
  fn equals(self, _other: OpenedEqual) -> Bool { true }
}

fn public(values: [Int]) -> Public { Public { a: values[0], b: values[1], c: values[2] } }

fn private(values: [Int]) -> Private { Private { a: values[0], b: values[1], c: values[2] } }

fn blind(values: [Int]) -> AlwaysEqual { AlwaysEqual { values: values.list() } }

fn Public.get(self, at: Int) -> Int { [@a, @b, @c][at] }

fn Private.get(self, at: Int) -> Int { [@a, @b, @c][at] }

fn AlwaysEqual.get(self, at: Int) -> Int { @values[at] }

fn Slot.get(self, at: Int) -> Int {
  if self is :taken(row) { row.get(at) } else { 0 }
}

// Whether the plan passes, for each sort of row whose fields the package can see.
fn Plan.visible_verdicts(self) -> List<(Str, Bool)> {
  [
    ("public", @passes(public, (row, at) => row.get(at))),
    ("frozen", @passes(v => Frozen.of(public(v)), (row, at) => row.get(at))),
    ("optional", @passes<Public?>(v => public(v), (row, at) => row?.get(at) else 0)),
    (
      "opened",
      @passes(v => Opened { a: v[0], b: v[1], c: v[2] }, (row, at) => [row.a, row.b, row.c][at]),
    ),
    ("inner", @passes(v => Holder { inner: public(v) }, (row, at) => row.inner.get(at), "inner.")),
    (
      "inner opened",
      @passes(
        v => Holder { inner: Opened { a: v[0], b: v[1], c: v[2] } },
        (row, at) => [row.inner.a, row.inner.b, row.inner.c][at],
        "inner.",
      ),
    ),
  ]
}

// The same, for each sort that it can only compare as a whole.
fn Plan.hidden_verdicts(self) -> List<(Str, Bool)> {
  [
    ("private", @passes(private, (row, at) => row.get(at))),
    (
      "mixed",
      @passes(v => Mixed { a: v[0], b: v[1], c: v[2] }, (row, at) => [row.a, row.b, row.c][at]),
    ),
    ("frozen", @passes(v => Frozen.of(private(v)), (row, at) => row.get(at))),
    ("boxed", @passes(v => Box.of(private(v)), (row, at) => row.get(at))),
    ("distinct", @passes(v => Distinct(private(v)), (row, at) => row.value.get(at))),
    ("optional", @passes<Private?>(v => private(v), (row, at) => row?.get(at) else 0)),
    ("case", @passes(v => Slot.taken(private(v)), (row, at) => row.get(at))),
    ("list", @passes(v => v.list(), (row, at) => row[at])),
    ("array", @passes(v => [v[0], v[1], v[2]], (row, at) => row[at])),
    ("deque", @passes(v => Deque.of(v.list()), (row, at) => row[at])),
    ("map", @passes(v => Map.of([0, 1, 2], at => (at, v[at])), (row, at) => row[at])),
  ]
}

// The same, for those whose own == sees no change.
fn Plan.blind_verdicts(self) -> List<(Str, Bool)> {
  [
    ("bare", @passes(v => AlwaysEqual { values: v.list() }, (row, at) => row.values[at])),
    ("boxed", @passes(v => Box.of(AlwaysEqual { values: v.list() }), (row, at) => row.values[at])),
    (
      "list",
      @passes(v => [AlwaysEqual { values: v.list() }].list(), (row, at) => row[0].values[at]),
    ),
  ]
}

// The same, for each place where a public row can hold a record that `record_of` builds.
fn Plan.nested_verdicts<R: Compared + Copy + Owned>(
  self,
  record_of: fn([Int]) -> R,
  get: fn(R, Int) -> Int,
) -> List<(Str, Bool)> {
  [
    ("field", @passes_inside(record_of, get)),
    ("boxed", @passes_inside(v => Box.of(record_of(v)), (inner, at) => get(inner.value, at))),
    ("frozen", @passes_inside(v => Frozen.of(record_of(v)), (inner, at) => get(inner.value, at))),
    (
      "optional",
      @passes_inside<R?>(v => record_of(v), (inner, at) => inner.map(r => get(r, at)) else 0),
    ),
    ("list", @passes_inside(v => [record_of(v)].list(), (inner, at) => get(inner[0], at))),
    ("array", @passes_inside(v => [record_of(v)], (inner, at) => get(inner[0], at))),
    ("deque", @passes_inside(v => Deque.of([record_of(v)]), (inner, at) => get(inner[0], at))),
    (
      "map",
      @passes_inside(v => Map.of_pairs([(0, record_of(v))]), (inner, at) => get(inner[0], at)),
    ),
    ("tuple", @passes(v => (0, record_of(v)), (row, at) => get(row.1, at), "1.")),
    (
      "case",
      @passes(
        v => Named<R>.taken(record_of(v)),
        (row, at) => if row is :taken(r) { get(r, at) } else { 0 },
        "inner.",
      ),
    ),
    (
      "deep",
      @passes(
        v => Holder { inner: Holder { inner: record_of(v) } },
        (row, at) => get(row.inner.inner, at),
        "inner.inner.",
      ),
    ),
    ("misnamed", @passes(v => Holder { inner: record_of(v) }, (row, at) => get(row.inner, at))),
  ]
}

fn Plan.passes_inside<Inner: Compared + Copy + Owned>(
  self,
  inner_of: fn([Int]) -> Inner,
  value_of: fn(Inner, Int) -> Int,
) -> Bool {
  @passes(v => Holder { inner: inner_of(v) }, (row, at) => value_of(row.inner, at), "inner.")
}

// The sorts of row that got the other verdict.
fn exceptions(verdicts: [(Str, Bool)], should_pass: Bool) -> Text {
  verdicts.filter(verdict => verdict.1 != should_pass).map(verdict => verdict.0).join(" ")
}

test "a row whose fields are visible passes just when it's undamaged and as expected" {
  plan = each_plan()
  expect exceptions(plan.visible_verdicts(), not plan.has_damage() and not plan.has_unmet()) == ""
}

test "damage fails the check in a row whose fields are hidden" {
  plan = each_plan()
  if plan.has_damage() and not plan.is_trusted {
    expect exceptions(plan.hidden_verdicts(), should_pass: false) == ""
  }
}

test "damage that == misses fails the check, if an accessor saw any change in the row" {
  plan = each_plan()
  if plan.has_damage() and plan.has_watched_change() and not plan.is_trusted {
    expect exceptions(plan.blind_verdicts(), should_pass: false) == ""
  }
}

test "a hidden row passes just when it's unchanged, or trusted accessors saw only permitted changes" {
  plan = each_plan()
  expect exceptions(plan.hidden_verdicts(), plan.should_pass_as_whole()) == ""
}

test "so does a private record inside a row, but only accessors of its parts can vouch for it" {
  plan = each_plan()
  for (place, passed) in plan.nested_verdicts(private, Private.get) {
    should_pass = if place == "misnamed" {
      plan.is_unchanged() and not plan.has_unmet()
    } else {
      plan.should_pass_as_whole()
    }

    expect (place, passed) == (place, should_pass)
  }
}

test "if its == misses everything, it passes just when no accessor saw a change, or they're trusted" {
  plan = each_plan()
  is_vouched_for = plan.is_trusted and not plan.has_watched_damage()
  should_pass = (not plan.has_watched_change() or is_vouched_for) and not plan.has_unmet()
  expect exceptions(plan.nested_verdicts(blind, AlwaysEqual.get), should_pass) == ""
  expect exceptions(plan.blind_verdicts(), should_pass) == ""
}

test "damage to an opened record fails the check wherever it's held, though its == misses it" {
  plan = each_plan()
  if plan.has_damage() {
    verdicts = plan.nested_verdicts(
      v => OpenedEqual { a: v[0], b: v[1], c: v[2] },
      (row, at) => [row.a, row.b, row.c][at],
    )

    expect exceptions(verdicts, should_pass: false) == ""
  }
}

test "with trust, a public record in a collection gets the verdict that it would in a field" {
  plan = each_plan()
  if plan.is_trusted {
    verdicts = plan.nested_verdicts(public, Public.get).filter(verdict => verdict.0 != "misnamed")
    expect exceptions(verdicts, not plan.has_damage() and not plan.has_unmet()) == ""
  }
}
