// Tries every way to change, watch and permit three fields, in each sort of row that can hold them.
// What counts as damage is worked out from the plan alone, with nothing of the package's.

import onlychanged { Check, Compared }

type Treatment = unwatched | watched | expected | allowed
type Field { is_changed: Bool, treatment: Treatment }
type Plan { fields: List<Field>, is_trusted: Bool }

const names: List<Text> = ["a", "b", "c"]

fn each_plan() -> Plan {
  fields = names.map(_ => Field { is_changed: each(false, true), treatment: each(Treatment.all) })
  Plan { fields, is_trusted: each(false, true) }
}

fn Plan.has_damage(self) -> Bool {
  @fields.any(field => field.is_changed and field.treatment is :unwatched | :watched)
}

fn Plan.has_unmet(self) -> Bool {
  @fields.any(field => not field.is_changed and field.treatment is :expected)
}

fn Plan.has_watched_change(self) -> Bool {
  @fields.any(field => field.is_changed and field.treatment is not :unwatched)
}

fn Plan.has_watched_damage(self) -> Bool {
  @fields.any(field => field.is_changed and field.treatment is :watched)
}

// Carries the plan out on one row, which `row_of` builds from its fields' values.
fn Plan.passes<Row: Compared + Copy + Owned>(
  self,
  row_of: fn([Int]) -> Row,
  value_of: fn(Row, Int) -> Int,
) -> Bool {
  before = row_of([0, 0, 0])
  after = row_of(@fields.map(field => if field.is_changed { 3 } else { 0 }))
  var check = Check(Map.of_pairs([(1, before)]), Map.of_pairs([(1, after)]))
  for at, field in @fields {
    if field.treatment is :unwatched { continue }
    changes = check.number(names[at], row => value_of(row, at))
    if field.treatment is :expected { check.expects(names[at], changes.by(3)) }
    if field.treatment is :allowed { check.allows(changes) }
  }

  if @is_trusted { check.trusts_accessors() }
  check.report().passed()
}

data Public { a: Int, b: Int, c: Int }
type Opened { a: Int, b: Int, c: Int }
type Private { a: Int, b: Int, c: Int }
type Mixed { pub a: Int, pub b: Int, c: Int }
type AlwaysEqual { values: List<Int> }
type Distinct = distinct Private
type Slot = vacant | taken(Private)

Opened is Compared { may read }

AlwaysEqual is Equal {
  fn equals(self, _other: AlwaysEqual) -> Bool { true }
}

fn public(values: [Int]) -> Public { Public { a: values[0], b: values[1], c: values[2] } }

fn private(values: [Int]) -> Private { Private { a: values[0], b: values[1], c: values[2] } }

fn Public.get(self, at: Int) -> Int { [@a, @b, @c][at] }

fn Private.get(self, at: Int) -> Int { [@a, @b, @c][at] }

fn Slot.get(self, at: Int) -> Int {
  if self is :taken(row) { row.get(at) } else { 0 }
}

// Whether the plan passes, for each sort of row whose fields the package can see.
fn Plan.visible_verdicts(self) -> List<(Str, Bool)> {
  [
    ("public", @passes(public, (row, at) => row.get(at))),
    ("frozen", @passes(v => Frozen.of(public(v)), (row, at) => row.get(at))),
    ("optional", @passes<Public?>(v => public(v), (row, at) => row?.get(at) else 0)),
    (
      "opened",
      @passes(v => Opened { a: v[0], b: v[1], c: v[2] }, (row, at) => [row.a, row.b, row.c][at]),
    ),
  ]
}

// The same, for each sort that it can only compare as a whole.
fn Plan.hidden_verdicts(self) -> List<(Str, Bool)> {
  [
    ("private", @passes(private, (row, at) => row.get(at))),
    (
      "mixed",
      @passes(v => Mixed { a: v[0], b: v[1], c: v[2] }, (row, at) => [row.a, row.b, row.c][at]),
    ),
    ("frozen", @passes(v => Frozen.of(private(v)), (row, at) => row.get(at))),
    ("boxed", @passes(v => Box.of(private(v)), (row, at) => row.get(at))),
    ("distinct", @passes(v => Distinct(private(v)), (row, at) => row.value.get(at))),
    ("optional", @passes<Private?>(v => private(v), (row, at) => row?.get(at) else 0)),
    ("case", @passes(v => Slot.taken(private(v)), (row, at) => row.get(at))),
    ("list", @passes(v => v.list(), (row, at) => row[at])),
    ("array", @passes(v => [v[0], v[1], v[2]], (row, at) => row[at])),
    ("map", @passes(v => Map.of([0, 1, 2], at => (at, v[at])), (row, at) => row[at])),
  ]
}

// The same, for those whose own == sees no change.
fn Plan.blind_verdicts(self) -> List<(Str, Bool)> {
  [
    ("bare", @passes(v => AlwaysEqual { values: v.list() }, (row, at) => row.values[at])),
    ("boxed", @passes(v => Box.of(AlwaysEqual { values: v.list() }), (row, at) => row.values[at])),
    (
      "list",
      @passes(v => [AlwaysEqual { values: v.list() }].list(), (row, at) => row[0].values[at]),
    ),
  ]
}

// The sorts of row that got the other verdict.
fn exceptions(verdicts: [(Str, Bool)], should_pass: Bool) -> Text {
  verdicts.filter(verdict => verdict.1 != should_pass).map(verdict => verdict.0).join(" ")
}

test "a row whose fields are visible passes just when it's undamaged and as expected" {
  plan = each_plan()
  expect exceptions(plan.visible_verdicts(), not plan.has_damage() and not plan.has_unmet()) == ""
}

test "damage fails the check in a row whose fields are hidden" {
  plan = each_plan()
  if plan.has_damage() and not plan.is_trusted {
    expect exceptions(plan.hidden_verdicts(), should_pass: false) == ""
  }
}

test "damage that == misses fails the check, if an accessor saw any change in the row" {
  plan = each_plan()
  if plan.has_damage() and plan.has_watched_change() and not plan.is_trusted {
    expect exceptions(plan.blind_verdicts(), should_pass: false) == ""
  }
}

test "a hidden row passes just when it's unchanged, or trusted accessors saw only permitted changes" {
  plan = each_plan()
  is_unchanged = plan.fields.all(field => not field.is_changed)
  is_vouched_for = plan.is_trusted and plan.has_watched_change() and not plan.has_watched_damage()
  should_pass = (is_unchanged or is_vouched_for) and not plan.has_unmet()
  expect exceptions(plan.hidden_verdicts(), should_pass) == ""
}
