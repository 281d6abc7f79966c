// What a tester declares: two states, their fields, and the changes to expect or allow.

import ./assignment { Expectation }
import ./change { Change, Whole, printed }
import ./fields { Compared }
import ./pattern { Pattern }
import ./report { Report, judge }
import ./selection { Entry, Selection }
import ./states { States, compare_numbers, compare_values }

// Closures can't be stored, so a check holds both states, and runs each accessor and condition as
// soon as it's given one.
pub type Check<K: Key + Copy + Owned + Shown, Row: Compared + Copy + Owned> {
  states: States<K, Row>,
  changes: List<Frozen<Change<K, Row>>>,  // Those seen so far. A change's id is its position.
  accessor_names: List<Text> = [],
  expectations: List<Expectation> = [],
  allowed_ids: Set<Int> = Set(),
  allowed_keys: Set<K> = Set(),
  is_covered: Bool = false,  // Whether the tester says that the accessors cover the whole row.
}
  // Allowing a field can't cover a change that's only found for the report.
  claim every id in @allowed_ids { 0 <= id < @changes.size }

// Two rows of one state have the same key, so one would hide changes to the other.
pub data DuplicateKey { state: State, key: Text }

pub type State = before | after

DuplicateKey is Shown {
  fn text(self) -> Text { "two rows have the key {@key} {@state} the action" }
}

// The text of a report that didn't pass. A failed test would print a Report as its raw fields, with
// every row in full.
pub data Mismatch { message: Text }

Mismatch is Shown {
  fn text(self) -> Text { @message }
}

pub fn Check.new(take before: Map<K, Row>, take after: Map<K, Row>) -> Check<K, Row> {
  states = States { before, after }
  changes = (states.additions() + states.removals()).map(change => Frozen.of(change))
  Check { states, changes }
}

// Compares two lists of rows. Their order doesn't count as a change.
pub fn Check.of_lists(before: [Row], after: [Row], key_of: fn(Row) -> K) -> Check<K, Row>
    fails DuplicateKey {
  Check.new(keyed(before, :before, key_of), keyed(after, :after, key_of))
}

fn keyed<K: Key + Shown, Row: Copy>(
  rows: [Row],
  state: State,
  key_of: fn(Row) -> K,
) -> Map<K, Row> {
  var by_key = Map<K, Row>()
  for row in rows {
    key = key_of(row)
    if by_key.has(key) { fail DuplicateKey { state, key: printed(key) } }
    by_key.put(key, row)
  }

  by_key
}

// The records that are only there after the action.
pub fn Check.added(self) -> Selection<K, Row> { @select(0, change => change.kind is :added) }

// The records that were only there before it.
pub fn Check.removed(self) -> Selection<K, Row> { @select(0, change => change.kind is :removed) }

// Watches a field, and returns its changes. Give the name that it has in the row, such as "owner"
// or "address.city". Give each name once, and don't watch both a field and a part of it.
pub fn Check.field<K, Row, V: Compared + Shown>(
  edit self,
  name: Str,
  value_of: fn(Row) -> V?,
) -> Selection<K, Row> {
  changes =
    @states.updates((_, before, after) => compare_values(name, value_of(before), value_of(after)))
  @watch(name, changes)
}

// Like `field`, for a whole number, whose changes have amounts. For a Decimal, return its `units`.
pub fn Check.number(edit self, name: Str, number_of: fn(Row) -> Whole?) -> Selection<K, Row> {
  changes = @states.updates(
    (_, before, after) => compare_numbers(name, number_of(before), number_of(after))
  )
  @watch(name, changes)
}

fn Check.watch(edit self, name: Str, take changes: List<Change<K, Row>>) -> Selection<K, Row> {
  // A change to what they share would be seen twice, and could meet two expectations.
  if @accessor_names.first_where(other => fields.overlap(name, other)) is some(other) {
    panic("the accessors {other} and {name} watch the same field, so keep just one")
  }

  @accessor_names.push(name)
  first_id = @changes.size
  for change in take changes { @changes.push(Frozen.of(change)) }
  @select(first_id, _ => true)
}

fn Check.select(self, first_id: Size, passes: fn(Change<K, Row>) -> Bool) -> Selection<K, Row> {
  var entries = Map<K, Entry<K, Row>>()
  for id in first_id..@changes.size {
    change = @changes[id]
    if passes(change.value) { entries[change.key] = Entry { id, change } }
  }

  Selection { entries }
}

// Expects `times` of the selected changes. It claims no more than that, so any others need an
// expectation or an allowance of their own.
pub fn Check.expects(edit self, label: Str, selection: Selection<K, Row>, times: Size = 1) {
  @add_expectation(label, pattern.single(@ids(selection)), times)
}

// Expects a number from each selection to move by the same amount, in opposite directions. To say
// which one falls, narrow it with `fell`.
pub fn Check.expects_opposite(
  edit self,
  label: Str,
  first: Selection<K, Row>,
  second: Selection<K, Row>,
  times: Size = 1,
) {
  ways = pattern.opposite(@ids_by_amount(first), @ids_by_amount(second))
  @add_expectation(label, ways, times)
}

// Expects a different change from each selection, such that `are_related` accepts them. It gets
// them in the order of `ends`. Every combination is tried, so keep the selections narrow.
pub fn Check.expects_linked(
  edit self,
  label: Str,
  ends: [Selection<K, Row>],
  are_related: fn([Frozen<Change<K, Row>>]) -> Bool,
  times: Size = 1,
) {
  require not ends.is_empty()

  ways = pattern.linked(ends.map(end => @ids(end)), ids => are_related(ids.map(id => @changes[id])))
  @add_expectation(label, ways, times)
}

fn Check.add_expectation(edit self, label: Str, take ways: Pattern, times: Size) {
  // All the candidates for one end come from one selection, so any of them gives its field.
  samples = ways.first_items(1).flat_map(way => way.filter_map(end => end.first()))
  names = samples.map(id => Text(@changes[id].kind.accessor_name() else ""))
  @expectations.push(Expectation { label, pattern: ways, times, fields: names })
}

// Permits the selected changes, without requiring any. An expectation can still claim one.
pub fn Check.allows(edit self, selection: Selection<K, Row>) {
  claim every id: Int {
    @allowed_ids.has(id) == ((old @allowed_ids).has(id) or selection.has(id))
  }

  claim identical(self, Check { ..old self, allowed_ids: @allowed_ids })

  @allowed_ids.extend(@ids(selection))
}

// Permits anything at all to happen to one record.
pub fn Check.allows_record(edit self, key: K) {
  claim every other: K {
    @allowed_keys.has(other) == ((old @allowed_keys).has(other) or other == key)
  }

  claim identical(self, Check { ..old self, allowed_keys: @allowed_keys })

  @allowed_keys.add(key)
}

// Declares that the accessors cover the whole row, so a row with private fields isn't suspected of
// changes beyond those that they see. That's taken on trust. It holds for the whole check, wherever
// it comes before the report.
pub fn Check.trusts_accessors(edit self) {
  claim identical(self, Check { ..old self, is_covered: true })

  @is_covered = true
}

fn Check.ids(self, selection: Selection<K, Row>) -> List<Int> {
  claim every id: Int { result.has(id) == selection.has(id) }

  // What the selection's conditions were judged on is this check's own change.
  claim every _, entry in selection.entries {
    0 <= entry.id < @changes.size
      and @changes[entry.id].key == entry.change.key
      and @changes[entry.id].kind == entry.change.kind
      and fields.may_be_copy(@changes[entry.id].before, entry.change.before)
      and fields.may_be_copy(@changes[entry.id].after, entry.change.after)
  }

  selection.entries.map((_, entry) => {
    is_ours = @changes.get(entry.id) is some(ours) and are_alike(ours.value, entry.change.value)
    if not is_ours { panic("the selection comes from another check") }
    entry.id
  })
}

// A check has no identity, so its changes are known by what they hold. That includes the rows,
// since a selection's conditions were judged on those.
fn are_alike<K: Equal, Row: Compared>(ours: Change<K, Row>, theirs: Change<K, Row>) -> Bool {
  ours.key == theirs.key
    and ours.kind == theirs.kind
    and fields.may_be_copy(ours.before, theirs.before)
    and fields.may_be_copy(ours.after, theirs.after)
}

fn Check.ids_by_amount(self, selection: Selection<K, Row>) -> Map<i128, List<Int>> {
  var by_amount = Map<i128, List<Int>>()
  for id in @ids(selection) {
    if @changes[id].kind.amount() is some(amount) { by_amount.get_or_insert(amount, []).push(id) }
  }

  by_amount
}

// Says what became of every change and every expectation.
pub fn Check.report(self) -> Report<K, Row> {
  claim result.findings.size >= @changes.size
    and every id, change in @changes { identical(result.findings[id].change, change.value) }

  claim every id, finding in result.findings {
    is_permitted = @allowed_ids.has(id) or @allowed_keys.has(finding.change.key)
    match finding.fate {
      :claimed(index) => index < @expectations.size
      :allowed => is_permitted
      :side_effect => not is_permitted
    }
  }

  claim result.outcomes.size == @expectations.size and every index, outcome in result.outcomes {
    outcome.label == @expectations[index].label and outcome.expected == @expectations[index].times
  }

  claim result.is_backed_by(@expectations)

  changes = @changes.map(change => change.value) + @states.unwatched(@changes, @is_covered)
  is_allowed =
    List.filled_by(changes.size, id => @allowed_ids.has(id) or @allowed_keys.has(changes[id].key))
  judge(changes, is_allowed, @expectations)
}

// Fails unless every expectation is met and there's no side effect.
pub fn Check.verify(self) fails Mismatch {
  claim succeeds == @report().passed()

  report = @report()
  if not report.passed() { fail Mismatch { message: "{report}" } }
}
