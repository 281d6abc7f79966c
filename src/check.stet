// What a tester declares: two states, their fields, and the changes to expect or allow. This
// file has the public calls, and its parts have their helpers and the terms of their claims.

part expecting, ownership, terms, watching

import big { Integer }
import ./accessors { Accessors, is_part_of, overlap }
import ./assignment { Expectation }
import ./audit
import ./change { Change, Whole, difference }
import ./coverage { Limit }
import ./fields { Compared }
import ./keying { DuplicateKey, holds_just, keyed, repeat_a_key }
import ./pattern { Group, Pattern, meets }
import ./printing { printed }
import ./report { Report, judge }
import ./selection { Entry, Selection }
import ./states { States, compare_numbers, compare_values, have_distinct_keys }
import ./total { Term, Total, are_distinct, without_repeats }

// Closures can't be stored, so a check holds both states, and runs each accessor and condition as
// soon as it's given one.
pub type Check<K: Key + Copy + Owned + Shown, Row: Compared + Copy + Owned> {
  states: States<K, Row>,
  changes: List<Frozen<Change<K, Row>>>,  // Those seen so far. A change's id is its position.
  accessors: Accessors = Accessors {},
  expectations: List<Expectation> = [],
  allowed_ids: Set<Int> = Set(),
  allowed_keys: Set<K> = Set(),
  limits: List<Limit> = [],
}
  // Every record that came or went has its change, and every change is true to the states.
  claim every key, _ in @states.after {
    @states.before.has(key)
      or any change in @changes { change.key == key and change.kind is :added }
  }

  claim every key, _ in @states.before {
    @states.after.has(key)
      or any change in @changes { change.key == key and change.kind is :removed }
  }

  claim every change in @changes {
    @states.has_rows_of(change.value) and is_seen(change.value, @accessors.names)
  }

  // Nothing that happened is two changes, so it can't meet two expectations that way.
  claim every id, change in @changes {
    every earlier in 0..id { are_apart(@changes[earlier].value, change.value) }
  }

  // No field's allowance, and no expectation, reaches a change that's only found for the report.
  claim every id in @allowed_ids { 0 <= id < @changes.size }
  claim every limit in @limits {
    every id in limit.changes { 0 <= id < @changes.size }
  }
  claim every expectation in @expectations { is_drawn_below(expectation.pattern, @changes.size) }

  claim every expectation in @expectations { expectation.total is none or expectation.times == 1 }

// The text of a report that didn't pass. A failed test would print a Report as its raw fields, with
// every row in full.
pub data Mismatch { message: Text }

Mismatch is Shown {
  fn text(self) -> Text { @message }
}

pub fn Check.new(take before: Map<K, Row>, take after: Map<K, Row>) -> Check<K, Row> {
  claim identical(result, Check { states: States { before, after }, changes: result.changes })

  states = States { before, after }
  changes = (states.additions() + states.removals()).map(change => Frozen.of(change))
  Check { states, changes }
}

// Compares two lists of rows. Their order doesn't count as a change.
pub fn Check.of_lists(before: [Row], after: [Row], key_of: fn(Row) -> K) -> Check<K, Row>
    fails DuplicateKey {
  claim fails == (repeat_a_key(before, key_of) or repeat_a_key(after, key_of))
  claim if succeeds {
    holds_just(result.states.before, before, key_of)
      and holds_just(result.states.after, after, key_of)
      and identical(result, Check { states: result.states, changes: result.changes })
  }

  Check.new(keyed(before, :before, key_of), keyed(after, :after, key_of))
}

// The records that are only there after the action.
pub fn Check.added(self) -> Selection<K, Row> {
  claim @are_selected(result, 0, change => change.kind is :added)

  @select(0, change => change.kind is :added)
}

// The records that were only there before it.
pub fn Check.removed(self) -> Selection<K, Row> {
  claim @are_selected(result, 0, change => change.kind is :removed)

  @select(0, change => change.kind is :removed)
}

// Watches a field, and returns its changes. Give the name that it has in the row, such as "owner"
// or "address.city". Give each name once, and don't watch both a field and a part of it.
pub fn Check.field<K, Row, V: Compared + Shown>(
  edit self,
  name: Str,
  value_of: fn(Row) -> V?,
) -> Selection<K, Row> {
  claim @also_watches(old self, name, result)
  claim every key: K {
    result.entries.has(key)
      == (@states.before.get(key) is some(before)
        and @states.after.get(key) is some(after)
        and not fields.are_same(value_of(before), value_of(after)))
  }

  changes =
    @states.updates((before, after) => compare_values(name, value_of(before), value_of(after)))
  @watch(name, changes)
}

// Like `field`, for a whole number, whose changes have amounts. For a Decimal, return its `units`.
pub fn Check.number(edit self, name: Str, number_of: fn(Row) -> Whole?) -> Selection<K, Row> {
  claim @also_watches(old self, name, result)
  claim every key: K {
    result.entries.has(key)
      == (@states.before.get(key) is some(before)
        and @states.after.get(key) is some(after)
        and number_of(before) != number_of(after))
  }

  claim every key, entry in result.entries {
    if number_of(@states.before[key]) is some(from) and number_of(@states.after[key]) is some(to) {
      entry.change.kind is :number(_, before, after) and before == from and after == to
    } else {
      entry.change.kind is :value(_, _, _)
    }
  }

  changes =
    @states.updates((before, after) => compare_numbers(name, number_of(before), number_of(after)))
  @watch(name, changes)
}

// Expects `times` of the selected changes. It claims no more than that, so any others need an
// expectation or an allowance of their own.
pub fn Check.expects(edit self, label: Str, selection: Selection<K, Row>, times: Size = 1) {
  claim @also_expects(old self, label, times, false)
  claim every group: Group {
    @meets_newest(group) == (group is [id] and selection.has(id))
  }

  @add_expectation(label, pattern.single(@ids(selection)), times)
}

// Expects a change from each selection to move by the same amount, in opposite directions. To say
// which one falls, narrow it with `fell`.
pub fn Check.expects_opposite(
  edit self,
  label: Str,
  first: Selection<K, Row>,
  second: Selection<K, Row>,
  times: Size = 1,
) {
  claim @also_expects(old self, label, times, false)
  claim every group: Group {
    if @meets_newest(group) {
      group is [a, b] and any _, entry in first.entries {
        entry.id == a
          and entry.change.movement() is some((before, after))
          and before != after
          and second.gives(b, before - after)
      }
    }
  }

  ways = pattern.opposite(@ids_by_amount(first), @ids_by_amount(second))
  @add_expectation(label, ways, times)
}

// Expects a different change from each selection, such that `are_related` accepts them. It gets
// them in the order of `ends`. Every combination is tried, so keep the selections narrow.
pub fn Check.expects_linked(
  edit self,
  label: Str,
  ends: [Selection<K, Row>],
  are_related: fn([Frozen<Change<K, Row>>]) -> Bool,
  times: Size = 1,
) {
  require not ends.is_empty()

  claim @also_expects(old self, label, times, false)
  claim every group: Group {
    if @meets_newest(group) {
      group.size == ends.size
        and (every end, id in group { ends[end].has(id) and 0 <= id < @changes.size })
        and any valued: List<Bool> {
          valued.size == ends.size
            and (every end, selection in ends { valued[end] == selection.has_worths() })
            and are_related((old self).legs(group, ends, valued))
        }
    }
  }

  has_worths = ends.map(end => end.has_worths())
  ways =
    pattern.linked(ends.map(end => @ids(end)), ids => are_related(@legs(ids, ends, has_worths)))
  prove every group: Group {
    if meets(group, ways) {
      group.size == ends.size
        and every end, id in group { ends[end].has(id) and 0 <= id < @changes.size }
    }
  }

  prove every group: Group {
    if meets(group, ways) { are_related(@legs(group, ends, has_worths)) }
  }

  @add_expectation(label, ways, times)
}

// Expects the amounts of the selected changes to add up to `target`. It counts each one that no
// other expectation claims, even if it's allowed, and has to count at least one.
pub fn Check.expects_total(edit self, label: Str, selections: [Selection<K, Row>], target: Whole) {
  require not selections.is_empty()

  claim @also_expects(old self, label, 1, true)
  claim @newest_total() is some(total)
    and total.target == target
    and have_amounts_of(total.terms, selections)
    and are_distinct(total.terms)
    and every term in total.terms { term.group == 0 }
  claim @claims_only_terms()

  @add_total(label, Total { target, terms: @terms(selections), groups: [none] })
}

// Like `expects_total`, but each group in which it counts a change has to add up on its own.
// `group_of` reads a row as it is now, or as it last was if it's been removed.
pub fn Check.expects_total_by<K, Row, G: Key + Copy + Owned + Shown>(
  edit self,
  label: Str,
  selections: [Selection<K, Row>],
  target: Whole,
  group_of: fn(Row) -> G,
) {
  require not selections.is_empty()

  claim @also_expects(old self, label, 1, true)
  claim @newest_total() is some(total)
    and total.target == target
    and have_amounts_of(total.terms, selections)
    and are_distinct(total.terms)
    and @are_grouped_by(total.terms, group_of)

  claim @claims_only_terms()

  @add_total(label, @total_by(selections, target, group_of))
}

// Permits the selected changes, without requiring any. An expectation can still claim one.
//
// With a `limit`, it covers at most that many, which are the first of those that nothing claims and
// that aren't allowed without a limit.
pub fn Check.allows(edit self, selection: Selection<K, Row>, limit: Size? = none) {
  claim every id: Int {
    @allowed_ids.has(id) == ((old @allowed_ids).has(id) or (limit is none and selection.has(id)))
  }

  claim if limit is some(most) {
    @limits.last() is some(newest)
      and @limits == old @limits + [newest]
      and newest.most == most
      and every id: Int { newest.changes.has(id) == selection.has(id) }
  } else {
    identical(@limits, old @limits)
  }

  claim identical(self, Check { ..old self, allowed_ids: @allowed_ids, limits: @limits })

  ids = @ids(selection)
  if limit is some(most) {
    field = if ids.first() is some(id) { @field_of(id) } else { "" }
    @limits.push(Limit { changes: ids, most, field })
  } else {
    @allowed_ids.extend(ids)
  }
}

// Permits anything at all to happen to one record.
pub fn Check.allows_record(edit self, key: K) {
  claim every other: K {
    @allowed_keys.has(other) == ((old @allowed_keys).has(other) or other == key)
  }

  claim identical(self, Check { ..old self, allowed_keys: @allowed_keys })

  @allowed_keys.add(key)
}

// Declares that the accessors cover the whole row, so a row with private fields isn't suspected of
// changes beyond those that they see. Nor is a private record or a collection in a field, where an
// accessor for a part of it saw a change. That's taken on trust. It holds for the whole check,
// wherever it comes before the report.
pub fn Check.trusts_accessors(edit self) {
  claim identical(self, Check {
    ..old self,
    accessors: Accessors { ..old @accessors, is_trusted: true },
  })

  @accessors.is_trusted = true
}

// Says what became of every change and every expectation.
pub fn Check.report(self) -> Report<K, Row> {
  claim result.findings.size >= @changes.size
    and every id, change in @changes { identical(result.findings[id].change, change.value) }

  // The other findings are just the differences that no accessor saw, and the doubts. So no field
  // that differs is left out, unless trusted accessors vouch for it.
  spec rest = result.findings[@changes.size..].map(finding => finding.change)

  claim every key, _ in @states.before { @states.miss_nothing_in(key, @changes, @accessors, rest) }

  claim every change in rest { @states.is_unwatched(change, @changes, @accessors) }

  // Only allowing its whole record excuses one of those.
  claim every id in @changes.size..result.findings.size {
    finding = result.findings[id]
    finding.fate == if @allowed_keys.has(finding.change.key) { :allowed } else { :side_effect }
  }

  claim every id, finding in result.findings {
    is_permitted = @allowed_ids.has(id) or @allowed_keys.has(finding.change.key)
    match finding.fate {
      :claimed(index) => index < @expectations.size
      :allowed => is_permitted or any limit in @limits { limit.changes.has(id) }
      :side_effect => not is_permitted
    }
  }

  // Each of the other changes that are shown as allowed counts toward one limit.
  claim any shares: List<List<Int>> {
    result.keeps_to(@limits, shares) and every id, finding in result.findings {
      if finding.fate is :allowed {
        audit.is_in(shares, id) != (@allowed_ids.has(id) or @allowed_keys.has(finding.change.key))
      }
    }
  }

  claim result.outcomes.size == @expectations.size and every index, outcome in result.outcomes {
    outcome.label == @expectations[index].label and outcome.expected == @expectations[index].times
  }

  claim result.is_backed_by(@expectations) and result.shows_groups_for(@expectations)
  claim result.balances(@expectations)

  // Rises alone never meet a total of 0.
  claim every index, expectation in @expectations {
    if expectation.total is some(total)
        and total.target == 0
        and result.outcomes[index].found == 1 {
      any term in total.terms { term.amount.value() <= 0 }
    }
  }

  unwatched = @states.unwatched(@changes, @accessors)
  changes = @changes.map(change => change.value) + unwatched
  is_allowed =
    List.filled_by(changes.size, id => @allowed_ids.has(id) or @allowed_keys.has(changes[id].key))
  judge(changes, is_allowed, @limits, @expectations)
}

// Fails unless every expectation is met and there's no side effect.
pub fn Check.verify(self) fails Mismatch {
  claim succeeds == @report().passed()

  report = @report()
  if not report.passed() { fail Mismatch { message: "{report}" } }
}
