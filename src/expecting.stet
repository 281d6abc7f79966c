// Adds an expectation to a check, with the changes that it selects reduced to their ids.

part of check

spec fn is_drawn_below(ways: Pattern, limit: Int) -> Bool {
  every group: Group {
    if meets(group, ways) {
      every id in group { 0 <= id < limit }
    }
  }
}

// Whether this is the `earlier` check with one more expectation.
spec fn Check.also_expects(
  self,
  earlier: Check<K, Row>,
  label: Str,
  times: Size,
  is_total: Bool,
) -> Bool {
  identical(@states, earlier.states)
    and identical(@changes, earlier.changes)
    and identical(@accessors, earlier.accessors)
    and identical(@allowed_ids, earlier.allowed_ids)
    and identical(@allowed_keys, earlier.allowed_keys)
    and identical(@limits, earlier.limits)
    and @expectations.last() is some(newest)
    and @expectations == earlier.expectations + [newest]
    and newest.label == label
    and newest.times == times
    and (newest.total is not none) == is_total
}

spec fn Check.meets_newest(self, group: Group) -> Bool {
  @expectations.last() is some(newest) and meets(group, newest.pattern)
}

fn Check.add_expectation(edit self, label: Str, take ways: Pattern, times: Size) {
  proved require is_drawn_below(ways, @changes.size)

  claim @also_expects(old self, label, times, false)
  claim @expectations.last() is some(newest) and newest.pattern == ways

  // All the candidates for one end come from one selection, so any of them gives its field.
  samples = ways.first_items(1).flat_map(way => way.filter_map(end => end.first()))
  names = samples.map(id => Text(@field_of(id)))
  @expectations.push(Expectation { label, pattern: ways, times, fields: names })
}

fn Check.ids(self, selection: Selection<K, Row>) -> List<Int> {
  claim every id: Int { result.has(id) == selection.has(id) }
  claim @owns(selection)

  @confirm_own(selection)
  selection.entries.map((_, entry) => entry.id)
}

// It leaves out a record that's worth 0, which is nothing's opposite.
fn Check.ids_by_amount(self, selection: Selection<K, Row>) -> Map<Integer, List<Int>> {
  claim every amount, ids in result {
    every id in ids {
      0 <= id < @changes.size and amount.value() != 0 and selection.gives(id, amount.value())
    }
  }

  var by_amount = Map<Integer, List<Int>>()
  @confirm_own(selection)
  for _, entry in selection.entries {
    if entry.change.movement() is some((before, after)) and before != after {
      by_amount.get_or_insert(difference(before, after), []).push(entry.id)
    }
  }

  by_amount
}

// The changes with these ids, each with any worth that its own end of the link gives it. It's only
// looked up in an end that `has_worths`, since a link calls this for every combination.
fn Check.legs(
  self,
  ids: [Int],
  ends: [Selection<K, Row>],
  has_worths: [Bool],
) -> List<Frozen<Change<K, Row>>> {
  claim result.size == ids.size and every end, id in ids {
    identical(
      result[end],
      if has_worths[end] { ends[end].entries[@changes[id].key].change } else { @changes[id] },
    )
  }

  List.filled_by(ids.size, end => {
    change = @changes[ids[end]]
    if has_worths[end] { ends[end].entries[change.key].change } else { change }
  })
}
