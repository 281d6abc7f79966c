// Adds an accessor's changes to a check, and selects among its changes.

part of check

// Whether a record came or went, or else one of the named accessors saw it change.
spec fn is_seen<K, Row>(change: Change<K, Row>, names: [Text]) -> Bool {
  match change.kind {
    :added => change.before is none
    :removed => change.after is none
    :number(name, _, _) | :value(name, _, _) =>
      names.has(name) and change.before is not none and change.after is not none
    :unwatched(_) | :hidden => false
  }
}

// Whether two changes are to different records, or to fields that have no part in common.
spec fn are_apart<K: Equal, Row>(a: Change<K, Row>, b: Change<K, Row>) -> Bool {
  a.key != b.key
    or (a.kind is :number(first, _, _) | :value(first, _, _)
      and b.kind is :number(second, _, _) | :value(second, _, _)
      and not is_part_of(first, second)
      and not is_part_of(second, first))
}

// Whether this is the `earlier` check with one more accessor, whose changes are just those
// selected.
spec fn Check.also_watches(
  self,
  earlier: Check<K, Row>,
  name: Str,
  selection: Selection<K, Row>,
) -> Bool {
  identical(@states, earlier.states)
    and identical(@expectations, earlier.expectations)
    and identical(@allowed_ids, earlier.allowed_ids)
    and identical(@allowed_keys, earlier.allowed_keys)
    and identical(@limits, earlier.limits)
    and @accessors.is_trusted == earlier.accessors.is_trusted
    and @accessors.names == earlier.accessors.names + [name]
    and @changes.size >= earlier.changes.size
    and (every id, change in earlier.changes { identical(@changes[id], change) })
    and @are_selected(selection, earlier.changes.size, _ => true)
    and every _, entry in selection.entries { entry.change.kind.accessor_name() == name }
}

// Whether the selection has just the changes from `first_id` on that pass, each under its own key.
spec fn Check.are_selected(
  self,
  selection: Selection<K, Row>,
  first_id: Size,
  passes: fn(Change<K, Row>) -> Bool,
) -> Bool {
  (every id in first_id..@changes.size {
    if passes(@changes[id].value) {
      selection.entries.get(@changes[id].key) is some(entry) and entry.id == id
    }
  })
    and every key, entry in selection.entries {
      first_id <= entry.id < @changes.size
        and identical(entry.change, @changes[entry.id])
        and entry.change.key == key
        and passes(entry.change.value)
    }
}

fn Check.watch(edit self, name: Str, take changes: List<Change<K, Row>>) -> Selection<K, Row> {
  proved require have_distinct_keys(changes)
  proved require every change in changes {
    @states.has_rows_of(change)
      and change.kind.accessor_name() == name
      and change.before is not none
      and change.after is not none
  }

  claim @also_watches(old self, name, result)
  claim every change in changes { result.entries.has(change.key) }
  claim every _, entry in result.entries {
    any change in changes { identical(entry.change.value, change) }
  }

  // A change to what they share would be seen twice, and could meet two expectations.
  if @accessors.names.first_where(other => overlap(name, other)) is some(other) {
    panic("the accessors {other} and {name} watch the same field, so keep just one")
  }

  @accessors.names.push(name)
  first_id = @changes.size
  for change in take changes { @changes.push(Frozen.of(change)) }
  @select(first_id, _ => true)
}

fn Check.select(self, first_id: Size, passes: fn(Change<K, Row>) -> Bool) -> Selection<K, Row> {
  proved require every id in first_id..@changes.size {
    every earlier in first_id..id {
      if passes(@changes[id].value) and passes(@changes[earlier].value) {
        @changes[id].key != @changes[earlier].key
      }
    }
  }

  claim @are_selected(result, first_id, passes)

  var entries = Map<K, Entry<K, Row>>()
  for id in first_id..@changes.size {
    change = @changes[id]
    if passes(change.value) { entries[change.key] = Entry { id, change } }
  }

  Selection { entries }
}

// The name of the accessor that saw this change, or "" if it's a record that came or went. Ties are
// broken by this, since ids depend on the order in which the accessors were declared.
fn Check.field_of(self, id: Int) -> Str { @changes[id].kind.accessor_name() else "" }
