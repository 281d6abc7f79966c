// Recognizes a selection that comes from another check, whose ids would mean other changes here.

part of check

// Whether the selection's conditions were judged on this check's own changes.
spec fn Check.owns(self, selection: Selection<K, Row>) -> Bool {
  every _, entry in selection.entries {
    0 <= entry.id < @changes.size
      and @changes[entry.id].key == entry.change.key
      and @changes[entry.id].kind == entry.change.kind
      and fields.may_be_copy(@changes[entry.id].before, entry.change.before)
      and fields.may_be_copy(@changes[entry.id].after, entry.change.after)
  }
}

fn Check.confirm_own(self, selection: Selection<K, Row>) {
  claim @owns(selection)

  for _, entry in selection.entries {
    is_ours = @changes.get(entry.id) is some(ours) and are_alike(ours.value, entry.change.value)
    if not is_ours { panic("the selection comes from another check") }
  }
}

// A check has no identity, so its changes are known by what they hold. That includes the rows,
// since a selection's conditions were judged on those.
fn are_alike<K: Equal, Row: Compared>(ours: Change<K, Row>, theirs: Change<K, Row>) -> Bool {
  ours.key == theirs.key
    and ours.kind == theirs.kind
    and fields.may_be_copy(ours.before, theirs.before)
    and fields.may_be_copy(ours.after, theirs.after)
}
