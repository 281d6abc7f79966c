// What an accessor speaks for, going by its name.
//
// A record's *witnesses* are the names of the accessors that saw a change in it.

import ./fields { Detail, other_case }

// All of a check's accessors, whether or not they saw a change.
pub data Accessors {
  names: List<Text> = [],
  is_trusted: Bool = false,  // Whether the tester says that they cover the whole row.
}

// Whether a change seen by the accessor with this name accounts for a difference at `path`. An
// accessor speaks for the field that it's named after and all that's inside it. Any accessor
// speaks for the path "", and `hides_fields` says whether that leaves room for doubt.
pub fn accounts_for(name: Str, path: Str) -> Bool {
  claim result == (path == "" or is_part_of(path, name))

  path == "" or is_within(path, name)
}

// Whether trusted witnesses excuse the difference at `path`. It has to be hidden, and all that
// differs there needs a witness: one for that field, or if it's hidden, for a part of it.
internal fn vouch_for(witnesses: [Text], path: Str, details: [Detail]) -> Bool {
  details.any(detail => detail.path == path and detail.is_hidden) and details.all(detail => {
    not is_within(detail.path, path) or witnesses.any(name => {
      is_within(detail.path, name) or (detail.is_hidden and is_within(name, detail.path))
    })
  })
}

// Whether they settle the doubt about what's at `path`, which a move kept from being compared.
//
// A trusted accessor for all of it does, since it would have seen any change there. So does a
// witness that would have accounted for any difference there, had the row stayed in its case. Trust
// alone doesn't, or a move could hide damage.
pub fn Accessors.settle(self, path: Str, witnesses: [Text]) -> Bool {
  claim result
    == (is_watched_whole(path, self) or any name in witnesses { answers_for(name, path, self) })

  (@is_trusted and path != "" and @names.any(name => is_within(path, name)))
    or witnesses.any(name => {
      name != other_case
        and (is_within(path, name) or (@is_trusted and (path == "" or is_within(name, path))))
    })
}

// The two halves of that rule, for claims.
pub spec fn is_watched_whole(path: Str, accessors: Accessors) -> Bool {
  accessors.is_trusted and path != "" and any name in accessors.names { is_part_of(path, name) }
}

pub spec fn answers_for(witness: Str, path: Str, accessors: Accessors) -> Bool {
  witness != other_case
    and (is_part_of(path, witness)
      or (accessors.is_trusted and (path == "" or is_part_of(witness, path))))
}

// Whether two paths name the same field, or one names a part of the other.
pub fn overlap(a: Str, b: Str) -> Bool {
  claim result == (is_part_of(a, b) or is_part_of(b, a))

  is_within(a, b) or is_within(b, a)
}

// Whether `path` is the field `outer`, or something inside it.
pub spec fn is_part_of(path: [u8], outer: [u8]) -> Bool {
  path == outer or (outer + ['.']).is_prefix_of(path)
}

fn is_within(path: Str, outer: Str) -> Bool {
  claim result == is_part_of(path, outer)

  path.starts_with(outer) and (path.size == outer.size or path[outer.size] == '.')
}
