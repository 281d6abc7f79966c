// Compares one record's two rows, for a check that has certain accessors.

import ./accessors { Accessors }
import ./fields { Compared, Detail, Focus, Snapshot, shared_fields }

pub type Comparison<Row> {
  before: read Row,
  after: read Row,
  focus: Focus,
  is_trusted: Bool,

  // If the row moved to another case, the fields that it has in both. They're costly to copy, so
  // that's done just once.
  shared: (Snapshot, Snapshot)?,
}

pub fn Comparison.new<Row: Compared>(
  before: Row,
  after: Row,
  accessors: Accessors,
) -> Comparison<Row> {
  Comparison {
    before,
    after,
    focus: :along(accessors.names, ""),
    is_trusted: accessors.is_trusted,
    shared: shared_fields(before, after),
  }
}

// Where the rows differ. After a move to another case, that includes the fields that both cases
// have.
pub fn Comparison.paths<Row: Compared>(self) -> List<Text> {
  paths = Compared.outline(@before, @after, @focus)
  (before, after) = @shared else return paths
  paths + Compared.outline(before, after, @focus)
}

// The same, in the detail that trusted accessors have to vouch for.
internal fn Comparison.details<Row: Compared>(self) -> List<Detail> {
  details = Compared.details(@before, @after, @focus)
  (before, after) = @shared else return details
  details + Compared.details(before, after, @focus)
}

// Where a row that moved to another case has a field, before and after, that can't be compared. The
// path is "" if a case's one unnamed value hides its fields.
pub fn Comparison.unknowns(self) -> List<Text> {
  (before, after) = @shared else return []
  earlier = before.unknown_paths(@focus, @is_trusted)
  earlier.intersection(after.unknown_paths(@focus, @is_trusted)).into_list()
}
