// Builds a total's terms and groups from its selections, and adds it to a check.

part of check

spec fn Check.newest_total(self) -> Total? { (try @expectations.last()).total }

// Whether the newest expectation is a total that can claim its terms, and nothing else.
spec fn Check.claims_only_terms(self) -> Bool {
  @newest_total() is some(total) and every group: Group {
    @meets_newest(group) == (group is [id] and any term in total.terms { term.change == id })
  }
}

// Whether each selected change that has an amount has a term with that amount, and there's no
// other.
spec fn have_amounts_of<K: Key + Copy + Owned, Row: Owned>(
  terms: [Term],
  selections: [Selection<K, Row>],
) -> Bool {
  (every selection in selections {
    every _, entry in selection.entries {
      if entry.change.movement() is some((before, after)) {
        any term in terms {
          term.change == entry.id and before + term.amount.value() == after
        }
      }
    }
  })
    and (every term in terms {
      any selection in selections { selection.gives(term.change, term.amount.value()) }
    })
}

// A term in the first group for each selected change that has an amount. Neither the order of the
// selections nor that of the accessors decides their order.
fn Check.terms(self, selections: [Selection<K, Row>]) -> List<Term> {
  claim have_amounts_of(result, selections) and are_distinct(result)
  claim every term in result { 0 <= term.change < @changes.size and term.group == 0 }

  var all = List<Term>()
  for at, selection in selections {
    invariant have_amounts_of(all, selections[..at])
    invariant every term in all { 0 <= term.change < @changes.size and term.group == 0 }

    @confirm_own(selection)
    all.append(selection.terms())
  }

  terms = without_repeats(all).sorted_by(term => (@field_of(term.change), term.change))
  prove every term in all { terms.has(term) }
  prove every term in terms { all.has(term) }
  terms
}

// Whether two terms are in one group just when `group_of` says so of their rows.
spec fn Check.are_grouped_by<K, Row, G: Equal>(
  self,
  terms: [Term],
  group_of: fn(Row) -> G,
) -> Bool {
  every term in terms {
    every other in terms {
      (term.group == other.group)
        == (group_of(@changes[term.change].row()) == group_of(@changes[other.change].row()))
    }
  }
}

// A total whose groups are numbered in the order of their first terms.
fn Check.total_by<K, Row, G: Key + Copy + Owned + Shown>(
  self,
  selections: [Selection<K, Row>],
  target: Whole,
  group_of: fn(Row) -> G,
) -> Total {
  claim result.target == target
  claim have_amounts_of(result.terms, selections) and are_distinct(result.terms)
  claim every term in result.terms { 0 <= term.change < @changes.size }
  claim @are_grouped_by(result.terms, group_of)

  var terms = @terms(selections), indexes = Map<G, Size>()
  spec ungrouped = terms

  for at in 0..terms.size {
    invariant terms.size == ungrouped.size and every rank, term in terms {
      term.change == ungrouped[rank].change and term.amount == ungrouped[rank].amount
    }

    invariant every rank in 0..at {
      indexes.get(group_of(@changes[terms[rank].change].row())) == terms[rank].group
    }

    invariant every group, index in indexes {
      index < indexes.size
        and every other, other_index in indexes { group == other or index != other_index }
    }

    next = indexes.size
    terms[at].group = indexes.get_or_insert(group_of(@changes[terms[at].change].row()), next)
  }

  groups = indexes.map((group, _) => some(printed(group)))
  Total { target, terms, groups }
}

fn Check.add_total(edit self, label: Str, take total: Total) {
  proved require every term in total.terms { 0 <= term.change < @changes.size }

  claim @also_expects(old self, label, 1, true)
  claim @newest_total() == total and @claims_only_terms()

  ids = total.terms.map(term => term.change)
  names = ids.map(id => Text(@field_of(id)))
  ways = pattern.single(ids)
  @expectations.push(Expectation { label, pattern: ways, times: 1, fields: names, total })
}
