// Builds a total's terms and groups from its selections, and adds it to a check.

part of check

spec fn Check.newest_total(self) -> Total? { (try @expectations.last()).total }

// Whether the newest expectation is a total that can claim its terms, and nothing else.
spec fn Check.claims_only_terms(self) -> Bool {
  @newest_total() is some(total) and every group: Group {
    @meets_newest(group) == (group is [id] and any term in total.terms { term.change == id })
  }
}

// Whether each selected change that has an amount has a term with that amount, and there's no
// other.
spec fn have_amounts_of<K: Key + Copy + Owned, Row: Owned>(
  terms: [Term],
  selections: [Selection<K, Row>],
) -> Bool {
  (every selection in selections {
    every _, entry in selection.entries {
      if entry.change.movement() is some((before, after)) {
        any term in terms {
          term.change == entry.id and before + term.amount.value() == after
        }
      }
    }
  })
    and (every term in terms {
      any selection in selections { selection.gives(term.change, term.amount.value()) }
    })
}

// A term in the first group for each selected change that has an amount. Neither the order of the
// selections nor that of the accessors decides their order.
fn Check.terms(self, selections: [Selection<K, Row>]) -> List<Term> {
  claim have_amounts_of(result, selections) and are_distinct(result)
  claim every term in result { 0 <= term.change < @changes.size and term.group == 0 }

  var all = List<Term>()
  for at, selection in selections {
    invariant have_amounts_of(all, selections[..at])
    invariant every term in all { 0 <= term.change < @changes.size and term.group == 0 }

    @confirm_own(selection)
    all.append(selection.terms())
  }

  terms = without_repeats(all)
    .sorted_by(term => (@changes[term.change].kind.accessor_name() else "", term.change))
  prove every term in all { terms.has(term) }
  prove every term in terms { all.has(term) }
  terms
}

fn Check.add_total(edit self, label: Str, take total: Total) {
  proved require every term in total.terms { 0 <= term.change < @changes.size }

  claim @also_expects(old self, label, 1, true)
  claim @newest_total() == total and @claims_only_terms()

  ids = total.terms.map(term => term.change)
  names = ids.map(id => Text(@changes[id].kind.accessor_name() else ""))
  ways = pattern.single(ids)
  @expectations.push(Expectation { label, pattern: ways, times: 1, fields: names, total })
}
