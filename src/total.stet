// A total's condition, reduced to numbers.

import big { Integer }
import ./change { Whole }

// A change that a total can count. `group` is an index into the total's groups.
pub data Term { change: Int, amount: Integer, group: Size }

// No change has two terms. The groups are as they're printed, and a total that isn't grouped has
// one, which is none.
pub data Total { target: Whole, terms: List<Term>, groups: List<Text?> }

pub spec fn are_distinct(terms: [Term]) -> Bool {
  every at, term in terms {
    every earlier in 0..at { terms[earlier].change != term.change }
  }
}

// Keeps one term for each change.
pub fn without_repeats(terms: [Term]) -> List<Term> {
  claim are_distinct(result)
  claim every term in terms { result.has(term) }
  claim every term in result { terms.has(term) }

  var by_change = Map<Int, Term>()
  for at, term in terms {
    invariant every change, kept in by_change { kept.change == change and terms.has(kept) }
    invariant every done in terms[..at] { by_change.get(done.change) == done }

    if by_change.get_or_insert(term.change, term) != term {
      panic("a total's selections give a record two different amounts")
    }
  }

  by_change.values()
}

// For each group, the sum of the terms that `owner` has, or none if it has none. `owners` gives the
// expectation that claims each change, if one does.
pub fn Total.sums(self, owners: [Size?], owner: Size?) -> List<Integer?> {
  claim result.size == @groups.size and are_sums(result, @terms, owners, owner)

  var sums = List<Integer?>.filled(@groups.size, none)
  for term in @terms {
    if owners[term.change] == owner {
      sums[term.group] = if sums[term.group] is some(sum) {
        sum.add(term.amount)
      } else {
        term.amount
      }
    }
  }

  sums
}

pub spec fn are_sums(sums: [Integer?], terms: [Term], owners: [Size?], owner: Size?) -> Bool {
  (every term in terms {
    0 <= term.change < owners.size
      and if owners[term.change] == owner { sums.get(term.group) is some(some(_)) }
  })
    and every group, found in sums {
      if found is some(sum) {
        sum.value() == owned_sum(terms, group, owners, owner)
          and any term in terms { term.group == group and owners[term.change] == owner }
      } else {
        owned_sum(terms, group, owners, owner) == 0
      }
    }
}

// The exact sum of a group's terms that `owner` has.
pub spec fn owned_sum(terms: [Term], group: Int, owners: [Size?], owner: Size?) -> Int {
  // It's more than 0 if it's made of rises.
  spec own = terms.filter(
    term => term.group == group and owners.get(term.change) is some(found) and found == owner
  )
  claim own.is_empty() or result > 0 or any term in own { term.amount.value() <= 0 }

  terms.sum(term => {
    if term.group == group and owners.get(term.change) is some(found) and found == owner {
      term.amount.value()
    } else {
      0
    }
  })
}

// Whether the expectation with this index claims something, and leaves none of its terms unclaimed.
pub fn Total.is_met(self, owners: [Size?], index: Size) -> Bool {
  @terms.all(term => owners[term.change] is not none)
    and @terms.any(term => owners[term.change] == index)
}

// What tells two totals over the same changes apart, in a form that can be sorted.
pub fn Total.details(self) -> List<(Size, Text, Text)> {
  @terms.map(term => (term.group, @groups[term.group] else "", term.amount.decimal()))
}
