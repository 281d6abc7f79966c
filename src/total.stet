// A total's condition, reduced to numbers.

import big { Integer }
import ./change { Whole }

// A change that a total can count. `group` is an index into the total's groups.
pub data Term { change: Int, amount: Integer, group: Size }

// No change has two terms. The groups are as they're printed, and a total that isn't grouped has
// one, which is none.
pub data Total { target: Whole, terms: List<Term>, groups: List<Text?> }

// For each group, the sum of the terms that `owner` has, or none if it has none. `owners` gives the
// expectation that claims each change, if one does.
pub fn Total.sums(self, owners: [Size?], owner: Size?) -> List<Integer?> {
  var sums = List<Integer?>.filled(@groups.size, none)
  for term in @terms {
    if owners[term.change] == owner {
      sums[term.group] = if sums[term.group] is some(sum) {
        sum.add(term.amount)
      } else {
        term.amount
      }
    }
  }

  sums
}

// Whether the expectation with this index claims something, and leaves none of its terms unclaimed.
pub fn Total.is_met(self, owners: [Size?], index: Size) -> Bool {
  @terms.all(term => owners[term.change] is not none)
    and @terms.any(term => owners[term.change] == index)
}

// What tells two totals over the same changes apart, in a form that can be sorted.
pub fn Total.details(self) -> List<(Size, Text, Text)> {
  @terms.map(term => (term.group, @groups[term.group] else "", term.amount.decimal()))
}
