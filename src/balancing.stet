// Decides which changes each total claims.

import big { Integer }
import ./assignment { Expectation }
import ./pattern { Group }

// Adds the totals' claims to those of the other expectations. Each change that a total claims is a
// group of one.
pub fn balance(
  expectations: [Expectation],
  take others: List<List<Group>>,
  is_allowed: [Bool],
) -> List<List<Group>> {
  if expectations.all(expectation => expectation.total is none) { return others }

  var claims = others, owners = List<Size?>.filled(is_allowed.size, none)
  for index, groups in claims {
    for change in groups.flatten() { owners[change] = index }
  }

  for index in assignment.in_order_of_favor(expectations) {
    total = expectations[index].total else continue
    sums = total.sums(owners, none)
    target = Integer.from_i128(total.target)
    for term in total.terms {
      if owners[term.change] is none and sums[term.group] == target {
        owners[term.change] = index
        claims[index].push([term.change])
      }
    }
  }

  claims
}
