// Decides which changes each expectation claims, and which expectations to blame when they can't
// all be met.

import graph { UnionFind }
import ./pattern { Group, Pattern }
import ./search { Problem }
import ./total { Total }

// It's met by `times` groups that fit the pattern. `fields` names the field at each end of a group.
//
// A total is met just once, however many changes it claims. Its pattern is any one of its terms,
// and `fields` names the field of each.
pub data Expectation {
  label: Text,
  pattern: Pattern,
  times: Size,
  fields: List<Text> = [],
  total: Total? = none,
}

// Returns the groups that each expectation claims. One falls short only if it can't have another
// group while the rest keep as many as they have. For those numbers of groups, no other choice
// leaves fewer side effects. Totals get nothing here.
pub fn assign(expectations: [Expectation], is_allowed: [Bool]) -> List<List<Group>> {
  var claims = List.filled(expectations.size, List<Group>())
  for rivals in sets_of_rivals(expectations) {
    // Expectations with the same pattern are searched for as one, since trying each way to swap
    // their changes would take factorial time.
    var patterns = Map<Pattern, Int>()
    requests = rivals.map(index => {
      next = patterns.size
      expectation = expectations[index]
      Request {
        pattern: patterns.get_or_insert(expectation.pattern, next),
        times: expectation.times,
      }
    })

    for rank, groups in take settle(requests, Problem.new(patterns.keys(), is_allowed)) {
      claims[rivals[rank]] = groups
    }
  }

  claims
}

// Divides the expectations' indexes into sets that have no candidate in common, and so can be
// solved apart. Each set is in order of favor.
fn sets_of_rivals(expectations: [Expectation]) -> List<List<Int>> {
  var sets = UnionFind.new(), first_to_want = Map<Int, Int>()
  order = in_order_of_favor(expectations).filter(index => expectations[index].total is none)
  for index in order {
    for change in expectations[index].pattern.flatten().flatten() {
      _ = sets.union(index, first_to_want.get_or_insert(change, index))
    }
  }

  order.group_by(index => sets.find(index)).values()
}

// The expectations' indexes. The narrowest come first, so that a vague expectation is blamed before
// a precise one. Only exact duplicates tie, so the order of declaration has no effect.
pub fn in_order_of_favor(expectations: [Expectation]) -> List<Int> {
  breadths = expectations.map(expectation => pattern.candidates(expectation.pattern).size)
  details = expectations.map(expectation => expectation.total.map(total => total.details()) else [])
  var order = List.filled_by(expectations.size, index => index)
  order.sort_by(index => {
    expectation = expectations[index]

    // The accessors' order decides the numbers in a pattern, so only those of one field are
    // compared.
    changes = (expectation.fields[..], expectation.pattern[..], details[index][..])
    count: i128 = expectation.total?.target else expectation.times
    (breadths[index], expectation.label[..], count, changes)
  })

  order
}

// An expectation, by the index of its pattern in a Problem.
type Request { pattern: Size, times: Size }

// The number of groups promised to each request, and their total for each pattern. The promises
// can always be kept together.
type Grants { by_request: List<Size>, by_pattern: List<Size> }

// Returns the groups for each request, favoring the earlier ones.
fn settle(requests: [Request], problem: Problem) -> List<List<Group>> {
  var grants = Grants {
    by_request: List.filled(requests.size, 0),
    by_pattern: List.filled(problem.patterns.size, 0),
  }

  // Partial grants come last, so that a hopeless request can't starve one that could be met.
  grants.grant_in_full(requests, 0, requests.size, problem)
  for index, request in requests {
    if grants.by_request[index] < request.times { grants.grant_in_part(index, request, problem) }
  }

  var solution =
    problem.best_solution(grants.by_pattern) else panic("only what can be solved is granted")

  List.filled_by(requests.size, index => {
    edit groups = solution[requests[index].pattern]
    groups.split_off(groups.size - grants.by_request[index])
  })
}

// Grants each of the requests `from..to` that fits with those before it. It tries them all at once
// first, since in most checks they all do.
fn Grants.grant_in_full(edit self, requests: [Request], from: Size, to: Size, problem: Problem) {
  if @totals_if_solvable(requests[from..to], problem) is some(totals) {
    @by_pattern = totals
    for index in from..to { @by_request[index] = requests[index].times }
  } else if to - from > 1 {
    middle = (from + to) / 2

    // allow(may-not-terminate): each level halves the requests.
    @grant_in_full(requests, from, middle, problem)
    @grant_in_full(requests, middle, to, problem)
  }
}

// Grants as much as fits of a request that doesn't fit in full. If 999 of 1,000 expected rows were
// added, that keeps the 999 from burying the real side effects.
fn Grants.grant_in_part(edit self, index: Size, request: Request, problem: Problem) {
  var too_many = request.times
  while too_many > 1 {
    decreases too_many

    step = Request { ..request, times: too_many / 2 }
    if @totals_if_solvable([step], problem) is some(totals) {
      @by_pattern = totals
      @by_request[index] += step.times
      too_many -= step.times
    } else {
      too_many = step.times
    }
  }
}

// Each pattern's total if `extra` were granted too, or none if it can't be.
fn Grants.totals_if_solvable(self, extra: [Request], problem: Problem) -> List<Size>? {
  var totals = @by_pattern
  for request in extra {
    // No list holds more changes than a Size can count.
    totals[request.pattern] = try Size.of(totals[request.pattern] + request.times)
  }

  if problem.is_solvable(totals) { totals } else { none }
}
