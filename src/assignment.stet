// Decides which changes each expectation claims, and which expectations to blame when they can't
// all be met.

import ./bookings { Bookings }
import ./pattern { Group, Pattern }
import ./rivalry { Rivalry }
import ./search { Problem }
import ./total { Total }

// It's met by `times` groups that fit the pattern. `fields` names the field at each end of a group.
//
// A total is met just once, however many changes it claims. Its pattern is any one of its terms,
// and `fields` names the field of each.
pub data Expectation {
  label: Text,
  pattern: Pattern,
  times: Size,
  fields: List<Text> = [],
  total: Total? = none,
}

// Returns the groups that each expectation claims. One falls short only if it can't have another
// group while the rest keep as many as they have. For those numbers of groups, no other choice
// leaves fewer side effects. Totals get nothing here.
pub fn assign(expectations: [Expectation], is_allowed: [Bool]) -> List<List<Group>> {
  var claims = List.filled(expectations.size, List<Group>())
  for rivals in sets_of_rivals(expectations) {
    // Expectations with the same pattern are searched for as one, since trying each way to swap
    // their changes would take factorial time.
    var patterns = Map<Pattern, Int>()
    requests = rivals.map(index => {
      next = patterns.size
      expectation = expectations[index]
      Request {
        pattern: patterns.get_or_insert(expectation.pattern, next),
        times: expectation.times,
      }
    })

    for rank, groups in take settle(requests, Problem.new(patterns.keys(), is_allowed)) {
      claims[rivals[rank]] = groups
    }
  }

  claims
}

// Divides the expectations' indexes into sets that have no candidate in common, and so can be
// solved apart. Each set is in order of favor.
fn sets_of_rivals(expectations: [Expectation]) -> List<List<Int>> {
  order = in_order_of_favor(expectations).filter(index => expectations[index].total is none)
  var rivalry = Rivalry.new()
  for index in order {
    rivalry.add(index, expectations[index].pattern.flatten().flatten())
  }

  order.group_by(index => rivalry.set_of(index)).values()
}

// The expectations' indexes. The narrowest come first, so that a vague expectation is blamed before
// a precise one. Only exact duplicates tie, so the order of declaration has no effect.
pub fn in_order_of_favor(expectations: [Expectation]) -> List<Int> {
  breadths = expectations.map(expectation => pattern.candidates(expectation.pattern).size)
  details = expectations.map(expectation => expectation.total.map(total => total.details()) else [])
  var order = List.filled_by(expectations.size, index => index)
  order.sort_by(index => {
    expectation = expectations[index]

    // The accessors' order decides the numbers in a pattern, so only those of one field are
    // compared.
    changes = (expectation.fields[..], expectation.pattern[..], details[index][..])
    count: i128 = expectation.total?.target else expectation.times
    (breadths[index], expectation.label[..], count, changes)
  })

  order
}

// An expectation, by the index of its pattern in a Problem.
type Request { pattern: Size, times: Size }

// Returns the groups for each request, favoring the earlier ones.
fn settle(requests: [Request], problem: Problem) -> List<List<Group>> {
  // In most checks they can all be met.
  var granted = requests.map(request => request.times)
  if not (by_pattern(requests, granted, problem) is some(all) and problem.is_solvable(all)) {
    granted = ration(requests, problem)
  }

  counts = by_pattern(requests, granted, problem) else panic("only changes that exist are granted")
  var solution = problem.best_solution(counts) else panic("only what can be solved is granted")

  List.filled_by(requests.size, index => {
    edit groups = solution[requests[index].pattern]
    groups.split_off(groups.size - granted[index])
  })
}

// Each pattern's number of groups, or none if it's more than any list could hold.
fn by_pattern(requests: [Request], granted: [Size], problem: Problem) -> List<Size>? {
  var counts = List<Size>.filled(problem.patterns.size, 0)
  for index, request in requests {
    counts[request.pattern] = try Size.of(counts[request.pattern] + granted[index])
  }

  counts
}

// The number of groups promised to each request, which are also booked. The promises can always be
// kept together.
type Grants { by_request: List<Size>, bookings: Bookings }

type Portion = in_full | in_part

// How many groups each request gets, when they can't all be met.
fn ration(requests: [Request], problem: Problem) -> List<Size> {
  var grants = Grants {
    by_request: List.filled(requests.size, 0),
    bookings: Bookings.new(problem.patterns, problem.capacities.map(by_way => by_way.sum())),
  }

  // Partial grants come last, so that a hopeless request can't starve one that could be met. If 999
  // of 1,000 expected rows were added, they keep the 999 from burying the real side effects.
  // A lone request needs no try in full, since `settle` has just made that, and it failed.
  if requests.size > 1 {
    grants.grant_by_halves(requests, 0, requests.size, :in_full, problem)
  }

  grants.grant(requests, 0, requests.size, :in_part, problem)
  grants.by_request
}

// Grants each of the requests `from..to` what fits with those before it. They're booked first, so
// that one search can confirm them all, however many fall short.
fn Grants.grant(
  edit self,
  requests: [Request],
  from: Size,
  to: Size,
  portion: Portion,
  problem: Problem,
) {
  offers = List.filled_by(to - from, rank => @book(from + rank, requests[from + rank], portion))
  if @bookings.is_exact
      or offers.all(offer => offer == 0)
      or problem.is_solvable(@bookings.counts) {
    for rank, offer in offers { @by_request[from + rank] += offer }
    return
  }

  for rank, offer in offers { @bookings.cancel(requests[from + rank].pattern, offer) }
  if to - from > 1 {
    // allow(may-not-terminate): each level halves the requests.
    @grant_by_halves(requests, from, to, portion, problem)
  } else if portion is :in_part {
    @by_request[from] =
      @bookings.book_most(requests[from].pattern, offers[0], counts => problem.is_solvable(counts))
  }
}

fn Grants.grant_by_halves(
  edit self,
  requests: [Request],
  from: Size,
  to: Size,
  portion: Portion,
  problem: Problem,
) {
  middle = (from + to) / 2
  @grant(requests, from, middle, portion, problem)
  @grant(requests, middle, to, portion, problem)
}

// Books what it can for a request that has no grant yet, and returns how many groups that is.
fn Grants.book(edit self, index: Size, request: Request, portion: Portion) -> Size {
  if @by_request[index] > 0 { return 0 }
  match portion {
    :in_full => if @bookings.book(request.pattern, request.times) { request.times } else { 0 }

    // All `times` are known to be too many. It was refused those in `ration`, or if it's alone in
    // `settle`, and no grant has been taken back since.
    :in_part => @bookings.book_most(request.pattern, request.times, _ => true)
  }
}
