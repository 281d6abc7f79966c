import random

// A pot over changes 0, 1 and so on, which have these amounts.
fn pot_of(total: Size, target: Int, amounts: [Int], stance: Stance = :needed) -> Pot {
  terms = List.filled_by(amounts.size, change => {
    Term { change, amount: Integer.from_int(amounts[change]), group: 0 }
  })

  Pot { total, target: Integer.from_int(target), terms, stance }
}

fn one_of(candidates: [Int]) -> Quota { Quota { ways: pattern.single(candidates), count: 1 } }

test "a quota takes the change that lets a pot add up" {
  (target, taken) = each((-20, 1), (-10, 2))
  var contest = Contest { pots: [pot_of(0, target, [-30, 20, 10])], quotas: [one_of([1, 2])] }
  expect contest.reshare()
  expect contest.quotas[0].groups == [[taken]]
  expect contest.pots[0].claimed.sorted() == [0, 3 - taken]
}

test "a pot that can't add up claims nothing, unless it's needed, when there's no sharing" {
  var contest = Contest { pots: [pot_of(0, 0, [-30, 20, 10])], quotas: [one_of([1, 2])] }
  expect not contest.reshare() and contest.claimed.is_empty()
  contest.pots[0].stance = :optional
  expect contest.reshare() and contest.claimed.size == 1
}

test "two pots divide the changes between them" {
  var contest = Contest {
    pots: [pot_of(0, -10, [-30, 20, 10, 5]), pot_of(1, 15, [-30, 20, 10, 5])],
  }

  expect contest.reshare()
  expect contest.pots.map(pot => pot.claimed.sorted()) == [[0, 1], [2, 3]]
}

test "a whole total has to claim something" {
  var contest = Contest { pots: [pot_of(0, 0, [4])], quotas: [one_of([0])] }
  expect contest.reshare()
  contest.whole_totals.add(0)
  expect not contest.reshare()
}

test "a link takes both its ends or neither" {
  link = Quota { ways: [[[0], [1]], [[2], [3]]], count: each(0, 1) }
  target = each(3, 7, 9, 10)
  var contest = Contest { pots: [pot_of(0, target, [1, 2, 3, 4])], quotas: [link] }
  expect contest.reshare() == if link.count == 0 { target == 10 } else { target is 3 | 7 }
}

test "tidying leaves the fewest side effects, and then the fewest pots that are off" {
  quota = Quota { ..one_of([0, 1, 2]), groups: [[0]] }
  var contest = Contest { pots: [pot_of(0, 5, [5, 1], :optional)], quotas: [quota] }
  contest.claim_leftovers()
  expect contest.tidy([true, true, true])
  expect contest.quotas[0].groups == [[1]] and contest.pots[0].claimed == [0]
  expect contest.tidy([true, true, false])
  expect contest.quotas[0].groups == [[2]] and contest.pots[0].claimed.is_empty()
}

test "no 30 of 60 even amounts make an odd sum, which is found without trying every choice" {
  amounts = List.filled_by(60, change => 2 * change)
  half = Quota { ways: pattern.single(List.filled_by(60, change => change)), count: 30 }
  target = each(1770, 1771)
  var contest = Contest { pots: [pot_of(0, target, amounts)], quotas: [half] }
  expect contest.reshare() == (target == 1770)
}

test "a small pot is dropped just if no choice of its changes adds up" {
  (target, is_hopeless) = each((0, false), (-30, false), (-10, false), (20, true), (1, true))
  var contest = Contest { pots: [pot_of(7, target, [-30, 20, 10])], quotas: [one_of([1, 2])] }
  expect contest.drop_hopeless().has(7) == is_hopeless
  expect contest.pots.is_empty() == is_hopeless
}

test "a large pot that's off is dropped if its rivals only take what cancels out" {
  amounts = List.filled_by(20, change => if change % 2 == 0 { 5 } else { -5 })
  (target, last_partner, other_target) = each((1, 19, 0), (0, 19, 0), (1, 18, 0), (1, 19, 5))
  link = Quota { ways: [[[0, 2, 4, 6, 8, 10], [1, 3, 5, 7, 9, last_partner]]], count: 1 }
  var contest = Contest {
    pots: [pot_of(0, target, amounts), pot_of(1, other_target, [5, -5])],
    quotas: [link],
  }

  expect contest.drop_hopeless().has(0) == ((target, last_partner, other_target) == (1, 19, 0))
}

test "a small total's changes are reserved just if it has no other way to add up" {
  size = each(2, 4)
  amounts = [5, -5, 3, -3, 1]
  var contest = Contest { pots: [pot_of(0, 0, amounts[..size]), pot_of(1, 0, amounts)] }
  contest.claim_leftovers()
  contest.reserve(Set())
  expect contest.pots.map(pot => pot.terms.size) == if size == 2 { [2, 3] } else { [4, 5] }
}

// How many of the changes 0 to 11 are neither claimed nor covered.
fn side_effects(contest: Contest, limits: [Limit]) -> Int {
  is_left = List.filled_by(12, change => not contest.claimed.has(change))
  is_left.count(left => left) - coverage.share_out(limits, is_left).flatten().size
}

test "beside limits, tidying leaves as few side effects as a matching does" {
  var rng = random.new(1)
  changes = List.filled_by(12, change => change)
  for _ in 0..2000 {
    quotas = List.filled_by(3, at => {
      Quota { ..one_of(changes[4 * at..4 * at + 4]), groups: [[4 * at + rng.below(4)]] }
    })

    limits = List.filled_by(2 + rng.below(4), _ => {
      Limit { changes: changes.filter(_ => rng.below(3) == 0), most: 1 + rng.below(3) }
    })

    // The pot only serves to make it search.
    own = Term { change: 12, amount: Integer.from_int(1), group: 0 }
    pot = Pot { ..pot_of(0, 1, []), terms: [own], claimed: [12] }
    var searched = Contest { pots: [pot], quotas }
    searched.recount()
    var matched = copy searched
    _ = searched.tidy([false; 13], limits)
    matched.regroup(limits, List.filled_by(28, change => change >= 13), 13)
    expect side_effects(searched, limits) == side_effects(matched, limits)
  }
}
