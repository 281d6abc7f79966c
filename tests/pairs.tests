// Links between two changes, on more records than the exhaustive models can take.

import graph { Network }
import onlychanged { Change, Check }
import random { Rng }

// Records 0 to `size` - 1 each gain 1.
fn gains(size: Size) -> Check<Int, Int> {
  keys = List.filled_by(size, key => key)
  Check(Map.of(keys, key => (key, 0)), Map.of(keys, key => (key, 1)))
}

fn have_one_owner(pair: [Frozen<Change<Int, Int>>]) -> Bool {
  pair[0].key != pair[1].key and pair[0].key % 8 == pair[1].key % 8
}

test "eight owners of three accounts each can't make nine pairs" {
  var check = gains(24)
  balance = check.number("balance", balance => balance)
  check.expects_linked("any two accounts", [balance, balance], have_one_owner, times: 9)
  expect check.report().unmet().map(outcome => outcome.found) == [8]
}

test "nor can they for two links between them" {
  var check = gains(24)
  balance = check.number("balance", balance => balance)
  newer = balance.matching(change => change.key > 0)
  check.expects_linked("any two accounts", [balance, balance], have_one_owner, times: 5)
  check.expects_linked("two newer accounts", [newer, newer], have_one_owner, times: 4)
  expect check.report().outcomes.map(outcome => outcome.found) == [4, 4]
}

// Which records go together. It's made of small rings, joined here and there.
type Relation { size: Size, pairs: Set<(Int, Int)> }

fn random_relation(edit rng: Rng) -> Relation {
  size: Size = 40 + rng.below(40)
  var records = List.filled_by(size, record => record), pairs = Set<(Int, Int)>()
  rng.shuffle(edit records)
  for ring in records.chunks(2 + rng.below(6)) {
    for at, record in ring { pairs.add((record, ring[(at + 1) % ring.size])) }
  }

  for _ in 0..rng.below(size / 2) { pairs.add((rng.below(size), rng.below(size))) }
  pairs.retain(((a, b)) => a != b)
  Relation { size, pairs }
}

// As many pairs as there can be with no record in two, by the graph library's algorithm.
fn Relation.most_pairs(self) -> List<List<Int>> {
  network = Network.undirected(@size, @pairs.keys()) else panic("the graph is small")
  var pairs = List<List<Int>>()
  for record, partner in network.maximum_matching() {
    if partner is some(other) and record < other { pairs.push([record, Int(other)]) }
  }

  pairs
}

test "a link that asks too much finds as many pairs as there are" (seed: u64) {
  var rng = random.new(seed)
  relation = random_relation(edit rng)
  var check = gains(relation.size)
  moves = check.number("n", n => n)
  check.expects_linked(
    "pairs",
    [moves, moves],
    pair => relation.pairs.has((pair[0].key, pair[1].key)),
    relation.size,
  )

  expect check.report().outcomes[0].found == relation.most_pairs().size
}

test "a check with one such link passes if it was built around an answer" (seed: u64) {
  var rng = random.new(seed)
  relation = random_relation(edit rng)
  pairs = relation.most_pairs().filter(_ => rng.below(4) > 0)
  paired = pairs.flatten()

  // Each of the other records goes to one of two plain expectations, or is allowed.
  var shares = List.filled(3, List<Int>())
  for record in 0..relation.size {
    if not paired.has(record) { shares[rng.below(3)].push(record) }
  }

  var check = gains(relation.size)
  moves = check.number("n", n => n)
  wider = shares.map(share => moves.matching(move => share.has(move.key) or rng.below(4) == 0))
  check.expects("first", wider[0], shares[0].size)
  check.expects("second", wider[1], shares[1].size)
  check.allows(wider[2])
  check.expects_linked(
    "pairs",
    [moves, moves],
    pair => relation.pairs.has((pair[0].key, pair[1].key)),
    pairs.size,
  )

  expect check.report().passed()
}
