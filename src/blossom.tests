import graph { Network }
import random { Rng }

fn grown(node_count: Size, sides: [List<Int>], limit: Int) -> Matching {
  var matching = Matching.new(node_count, sides.list())
  all = List.filled(node_count, true)
  matching.grow(limit, all, all)
  matching
}

test "a path is found that has to go the long way around a ring" {
  // The first two edges are taken at once, and 0, 1, 2, 3 and 4 make a ring.
  sides: List<List<Int>> = [[1], [2], [3], [4], [0], [1, 4], [2], [3], [1], [5]]
  expect grown(6, sides, 3).mates == [some(4), some(5), some(3), some(2), some(0), some(1)]
}

// Drawn graphs hardly ever need this.
test "a ring is closed by a node that isn't the first of its side to be reached" {
  first: List<List<Int>> = [[2], [4], [4], [1], [6], [3], [7, 1], [0, 6], [2], [2, 6]]
  rest: List<List<Int>> = [[3], [3], [7], [4, 7], [4], [7], [3], [7], [4], [5]]
  expect grown(8, first + rest, 4).pair_count == 4
}

test "a node isn't its own neighbor" { expect grown(1, [[0], [0]], 1).pair_count == 0 }

fn expect_agreement(edit rng: Rng) {
  node_count: Size = 1 + rng.below(40)
  widest = 1 + rng.below(4)
  sides = List.filled_by(2 * rng.below(2 * node_count / widest + 1), _ => {
    Set.of(List.filled_by(1 + rng.below(widest), _ => rng.below(node_count))).keys()
  })

  var edges = List<(Int, Int)>()
  for side, nodes in sides {
    for a in nodes {
      edges.append(sides[facing(side)].filter(b => b != a).map(b => (a, b)))
    }
  }

  network = Network.undirected(node_count, edges) else panic("the graph is small")
  most = network.maximum_matching().count(mate => mate is not none) / 2
  limit = rng.below(node_count)
  matching = grown(node_count, sides, limit)
  expect matching.pair_count == min(most, limit)
  expect matching.mates.count(mate => mate is not none) == 2 * matching.pair_count
  for node, mate in matching.mates {
    if mate is some(other) {
      expect edges.has((node, other)) and matching.mates[other] == node
    }
  }
}

test "it finds as many pairs as the graph library does, up to its limit" (seed: u64) {
  var rng = random.new(seed)
  for _ in 0..20 { expect_agreement(edit rng) }
}
