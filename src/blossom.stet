// Pairs up the nodes of a graph, by Edmonds's blossom algorithm. The graph library has that too,
// but it can't stop at a number of pairs or favor some nodes, and it needs every edge listed.
//
// A matching grows along a path between two free nodes whose edges are out of it and in it by
// turns. Swapping those adds one pair, and leaves every node that had a mate with one.

// The sides come in twos. Each node of one is a neighbor of every other node in the facing side.
pub type Matching {
  sides: List<List<Int>>,
  sides_by_node: List<List<Int>>,
  pub readonly mates: List<Int?>,
  pub readonly pair_count: Int = 0,
}

fn facing(side: Int) -> Int { side ^ 1 }

pub fn Matching.new(node_count: Size, take sides: List<List<Int>>) -> Matching {
  require sides.size % 2 == 0

  var sides_by_node = List.filled(node_count, List<Int>())
  for side, nodes in sides {
    for node in nodes { sides_by_node[node].push(side) }
  }

  Matching { sides, sides_by_node, mates: List.filled(node_count, none) }
}

// Adds pairs until there are `limit`, or no path is left. Each gives mates to one more of `starts`
// and one more of `ends`. Every start has to be an end too, unless all the pairs are of a start and
// a node that isn't one, and no two starts are neighbors.
pub fn Matching.grow(edit self, limit: Int, starts: [Bool], ends: [Bool]) {
  for side in 0..@sides.size { @pair_neighbors(side, limit, starts, ends) }

  // No later path can use a node that a failed search reached.
  var exhausted = Set<Int>()
  for root in 0..@mates.size {
    if @pair_count >= limit { return }
    if not starts[root] or @mates[root] is not none { continue }

    var tree = Tree { outer: Set.of([root]) }
    if @find_path(edit tree, ends, exhausted) is some(end) {
      @swap_path(tree, end)
    } else {
      exhausted.add_all(tree.outer)
      exhausted.extend(tree.previous.keys())
    }
  }
}

// Takes the paths of one edge, which need no search.
fn Matching.pair_neighbors(edit self, side: Int, limit: Int, starts: [Bool], ends: [Bool]) {
  free_starts = @sides[side].filter(node => starts[node] and @mates[node] is none)
  free_ends = @sides[facing(side)].filter(node => ends[node] and @mates[node] is none)
  for rank in 0..min(free_starts.size, free_ends.size) {
    (start, end) = (free_starts[rank], free_ends[rank])
    if @pair_count < limit and start != end and @mates[start] is none and @mates[end] is none {
      @join(start, end)
      @pair_count += 1
    }
  }
}

fn Matching.join(edit self, a: Int, b: Int) {
  @mates[a] = b
  @mates[b] = a
}

// The paths from one free node, the root. A blossom is a ring with an odd number of nodes. A path
// can go around it either way, so it acts as one node, its base.
type Tree {
  outer: Set<Int>,  // The nodes from which a path may go on by a new edge, in the order found.
  previous: Map<Int, Int> = Map(),  // Where a path came from, if it reached the node by a new edge.
  toward_base: Map<Int, Int> = Map(),  // Only for a node that's in a blossom, and isn't its base.
}

// Returns the free end that a path reaches, if any does.
fn Matching.find_path(self, edit tree: Tree, ends: [Bool], exhausted: Set<Int>) -> Int? {
  var first_by_side = Map<Int, Int>(), next = 0
  while next < tree.outer.size {
    node = tree.outer.key_at(next)
    next += 1
    for side in @sides_by_node[node] {
      // A side's first outer node reaches all that it faces. Another can only close a ring, and
      // they all end up in one blossom, so one edge will do.
      if first_by_side.get_or_insert(side, node) != node {
        if first_by_side.get(facing(side)) is some(other) { @close_ring(edit tree, node, other) }
        continue
      }

      for other in @sides[facing(side)] {
        if tree.outer.has(other) {
          @close_ring(edit tree, node, other)
        } else if tree.previous.has(other) or exhausted.has(other) {
          continue
        } else if @mates[other] is some(mate) {
          tree.previous[other] = node
          tree.outer.add(mate)
        } else if ends[other] {
          tree.previous[other] = node
          return other
        }
      }
    }
  }

  none
}

// Makes a blossom of the ring that's closed by an edge between two outer nodes.
fn Matching.close_ring(self, edit tree: Tree, a: Int, b: Int) {
  if tree.base(a) == tree.base(b) { return }
  base = @fork(edit tree, a, b)
  for node in @reroute(edit tree, a, b, base) + @reroute(edit tree, b, a, base) {
    inner_base = tree.base(node)
    if inner_base != base { tree.toward_base[inner_base] = base }
    tree.outer.add(node)
  }
}

// The base at which the paths to two outer nodes part. It climbs them by turns, so that it doesn't
// go far beyond that.
fn Matching.fork(self, edit tree: Tree, a: Int, b: Int) -> Int {
  var passed = Set<Int>(), climber: Int? = a, other: Int? = b
  loop {
    if climber is some(node) {
      base = tree.base(node)
      if not passed.put(base) { return base }
      climber = @mates[base].map(mate => tree.previous[mate])
    }

    swap(edit climber, edit other)
  }
}

// Lets a path that comes from `across` run from `from` back toward `base`. Returns the nodes
// between.
fn Matching.reroute(self, edit tree: Tree, from: Int, across: Int, base: Int) -> List<Int> {
  var nodes = List<Int>(), node = from, last = across
  while tree.base(node) != base {
    tree.previous[node] = last
    last = @mates[node] else panic("only the root has no mate")
    nodes.extend([node, last])
    node = tree.previous[last]
  }

  nodes
}

fn Tree.base(edit self, node: Int) -> Int {
  var at = node
  while @toward_base.get(at) is some(next) {
    further = @toward_base.get(next) else return next
    @toward_base[at] = further  // This shortens the next lookup.
    at = further
  }

  at
}

fn Matching.swap_path(edit self, tree: Tree, end: Int) {
  var unpaired: Int? = end
  while unpaired is some(node) {
    previous = tree.previous[node]
    unpaired = @mates[previous]
    @join(node, previous)
  }

  @pair_count += 1
}
