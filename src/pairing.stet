// Shares changes out among one link with two ends and any number of plain demands. Unlike the
// general case, that's a matching in a graph, and needs no search.

import ./blossom { Matching }
import ./matching { Demand }
import ./pattern { Group, Way }

pub data Pairing { pairs: List<Group>, shares: List<List<Int>> }

// Returns `count` pairs that fit the ways, and the changes that each demand gets, or none if there
// aren't enough to go around. It takes as few allowed changes as it can.
pub fn fill(ways: [Way], count: Size, demands: [Demand], is_allowed: [Bool]) -> Pairing? {
  require every way in ways { way.size == 2 }

  // The changes are the first nodes. Then each demand has a slot for every change that it asks for,
  // whose neighbors are its candidates.
  var nodes = Map<Int, Int>(), sides = List<List<Int>>()
  for way in ways {
    for end in way { sides.push(numbered(edit nodes, end)) }
  }

  candidates = demands.map(demand => numbered(edit nodes, demand.candidates))
  var node_count = nodes.size
  slots = demands.map(demand => {
    node_count += demand.count
    List.filled_by(demand.count, rank => node_count - demand.count + rank)
  })

  for index in 0..demands.size { sides.extend([slots[index], candidates[index]]) }

  is_change = List.filled_by(node_count, node => node < nodes.size)
  is_slot = is_change.map(it => not it)
  is_needed =
    List.filled_by(node_count, node => is_change[node] and not is_allowed[nodes.key_at(node)])

  // A node never loses its mate, so the best matching of each size comes from always adding the two
  // nodes that matter most. Slots come first, then changes that would be side effects, then the
  // rest.
  slot_count = node_count - nodes.size
  var matching = Matching.new(node_count, sides)
  matching.grow(slot_count, is_slot, is_needed)
  matching.grow(slot_count, is_slot, is_change)
  if matching.pair_count < slot_count { return none }

  matching.grow(slot_count + count, is_needed, is_needed)
  matching.grow(slot_count + count, is_needed, is_change)
  matching.grow(slot_count + count, is_change, is_change)
  if matching.pair_count < slot_count + count { return none }

  var partners = Map<Int, Int>()
  for change, node in nodes {
    if matching.mates[node] is some(mate) and is_change[mate] {
      partners[change] = nodes.key_at(mate)
    }
  }

  shares = slots.map(own => {
    own.map(slot => nodes.key_at(matching.mates[slot] else panic("every slot is filled")))
  })

  Pairing { pairs: in_order_of_ends(ways, partners), shares }
}

// The node for each change. They're numbered as they're met, so a change's own number breaks no
// tie.
fn numbered(edit nodes: Map<Int, Int>, changes: [Int]) -> List<Int> {
  changes.map(change => {
    next = nodes.size
    nodes.get_or_insert(change, next)
  })
}

// Lists each two partners once, in the order of a way that they fit.
fn in_order_of_ends(ways: [Way], take partners: Map<Int, Int>) -> List<Group> {
  var unlisted = partners, pairs = List<Group>()
  for way in ways {
    seconds = Set.of(way[1])
    for first in way[0] {
      if unlisted.get(first) is some(second) and seconds.has(second) {
        pairs.push([first, second])
        unlisted.swap_remove(second)
        unlisted.swap_remove(first)
      }
    }
  }

  pairs
}
