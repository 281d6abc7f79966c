// Shares changes out among demands that compete for them. Here and in the modules built on this
// one, a change is just its number.

import graph { Network }

// Asks for `count` of the candidates.
pub data Demand { candidates: List<Int>, count: Size }

type Edge { from: Int, to: Int, capacity: u32 = 1, cost: u32 = 0 }

// Returns the changes that each demand gets, or none if there aren't enough to go around. It takes
// as few allowed changes as it can, which leaves the fewest side effects.
pub fn fill(demands: [Demand], is_allowed: [Bool]) -> List<List<Int>>? {
  if demands.any(demand => demand.count > demand.candidates.size) { return none }

  // Each unit of flow runs from the source, through a demand and a change that it gets, to the
  // sink. The demands are the first nodes.
  source = demands.size
  sink = source + 1
  var edges = List<Edge>(), change_nodes = Map<Int, Int>()
  for index, demand in demands {
    edges.push(Edge { from: source, to: index, capacity: u32(demand.count) })
    for change in demand.candidates {
      next_node = sink + 1 + change_nodes.size
      edges.push(Edge { from: index, to: change_nodes.get_or_insert(change, next_node) })
    }
  }

  for change, node in change_nodes {
    edges.push(Edge { from: node, to: sink, cost: if is_allowed[change] { 1 } else { 0 } })
  }

  ends = edges.map(edge => (edge.from, edge.to))
  network = Network.from_edges(sink + 1 + change_nodes.size, ends)
    else panic("the expectations have more candidates than a graph can hold")
  wanted: Int = demands.sum(demand => Int(demand.count))
  capacities = edges.map(edge => edge.capacity)
  flow = network.min_cost_flow(source, sink, capacities, edges.map(edge => edge.cost), wanted)
  if flow.total < wanted { return none }

  var shares = List.filled(demands.size, List<Int>())
  for index, edge in edges {
    if edge.from < source and flow.edge_flows[index] > 0 {
      shares[edge.from].push(change_nodes.key_at(edge.to - sink - 1))
    }
  }

  shares
}
