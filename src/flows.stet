// The cheapest flow through a network, by several costs that rank one above another.
//
// Weighting them into one cost would overflow the 32 bits that graph has for it. So this solves for
// one cost at a time, and then settles the edges that the remaining costs mustn't move.
import graph

pub data Edge { from: Size, to: Size, capacity: u32 }

pub const source = 0
pub const sink = 1

pub fn max_flow(node_count: Size, edges: [Edge]) -> Int {
  network(node_count, edges).max_flow(source, sink, edges.map(edge => edge.capacity)).total
}

// Returns what each edge carries, in a flow of `total`, which has to fit. Each ranking has a cost
// for each edge. The flow is the cheapest by the first, and of those, by the second, and so on.
pub fn cheapest(node_count: Size, edges: [Edge], total: Int, rankings: [List<u32>]) -> List<u32> {
  require not rankings.is_empty()

  var carried = List.filled(edges.size, u32(0)), open = List.filled_by(edges.size, at => at)
  var supplies = List.filled(node_count, 0)
  supplies[source] = total
  supplies[sink] = -total

  for rank, ranking in rankings {
    costs = open.map(at => ranking[at])
    is_last = rank == rankings.size - 1
    if not is_last and costs.all(cost => cost == 0) { continue }

    unsettled = open.map(at => edges[at])
    routed = route(unsettled, supplies, costs)
    for at, position in open { carried[position] = routed[at] }
    if is_last { break }

    // A flow is as cheap as this one exactly if it differs only on edges that cost what they add to
    // the price.
    prices = node_prices(node_count, unsettled, routed, costs)
    var still_open = List<Int>()
    for at, edge in unsettled {
      if prices[edge.from] + costs[at] == prices[edge.to] {
        still_open.push(open[at])
      } else {
        supplies[edge.from] -= routed[at]
        supplies[edge.to] += routed[at]
      }
    }

    open = still_open
  }

  carried
}

// The cheapest way to move each node's supply to the nodes whose supply is negative.
fn route(edges: [Edge], supplies: [Int], take costs: List<u32>) -> List<u32> {
  start = supplies.size
  end = start + 1
  var joined = copy edges
  for node, supply in supplies {
    if supply > 0 {
      joined.push(Edge { from: start, to: node, capacity: u32(supply) })
    }

    if supply < 0 {
      joined.push(Edge { from: node, to: end, capacity: u32(-supply) })
    }
  }

  costs.grow_to(joined.size, 0)
  total = supplies.sum(supply => max(supply, 0))
  capacities = joined.map(edge => edge.capacity)
  network(end + 1, joined).min_cost_flow(start, end, capacities, costs, total).edge_flows
}

// The least cost of a path to each node, along edges that have room and back along those in use.
fn node_prices(node_count: Size, edges: [Edge], carried: [u32], costs: [u32]) -> List<Int> {
  var moves = List<Edge>(), move_costs = List<i32>()
  for at, edge in edges {
    if carried[at] < edge.capacity {
      moves.push(edge)
      move_costs.push(i32(costs[at]))
    }

    if carried[at] > 0 {
      moves.push(Edge { ..edge, from: edge.to, to: edge.from })
      move_costs.push(-i32(costs[at]))
    }
  }

  nodes = List.filled_by(node_count, node => node)

  // allow(slow-guard): the search visits every node anyway.
  paths = network(node_count, moves).bellman_ford(nodes, move_costs) catch _ {
    panic("no detour makes the cheapest flow cheaper")
  }

  nodes.map(node => paths.cost(node) else panic("a path starts at every node"))
}

fn network(node_count: Size, edges: [Edge]) -> graph.Network {
  ends: List<(Int, Int)> = edges.map(edge => (Int(edge.from), Int(edge.to)))
  graph.Network.from_edges(node_count, ends) else panic("every edge joins nodes that were added")
}
