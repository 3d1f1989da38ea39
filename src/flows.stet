// The largest and the cheapest flows through a network. Only this module calls graph.
import graph

pub data Edge { from: Size, to: Size, capacity: u32 }

// A list of edges, in the form that graph takes. Converting a long one for each flow would be slow.
pub type Edges { ends: List<(Int, Int)> = [], capacities: List<u32> = [] }

pub fn Edges.new(listed: [Edge] = []) -> Edges {
  var edges = Edges {}
  for edge in listed { edges.push(edge) }
  edges
}

pub fn Edges.count(self) -> Size { @ends.size }

pub fn Edges.push(edit self, edge: Edge) {
  @ends.push((edge.from, edge.to))
  @capacities.push(edge.capacity)
}

pub fn Edges.set_capacity(edit self, at: Size, capacity: u32) { @capacities[at] = capacity }

fn Edges.edge(self, at: Int) -> Edge {
  Edge { from: @ends[at].0, to: @ends[at].1, capacity: @capacities[at] }
}

pub const source = 0
pub const sink = 1

pub fn max_flow(node_count: Size, edges: Edges) -> Int {
  graph_of(node_count, edges).max_flow(source, sink, edges.capacities).total
}

// Returns what each edge carries, in the cheapest flow of `total` by just one cost for each edge.
pub fn min_cost_flow(node_count: Size, edges: Edges, total: Int, costs: [u32]) -> List<u32> {
  graph_of(node_count, edges).min_cost_flow(source, sink, edges.capacities, costs, total).edge_flows
}

// Returns what each edge carries, in a flow of `total`, which has to fit. Each ranking has a cost
// for each edge. The flow is the cheapest by the first, and of those, by the second, and so on.
//
// Weighting them into one cost would overflow the 32 bits that graph has for it. So this solves for
// one cost at a time, and then settles the edges that the remaining costs mustn't move.
pub fn cheapest(node_count: Size, edges: Edges, total: Int, rankings: [List<u32>]) -> List<u32> {
  require not rankings.is_empty()

  var carried = List.filled(edges.count(), u32(0)), open = List.filled_by(edges.count(), at => at)
  var supplies = List.filled(node_count, 0)
  supplies[source] = total
  supplies[sink] = -total

  for rank, ranking in rankings {
    costs = open.map(at => ranking[at])
    is_last = rank == rankings.size - 1
    if not is_last and costs.all(cost => cost == 0) { continue }

    unsettled = open.map(at => edges.edge(at))
    routed = route(unsettled, supplies, costs)
    for at, position in open { carried[position] = routed[at] }
    if is_last { break }

    // A flow is as cheap as this one exactly if it differs only on edges that cost what they add to
    // the price.
    prices = node_prices(node_count, unsettled, routed, costs)
    var still_open = List<Int>()
    for at, edge in unsettled {
      if prices[edge.from] + costs[at] == prices[edge.to] {
        still_open.push(open[at])
      } else {
        supplies[edge.from] -= routed[at]
        supplies[edge.to] += routed[at]
      }
    }

    open = still_open
  }

  carried
}

// The cheapest way to move each node's supply to the nodes whose supply is negative.
fn route(edges: [Edge], supplies: [Int], take costs: List<u32>) -> List<u32> {
  start = supplies.size
  end = start + 1
  var joined = Edges(edges)
  for node, supply in supplies {
    if supply > 0 {
      joined.push(Edge { from: start, to: node, capacity: u32(supply) })
    }

    if supply < 0 {
      joined.push(Edge { from: node, to: end, capacity: u32(-supply) })
    }
  }

  costs.grow_to(joined.count(), 0)
  total = supplies.sum(supply => max(supply, 0))
  graph_of(end + 1, joined).min_cost_flow(start, end, joined.capacities, costs, total).edge_flows
}

// The least cost of a path to each node, along edges that have room and back along those in use.
fn node_prices(node_count: Size, edges: [Edge], carried: [u32], costs: [u32]) -> List<Int> {
  var moves = Edges(), move_costs = List<i32>()
  for at, edge in edges {
    if carried[at] < edge.capacity {
      moves.push(edge)
      move_costs.push(i32(costs[at]))
    }

    if carried[at] > 0 {
      moves.push(Edge { ..edge, from: edge.to, to: edge.from })
      move_costs.push(-i32(costs[at]))
    }
  }

  nodes = List.filled_by(node_count, node => node)

  // allow(slow-guard): the search visits every node anyway.
  paths = graph_of(node_count, moves).bellman_ford(nodes, move_costs) catch _ {
    panic("no detour makes the cheapest flow cheaper")
  }

  nodes.map(node => paths.cost(node) else panic("a path starts at every node"))
}

fn graph_of(node_count: Size, edges: Edges) -> graph.Network {
  graph.Network.from_edges(node_count, edges.ends)
    else panic("every edge joins nodes that were added")
}
