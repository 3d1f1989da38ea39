import random

fn cost_of(carried: [u32], costs: [u32]) -> Int {
  List.filled_by(costs.size, at => Int(carried[at]) * costs[at]).sum()
}

test "no saving in a later cost outweighs an earlier one" {
  edge = Edge { from: source, to: sink, capacity: 2 }
  rankings: List<List<u32>> = [[1, 0, 0, 0], [0, 9, 1, 9], [0, 2_000_000_000, 0, 1_000_000_000]]
  expect cheapest(2, Edges([edge; 4]), 3, rankings) == [0, 0, 2, 1]
}

test "a small network's flow is as cheap as weighting its costs makes it" {
  var rng = random.new(u64(each(0..2000))), edges = List<Edge>()

  // Every edge leads onward in this order.
  nodes: List<Size> = [source, 2, 3, 4, 5, sink]
  for _ in 0..rng.below(20) {
    from = rng.below(5)
    to = from + 1 + rng.below(5 - from)
    edges.push(Edge { from: nodes[from], to: nodes[to], capacity: u32(rng.below(4)) })
  }

  rankings = List.filled_by(3, _ => edges.map(_ => u32(rng.below(3))))
  total = rng.below(max_flow(6, Edges(edges)) + 1)
  carried = cheapest(6, Edges(edges), total, rankings)

  var sent = List.filled(6, 0)
  for at, edge in edges {
    expect carried[at] <= edge.capacity
    sent[edge.from] += carried[at]
    sent[edge.to] -= carried[at]
  }

  expect sent == [total, -total, 0, 0, 0, 0]

  weighted = List.filled_by(
    edges.size,
    at => (rankings[0][at] * 200 + rankings[1][at]) * 200 + rankings[2][at],
  )
  best = min_cost_flow(6, Edges(edges), total, weighted)
  expect cost_of(carried, weighted) == cost_of(best, weighted)
}
