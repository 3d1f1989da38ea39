// Chooses which hours count toward which part of one cycle's requirements.
//
// Taking courses first come, first served would be wrong. Early general courses could fill a
// format's cap and shut out a later ethics course, and a course on two subjects could go to the one
// that another course covers. So this is solved as a flow, in hundredths of an hour:
//
//     source -> format (its cap) -> course (its hours) -> minimum or elective (its hours) -> sink
import graph
import time { Date }
import ./eligibility { Candidate }
import ./terms { Rules }
import ./units { Amount, Hours }

// Hours of a course that go to the minimum at that position, or with none, to the elective hours.
pub data Share { course: Size, minimum: Size?, hours: Hours }

// What one cycle asks for, and the courses that it may draw on.
pub data Problem {
  rules: read Rules,
  elective: Hours,  // the elective hours that are left to fill
  pool: [Candidate],
  last_day: Date,    // courses after this are make-up
  unspent: [Hours],  // by position in the log
}

// The share is of a course in the pool, and goes to no minimum that the course can't serve.
pub spec fn is_from(share: Share, pool: [Candidate]) -> Bool {
  any candidate in pool {
    candidate.course == share.course and can_serve(candidate, share.minimum)
  }
}

spec fn can_serve(candidate: Candidate, minimum: Size?) -> Bool {
  if minimum is some(at) { candidate.minimums.has(at) }
}

pub fn can_meet(problem: Problem) -> Bool {
  wanted: Amount = problem.rules.minimums.sum(minimum => minimum.hours) + problem.elective
  Network(problem).max_flow().total == wanted.units
}

// Counts as many hours as possible, and as many of those as possible toward minimums. Which later
// hours the cycle may have is for make_up.stet to say.
pub fn allocate(problem: Problem) -> List<Share> {
  claim if succeeds {
    every share in result { is_from(share, problem.pool) }
  }

  var network = Network(problem)
  most = network.max_flow().total
  network.limit_elective(0)
  toward_minimums = network.max_flow().total

  // With no more elective room than that, every largest flow also does its best for the minimums.
  network.limit_elective(most - toward_minimums)

  // The cycle's own hours are placed first, and make-up fills what they leave.
  var costs = List.filled(network.edges.size, u32(0))
  for outlet in network.outlets {
    if problem.pool[outlet.position].date > problem.last_day { costs[outlet.edge] = 1 }
  }

  flow = network.graph().min_cost_flow(source, sink, network.capacities, costs, most)
  network.outlets.filter(outlet => flow.edge_flows[outlet.edge] > 0).map(outlet => Share {
    course: problem.pool[outlet.position].course,
    minimum: outlet.minimum,
    hours: Amount.units(flow.edge_flows[outlet.edge]),
  })
}

const source = 0
const sink = 1
const elective_node = 2
const elective_edge = 0

type Network {
  node_count: Size = 3,
  edges: List<(Int, Int)> = [],
  capacities: List<u32> = [],
  outlets: List<Outlet> = [],
}

// An edge that leaves the course at that position in the pool.
type Outlet { edge: Size, position: Size, minimum: Size? }

spec fn are_outlets_of(outlets: [Outlet], pool: [Candidate]) -> Bool {
  every outlet in outlets {
    outlet.position < pool.size and can_serve(pool[outlet.position], outlet.minimum)
  }
}

fn Network.new(problem: Problem) -> Network {
  claim are_outlets_of(result.outlets, problem.pool)

  var network = Network {}
  network.add_edge(elective_node, sink, problem.elective)

  var minimum_nodes = List<Size>(), cap_nodes = List<Size>()
  for minimum in problem.rules.minimums {
    node = network.add_node()
    network.add_edge(node, sink, minimum.hours)
    minimum_nodes.push(node)
  }

  for cap in problem.rules.caps {
    node = network.add_node()
    network.add_edge(source, node, cap.hours)
    cap_nodes.push(node)
  }

  for position, candidate in problem.pool {
    hours = problem.unspent[candidate.course]
    if hours == 0 { continue }

    node = network.add_node()
    network.add_edge(if candidate.cap is some(cap) { cap_nodes[cap] } else { source }, node, hours)
    for minimum in candidate.minimums {
      network.outlets.push(Outlet { edge: network.edges.size, position, minimum })
      network.add_edge(node, minimum_nodes[minimum], hours)
    }

    network.outlets.push(Outlet { edge: network.edges.size, position, minimum: none })
    network.add_edge(node, elective_node, hours)
  }

  network
}

fn Network.add_node(edit self) -> Size {
  @node_count += 1
  @node_count - 1
}

fn Network.add_edge(edit self, from: Size, to: Size, capacity: Hours) {
  @edges.push((from, to))
  @capacities.push(u32(capacity.units))
}

fn Network.limit_elective(edit self, hundredths: Int) {
  @capacities[elective_edge] = u32(hundredths)
}

fn Network.graph(self) -> graph.Network {
  graph.Network.from_edges(@node_count, @edges) else panic("every edge joins nodes that were added")
}

fn Network.max_flow(self) -> graph.Flow { @graph().max_flow(source, sink, @capacities) }
