// Chooses which hours count toward which part of one cycle's requirements.
//
// Taking courses first come, first served would be wrong. Early general courses could fill a
// format's cap and shut out a later ethics course, and a course on two subjects could go to the one
// that another course covers. So this is solved as a flow, with a node for each course.
import time { Date }
import ./eligibility { Candidate }
import ./flows
import ./network { Network }
import ./terms { Rules }
import ./units { Amount, Hours }

// Hours of a course that go to the minimum at that position, or with none, to the elective hours.
pub data Share { course: Size, minimum: Size?, hours: Hours }

// What one cycle asks for, and the courses that it may draw on.
pub data Problem {
  rules: read Rules,
  elective: Hours,  // the elective hours that are left to fill
  pool: [Candidate],
  last_day: Date,    // courses after this are make-up
  unspent: [Hours],  // by position in the log
}

// The share is of a course in the pool, and goes to no minimum that the course can't serve.
pub spec fn is_from(share: Share, pool: [Candidate]) -> Bool {
  any candidate in pool {
    candidate.course == share.course and can_serve(candidate, share.minimum)
  }
}

spec fn can_serve(candidate: Candidate, minimum: Size?) -> Bool {
  if minimum is some(at) { candidate.minimums.has(at) }
}

pub fn can_meet(problem: Problem) -> Bool {
  wanted: Amount = problem.rules.minimums.sum(minimum => minimum.hours) + problem.elective
  with_courses(problem).0.max_flow() == wanted.units
}

// Counts as many hours as possible, and as many of those as possible toward minimums. Which later
// hours the cycle may have is for make_up.stet to say.
pub fn allocate(problem: Problem) -> List<Share> {
  claim if succeeds {
    every share in result { is_from(share, problem.pool) }
  }

  var (network, outlets) = with_courses(problem)
  most = network.put_minimums_first()

  // The cycle's own hours are placed first, and make-up fills what they leave.
  var costs = List.filled(network.edges.count(), u32(0))
  for outlet in outlets {
    if problem.pool[outlet.position].date > problem.last_day { costs[outlet.edge] = 1 }
  }

  carried = flows.min_cost_flow(network.node_count, network.edges, most, costs)
  outlets.filter(outlet => carried[outlet.edge] > 0).map(outlet => Share {
    course: problem.pool[outlet.position].course,
    minimum: outlet.minimum,
    hours: Amount.units(carried[outlet.edge]),
  })
}

// An edge that leaves the course at that position in the pool.
type Outlet { edge: Size, position: Size, minimum: Size? }

spec fn are_outlets_of(outlets: [Outlet], pool: [Candidate]) -> Bool {
  every outlet in outlets {
    outlet.position < pool.size and can_serve(pool[outlet.position], outlet.minimum)
  }
}

// Returns the cycle's network, with a node for each course that has hours left.
fn with_courses(problem: Problem) -> (Network, List<Outlet>) {
  claim are_outlets_of(result.1, problem.pool)

  var network = Network(problem.rules, problem.elective), outlets = List<Outlet>()
  for position, candidate in problem.pool {
    hours = problem.unspent[candidate.course]
    if hours == 0 { continue }

    node = network.add_node()
    network.add_edge(network.format_node(candidate.cap), node, hours)
    for minimum in candidate.minimums {
      outlets.push(Outlet { edge: network.edges.count(), position, minimum })
      network.add_edge(node, network.subject_node(minimum), hours)
    }

    outlets.push(Outlet { edge: network.edges.count(), position, minimum: none })
    network.add_edge(node, network.subject_node(none), hours)
  }

  (network, outlets)
}
