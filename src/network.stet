// One cycle's requirements as a flow, in hundredths of an hour:
//
//     source -> format (its cap) -> hours on offer -> minimum or elective (its hours) -> sink
//
// This has both ends. Its users, allocation.stet and make_up.stet, add the hours between them.
import ./flows { Edge, Edges, sink, source }
import ./terms { Rules }
import ./units { Amount, Hours }

// These are the first that a network has, after the source and the sink.
const elective_node = sink + 1
const elective_edge = 0

pub type Network {
  pub readonly node_count: Size = elective_node + 1,
  pub readonly edges: Edges = Edges(),
  minimum_nodes: List<Size> = [],
  cap_nodes: List<Size> = [],
}

// `elective` is the elective hours that are left to fill.
pub fn Network.new(rules: Rules, elective: Hours) -> Network {
  var network = Network {}
  network.add_edge(elective_node, sink, elective)
  for minimum in rules.minimums {
    node = network.add_node()
    network.add_edge(node, sink, minimum.hours)
    network.minimum_nodes.push(node)
  }

  for cap in rules.caps {
    node = network.add_node()
    network.add_edge(source, node, cap.hours)
    network.cap_nodes.push(node)
  }

  network
}

// Returns the node that hours come from, if they're under the cap at that position, or under none.
pub fn Network.format_node(self, cap: Size?) -> Size {
  if cap is some(at) { @cap_nodes[at] } else { source }
}

// Returns the node that hours go to, for the minimum at that position, or with none, as elective.
pub fn Network.subject_node(self, minimum: Size?) -> Size {
  if minimum is some(at) { @minimum_nodes[at] } else { elective_node }
}

pub fn Network.add_node(edit self) -> Size {
  @node_count += 1
  @node_count - 1
}

pub fn Network.add_edge(edit self, from: Size, to: Size, hours: Amount) {
  @edges.push(Edge { from, to, capacity: u32(hours.units) })
}

// Returns the most hundredths that can count.
pub fn Network.max_flow(self) -> Int { flows.max_flow(@node_count, @edges) }

// Returns that too, and narrows the network so that every flow of that size does its best for the
// minimums. It leaves just the elective room for what the minimums can't take, so a flow that gave
// them less would have nowhere to put the rest.
pub fn Network.put_minimums_first(edit self) -> Int {
  most = @max_flow()
  @edges.set_capacity(elective_edge, 0)
  toward_minimums = @max_flow()
  @edges.set_capacity(elective_edge, u32(most - toward_minimums))
  most
}
