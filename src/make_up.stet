// Chooses the later hours that a short cycle takes as make-up.
//
// The choice depends on how the cycle's own hours are used, so it's a flow like allocation.stet's.
// But it has a node for each Kind of course and not for each course, which keeps it small.
import time { Date }
import ./allocation { Problem }
import ./eligibility { Candidate }
import ./flows { sink, source }
import ./network { Network }
import ./terms { Rules }
import ./units { Amount, Hours }

// The cycle after the short one. Its pool has the courses that it accepts, from its first day
// through the short one's closing day.
pub data NextCycle { rules: read Rules, pool: [Candidate], last_day: Date }

// What a make-up hour costs. No saving in one field makes up for a cost in one above it.
data Cost {
  make_up: u32 = 0,   // 1 for every such hour
  lacking: u32 = 0,   // 1 if the next cycle's minimums go without it
  accepted: u32 = 0,  // 1 if the next cycle accepts it
  uncapped: u32 = 0,  // 1 unless it's the next cycle's, in a format that it caps
  lateness: u32 = 0,  // its course's place in line
}

// A course that either cycle accepts, with its position in the pool of each one that does.
data Place { course: Size, date: Date, here: Size?, next: Size? }

// Courses of one kind can stand in for each other, in this cycle and in the next one's minimums.
data Kind { is_later: Bool, here: Fit?, next: Fit? }

// How a course counts in a cycle that accepts it.
data Fit { cap: Size?, minimums: List<Size> }

fn Fit.new(candidate: Candidate) -> Fit { Fit { cap: candidate.cap, minimums: candidate.minimums } }

// The unspent hours of one kind, and the later courses among them that make-up could take.
data Stock { hours: Amount = 0, offers: List<Offer> = [] }
data Offer { course: Size, hours: Hours, cost: Cost }

// Returns the problem's unspent hours, with those of each later course cut to what the cycle takes.
pub fn choose(problem: Problem, next: NextCycle) -> List<Hours> {
  stocks = stocks_by_kind(problem, next)
  spared = spared_hours(problem, next.rules, stocks)

  var choice = Choice(problem)
  for kind, stock in stocks {
    node = choice.add_kind(kind, stock)
    format = choice.network.format_node(kind.here?.cap)
    needed = spared.get(kind) else 0
    choice.network.add_edge(format, node, stock.hours - needed)
    choice.add_costly_edge(format, node, needed, Cost { lacking: 1 })
  }

  var allowed = copy problem.unspent
  for candidate in problem.pool {
    if candidate.date > problem.last_day { allowed[candidate.course] = 0 }
  }

  carried = choice.best_flow()
  for course, edge in choice.offer_edges { allowed[course] = Amount.units(carried[edge]) }
  allowed
}

// Returns the later hours of each kind that the next cycle's minimums should have, by filling those
// and this cycle together. One flow can't tell whose cap an hour is under when it may serve either
// cycle, so this only holds each kind to its cap alone. If the choice that it finds keeps the caps
// anyway, none is better, and `choose` finds it again.
fn spared_hours(
  problem: Problem,
  next_rules: Rules,
  stocks: Map<Kind, Stock>,
) -> Map<Kind, Amount> {
  if not stocks.any((kind, _) => kind.next is some(fit) and not fit.minimums.is_empty()) {
    return Map()
  }

  var choice = Choice(problem), next_nodes = List<Size>(), spare_edges = Map<Kind, Size>()
  for minimum in next_rules.minimums {
    node = choice.network.add_node()
    choice.add_costly_edge(source, node, minimum.hours, Cost { lacking: 1 })
    choice.network.add_edge(node, sink, minimum.hours)
    next_nodes.push(node)
  }

  for kind, stock in stocks {
    node = choice.add_kind(kind, stock)
    edit network = choice.network
    format = if kind.is_later { source } else { network.format_node(kind.here?.cap) }
    network.add_edge(format, node, stock.hours)
    fit = kind.next else continue

    spare = network.add_node()
    spare_edges[kind] = network.edges.count()
    network.add_edge(node, spare, most_counted(next_rules, kind.next))
    for minimum in fit.minimums { network.add_edge(spare, next_nodes[minimum], stock.hours) }
  }

  carried = choice.best_flow()
  Map.of_pairs(spare_edges.map((kind, edge) => (kind, Amount.units(carried[edge]))))
}

// The most hours of one kind that a cycle could count.
fn most_counted(rules: Rules, fit: Fit?) -> Hours {
  Fit { cap, .. } = fit else return 0
  if cap is some(at) { min(rules.caps[at].hours, rules.total) } else { rules.total }
}

// Returns the courses in the order that make-up draws on them. That's by date, and within a day,
// those that the next cycle accepts come last, in its own order, so that the most useful stay for
// it.
fn line(problem: Problem, next: NextCycle) -> List<Place> {
  var positions = List<Size?>.filled(problem.unspent.size, none)
  for here, candidate in problem.pool { positions[candidate.course] = here }

  var places = List<Place>()
  for at, candidate in next.pool {
    here = positions[candidate.course].take()
    places.push(Place { course: candidate.course, date: candidate.date, here, next: at })
  }

  for here, candidate in problem.pool {
    if positions[candidate.course] is none { continue }
    places.push(Place { course: candidate.course, date: candidate.date, here, next: none })
  }

  places.sort_by(place => (place.date, place.next is not none))
  places
}

// Within a kind, no course costs less than an earlier one. So this offers only as many hours as the
// cycle could count, and stocks only as many as it and the next one could.
fn stocks_by_kind(problem: Problem, next: NextCycle) -> Map<Kind, Stock> {
  var stocks = Map<Kind, Stock>()
  for position, place in line(problem, next) {
    hours = problem.unspent[place.course]
    if hours == 0 { continue }

    kind = Kind {
      is_later: place.date > problem.last_day,
      here: place.here.map(at => Fit(problem.pool[at])),
      next: place.next.map(at => Fit(next.pool[at])),
    }

    most = most_counted(problem.rules, kind.here)
    most_in_both = most + most_counted(next.rules, kind.next)
    edit stock = stocks.get_or_insert(kind, Stock {})
    if kind.is_later and stock.hours < most {
      is_capped = kind.next?.cap is not none and place.date <= next.last_day
      cost = Cost {
        make_up: 1,
        accepted: if kind.next is none { 0 } else { 1 },
        uncapped: if is_capped { 0 } else { 1 },
        lateness: u32(position),
      }

      stock.offers.push(Offer { course: place.course, hours: min(hours, most - stock.hours), cost })
    }

    stock.hours = min(stock.hours + hours, most_in_both)
  }

  stocks
}

// The cycle's network, with what it costs to use each edge.
type Choice {
  network: Network,
  costs: List<(Size, Cost)> = [],        // each with its edge, since most edges cost nothing
  offer_edges: Map<Size, Size> = Map(),  // by course
}

fn Choice.new(problem: Problem) -> Choice {
  Choice { network: Network(problem.rules, problem.elective) }
}

// Returns a new node, from which the kind's hours go to all that they can serve in this cycle.
fn Choice.add_kind(edit self, kind: Kind, stock: Stock) -> Size {
  counted = @network.add_node()
  fit = kind.here else return counted
  for minimum in fit.minimums {
    @network.add_edge(counted, @network.subject_node(minimum), stock.hours)
  }

  @network.add_edge(counted, @network.subject_node(none), stock.hours)
  if not kind.is_later { return counted }

  offered = @network.add_node()
  for offer in stock.offers {
    @offer_edges[offer.course] = @network.edges.count()
    @add_costly_edge(offered, counted, offer.hours, offer.cost)
  }

  offered
}

fn Choice.add_costly_edge(edit self, from: Size, to: Size, hours: Amount, cost: Cost) {
  @costs.push((@network.edges.count(), cost))
  @network.add_edge(from, to, hours)
}

// Returns what each edge carries in the cheapest of the flows that count the most, minimums first.
fn Choice.best_flow(edit self) -> List<u32> {
  most = @network.put_minimums_first()
  var by_edge = List.filled(@network.edges.count(), Cost {})
  for (edge, cost) in @costs { by_edge[edge] = cost }
  flows.cheapest(@network.node_count, @network.edges, most, [
    by_edge.map(cost => cost.make_up),
    by_edge.map(cost => cost.lacking),
    by_edge.map(cost => cost.accepted),
    by_edge.map(cost => cost.uncapped),
    by_edge.map(cost => cost.lateness),
  ])
}
