// The proof that a bottleneck's lists are the cut: all that crosses it is listed, and nothing else.

part of bottleneck

// The runs cover just those ticks before `end` that are wanted, and cover each of them once.
spec fn are_runs(runs: [Ticks], end: Int, is_wanted: fn(Int) -> Bool) -> Bool {
  (every run in runs { 0 <= run.first <= run.last < end and is_wanted(run.first) })
    and (every tick in 0..end {
      if is_wanted(tick) {
        any run in runs { run.has(tick) }
      }
    })
    and runs.sum(run => run.count()) == range_list(0, end).count(tick => is_wanted(tick))
}

spec fn lists_edges(network: Network, cut: Cut, full_edges: [FullEdge], count: Int) -> Bool {
  every edge in 0..count {
    every tick in 0..cut.rows.size - 1 {
      if room_on(network, cut, tick, edge) > 0 {
        any full in full_edges { full.edge == edge and full.ticks.has(tick) }
      }
    }
  }
}

spec fn lists_nodes(cut: Cut, full_nodes: [FullNode], count: Int) -> Bool {
  every node in 0..count {
    every tick in 0..cut.rows.size - 1 {
      if passes_at(cut, tick + 1, node) {
        any full in full_nodes { full.node == node and full.ticks.has(tick) }
      }
    }
  }
}

spec fn room_ever_on(network: Network, cut: Cut, edge: Int) -> Int {
  range_list(0, cut.rows.size - 1).sum(tick => room_on(network, cut, tick, edge))
}

spec fn room_ever_at(network: Network, cut: Cut, node: Int) -> Int {
  range_list(0, cut.rows.size - 1).sum(tick => room_at(network, cut, tick + 1, node))
}

proof fn one_more_edge(
  network: Network,
  cut: Cut,
  full_edges: [FullEdge],
  runs: [Ticks],
  edge: Size,
) {
  spec added = runs.map(ticks => FullEdge { edge, ticks })

  require lists_edges(network, cut, full_edges, edge), edge < network.edges.size
  require are_runs(runs, cut.rows.size - 1, tick => room_on(network, cut, tick, edge) > 0)

  claim lists_edges(network, cut, full_edges + added, edge + 1)
  claim added.sum(full => capacity_of(network, full.edge) * full.ticks.count())
    == room_ever_on(network, cut, edge)

  prove every at, ticks in runs {
    (full_edges + added)[full_edges.size + at] == FullEdge { edge, ticks }
  }

  runs_take_room(
    runs,
    cut.rows.size - 1,
    capacity_of(network, edge),
    tick => room_on(network, cut, tick, edge) > 0,
    tick => room_on(network, cut, tick, edge),
  )
}

proof fn one_more_node(
  network: Network,
  cut: Cut,
  full_nodes: [FullNode],
  runs: [Ticks],
  node: Size,
) {
  spec added = runs.map(ticks => FullNode { node, ticks })

  require lists_nodes(cut, full_nodes, node), node < network.nodes.size
  require are_runs(runs, cut.rows.size - 1, tick => passes_at(cut, tick + 1, node))

  claim lists_nodes(cut, full_nodes + added, node + 1)
  claim added.sum(full => limit_of(network, full.node) * full.ticks.count())
    == room_ever_at(network, cut, node)

  runs_take_room(
    runs,
    cut.rows.size - 1,
    limit_of(network, node),
    tick => passes_at(cut, tick + 1, node),
    tick => room_at(network, cut, tick + 1, node),
  )
}

proof fn runs_take_room(
  runs: [Ticks],
  end: Int,
  width: Int,
  is_wanted: fn(Int) -> Bool,
  room: fn(Int) -> Int,
) {
  require runs.sum(run => run.count()) == range_list(0, end).count(tick => is_wanted(tick))
  require every tick in 0..end {
    room(tick) == if is_wanted(tick) { width } else { 0 }
  }

  claim runs.sum(run => width * run.count()) == range_list(0, end).sum(tick => room(tick))

  sum_scaled(runs, width, run => run.count(), run => width * run.count())
  sum_scaled(range_list(0, end), width, tick => Int(is_wanted(tick)), tick => room(tick))
}

// A cut's room can be added up by edge and by node, as well as by tick.
proof fn room_by_place(network: Network, cut: Cut, most: Int) {
  require has_capacity(network, cut, most)
  claim most
    == room_at_nodes(network, cut, 0)
      + range_list(0, network.edges.size).sum(edge => room_ever_on(network, cut, edge))
      + range_list(0, network.nodes.size).sum(node => room_ever_at(network, cut, node))

  ticks = range_list(0, cut.rows.size - 1)
  room_by_tick(network, cut, cut.rows.size - 1)
  sum_by_rows_or_columns(
    ticks,
    range_list(0, network.edges.size),
    (tick, edge) => room_on(network, cut, tick, edge),
    tick => room_on_edges(network, cut, tick),
    edge => room_ever_on(network, cut, edge),
  )

  sum_by_rows_or_columns(
    ticks,
    range_list(0, network.nodes.size),
    (tick, node) => room_at(network, cut, tick + 1, node),
    tick => room_at_nodes(network, cut, tick + 1),
    node => room_ever_at(network, cut, node),
  )
}

proof fn room_by_tick(network: Network, cut: Cut, last: Int) {
  require last >= 0
  decreases last
  claim room_until(network, cut, last)
    == room_at_nodes(network, cut, 0)
      + range_list(0, last).sum(tick => room_on_edges(network, cut, tick))
      + range_list(0, last).sum(tick => room_at_nodes(network, cut, tick + 1))
      + room_on_edges(network, cut, last)

  if last > 0 { room_by_tick(network, cut, last - 1) }
}

proof fn journey_is_listed(
  network: Network,
  cut: Cut,
  full_edges: [FullEdge],
  full_nodes: [FullNode],
  journey: [Leg],
) {
  require rules.is_journey(network, journey), not is_past(cut, 0, journey[0].node)
  require has_exits(network, cut, rules.end_tick(network, journey[journey.size - 1]))
  require room_on_edges(network, cut, cut.rows.size - 1) == 0
  require lists_edges(network, cut, full_edges, network.edges.size)
  require lists_nodes(cut, full_nodes, network.nodes.size)
  claim any leg in journey { is_listed(full_edges, full_nodes, leg) }

  prove every leg in journey {
    if leg_crosses(network, cut, leg) { is_listed(full_edges, full_nodes, leg) }
  } by {
    crossing_is_listed(network, cut, full_edges, full_nodes, leg)
  }

  rest_crosses(network, cut, journey, 0)
}

spec fn leg_crosses(network: Network, cut: Cut, leg: Leg) -> Bool {
  not is_past(cut, leg.tick, leg.node)
    and is_past(cut, rules.end_tick(network, leg), rules.end_node(network, leg))
}

// A journey that's still behind the cut has yet to cross it.
proof fn rest_crosses(network: Network, cut: Cut, journey: [Leg], at: Int) {
  require rules.is_journey(network, journey), 0 <= at < journey.size
  require has_exits(network, cut, rules.end_tick(network, journey[journey.size - 1]))
  require not is_past(cut, journey[at].tick, journey[at].node)
  decreases journey.size - at
  claim any leg in journey { leg_crosses(network, cut, leg) }

  if at + 1 < journey.size and not leg_crosses(network, cut, journey[at]) {
    rest_crosses(network, cut, journey, at + 1)
  }
}

proof fn crossing_is_listed(
  network: Network,
  cut: Cut,
  full_edges: [FullEdge],
  full_nodes: [FullNode],
  leg: Leg,
) {
  require leg.tick >= 0, rules.is_possible(network, leg), leg_crosses(network, cut, leg)
  require room_on_edges(network, cut, cut.rows.size - 1) == 0
  require lists_edges(network, cut, full_edges, network.edges.size)
  require lists_nodes(cut, full_nodes, network.nodes.size)
  claim is_listed(full_edges, full_nodes, leg)

  if leg.edge is some(edge) {
    prove room_on(network, cut, cut.rows.size - 1, edge) == 0 by {
      sum_without(
        range_list(0, network.edges.size),
        edge,
        each => room_on(network, cut, cut.rows.size - 1, each),
      )
    }
  }
}
