// Explains why a network can't be emptied in time, as a list of the limits that are in the way.

import ./cut { Cut, limits_deliveries }
import ./network { Network }
import ./rules

// The ticks from `first` to `last`, including both.
pub data Ticks { first: Size, last: Size }

// An edge, and the ticks at which units that set out along it are limited by its capacity.
pub data FullEdge { edge: Size, ticks: Ticks }

// A node, and the ticks at which units that stay there are limited by its waiting limit.
pub data FullNode { node: Size, ticks: Ticks }

// To be out by `horizon`, a unit has to start at one of `cleared_nodes`, or use one of `full_edges`
// or `full_nodes` in the ticks given. Those supplies, capacities and limits add up to `at_most`.
// If all three lists are empty, no unit has a route that's short enough.
pub type Bottleneck {
  pub readonly horizon: Int,
  pub readonly at_most: Int,
  // If this is true, the same holds of every later horizon, so more time won't help.
  pub readonly holds_forever: Bool,
  pub readonly full_edges: List<FullEdge>,
  pub readonly full_nodes: List<FullNode>,
  pub readonly cleared_nodes: List<Size>,
  // The other nodes that have a supply. They can't all be emptied in time.
  pub readonly held_nodes: List<Size>,
}

// No legal timetable delivers more than `at_most` by the horizon, and that isn't everything.
pub spec fn Bottleneck.is_true_of(self, network: Network) -> Bool {
  @at_most < network.total_supply and every timetable: List<List<Int>> {
    every tick: Int {
      if tick >= 0
          and (tick <= @horizon or @holds_forever)
          and rules.is_legal(network, timetable, tick) {
        rules.total_delivered(network, timetable, tick) <= @at_most
      }
    }
  }
}

// Returns none unless the cut rules out finishing by `horizon`.
pub fn explain(network: Network, cut: Cut, horizon: Int) -> Bottleneck? {
  claim if result is some(found) { found.horizon == horizon and found.is_true_of(network) }

  capacity = try cut.capacity(network)
  if capacity >= network.total_supply or not cut.covers_exits(network, horizon) { return none }
  holds_forever = cut.covers_exits(network, cut.last_tick())
  prove every timetable: List<List<Int>> {
    every tick: Int {
      if tick >= 0
          and (tick <= horizon or holds_forever)
          and rules.is_legal(network, timetable, tick) {
        rules.total_delivered(network, timetable, tick) <= capacity
      }
    }
  } by {
    limits_deliveries(network, cut, capacity, timetable, tick)
  }

  var full_edges = List<FullEdge>(), full_nodes = List<FullNode>()
  var cleared_nodes = List<Size>(), held_nodes = List<Size>()
  for edge, runs in crossings(
    cut,
    network.edges.size,
    (tick, each) => cut.crosses_edge(network, tick, each),
  ) {
    for ticks in runs { full_edges.push(FullEdge { edge, ticks }) }
  }

  for node, runs in crossings(
    cut,
    network.nodes.size,
    (tick, each) => cut.crosses_wait(tick, each),
  ) {
    for ticks in runs { full_nodes.push(FullNode { node, ticks }) }
  }

  for node, place in network.nodes {
    if place.supply == 0 { continue }
    if cut.rows[0][node] { cleared_nodes.push(node) } else { held_nodes.push(node) }
  }

  Bottleneck {
    horizon,
    at_most: Int(capacity),
    holds_forever,
    full_edges,
    full_nodes,
    cleared_nodes,
    held_nodes,
  }
}

// For each of `count` edges or nodes, returns the runs of ticks in which it crosses the cut.
fn crossings(cut: Cut, count: Size, crosses: fn(Size, Size) -> Bool) -> List<List<Ticks>> {
  var all_runs = List.filled(count, List<Ticks>())
  for tick in 0..cut.last_tick() {
    for index in 0..count {
      if not crosses(tick, index) { continue }
      edit runs = all_runs[index]
      if edit runs.last() is some(run) and run.last == tick - 1 {
        run.last = tick
      } else {
        runs.push(Ticks { first: tick, last: tick })
      }
    }
  }

  all_runs
}
