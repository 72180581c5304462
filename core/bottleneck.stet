// Explains why a network can't be emptied in time, as a list of the limits that are in the way.

import ./cut {
  Cut, has_capacity, has_exits, is_past, limits_attempts, limits_deliveries, passes_at, room_at,
  room_at_nodes, room_on, room_on_edges, room_until, waits_are_limited,
}
import ./network { Network }
import ./rules { Attempt, Leg }

part bottleneck_proof

// The ticks from `first` to `last`, including both.
pub data Ticks { first: Size, last: Size }

// An edge, and the ticks at which units that set out along it are limited by its capacity.
pub data FullEdge { edge: Size, ticks: Ticks }

// A node, and the ticks at which units that stay there are limited by its waiting limit.
pub data FullNode { node: Size, ticks: Ticks }

// To be out by `horizon`, a unit has to start at one of `cleared_nodes`, or use one of `full_edges`
// or `full_nodes` in the ticks given. Those supplies, capacities and limits add up to `at_most`.
// If all three lists are empty, no unit has a journey that's short enough.
pub type Bottleneck {
  pub readonly horizon: Int,
  pub readonly at_most: Int,
  // If this is true, the same holds of every later horizon, so more time won't help.
  pub readonly holds_forever: Bool,
  pub readonly full_edges: List<FullEdge>,
  pub readonly full_nodes: List<FullNode>,
  pub readonly cleared_nodes: List<Size>,
  // The other nodes that have a supply. They can't all be emptied in time.
  pub readonly held_nodes: List<Size>,
}

// No legal timetable delivers more than `at_most` by the horizon, and that isn't everything.
pub spec fn Bottleneck.is_true_of(self, network: Network) -> Bool {
  @at_most < network.total_supply and every timetable: List<List<Int>> {
    every tick: Int {
      if tick >= 0
          and (tick <= @horizon or @holds_forever)
          and rules.is_legal(network, timetable, tick) {
        rules.total_delivered(network, timetable, tick) <= @at_most
      }
    }
  }
}

// No more than `at_most` would get out in time, even if some units were left behind.
pub spec fn Bottleneck.limits_every_attempt(self, network: Network) -> Bool {
  every attempt: Attempt {
    every tick: Int {
      if tick >= 0 and (tick <= @horizon or @holds_forever) and attempt.is_legal(network, tick) {
        attempt.delivered(network, tick) <= @at_most
      }
    }
  }
}

// And that many can be out by the horizon, if the others are left behind.
pub spec fn Bottleneck.can_be_met(self, network: Network) -> Bool {
  any attempt: Attempt {
    attempt.is_legal(network, @horizon) and attempt.delivered(network, @horizon) == @at_most
  }
}

// Every journey that ends by the horizon, or at any time if it holds forever, starts at a cleared
// node or uses a full edge or node in one of its ticks.
pub spec fn Bottleneck.blocks_every_journey(self, network: Network) -> Bool {
  every journey: List<Leg> {
    if rules.is_journey(network, journey)
        and (rules.end_tick(network, journey[journey.size - 1]) <= @horizon or @holds_forever)
        and network.nodes[journey[0].node].supply > 0
        and not @cleared_nodes.has(journey[0].node) {
      any leg in journey { is_listed(@full_edges, @full_nodes, leg) }
    }
  }
}

spec fn is_listed(full_edges: [FullEdge], full_nodes: [FullNode], leg: Leg) -> Bool {
  match leg.edge {
    some(edge) => any full in full_edges { full.edge == edge and full.ticks.has(leg.tick) }
    none => any full in full_nodes { full.node == leg.node and full.ticks.has(leg.tick) }
  }
}

// The cleared supplies, and the listed limits over their ticks, add up to `at_most`.
pub spec fn Bottleneck.adds_up(self, network: Network) -> Bool {
  (every full in @full_edges { is_open(network, full.edge) and full.ticks.count() > 0 })
    and (every full in @full_nodes { has_limit(network, full.node) and full.ticks.count() > 0 })
    and @at_most
      == @cleared_nodes.sum(node => supply_of(network, node))
        + @full_edges.sum(full => capacity_of(network, full.edge) * full.ticks.count())
        + @full_nodes.sum(full => limit_of(network, full.node) * full.ticks.count())
}

// Each node that has a supply is either cleared or held, and no other node is.
pub spec fn Bottleneck.divides_supplies(self, network: Network) -> Bool {
  every node: Size {
    @cleared_nodes.count_of(node) + @held_nodes.count_of(node) == Int(supply_of(network, node) > 0)
  }
}

spec fn Ticks.has(self, tick: Int) -> Bool { @first <= tick <= @last }
spec fn Ticks.count(self) -> Int { @last - @first + 1 }

spec fn is_open(network: Network, edge: Int) -> Bool {
  network.edges.get(edge) is some(link) and link.capacity > 0
}

spec fn has_limit(network: Network, node: Int) -> Bool {
  network.nodes.get(node) is some(place) and place.waiting_limit is not none
}

spec fn supply_of(network: Network, node: Int) -> Int { network.nodes.get(node)?.supply else 0 }
spec fn capacity_of(network: Network, edge: Int) -> Int { network.edges.get(edge)?.capacity else 0 }

spec fn limit_of(network: Network, node: Int) -> Int {
  place = network.nodes.get(node) else return 0
  place.waiting_limit else 0
}

// Returns none unless the cut rules out finishing by `horizon`.
pub fn explain(network: Network, cut: Cut, horizon: Int) -> Bottleneck? {
  require cut.rows.all(row => row.size == network.nodes.size)
  claim never panics
  claim terminates
  claim if result is some(found) { has_capacity(network, cut, found.at_most) }
  claim every most: Int {
    if has_capacity(network, cut, most)
        and most < network.total_supply
        and every tick in 0..=horizon { has_exits(network, cut, tick) } {
      result is not none
    }
  }

  claim if result is some(found) { found.horizon == horizon and found.is_true_of(network) }
  claim if result is some(found) { found.limits_every_attempt(network) }
  claim if result is some(found) { found.blocks_every_journey(network) }
  claim if result is some(found) { found.adds_up(network) }
  claim if result is some(found) { found.divides_supplies(network) }

  capacity = try cut.capacity(network)
  if capacity >= network.total_supply or not cut.covers_exits(network, horizon) { return none }
  holds_forever = cut.covers_exits(network, cut.last_tick())
  prove every timetable: List<List<Int>> {
    every tick: Int {
      if tick >= 0
          and (tick <= horizon or holds_forever)
          and rules.is_legal(network, timetable, tick) {
        rules.total_delivered(network, timetable, tick) <= capacity
      }
    }
  } by {
    limits_deliveries(network, cut, capacity, timetable, tick)
  }

  prove every attempt: Attempt {
    every tick: Int {
      if tick >= 0 and (tick <= horizon or holds_forever) and attempt.is_legal(network, tick) {
        attempt.delivered(network, tick) <= capacity
      }
    }
  } by {
    limits_attempts(network, cut, capacity, attempt, tick)
  }

  full_edges = list_full_edges(network, cut)
  full_nodes = list_full_nodes(network, cut)
  (cleared_nodes, held_nodes) = divide_supplies(network, cut)
  proof room_by_place(network, cut, capacity)
  prove every journey: List<Leg> {
    if rules.is_journey(network, journey)
        and (rules.end_tick(network, journey[journey.size - 1]) <= horizon or holds_forever)
        and not is_past(cut, 0, journey[0].node) {
      any leg in journey { is_listed(full_edges, full_nodes, leg) }
    }
  } by {
    journey_is_listed(network, cut, full_edges, full_nodes, journey)
  }

  Bottleneck {
    horizon,
    at_most: capacity,
    holds_forever,
    full_edges,
    full_nodes,
    cleared_nodes,
    held_nodes,
  }
}

fn list_full_edges(network: Network, cut: Cut) -> List<FullEdge> {
  proved require cut.fits(network)
  claim every full in result { is_open(network, full.edge) and full.ticks.count() > 0 }
  claim lists_edges(network, cut, result, network.edges.size)
  claim result.sum(full => capacity_of(network, full.edge) * full.ticks.count())
    == range_list(0, network.edges.size).sum(edge => room_ever_on(network, cut, edge))

  all_runs =
    runs_across(cut, network.edges.size, (tick, each) => cut.crosses_edge(network, tick, each))
  var full_edges = List<FullEdge>()
  for edge, runs in all_runs {
    invariant every full in full_edges { is_open(network, full.edge) and full.ticks.count() > 0 }
    invariant lists_edges(network, cut, full_edges, edge)
    invariant full_edges.sum(full => capacity_of(network, full.edge) * full.ticks.count())
      == range_list(0, edge).sum(done => room_ever_on(network, cut, done))

    prove every tick in 0..cut.last_tick() {
      cut.crosses_edge(network, tick, edge) == (room_on(network, cut, tick, edge) > 0)
    }

    proof count_same(
      range_list(0, cut.last_tick()),
      tick => cut.crosses_edge(network, tick, edge),
      tick => room_on(network, cut, tick, edge) > 0,
    )
    proof one_more_edge(network, cut, full_edges, runs, edge)
    full_edges.append(runs.map(ticks => FullEdge { edge, ticks }))
  }

  full_edges
}

fn list_full_nodes(network: Network, cut: Cut) -> List<FullNode> {
  proved require cut.fits(network)
  proved require every tick in 0..cut.rows.size { waits_are_limited(network, cut, tick) }
  claim every full in result { has_limit(network, full.node) and full.ticks.count() > 0 }
  claim lists_nodes(cut, result, network.nodes.size)
  claim result.sum(full => limit_of(network, full.node) * full.ticks.count())
    == range_list(0, network.nodes.size).sum(node => room_ever_at(network, cut, node))

  all_runs = runs_across(cut, network.nodes.size, (tick, each) => cut.crosses_wait(tick, each))
  var full_nodes = List<FullNode>()
  for node, runs in all_runs {
    invariant every full in full_nodes { has_limit(network, full.node) and full.ticks.count() > 0 }
    invariant lists_nodes(cut, full_nodes, node)
    invariant full_nodes.sum(full => limit_of(network, full.node) * full.ticks.count())
      == range_list(0, node).sum(done => room_ever_at(network, cut, done))

    proof count_same(
      range_list(0, cut.last_tick()),
      tick => cut.crosses_wait(tick, node),
      tick => passes_at(cut, tick + 1, node),
    )
    proof one_more_node(network, cut, full_nodes, runs, node)
    full_nodes.append(runs.map(ticks => FullNode { node, ticks }))
  }

  full_nodes
}

// Returns the nodes whose supply starts past the cut, and those whose supply starts behind it.
fn divide_supplies(network: Network, cut: Cut) -> (List<Size>, List<Size>) {
  claim every node: Size {
    result.0.count_of(node) == Int(supply_of(network, node) > 0 and is_past(cut, 0, node))
      and result.1.count_of(node) == Int(supply_of(network, node) > 0 and not is_past(cut, 0, node))
  }

  claim result.0.sum(node => supply_of(network, node)) == room_at_nodes(network, cut, 0)

  var cleared_nodes = List<Size>(), held_nodes = List<Size>()
  for node, place in network.nodes {
    invariant every other: Size {
      cleared_nodes.count_of(other)
          == Int(other < node and supply_of(network, other) > 0 and is_past(cut, 0, other))
        and held_nodes.count_of(other)
          == Int(other < node and supply_of(network, other) > 0 and not is_past(cut, 0, other))
    }

    invariant cleared_nodes.sum(each => supply_of(network, each))
      == range_list(0, node).sum(done => room_at(network, cut, 0, done))

    if place.supply == 0 { continue }
    if cut.rows[0][node] { cleared_nodes.push(node) } else { held_nodes.push(node) }
  }

  (cleared_nodes, held_nodes)
}

// For each of `count` edges or nodes, returns the runs of ticks in which it crosses the cut.
fn runs_across(cut: Cut, count: Size, crosses: fn(Size, Size) -> Bool) -> List<List<Ticks>> {
  claim result.size == count
  claim every index, runs in result {
    are_runs(runs, cut.last_tick(), tick => crosses(tick, index))
  }

  var all_runs = List.filled(count, List<Ticks>())
  for tick in 0..cut.last_tick() {
    invariant all_runs.size == count
    invariant every index, runs in all_runs { are_runs(runs, tick, each => crosses(each, index)) }

    for index in 0..count {
      invariant all_runs.size == count
      invariant every other, runs in all_runs {
        are_runs(runs, if other < index { tick + 1 } else { tick }, each => crosses(each, other))
      }

      if crosses(tick, index) { add_to_runs(edit all_runs[index], tick) }
    }
  }

  all_runs
}

fn add_to_runs(edit runs: List<Ticks>, tick: Size) {
  if edit runs.last() is some(run) and run.last == tick - 1 {
    run.last = tick
  } else {
    runs.push(Ticks { first: tick, last: tick })
  }
}
