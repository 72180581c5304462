// Compares `solve` with a plain version, which builds the whole network of copies for each horizon
// and gives it to the graph library's maximum flow.

import graph
import quickest { Bottleneck, FullEdge, FullNode, Network, Schedule, Ticks, solve }
import random
import /support/random_networks {
  crowded_network, larger_network, network_with_instant_loops, queuing_network, random_network,
}
import /support/variations { scaled }

pub type Limit = supply(Size) | edge(Size) | node(Size) | unlimited
pub data Arc { from: Int, to: Int, capacity: Int, limit: Limit, tick: Int }

pub const source = 0
pub const sink = 1

pub fn copy_of(network: Network, node: Int, tick: Int) -> Int {
  2 + tick * network.nodes.size + node
}

pub fn arcs_until(network: Network, horizon: Int) -> List<Arc> {
  plenty = network.total_supply + 1
  var arcs = List<Arc>()
  for tick in 0..=horizon {
    for node, place in network.nodes {
      here = copy_of(network, node, tick)
      if tick == 0 {
        arcs.push(Arc {
          from: source,
          to: here,
          capacity: place.supply,
          limit: :supply(node),
          tick,
        })
      }

      if place.is_exit {
        arcs.push(Arc { from: here, to: sink, capacity: plenty, limit: :unlimited, tick })
      } else if tick < horizon {
        to = copy_of(network, node, tick + 1)
        capacity = place.waiting_limit else plenty
        arcs.push(Arc { from: here, to, capacity, limit: :node(node), tick })
      }
    }

    for edge, link in network.edges {
      if tick + link.transit > horizon or network.nodes[link.from].is_exit { continue }
      from = copy_of(network, link.from, tick)
      to = copy_of(network, link.to, tick + link.transit)
      arcs.push(Arc { from, to, capacity: link.capacity, limit: :edge(edge), tick })
    }
  }

  arcs
}

fn most_through(network: Network, horizon: Int, arcs: [Arc]) -> Int {
  ends = arcs.map(arc => (arc.from, arc.to))
  copies = graph.Network.from_edges(copy_of(network, 0, horizon + 1), ends) else panic("a bad arc")
  copies.max_flow(source, sink, arcs.map(arc => u32(arc.capacity))).total
}

fn most_out_by(network: Network, horizon: Int) -> Int {
  most_through(network, horizon, arcs_until(network, horizon))
}

fn is_listed(found: Bottleneck, arc: Arc) -> Bool {
  match arc.limit {
    :supply(node) => found.cleared_nodes.has(node)
    :edge(edge) => found.full_edges.any(
      full => full.edge == edge and full.ticks.first <= arc.tick <= full.ticks.last
    )
    :node(node) => found.full_nodes.any(
      full => full.node == node and full.ticks.first <= arc.tick <= full.ticks.last
    )
    :unlimited => false
  }
}

// Its number is exact, what it lists adds up to that, and nothing gets out without what it lists.
fn check_bottleneck(network: Network, found: Bottleneck) {
  horizon = if found.holds_forever { found.horizon + 20 } else { found.horizon }
  arcs = arcs_until(network, horizon)
  expect found.at_most == most_through(network, horizon, arcs)
  expect found.at_most == arcs.filter(arc => is_listed(found, arc)).sum(arc => arc.capacity)
  expect most_through(network, horizon, arcs.filter(arc => not is_listed(found, arc))) == 0
  for node, place in network.nodes {
    expect found.held_nodes.has(node) == (place.supply > 0 and not found.cleared_nodes.has(node))
  }
}

// A waiting limit of 0 can be in the way, but a closed edge or an empty supply isn't worth naming.
fn is_on_routes(arc: Arc) -> Bool { arc.capacity > 0 or arc.limit is :node(_) }

fn reached_from(start: Int, steps: [(Int, Int)]) -> Set<Int> {
  var next = Map<Int, List<Int>>(), reached = Set.of([start]), pending: List<Int> = [start]
  for (from, to) in steps { next.get_or_insert(from, []).push(to) }

  while pending.pop() is some(from) {
    for to in next.get_or_insert(from, []) {
      if reached.has(to) { continue }
      reached.add(to)
      pending.push(to)
    }
  }

  reached
}

// Nothing is listed needlessly: each limit, in each of its ticks, is all that blocks some route.
fn check_all_are_needed(found: Bottleneck, arcs: [Arc]) {
  open = arcs.filter(arc => is_on_routes(arc) and not is_listed(found, arc))
  before = reached_from(source, open.map(arc => (arc.from, arc.to)))
  after = reached_from(sink, open.map(arc => (arc.to, arc.from)))
  for arc in arcs {
    if is_listed(found, arc) { expect before.has(arc.from) and after.has(arc.to) }
  }
}

// The arcs of the minimum cut that's nearest the exits, found by running the flow backward. Only
// those that a held unit can get to count.
fn nearest_cut(network: Network, horizon: Int) -> List<Arc> {
  arcs = arcs_until(network, horizon)
  ends = arcs.map(arc => (arc.to, arc.from))
  copies = graph.Network.from_edges(copy_of(network, 0, horizon + 1), ends) else panic("a bad arc")
  is_past = copies.max_flow(sink, source, arcs.map(arc => u32(arc.capacity))).is_source_side
  behind = arcs.filter(arc => is_on_routes(arc) and not is_past[arc.to])
  reached = reached_from(source, behind.map(arc => (arc.from, arc.to)))
  arcs.filter(arc => is_on_routes(arc) and is_past[arc.to] and reached.has(arc.from))
}

// The unbroken runs of ticks in which these arcs have this limit, in order.
fn runs_of(arcs: [Arc], limit: Limit) -> List<Ticks> {
  ticks = arcs.filter(arc => arc.limit == limit).map(arc => arc.tick)
  firsts = ticks.filter(tick => not ticks.has(tick - 1))
  lasts = ticks.filter(tick => not ticks.has(tick + 1))
  List.filled_by(firsts.size, at => Ticks { first: firsts[at], last: lasts[at] })
}

// It lists just the cut that's nearest the exits, in order, with each run as long as it can be.
fn check_lists(network: Network, found: Bottleneck) {
  // One that holds forever has to count the slowest route as leading to an exit.
  extra_ticks = if found.holds_forever { network.edges.sum(link => link.transit) + 1 } else { 0 }
  horizon = found.horizon + extra_ticks
  check_all_are_needed(found, arcs_until(network, horizon))

  arcs = nearest_cut(network, horizon)
  var full_edges = List<FullEdge>(), full_nodes = List<FullNode>()
  var cleared_nodes = List<Size>(), held_nodes = List<Size>()
  for edge in 0..network.edges.size {
    for ticks in runs_of(arcs, :edge(edge)) { full_edges.push(FullEdge { edge, ticks }) }
  }

  for node, place in network.nodes {
    for ticks in runs_of(arcs, :node(node)) { full_nodes.push(FullNode { node, ticks }) }
    if arcs.any(arc => arc.limit == :supply(node)) {
      cleared_nodes.push(node)
    } else if place.supply > 0 {
      held_nodes.push(node)
    }
  }

  expect found.full_edges == full_edges and found.full_nodes == full_nodes
  expect found.cleared_nodes == cleared_nodes and found.held_nodes == held_nodes
}

// What a plan's bottleneck calls full is full in that plan's own schedule.
pub fn check_fullness(network: Network, schedule: Schedule, found: Bottleneck) {
  for full in found.full_edges {
    for tick in full.ticks.first..=full.ticks.last {
      expect schedule.departures[tick][full.edge] == network.edges[full.edge].capacity
    }
  }

  for full in found.full_nodes {
    for tick in full.ticks.first..=full.ticks.last {
      expect network.nodes[full.node].waiting_limit == schedule.waiting[tick][full.node]
    }
  }
}

// Counts each tick afresh from the departures.
pub fn check_schedule(network: Network, schedule: Schedule) {
  for tick in 0..=schedule.finish {
    var units = network.nodes.map(node => node.supply), traveling = 0, delivered = 0
    for edge, link in network.edges {
      expect 0 <= schedule.departures[tick][edge] <= link.capacity
      for start in 0..=tick {
        amount = schedule.departures[start][edge]
        units[link.from] -= amount
        if start + link.transit <= tick { units[link.to] += amount } else { traveling += amount }
      }
    }

    for node, place in network.nodes {
      expect 0 <= units[node] <= (place.waiting_limit else network.total_supply)
      if place.is_exit { delivered += replace(edit units[node], 0) }
    }

    expect schedule.waiting[tick] == units
    expect schedule.traveling[tick] == traveling and schedule.delivered[tick] == delivered
    expect units.sum() + traveling + delivered == network.total_supply
    expect delivered == most_out_by(network, tick)
    expect (delivered == network.total_supply) == (tick == schedule.finish)
  }
}

fn check(network: Network, horizon_limit: Int) {
  match solve(network, horizon_limit) {
    :finished(plan) => {
      check_schedule(network, plan.schedule)
      found = plan.bottleneck else return
      check_bottleneck(network, found)
      check_lists(network, found)
      check_fullness(network, plan.schedule, found)
    }
    :horizon_reached(found) => {
      expect most_out_by(network, horizon_limit) < network.total_supply
      check_bottleneck(network, found)
      check_lists(network, found)
    }
  }
}

test "random networks agree with the plain version" {
  var rng = random.new(u64(each(0..20)))
  for _ in 0..200 { check(random_network(edit rng), rng.below(30)) }
}

test "generated networks agree with the plain version" (seed: u64) {
  var rng = random.new(seed)
  check(random_network(edit rng), rng.below(30))
}

test "with no horizon limit, a search finishes or shows that it never can" {
  var rng = random.new(u64(each(0..10)))
  for _ in 0..200 {
    network = random_network(edit rng)
    if solve(network, Int.max_value()) is :horizon_reached(found) {
      expect found.holds_forever and found.at_most == most_out_by(network, 150)
    }
  }
}

// Such units would seem to move, though they never wait, travel or arrive anywhere.
test "nothing is sent round a loop that takes no time" {
  var rng = random.new(u64(each(0..10)))
  for _ in 0..100 {
    network = network_with_instant_loops(edit rng)
    :finished(plan) = solve(network, 200) else continue
    for row in plan.schedule.departures {
      var instant = List.filled(network.nodes.size, List<Int>())
      for edge, link in network.edges {
        if link.transit == 0 and row[edge] > 0 { instant[link.from].push(link.to) }
      }

      expect graph.Graph.of_lists(instant).cycles().all(cycle => cycle is none)
    }
  }
}

test "multiplying every quantity by a trillion leaves the finish as it was" {
  factor = 1_000_000_000_000
  var rng = random.new(u64(each(0..5)))
  for _ in 0..200 {
    small = random_network(edit rng)
    large = scaled(small, factor)
    match solve(small, 100) {
      :finished(plan) => {
        curve = plan.schedule.delivered.map(units => units * factor)
        expect solve(large, 100) is :finished(answer) and answer.schedule.delivered == curve
      }
      :horizon_reached(found) => {
        expect solve(large, 100) is :horizon_reached(answer)
          and answer.at_most == found.at_most * factor
      }
    }
  }
}

test "larger networks, over many ticks, agree with the plain version" {
  var rng = random.new(u64(each(0..4)))
  network = larger_network(edit rng)
  :finished(plan) = solve(network, 10_000) else panic("it didn't finish")
  expect most_out_by(network, plan.schedule.finish) == network.total_supply
  check_bottleneck(network, plan.bottleneck else panic("there's no bottleneck"))
}

test "generated networks of up to 50 nodes agree with the plain version at every tick" (seed: u64) {
  set_time_limit(120s)
  var rng = random.new(seed)
  check(crowded_network(edit rng), rng.below(60))
}

test "networks with long queues agree with the plain version, whether or not they finish" {
  set_time_limit(120s)
  var rng = random.new(u64(each(0..20)))
  for _ in 0..20 { check(queuing_network(edit rng), rng.below(120)) }
}

test "every small network of two rooms agrees with the plain version" {
  set_time_limit(120s)
  limits: List<Int?> = [none, 0, 1]
  (first_limit, second_limit) = (each(limits), each(limits))

  // Each of the four edges is closed, instant, slow or wide.
  kinds = [(1, 0), (0, 1), (2, 1), (1, 2)]
  for (first_supply, second_supply) in [(3, 0), (2, 2)] {
    for choices in 0..256 {
      var network = Network.new()
      _ = network.add_node(first_supply, first_limit)
      _ = network.add_node(second_supply, second_limit)
      _ = network.add_exit()
      for at, (from, to) in [(0, 1), (1, 0), (0, 2), (1, 2)] {
        (transit, capacity) = kinds[(choices >> (2 * at)) % 4]
        _ = network.add_edge(from, to, transit, capacity)
      }

      for horizon_limit in [1, 12] { check(network, horizon_limit) }
    }
  }
}

test "the same network always gives the same answer" (seed: u64) {
  var rng = random.new(seed), again = random.new(seed)
  expect solve(random_network(edit rng), 30) == solve(random_network(edit again), 30)
}
