// What a timetable means, and when it's allowed. The package's claims are written in these terms,
// and none of its code calls them.
//
// A timetable has a row for each tick, which says how many units set out along each edge. Within a
// tick, units arrive and may set out again, and then those that are left wait for the next tick.

import ./network { Network }

// Nothing is sent before tick 0, or after the timetable ends.
pub spec fn sent(timetable: [List<Int>], tick: Int, edge: Int) -> Int {
  if 0 <= tick < timetable.size and 0 <= edge < timetable[tick].size {
    timetable[tick][edge]
  } else {
    0
  }
}

// What one edge brings to a node in a tick, less what it takes away.
pub spec fn gain(network: Network, timetable: [List<Int>], tick: Int, node: Int, edge: Int) -> Int {
  link = network.edges.get(edge) else return 0
  arriving = if link.to == node { sent(timetable, tick - link.transit, edge) } else { 0 }
  leaving = if link.from == node { sent(timetable, tick, edge) } else { 0 }
  arriving - leaving
}

// The units that are at a node when a tick ends.
pub spec fn units_at(network: Network, timetable: [List<Int>], tick: Int, node: Int) -> Int {
  decreases tick + 1

  if not 0 <= node < network.nodes.size { return 0 }
  if tick < 0 { return network.nodes[node].supply }
  units_at(network, timetable, tick - 1, node)
    + range_list(0, network.edges.size).sum(edge => gain(network, timetable, tick, node, edge))
}

// The units that have set out along an edge, and haven't arrived when a tick ends.
pub spec fn units_on(network: Network, timetable: [List<Int>], tick: Int, edge: Int) -> Int {
  link = network.edges.get(edge) else return 0
  range_list(tick + 1 - link.transit, tick + 1).sum(start => sent(timetable, start, edge))
}

pub spec fn is_exit(network: Network, node: Int) -> Bool {
  0 <= node < network.nodes.size and network.nodes[node].is_exit
}

pub spec fn waiting_at(network: Network, timetable: [List<Int>], tick: Int, node: Int) -> Int {
  if is_exit(network, node) { 0 } else { units_at(network, timetable, tick, node) }
}

pub spec fn delivered_at(network: Network, timetable: [List<Int>], tick: Int, node: Int) -> Int {
  if is_exit(network, node) { units_at(network, timetable, tick, node) } else { 0 }
}

pub spec fn total_waiting(network: Network, timetable: [List<Int>], tick: Int) -> Int {
  range_list(0, network.nodes.size).sum(node => waiting_at(network, timetable, tick, node))
}

pub spec fn total_traveling(network: Network, timetable: [List<Int>], tick: Int) -> Int {
  range_list(0, network.edges.size).sum(edge => units_on(network, timetable, tick, edge))
}

pub spec fn total_delivered(network: Network, timetable: [List<Int>], tick: Int) -> Int {
  range_list(0, network.nodes.size).sum(node => delivered_at(network, timetable, tick, node))
}

// In this tick, no edge takes more than its capacity, and nothing comes back from an exit.
pub spec fn keeps_capacities(network: Network, timetable: [List<Int>], tick: Int) -> Bool {
  every edge, link in network.edges {
    0 <= sent(timetable, tick, edge) <= if is_exit(network, link.from) { 0 } else { link.capacity }
  }
}

// In this tick, no node sends more than it has, or is left with more than may wait there.
pub spec fn keeps_waiting_limits(network: Network, timetable: [List<Int>], tick: Int) -> Bool {
  every node, place in network.nodes {
    units_at(network, timetable, tick, node) >= 0
      and if place.waiting_limit is some(limit) {
        units_at(network, timetable, tick, node) <= limit
      }
  }
}

// The timetable keeps every limit from tick 0 to `last`.
pub spec fn is_legal(network: Network, timetable: [List<Int>], last: Int) -> Bool {
  every tick in 0..=last {
    keeps_capacities(network, timetable, tick) and keeps_waiting_limits(network, timetable, tick)
  }
}

// The timetable gets everything out by `tick`, and keeps every limit on the way.
pub spec fn finishes_by(network: Network, timetable: [List<Int>], tick: Int) -> Bool {
  is_legal(network, timetable, tick)
    and total_delivered(network, timetable, tick) == network.total_supply
}

// No timetable that keeps the limits has more than `most` units out by this tick.
pub spec fn none_delivers_more(network: Network, tick: Int, most: Int) -> Bool {
  every timetable: List<List<Int>> {
    if is_legal(network, timetable, tick) { total_delivered(network, timetable, tick) <= most }
  }
}

// A timetable that gives up on `left_behind[node]` units of each supply. Those never move, and
// take up no room.
pub spec data Attempt { timetable: List<List<Int>>, left_behind: List<Int> }

pub spec fn Attempt.left_at(self, node: Int) -> Int { @left_behind.get(node) else 0 }

// The units at a node when a tick ends, not counting those that are left behind.
pub spec fn Attempt.units_at(self, network: Network, tick: Int, node: Int) -> Int {
  units_at(network, @timetable, tick, node) - @left_at(node)
}

// The other units keep every limit from tick 0 to `last`.
pub spec fn Attempt.is_legal(self, network: Network, last: Int) -> Bool {
  (every node, place in network.nodes { 0 <= @left_at(node) <= place.supply })
    and every tick in 0..=last {
      keeps_capacities(network, @timetable, tick) and @keeps_waiting_limits(network, tick)
    }
}

pub spec fn Attempt.keeps_waiting_limits(self, network: Network, tick: Int) -> Bool {
  every node, place in network.nodes {
    @units_at(network, tick, node) >= 0
      and if place.waiting_limit is some(limit) { @units_at(network, tick, node) <= limit }
  }
}

pub spec fn Attempt.delivered(self, network: Network, tick: Int) -> Int {
  total_delivered(network, @timetable, tick)
}

// One move of a single unit, which is at `node` in `tick`. It sets out along `edge`, or if that's
// none, it waits for the next tick.
pub data Leg { node: Int, tick: Int, edge: Int? }

pub spec fn is_possible(network: Network, leg: Leg) -> Bool {
  if not 0 <= leg.node < network.nodes.size or is_exit(network, leg.node) { return false }
  edge = leg.edge else return true
  link = network.edges.get(edge) else return false
  link.from == leg.node and link.capacity > 0
}

pub spec fn end_node(network: Network, leg: Leg) -> Int {
  if leg.edge is some(edge) and network.edges.get(edge) is some(link) { link.to } else { leg.node }
}

pub spec fn end_tick(network: Network, leg: Leg) -> Int {
  if leg.edge is some(edge) and network.edges.get(edge) is some(link) {
    leg.tick + link.transit
  } else {
    leg.tick + 1
  }
}

// The legs lead from tick 0 to an exit, each starting where and when the one before it ends.
pub spec fn is_journey(network: Network, journey: [Leg]) -> Bool {
  journey.size > 0
    and journey[0].tick == 0
    and is_exit(network, end_node(network, journey[journey.size - 1]))
    and (every leg in journey { leg.tick >= 0 and is_possible(network, leg) })
    and every at in 1..journey.size {
      journey[at].node == end_node(network, journey[at - 1])
        and journey[at].tick == end_tick(network, journey[at - 1])
    }
}

// In this row of a timetable, the edges are all in use and take no time, and each leads to another.
pub spec fn is_instant_loop(network: Network, row: [Int], circuit: [Size]) -> Bool {
  circuit.size > 0
    and (every edge in circuit { edge < network.edges.size and edge < row.size })
    and every edge in circuit {
      network.edges[edge].transit == 0
        and row[edge] > 0
        and any next in circuit { network.edges[next].from == network.edges[edge].to }
    }
}

pub spec fn has_no_instant_loop(network: Network, row: [Int]) -> Bool {
  every circuit: List<Size> { not is_instant_loop(network, row, circuit) }
}

pub spec fn transit_of(network: Network, edge: Int) -> Int {
  network.edges.get(edge)?.transit else 0
}

// The sum of units times transit, over all departures from tick 0 to `last`.
pub spec fn travel(network: Network, timetable: [List<Int>], last: Int) -> Int {
  decreases last + 1

  if last < 0 { return 0 }
  travel(network, timetable, last - 1) + range_list(0, network.edges.size)
    .sum(edge => sent(timetable, last, edge) * transit_of(network, edge))
}

// How many times a unit sets out along an edge, from tick 0 to `last`.
pub spec fn crossings(network: Network, timetable: [List<Int>], last: Int) -> Int {
  decreases last + 1

  if last < 0 { return 0 }
  crossings(network, timetable, last - 1)
    + range_list(0, network.edges.size).sum(edge => sent(timetable, last, edge))
}

pub spec fn has_same_curve(
  network: Network,
  one: [List<Int>],
  other: [List<Int>],
  last: Int,
) -> Bool {
  every tick in 0..=last {
    total_delivered(network, one, tick) == total_delivered(network, other, tick)
  }
}

// No timetable that keeps the limits and has the same arrival curve has less travel, or as much
// travel and fewer crossings.
pub spec fn is_cheapest(network: Network, timetable: [List<Int>], last: Int) -> Bool {
  every other: List<List<Int>> {
    if is_legal(network, other, last) and has_same_curve(network, timetable, other, last) {
      travel(network, timetable, last) < travel(network, other, last)
        or (travel(network, timetable, last) == travel(network, other, last)
          and crossings(network, timetable, last) <= crossings(network, other, last))
    }
  }
}
