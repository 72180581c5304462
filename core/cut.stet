// A cut divides the copies of the nodes, one for each tick, into those that are behind it and those
// that are past it. If the exits are past it, no timetable delivers more than can get across.

import ./links { can_be_used }
import ./network { Network }
import ./rules { Attempt, sent, gain, total_delivered, is_exit, is_legal }

part cut_proof

// `rows[tick][node]` is true of a copy that's past the cut. The last row goes on forever.
pub data Cut { rows: List<List<Bool>> } where rows.size > 0

// Each row has an item for each node.
pub spec fn Cut.fits(self, network: Network) -> Bool {
  every row in @rows { row.size == network.nodes.size }
}

// The cut has the exits past it up to `horizon`, and room for just `most` units to cross.
pub spec fn Cut.allows(self, network: Network, horizon: Int, most: Int) -> Bool {
  @fits(network)
    and has_capacity(network, self, most)
    and every tick in 0..=horizon { has_exits(network, self, tick) }
}

pub spec fn is_past(cut: Cut, tick: Int, node: Int) -> Bool {
  if tick < 0 { return false }
  row = cut.rows[min(tick, cut.rows.size - 1)]
  0 <= node < row.size and row[node]
}

pub fn Cut.last_tick(self) -> Size { @rows.size - 1 }

// Says whether a unit that sets out along this edge at this tick crosses the cut.
pub fn Cut.crosses_edge(self, network: Network, tick: Size, edge: Size) -> Bool {
  link = network.edges[edge]
  arrival = tick + min(link.transit, @last_tick() - tick)
  not @rows[tick][link.from] and @rows[arrival][link.to] and can_be_used(network, link)
}

// Says whether a unit that waits at this node from this tick to the next crosses the cut.
pub fn Cut.crosses_wait(self, tick: Size, node: Size) -> Bool {
  tick < @last_tick() and not @rows[tick][node] and @rows[tick + 1][node]
}

// Says whether every exit is past the cut at every tick from 0 to `last`.
pub fn Cut.covers_exits(self, network: Network, last: Int) -> Bool {
  proved require @fits(network)
  claim never panics
  claim if every tick in 0..=last { has_exits(network, self, tick) } { result }
  claim if result {
    every tick: Int {
      if tick >= 0 and (tick <= last or last >= @last_tick()) { has_exits(network, self, tick) }
    }
  }

  for tick in 0..min(last, @last_tick()) + 1 {
    invariant every done in 0..tick { has_exits(network, self, done) }

    for node, place in network.nodes {
      if place.is_exit and not @rows[tick][node] { return false }
    }
  }

  true
}

// Returns the most units that can ever be past the cut, or none if no Int limits that.
pub fn Cut.capacity(self, network: Network) -> Int? {
  proved require @fits(network)
  claim never panics
  claim every most: Int { (result == most) == has_capacity(network, self, most) }

  // An edge that crosses in the last row does so in every tick after it too.
  if @edge_capacity(network, @last_tick()) != 0 { return none }
  var total: i128 = 0
  for tick in 0..@rows.size {
    invariant total == room_until(network, self, tick - 1) and 0 <= total <= Int.max_value()
    invariant every done in 0..tick { waits_are_limited(network, self, done) }

    total += @edge_capacity(network, tick) + try @node_capacity(network, tick)
    proof room_is_within_capacity(network, self, tick)
    if total > Int.max_value() { return none }
  }

  Int(total)
}

fn Cut.edge_capacity(self, network: Network, tick: Size) -> i128 {
  proved require tick < @rows.size, @fits(network)
  claim never panics
  claim result == room_on_edges(network, self, tick) and result <= 1 << 120

  var total: i128 = 0
  for edge, link in network.edges {
    invariant 0 <= total <= edge << 63

    if @crosses_edge(network, tick, edge) { total += link.capacity }
  }

  total
}

// Adds up what can be at the nodes that pass the cut at this tick: a supply, or units that waited.
fn Cut.node_capacity(self, network: Network, tick: Size) -> i128? {
  proved require tick < @rows.size, @fits(network)
  claim never panics
  claim (result is not none) == waits_are_limited(network, self, tick)
  claim if result is some(total) {
    total == room_at_nodes(network, self, tick) and total <= 1 << 120
  }

  var total: i128 = 0
  for node, place in network.nodes {
    invariant 0 <= total <= node << 63

    if tick == 0 {
      if @rows[0][node] { total += place.supply }
    } else if @crosses_wait(tick - 1, node) {
      total += try place.waiting_limit
    }
  }

  total
}

// Whatever a legal timetable has delivered, it had to get past the cut.
pub proof fn limits_deliveries(
  network: Network,
  cut: Cut,
  most: Int,
  timetable: [List<Int>],
  tick: Int,
) {
  require has_capacity(network, cut, most), tick >= 0, has_exits(network, cut, tick)
  require is_legal(network, timetable, tick)
  claim total_delivered(network, timetable, tick) <= most

  limits_attempts(network, cut, most, Attempt { timetable, left_behind: [] }, tick)
}

// Leaving some units behind doesn't get any more across.
pub proof fn limits_attempts(network: Network, cut: Cut, most: Int, attempt: Attempt, tick: Int) {
  require has_capacity(network, cut, most), tick >= 0, has_exits(network, cut, tick)
  require attempt.is_legal(network, tick)
  claim attempt.delivered(network, tick) <= most

  deliveries_are_past(network, cut, attempt, tick)
  past_fits_room(network, cut, attempt, tick)
  room_is_within_capacity(network, cut, tick)
}

// In this tick, the attempt uses all the room that crosses the cut, and nothing crosses back.
pub spec fn is_filled(network: Network, cut: Cut, attempt: Attempt, tick: Int) -> Bool {
  (every edge in 0..network.edges.size {
    crossing_on(network, cut, attempt.timetable, tick, edge) == room_on(network, cut, tick, edge)
  })
    and every node in 0..network.nodes.size {
      crossing_at(network, cut, attempt, tick, node) == room_at(network, cut, tick, node)
    }
}

// When this tick ends, all that's past the cut has been delivered, and the other way round.
pub spec fn is_drained(network: Network, cut: Cut, attempt: Attempt, tick: Int) -> Bool {
  (every edge in 0..network.edges.size {
    past_on(network, cut, attempt.timetable, tick, edge) == 0
  })
    and every node in 0..network.nodes.size {
      past_at(network, cut, attempt, tick, node)
        == rules.delivered_at(network, attempt.timetable, tick, node)
    }
}

// An attempt that fills a cut delivers all that there's room for.
pub proof fn filling_delivers_room(network: Network, cut: Cut, attempt: Attempt, last: Int) {
  require last >= 0, every tick in 0..=last { is_filled(network, cut, attempt, tick) }
  require is_drained(network, cut, attempt, last)
  claim attempt.delivered(network, last) == room_until(network, cut, last)

  past_fills_room(network, cut, attempt, last)
}
