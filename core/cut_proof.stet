// The proof that a cut limits deliveries. It follows the units that are past the cut: in each tick
// they grow by no more than the room that crosses it, and they include all that are delivered.

part of cut

pub spec fn has_exits(network: Network, cut: Cut, tick: Int) -> Bool {
  every node, place in network.nodes {
    if place.is_exit { is_past(cut, tick, node) }
  }
}

pub spec fn has_capacity(network: Network, cut: Cut, most: Int) -> Bool {
  most == room_until(network, cut, cut.rows.size - 1)
    and room_on_edges(network, cut, cut.rows.size - 1) == 0
    and every tick in 0..cut.rows.size { waits_are_limited(network, cut, tick) }
}

pub spec fn passes_at(cut: Cut, tick: Int, node: Int) -> Bool {
  is_past(cut, tick, node) and not is_past(cut, tick - 1, node)
}

pub spec fn waits_are_limited(network: Network, cut: Cut, tick: Int) -> Bool {
  every node, place in network.nodes {
    if tick > 0 and passes_at(cut, tick, node) { place.waiting_limit is not none }
  }
}

// The room that crosses the cut.

pub spec fn room_on(network: Network, cut: Cut, tick: Int, edge: Int) -> Int {
  claim result >= 0

  link = network.edges.get(edge) else return 0
  crosses = not is_past(cut, tick, link.from) and is_past(cut, tick + link.transit, link.to)
  if crosses and not is_exit(network, link.from) { link.capacity } else { 0 }
}

pub spec fn room_at(network: Network, cut: Cut, tick: Int, node: Int) -> Int {
  claim result >= 0

  place = network.nodes.get(node) else return 0
  if not passes_at(cut, tick, node) { return 0 }
  if tick == 0 { place.supply } else { place.waiting_limit else 0 }
}

pub spec fn room_on_edges(network: Network, cut: Cut, tick: Int) -> Int {
  claim result >= 0

  range_list(0, network.edges.size).sum(edge => room_on(network, cut, tick, edge))
}

pub spec fn room_at_nodes(network: Network, cut: Cut, tick: Int) -> Int {
  claim result >= 0

  range_list(0, network.nodes.size).sum(node => room_at(network, cut, tick, node))
}

pub spec fn room_until(network: Network, cut: Cut, tick: Int) -> Int {
  decreases tick + 1

  if tick < 0 { return 0 }
  room_until(network, cut, tick - 1)
    + room_on_edges(network, cut, tick)
    + room_at_nodes(network, cut, tick)
}

// The units that are past the cut. One that's traveling counts as being where it will arrive.

pub spec fn sent_past(
  network: Network,
  cut: Cut,
  timetable: [List<Int>],
  tick: Int,
  edge: Int,
) -> Int {
  link = network.edges.get(edge) else return 0
  if is_past(cut, tick + link.transit, link.to) { sent(timetable, tick, edge) } else { 0 }
}

pub spec fn past_on(
  network: Network,
  cut: Cut,
  timetable: [List<Int>],
  tick: Int,
  edge: Int,
) -> Int {
  link = network.edges.get(edge) else return 0
  range_list(tick + 1 - link.transit, tick + 1)
    .sum(start => sent_past(network, cut, timetable, start, edge))
}

pub spec fn past_at(network: Network, cut: Cut, attempt: Attempt, tick: Int, node: Int) -> Int {
  if is_past(cut, tick, node) { attempt.units_at(network, tick, node) } else { 0 }
}

spec fn total_past(network: Network, cut: Cut, attempt: Attempt, tick: Int) -> Int {
  range_list(0, network.nodes.size).sum(node => past_at(network, cut, attempt, tick, node))
    + range_list(0, network.edges.size)
      .sum(edge => past_on(network, cut, attempt.timetable, tick, edge))
}

// The units that cross the cut in a tick, less those that cross back.

pub spec fn crossing_on(
  network: Network,
  cut: Cut,
  timetable: [List<Int>],
  tick: Int,
  edge: Int,
) -> Int {
  link = network.edges.get(edge) else return 0
  sent_past(network, cut, timetable, tick, edge)
    - if is_past(cut, tick, link.from) { sent(timetable, tick, edge) } else { 0 }
}

pub spec fn crossing_at(network: Network, cut: Cut, attempt: Attempt, tick: Int, node: Int) -> Int {
  (if is_past(cut, tick, node) { attempt.units_at(network, tick - 1, node) } else { 0 })
    - past_at(network, cut, attempt, tick - 1, node)
}

spec fn total_crossing(network: Network, cut: Cut, attempt: Attempt, tick: Int) -> Int {
  range_list(0, network.nodes.size).sum(node => crossing_at(network, cut, attempt, tick, node))
    + range_list(0, network.edges.size)
      .sum(edge => crossing_on(network, cut, attempt.timetable, tick, edge))
}

spec fn gain_past(
  network: Network,
  cut: Cut,
  timetable: [List<Int>],
  tick: Int,
  node: Int,
  edge: Int,
) -> Int {
  if is_past(cut, tick, node) { gain(network, timetable, tick, node, edge) } else { 0 }
}

spec fn gain_at(network: Network, cut: Cut, timetable: [List<Int>], tick: Int, node: Int) -> Int {
  range_list(0, network.edges.size)
    .sum(edge => gain_past(network, cut, timetable, tick, node, edge))
}

spec fn gain_from(network: Network, cut: Cut, timetable: [List<Int>], tick: Int, edge: Int) -> Int {
  range_list(0, network.nodes.size)
    .sum(node => gain_past(network, cut, timetable, tick, node, edge))
}

proof fn deliveries_are_past(network: Network, cut: Cut, attempt: Attempt, tick: Int) {
  require has_exits(network, cut, tick), attempt.is_legal(network, tick), tick >= 0
  claim attempt.delivered(network, tick) <= total_past(network, cut, attempt, tick)

  prove every edge in 0..network.edges.size {
    past_on(network, cut, attempt.timetable, tick, edge) >= 0
  }
}

proof fn nothing_is_past_at_first(network: Network, cut: Cut, attempt: Attempt) {
  claim total_past(network, cut, attempt, -1) == 0

  prove every edge in 0..network.edges.size {
    past_on(network, cut, attempt.timetable, -1, edge) == 0
  }
}

proof fn past_fits_room(network: Network, cut: Cut, attempt: Attempt, tick: Int) {
  require every row in 0..cut.rows.size { waits_are_limited(network, cut, row) }
  require attempt.is_legal(network, tick), tick >= -1
  decreases tick + 1
  claim total_past(network, cut, attempt, tick) <= room_until(network, cut, tick)

  if tick < 0 {
    nothing_is_past_at_first(network, cut, attempt)
  } else {
    past_fits_room(network, cut, attempt, tick - 1)
    past_grows_by_crossing(network, cut, attempt, tick)
    crossing_fits_room(network, cut, attempt, tick)
  }
}

proof fn crossing_fits_room(network: Network, cut: Cut, attempt: Attempt, tick: Int) {
  require waits_are_limited(network, cut, tick), attempt.is_legal(network, tick), tick >= 0
  claim total_crossing(network, cut, attempt, tick)
    <= room_on_edges(network, cut, tick) + room_at_nodes(network, cut, tick)

  prove every node in 0..network.nodes.size {
    crossing_at(network, cut, attempt, tick, node) <= room_at(network, cut, tick, node)
  }
}

proof fn past_fills_room(network: Network, cut: Cut, attempt: Attempt, last: Int) {
  require last >= -1, every tick in 0..=last { is_filled(network, cut, attempt, tick) }
  decreases last + 1
  claim total_past(network, cut, attempt, last) == room_until(network, cut, last)

  if last < 0 {
    nothing_is_past_at_first(network, cut, attempt)
  } else {
    past_fills_room(network, cut, attempt, last - 1)
    past_grows_by_crossing(network, cut, attempt, last)
    prove is_filled(network, cut, attempt, last)
  }
}

proof fn past_grows_by_crossing(network: Network, cut: Cut, attempt: Attempt, tick: Int) {
  require tick >= 0
  claim total_past(network, cut, attempt, tick)
    == total_past(network, cut, attempt, tick - 1) + total_crossing(network, cut, attempt, tick)

  timetable = attempt.timetable
  nodes = range_list(0, network.nodes.size)
  edges = range_list(0, network.edges.size)
  prove nodes.sum(node => past_at(network, cut, attempt, tick, node))
      == nodes.sum(node => past_at(network, cut, attempt, tick - 1, node))
        + nodes.sum(node => gain_at(network, cut, timetable, tick, node))
        + nodes.sum(node => crossing_at(network, cut, attempt, tick, node)) by {
    prove every node in nodes {
      past_at(network, cut, attempt, tick, node)
        == past_at(network, cut, attempt, tick - 1, node)
          + gain_at(network, cut, timetable, tick, node)
          + crossing_at(network, cut, attempt, tick, node)
    }
  }

  prove edges.sum(edge => past_on(network, cut, timetable, tick, edge))
      == edges.sum(edge => past_on(network, cut, timetable, tick - 1, edge))
        - edges.sum(edge => gain_from(network, cut, timetable, tick, edge))
        + edges.sum(edge => crossing_on(network, cut, timetable, tick, edge)) by {
    prove every edge in edges {
      past_on(network, cut, timetable, tick, edge)
        == past_on(network, cut, timetable, tick - 1, edge)
          - gain_from(network, cut, timetable, tick, edge)
          + crossing_on(network, cut, timetable, tick, edge)
    } by {
      edge_grows_by_crossing(network, cut, timetable, tick, edge)
    }
  }

  // What the nodes gain, the edges lose.
  sum_by_rows_or_columns(
    nodes,
    edges,
    (node, edge) => gain_past(network, cut, timetable, tick, node, edge),
    node => gain_at(network, cut, timetable, tick, node),
    edge => gain_from(network, cut, timetable, tick, edge),
  )
}

proof fn edge_grows_by_crossing(
  network: Network,
  cut: Cut,
  timetable: [List<Int>],
  tick: Int,
  edge: Int,
) {
  require 0 <= edge < network.edges.size
  claim past_on(network, cut, timetable, tick, edge)
    == past_on(network, cut, timetable, tick - 1, edge)
      - gain_from(network, cut, timetable, tick, edge)
      + crossing_on(network, cut, timetable, tick, edge)

  gains_at_ends(network, cut, timetable, tick, edge, network.nodes.size)
}

// An edge only changes the nodes at its two ends.
proof fn gains_at_ends(
  network: Network,
  cut: Cut,
  timetable: [List<Int>],
  tick: Int,
  edge: Int,
  count: Int,
) {
  require 0 <= edge < network.edges.size, count >= 0
  decreases count

  spec link = network.edges[edge]
  spec arriving = if link.to < count and is_past(cut, tick, link.to) {
    sent(timetable, tick - link.transit, edge)
  } else {
    0
  }

  spec leaving = if link.from < count and is_past(cut, tick, link.from) {
    sent(timetable, tick, edge)
  } else {
    0
  }

  claim range_list(0, count).sum(node => gain_past(network, cut, timetable, tick, node, edge))
    == arriving - leaving

  if count > 0 {
    gains_at_ends(network, cut, timetable, tick, edge, count - 1)
  }
}

// Room only adds up as time passes, and no more crosses after the cut's last row.
proof fn room_is_within_capacity(network: Network, cut: Cut, tick: Int) {
  spec last = cut.rows.size - 1

  require room_on_edges(network, cut, last) == 0, tick >= 0
  decreases max(tick - last, last - tick)

  claim room_until(network, cut, tick) <= room_until(network, cut, last)

  if tick < last {
    room_is_within_capacity(network, cut, tick + 1)
  } else if tick > last {
    room_is_within_capacity(network, cut, tick - 1)
    prove every edge in 0..network.edges.size {
      room_on(network, cut, tick, edge) == room_on(network, cut, last, edge)
    }

    prove every node in 0..network.nodes.size { room_at(network, cut, tick, node) == 0 }
  }
}
