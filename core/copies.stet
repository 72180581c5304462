// A copy of each node for each tick, and the units that are sent between those copies.
//
// An arrival curve doesn't say which exit a unit takes, so all the exits are one extra node, the
// outside. A node's copies are numbered in a row, so one list of arcs serves them all.

import ./cost { Cost }
import ./links { can_be_used }
import ./network { Network }

// A way to send units from a copy: along an edge, by waiting, or by taking one of those back.
pub data Arc {
  // How far on the copy that it leads to is numbered.
  shift: Int,
  // The copy for tick 0 of the node that it leads to.
  first_end: Size,
  // How far on its units are counted in `sent`.
  slot_shift: Int,
  capacity: Int,
  cost: Cost,
  is_undo: Bool,
}

pub fn Arc.is_waiting(self) -> Bool { @cost.crossings == 0 }

pub type Copies {
  pub readonly count: Size,
  arcs: List<List<Arc>>,
  // The units on each edge in each tick, and then those that wait at each node.
  sent: List<Int>,
  ticks: Size,
}

pub fn Copies.new(network: Network, ticks: Size) -> Copies {
  width = network.nodes.size + 1
  var copies = Copies {
    count: ticks * width,
    arcs: List.filled(width, List<Arc>()),
    sent: List.filled(ticks * (network.edges.size + network.nodes.size), 0),
    ticks,
  }

  for edge, link in network.edges {
    if not can_be_used(network, link) or link.transit >= ticks { continue }
    to = if network.nodes[link.to].is_exit { network.nodes.size } else { link.to }
    cost = Cost { travel: link.transit, crossings: 1 }
    copies.connect(link.from, to, link.transit, edge, link.capacity, cost)
  }

  for node, place in network.nodes {
    if place.is_exit { continue }
    limit = place.waiting_limit else network.total_supply
    if limit == 0 { continue }
    copies.connect(node, node, ticks: 1, network.edges.size + node, limit, Cost {})
  }

  copies
}

// Adds an arc, and the one that takes it back.
fn Copies.connect(
  edit self,
  from: Size,
  to: Size,
  ticks: Int,
  row: Size,
  capacity: Int,
  cost: Cost,
) {
  (start, end) = (@of_node(0, from), @of_node(ticks, to))
  @arcs[from].push(Arc {
    shift: end - start,
    first_end: @of_node(0, to),
    slot_shift: row * @ticks - start,
    capacity,
    cost,
    is_undo: false,
  })

  @arcs[to].push(Arc {
    shift: start - end,
    first_end: start,
    slot_shift: row * @ticks - end,
    capacity,
    cost: Cost {}.minus(cost),
    is_undo: true,
  })
}

// Turns every arc round, so that to send units along one is to have them come the other way.
pub fn Copies.mirror(edit self) {
  for edit arcs in @arcs {
    for edit arc in arcs {
      arc.is_undo = not arc.is_undo
      arc.cost = Cost {}.minus(arc.cost)
    }
  }
}

pub fn Copies.of_node(self, tick: Size, node: Size) -> Size { node * @ticks + tick }

pub fn Copies.of_outside(self, tick: Size) -> Size { @of_node(tick, @arcs.size - 1) }

pub fn Copies.arcs_from(self, here: Size) -> [Arc] { @arcs[here / @ticks] }

// The copy that an arc leads to, unless that's before the first tick or after the last.
pub fn Copies.end_of(self, here: Size, arc: Arc) -> Size? {
  there = here + arc.shift
  if arc.first_end <= there < arc.first_end + @ticks { there } else { none }
}

// How many more units can go along an arc.
pub fn Copies.room(self, here: Size, arc: Arc) -> Int {
  units = @sent[here + arc.slot_shift]
  if arc.is_undo { units } else { arc.capacity - units }
}

// How many more units can come the other way.
pub fn Copies.room_back(self, here: Size, arc: Arc) -> Int { arc.capacity - @room(here, arc) }

pub fn Copies.send(edit self, here: Size, arc: Arc, units: Int) {
  @sent[here + arc.slot_shift] += if arc.is_undo { -units } else { units }
}

pub fn Copies.timetable(self, network: Network) -> List<List<Int>> {
  List.filled_by(
    @ticks,
    tick => List.filled_by(network.edges.size, edge => @sent[edge * @ticks + tick]),
  )
}
