// The floors that the benchmark and test/uneven_floors.stet share.

import quickest { Network }
import random

// A square floor with two-way passages, a crowd in every `spacing`th room, and exits along one
// wall.
pub fn floor(side: Int, spacing: Int, crowd: Int, exit_count: Int, seed: u64 = 1) -> Network {
  var network = Network.new(), rng = random.new(seed)
  for room in 0..side * side {
    _ = network.add_node(if room % spacing == 0 { crowd } else { 0 }, waiting_limit: crowd)
  }

  for room in 0..side * side {
    if room % side > 0 { join(edit network, edit rng, room, room - 1) }
    if room >= side { join(edit network, edit rng, room, room - side) }
  }

  for door in 0..exit_count {
    street = network.add_exit()
    _ = network.add_edge(side * side - 1 - door * side / exit_count, street, 1, capacity: 20)
  }

  network
}

pub fn join(edit network: Network, edit rng: random.Rng, one: Int, other: Int) {
  transit = 1 + rng.below(5)
  capacity = 1 + rng.below(10)
  _ = network.add_edge(one, other, transit, capacity)
  _ = network.add_edge(other, one, transit, capacity)
}

// Multiplies every quantity by 1,000, and adds to each edge's capacity its number modulo 1,000.
pub fn in_uneven_thousandths(round: Network) -> Network {
  var network = Network.new()
  for node in round.nodes {
    limit = node.waiting_limit.map(units => units * 1000)
    _ = if node.is_exit { network.add_exit() } else { network.add_node(node.supply * 1000, limit) }
  }

  for number, edge in round.edges {
    _ = network.add_edge(edge.from, edge.to, edge.transit, edge.capacity * 1000 + number % 1000)
  }

  network
}
