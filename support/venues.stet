// Networks of a given shape, for the tests, the scripts and the benchmark.

import quickest { Network }
import random

// Has each room's supply and waiting limit, and then one exit. An edge is (from, to, transit,
// capacity).
pub fn venue(rooms: [(Int, Int?)], edges: [(Int, Int, Int, Int)]) -> Network {
  var network = Network.new()
  for (supply, waiting_limit) in rooms { _ = network.add_node(supply, waiting_limit) }
  _ = network.add_exit()
  for (from, to, transit, capacity) in edges { _ = network.add_edge(from, to, transit, capacity) }
  network
}

// A ring of concourse nodes, each with its own section. Every eighth has a gate to the exit.
pub fn stadium(sections: Int, crowd: Int) -> Network {
  var network = Network.new()
  for _ in 0..sections { _ = network.add_node(waiting_limit: 200) }
  street = network.add_exit()
  for concourse in 0..sections {
    next = (concourse + 1) % sections
    _ = network.add_edge(concourse, next, transit: 15, capacity: 6)
    _ = network.add_edge(next, concourse, transit: 15, capacity: 6)
    section = network.add_node(supply: crowd)
    _ = network.add_edge(section, concourse, transit: 20, capacity: 2)
    if concourse % 8 == 0 {
      _ = network.add_edge(concourse, street, transit: 10, capacity: 9)
    }
  }

  network
}

// A square floor with two-way passages, a crowd in every `spacing`th room, and exits along one
// wall.
pub fn floor(side: Int, spacing: Int, crowd: Int, exit_count: Int, seed: u64 = 1) -> Network {
  var network = Network.new(), rng = random.new(seed)
  for room in 0..side * side {
    _ = network.add_node(if room % spacing == 0 { crowd } else { 0 }, waiting_limit: crowd)
  }

  for room in 0..side * side {
    if room % side > 0 { join(edit network, edit rng, room, room - 1) }
    if room >= side { join(edit network, edit rng, room, room - side) }
  }

  for door in 0..exit_count {
    street = network.add_exit()
    _ = network.add_edge(side * side - 1 - door * side / exit_count, street, 1, capacity: 20)
  }

  network
}

pub fn join(edit network: Network, edit rng: random.Rng, one: Int, other: Int) {
  transit = 1 + rng.below(5)
  capacity = 1 + rng.below(10)
  _ = network.add_edge(one, other, transit, capacity)
  _ = network.add_edge(other, one, transit, capacity)
}
