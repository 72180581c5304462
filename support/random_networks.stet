// Random networks that are small enough for the plain models in tests/.

import quickest { Network }
import random
import ./venues { venue }

// It may have loops, parallel edges, closed edges, edges out of exits and overfull nodes.
pub fn random_network(edit rng: random.Rng) -> Network {
  var network = Network.new()
  for _ in 0..1 + rng.below(8) {
    supply = if rng.below(2) == 0 { rng.below(12) } else { 0 }
    _ = network.add_node(supply, if rng.below(2) == 0 { rng.below(6) } else { none })
  }

  for _ in 0..1 + rng.below(2) { _ = network.add_exit() }

  size = network.nodes.size
  transits = 1 + rng.below(6)
  for _ in 0..size + rng.below(5 * size) {
    _ = network.add_edge(rng.below(size), rng.below(size), rng.below(transits), rng.below(5))
  }

  network
}

// Most nodes have a way out, and little room to wait, so paths have to reroute earlier units.
pub fn crowded_network(edit rng: random.Rng) -> Network {
  var network = Network.new()
  for _ in 0..1 + rng.below(3) { _ = network.add_exit() }
  for _ in 0..20 + rng.below(30) {
    supply = if rng.below(4) == 0 { rng.below(30) } else { 0 }
    limit = if rng.below(4) == 0 { none } else { max(supply + rng.below(5) - 1, 0) }
    node = network.add_node(supply, limit)
    _ = network.add_edge(node, rng.below(node), rng.below(4), 1 + rng.below(4))
  }

  size = network.nodes.size
  for _ in 0..2 * size {
    _ = network.add_edge(rng.below(size), rng.below(size), rng.below(4), rng.below(4))
  }

  network
}

// A few large crowds share narrow doors. Some rooms start over their limit, and some hold nobody.
pub fn queuing_network(edit rng: random.Rng) -> Network {
  var network = Network.new()
  rooms = 2 + rng.below(5)
  for _ in 0..rooms {
    supply = rng.below(2) * rng.below(120)
    limits: List<Int?> = [none, none, supply, max(supply - rng.below(40), 0)]
    _ = network.add_node(supply, limits[rng.below(4)])
  }

  for room in 1..rooms {
    (other, transit) = (rng.below(room), rng.below(4))
    capacity = if rng.below(2) == 0 { 100 } else { 1 + rng.below(3) }
    _ = network.add_edge(room, other, transit, capacity)
    if rng.below(4) > 0 { _ = network.add_edge(other, room, transit, capacity) }
  }

  street = network.add_exit()
  for room in [0, rng.below(rooms)] {
    _ = network.add_edge(room, street, rng.below(3), 1 + rng.below(2))
  }

  network
}

pub fn mostly_instant_network(edit rng: random.Rng) -> Network {
  var network = Network.new()
  _ = network.add_exit()
  for _ in 1..12 {
    supply = if rng.below(3) == 0 { rng.below(30) } else { 0 }
    _ = network.add_node(supply, if rng.below(2) == 0 { max(supply - 1, 0) } else { none })
  }

  for _ in 0..60 {
    _ = network.add_edge(rng.below(12), rng.below(12), rng.below(5) / 4, 1 + rng.below(4))
  }

  network
}

pub fn network_of_any_kind(edit rng: random.Rng) -> Network {
  match rng.below(3) {
    0 => random_network(edit rng)
    1 => crowded_network(edit rng)
    else => mostly_instant_network(edit rng)
  }
}

// No node has a waiting limit, and most edges take no time, so paths can cross to make loops.
pub fn network_with_instant_loops(edit rng: random.Rng) -> Network {
  var network = Network.new()
  _ = network.add_exit()
  for _ in 1..16 {
    _ = network.add_node(if rng.below(4) == 0 { rng.below(60) } else { 0 })
  }

  for _ in 0..70 {
    _ = network.add_edge(rng.below(16), rng.below(16), rng.below(5) / 4, 1 + rng.below(4))
  }

  network
}

// It has 60 nodes, joined both ways, and some large crowds. It can always be emptied.
pub fn larger_network(edit rng: random.Rng) -> Network {
  var network = Network.new()
  for _ in 0..2 { _ = network.add_exit() }
  for _ in 2..60 {
    supply = if rng.below(5) == 0 { rng.below(400) } else { 0 }
    node = network.add_node(supply, waiting_limit: supply + rng.below(4))
    for _ in 0..2 {
      other = rng.below(node)
      _ = network.add_edge(node, other, rng.below(6), 1 + rng.below(5))
      _ = network.add_edge(other, node, rng.below(6), 1 + rng.below(5))
    }
  }

  network
}

// Feeders that can hold a few units spill onto a loop that can't, which makes the search leap.
pub fn conveyor(edit rng: random.Rng) -> Network {
  feeders = 2 + rng.below(4)
  var rooms: List<(Int, Int?)> = [(0, 0), (0, rng.below(4) / 3)]
  var edges: List<(Int, Int, Int, Int)> = [
    (0, 1, 1, 200),
    (1, 0, 1 + rng.below(2), 200),
    (0, feeders + 2, 1, 1),
  ]
  for feeder in 2..feeders + 2 {
    rooms.push((20 + rng.below(20), rng.below(15)))
    edges.push((feeder, rng.below(2), rng.below(2), 40))
  }

  venue(rooms, edges)
}
