// Networks and measures that the tests of directions share.

import quickest { Directions, Group, Network, Schedule, Step, give_directions }

pub fn directions_for(network: Network, horizon_limit: Int = 1000) -> Directions {
  :finished(directions) = give_directions(network, horizon_limit) else panic("it didn't finish")
  directions
}

// Has each room's supply and waiting limit, and then one exit. An edge is (from, to, transit,
// capacity).
pub fn venue(rooms: [(Int, Int?)], edges: [(Int, Int, Int, Int)]) -> Network {
  var network = Network.new()
  for (supply, waiting_limit) in rooms { _ = network.add_node(supply, waiting_limit) }
  _ = network.add_exit()
  for (from, to, transit, capacity) in edges { _ = network.add_edge(from, to, transit, capacity) }
  network
}

// The same network, with these priorities on its first nodes. An exit's is ignored.
pub fn with_priorities(plain: Network, priorities: [Int]) -> Network {
  var network = Network.new()
  for node, place in plain.nodes {
    if place.is_exit {
      _ = network.add_exit()
    } else {
      _ = network.add_node(place.supply, place.waiting_limit, priorities.get(node) else 0)
    }
  }

  for edge in plain.edges {
    _ = network.add_edge(edge.from, edge.to, edge.transit, edge.capacity)
  }

  network
}

// A step is (edge, tick).
pub fn group(start: Size, units: Int, steps: [(Size, Size)], exit: Size, out_at: Int) -> Group {
  Group { start, units, steps: steps.map(((edge, tick)) => Step { edge, tick }), exit, out_at }
}

pub fn travel_and_crossings(network: Network, schedule: Schedule) -> (Int, Int) {
  var travel = 0, crossings = 0
  for row in schedule.departures {
    for edge, units in row {
      travel += units * network.edges[edge].transit
      crossings += units
    }
  }

  (travel, crossings)
}
