// Networks and measures that the tests of directions share.

import quickest { Directions, Network, Schedule, give_directions }

pub fn directions_for(network: Network, horizon_limit: Int = 1000) -> Directions {
  :finished(directions) = give_directions(network, horizon_limit) else panic("it didn't finish")
  directions
}

// Has each room's supply and waiting limit, and then one exit. An edge is (from, to, transit,
// capacity).
pub fn venue(rooms: [(Int, Int?)], edges: [(Int, Int, Int, Int)]) -> Network {
  var network = Network.new()
  for (supply, waiting_limit) in rooms { _ = network.add_node(supply, waiting_limit) }
  _ = network.add_exit()
  for (from, to, transit, capacity) in edges { _ = network.add_edge(from, to, transit, capacity) }
  network
}

pub fn travel_and_crossings(network: Network, schedule: Schedule) -> (Int, Int) {
  var travel = 0, crossings = 0
  for row in schedule.departures {
    for edge, units in row {
      travel += units * network.edges[edge].transit
      crossings += units
    }
  }

  (travel, crossings)
}
