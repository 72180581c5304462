// Adds up what directions cost, for the tests and the scripts.

import quickest { Network, Route, Schedule }

// The totals can be more than an Int holds.
pub fn travel_and_crossings(network: Network, schedule: Schedule) -> (i128, i128) {
  add_up(network, schedule.departures)
}

pub fn travel_and_crossings_of_routes(network: Network, routes: [Route]) -> (i128, i128) {
  var row = List.filled(network.edges.size, 0)
  for route in routes {
    for edge in route.edges { row[edge] += route.units }
  }

  add_up(network, [row])
}

// Each row has the units that set out along each edge.
fn add_up(network: Network, rows: [List<Int>]) -> (i128, i128) {
  var travel: i128 = 0, crossings: i128 = 0
  for row in rows {
    for edge, units in row {
      travel += i128(units) * network.edges[edge].transit
      crossings += units
    }
  }

  (travel, crossings)
}
