// Holds `give_directions` to a few seconds on small networks that take many ticks.

import ./support/timed { a_few_seconds, check_cost, check_curve, directions_within, venue }

fn check_three_rooms() {
  network = venue(
    [(60_000, none), (60_000, none), (60_000, none)],
    [(0, 3, 1, 1), (2, 3, 1, 1), (1, 0, 1, 2), (1, 2, 2, 2), (0, 1, 1, 2), (2, 1, 2, 2)],
  )
  found = directions_within(a_few_seconds, network)
  check_curve(found.schedule, finish: 90_000, tick => 2 * tick)
  check_cost(network, found, travel: 270_000, crossings: 240_000)
  if found.routes.map(route => route.units) != [60_000, 30_000, 30_000, 60_000] {
    panic("half of the middle room should go each way")
  }
}

fn check_a_conveyor() {
  var rooms: List<(Int, Int?)> = List.filled(300, (10, 0))
  var edges = List.filled_by(300, feeder => (Int(feeder), 300, 0, 10))
  rooms.append([(0, 0), (0, 0)])
  edges.append([(300, 301, 1, 3000), (301, 300, 1, 3000), (300, 302, 1, 3)])
  network = venue(rooms, edges)
  found = directions_within(a_few_seconds, network)
  check_curve(found.schedule, finish: 1999, tick => 3 * tick.ceil_div(2))
  check_cost(network, found, travel: 3_000_000, crossings: 3_003_000)
}

fn main() {
  check_three_rooms()
  check_a_conveyor()
}
