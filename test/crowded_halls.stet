// Holds both calls to a few seconds where crowds have to queue on their way out.

import ./support/timed {
  a_few_seconds, check_cost, check_curve, directions_within, schedule_within, venue,
}

fn check_many_rooms_and_one_hall() {
  var rooms: List<(Int, Int?)> = List.filled(2000, (10, 0))
  var edges = List.filled_by(2000, room => (Int(room), 2000, 1, 10))
  rooms.push((0, none))
  edges.push((2000, 2001, 1, 10))
  network = venue(rooms, edges)
  check_curve(
    schedule_within(a_few_seconds, network),
    finish: 2001,
    tick => max(10 * (tick - 1), 0),
  )
  check_cost(network, directions_within(a_few_seconds, network), travel: 40_000, crossings: 40_000)
}

fn main() { check_many_rooms_and_one_hall() }
