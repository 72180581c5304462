// Holds `give_directions` to a few seconds on small networks that take many ticks.

import quickest { Network }
import random
import /support/timed { a_few_seconds, check_cost, check_curve, directions_within }
import /support/venues { venue }

fn check_three_rooms() {
  network = venue(
    [(60_000, none), (60_000, none), (60_000, none)],
    [(0, 3, 1, 1), (2, 3, 1, 1), (1, 0, 1, 2), (1, 2, 2, 2), (0, 1, 1, 2), (2, 1, 2, 2)],
  )
  found = directions_within(a_few_seconds, network)
  check_curve(found.schedule, finish: 90_000, tick => 2 * tick)
  check_cost(network, found, travel: 270_000, crossings: 240_000)
  if found.routes.map(route => route.units) != [60_000, 30_000, 30_000, 60_000] {
    panic("half of the middle room should go each way")
  }
}

fn check_a_conveyor() {
  var rooms: List<(Int, Int?)> = List.filled(300, (10, 0))
  var edges = List.filled_by(300, feeder => (Int(feeder), 300, 0, 10))
  rooms.append([(0, 0), (0, 0)])
  edges.append([(300, 301, 1, 3000), (301, 300, 1, 3000), (300, 302, 1, 3)])
  network = venue(rooms, edges)
  found = directions_within(a_few_seconds, network)
  check_curve(found.schedule, finish: 1999, tick => 3 * tick.ceil_div(2))
  check_cost(network, found, travel: 3_000_000, crossings: 3_003_000)
}

// A few full rooms are joined by narrow two-way passages, and the first and last have doors.
fn random_rooms(edit rng: random.Rng) -> Network {
  count = 3 + rng.below(4)
  var rooms = List<(Int, Int?)>(), edges = List<(Int, Int, Int, Int)>()
  for room in 0..count {
    crowd = 30_000 + rng.below(30_000)
    rooms.push((crowd, if rng.below(3) == 0 { crowd } else { none }))
    if room == 0 { continue }
    (other, transit, width) = (rng.below(room), rng.below(9), 1 + rng.below(4))
    edges.append([(room, other, transit, width), (other, room, transit, width)])
  }

  for room in [0, count - 1] {
    edges.push((room, count, 1 + rng.below(3), 1 + rng.below(3)))
  }

  venue(rooms, edges)
}

// Feeders that can each hold `held` spill onto a loop that has little or no room to wait.
fn random_conveyor(edit rng: random.Rng, held: Int) -> Network {
  (feeders, stations) = (200 + rng.below(200), 2 + rng.below(2))
  var rooms = List<(Int, Int?)>(), edges = List<(Int, Int, Int, Int)>()
  for feeder in 0..feeders {
    load = 5 + rng.below(10)
    rooms.push((load, held))
    edges.push((feeder, feeders, rng.below(2), load))
  }

  for station in 0..stations {
    rooms.push((0, if rng.below(3) == 0 { 2 } else { 0 }))
    edges.push((feeders + station, feeders + (station + 1) % stations, 1, 10_000))
  }

  edges.push((feeders + rng.below(stations), feeders + stations, 1, 2 + rng.below(2)))
  venue(rooms, edges)
}

fn main() {
  var rng = random.new(1)
  for held in [0, 0, 0, 0, 1, 2, 4] {
    // Those whose feeders hold some take up to ten seconds, and would take a minute without leaps.
    limit = if held == 0 { a_few_seconds } else { 40s }
    _ = directions_within(limit, random_conveyor(edit rng, held))
    _ = directions_within(a_few_seconds, random_rooms(edit rng))
  }

  check_three_rooms()
  check_a_conveyor()
}
