// Holds both calls to a few seconds where crowds have to queue on their way out.

import quickest { Network }
import random
import ./support/timed {
  a_few_seconds, check_cost, check_curve, directions_within, schedule_within, venue,
}

fn check_many_rooms_and_one_hall() {
  var rooms: List<(Int, Int?)> = List.filled(2000, (10, 0))
  var edges = List.filled_by(2000, room => (Int(room), 2000, 1, 10))
  rooms.push((0, none))
  edges.push((2000, 2001, 1, 10))
  network = venue(rooms, edges)
  check_curve(
    schedule_within(a_few_seconds, network),
    finish: 2001,
    tick => max(10 * (tick - 1), 0),
  )
  check_cost(network, directions_within(a_few_seconds, network), travel: 40_000, crossings: 40_000)
}

// Most of each room's crowd has to leave at once. The hall takes roughly this many ticks to clear.
fn random_hall(edit rng: random.Rng, count: Size, ticks: Int) -> Network {
  door = 1 + rng.below(20)
  var rooms = List<(Int, Int?)>(), edges = List<(Int, Int, Int, Int)>()
  for room in 0..count {
    crowd = 1 + rng.below(2 * door * ticks / count)
    rooms.push((crowd, rng.below(2) * rng.below(1 + crowd / 2)))
    edges.push((room, count, rng.below(10), crowd))
  }

  rooms.push((0, none))
  edges.push((count, count + 1, rng.below(10), door))
  venue(rooms, edges)
}

// Neither room can fill the door alone, so one has to send units ahead while the other empties.
fn random_shared_door(edit rng: random.Rng) -> Network {
  (wide, narrow) = (5 + rng.below(10), 1 + rng.below(4))
  venue(
    [(wide * 80_000, none), (narrow * 100_000, none), (0, none)],
    [(0, 2, rng.below(1000), wide), (1, 2, rng.below(1000), narrow), (2, 3, 1, wide + narrow - 1)],
  )
}

fn main() {
  var rng = random.new(1)
  for (count, ticks) in [(10, 100_000), (100, 10_000), (1000, 2000)] {
    _ = directions_within(a_few_seconds, random_hall(edit rng, count, ticks))
    _ = directions_within(a_few_seconds, random_shared_door(edit rng))
  }

  check_many_rooms_and_one_hall()
}
