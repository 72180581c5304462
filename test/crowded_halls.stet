// Holds both calls to a few seconds where crowds have to queue on their way out.

import quickest { Network }
import random
import /support/timed { a_few_seconds, check_cost, check_curve, directions_within, plan_within }
import /support/venues { venue }

fn check_many_rooms_and_one_hall() {
  var rooms: List<(Int, Int?)> = List.filled(2000, (10, 0))
  var edges = List.filled_by(2000, room => (Int(room), 2000, 1, 10))
  rooms.push((0, none))
  edges.push((2000, 2001, 1, 10))
  network = venue(rooms, edges)
  check_curve(
    plan_within(a_few_seconds, network).schedule,
    finish: 2001,
    tick => max(10 * (tick - 1), 0),
  )
  check_cost(network, directions_within(a_few_seconds, network), travel: 40_000, crossings: 40_000)
}

// Most of each room's crowd has to leave at once. The hall takes roughly this many ticks to clear.
fn random_hall(edit rng: random.Rng, count: Size, ticks: Int) -> Network {
  door = 1 + rng.below(20)
  var rooms = List<(Int, Int?)>(), edges = List<(Int, Int, Int, Int)>()
  for room in 0..count {
    crowd = 1 + rng.below(2 * door * ticks / count)
    rooms.push((crowd, rng.below(2) * rng.below(1 + crowd / 2)))
    edges.push((room, count, rng.below(10), crowd))
  }

  rooms.push((0, none))
  edges.push((count, count + 1, rng.below(10), door))
  venue(rooms, edges)
}

// Neither room can fill the door alone, so one has to send units ahead while the other empties.
fn random_shared_door(edit rng: random.Rng) -> Network {
  (wide, narrow) = (5 + rng.below(10), 1 + rng.below(4))
  venue(
    [(wide * 80_000, none), (narrow * 100_000, none), (0, none)],
    [(0, 2, rng.below(1000), wide), (1, 2, rng.below(1000), narrow), (2, 3, 1, wide + narrow - 1)],
  )
}

// Six full rooms, of which the first and last have doors. Each passage is (other room, transit,
// capacity), for rooms 1 to 5, and goes both ways. Each door is (transit, capacity).
fn check_six_rooms(rooms: [(Int, Int?)], passages: [(Int, Int, Int)], doors: [(Int, Int)]) {
  var edges = List.filled_by(5, at => (at + 1, passages[at].0, passages[at].1, passages[at].2))
  edges.append(edges.map(((from, to, transit, capacity)) => (to, from, transit, capacity)))
  for at, (transit, capacity) in doors { edges.push((5 * at, 6, transit, capacity)) }

  _ = plan_within(a_few_seconds, venue(rooms, edges))
}

// These were found among random ones.
fn check_awkward_rooms() {
  // A path of thousands of moves keeps delivering, so no search is needed.
  check_six_rooms(
    [
      (43_284, none),
      (39_894, none),
      (53_828, none),
      (34_610, none),
      (43_637, none),
      (41_270, none),
    ],
    [(0, 6, 1), (0, 0, 3), (1, 5, 1), (3, 6, 1), (2, 6, 3)],
    [(1, 2), (1, 1)],
  )

  // A guided search gets to the last supply far sooner than a survey does, and passes parked units.
  check_six_rooms(
    [
      (40_437, 40_437),
      (59_480, none),
      (41_303, 41_303),
      (54_043, none),
      (57_488, 57_488),
      (40_208, 40_208),
    ],
    [(0, 7, 4), (1, 0, 2), (0, 3, 3), (2, 1, 1), (3, 6, 1)],
    [(3, 1), (2, 1)],
  )

  // Large and small gatherings come by turns.
  check_six_rooms(
    [
      (48_024, none),
      (57_820, none),
      (50_546, 50_546),
      (55_496, none),
      (40_034, none),
      (51_267, none),
    ],
    [(0, 7, 4), (0, 0, 1), (2, 7, 4), (1, 7, 4), (1, 7, 4)],
    [(1, 1), (1, 2)],
  )
}

fn main() {
  var rng = random.new(1)
  for (count, ticks) in [(10, 100_000), (100, 10_000), (1000, 2000)] {
    _ = directions_within(a_few_seconds, random_hall(edit rng, count, ticks))
    _ = directions_within(a_few_seconds, random_shared_door(edit rng))
  }

  check_many_rooms_and_one_hall()
  check_awkward_rooms()
}
