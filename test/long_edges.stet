// Holds both calls to a few seconds where backlogs drain along very long edges.

import random
import /support/timed { a_few_seconds, check_curve, directions_within, plan_within }
import /support/venues { venue }

fn check_a_days_trip() {
  network = venue([(500_000, none)], [(0, 1, 86_400, 1)])
  planned = plan_within(a_few_seconds, network).schedule
  check_curve(planned, finish: 586_399, tick => max(tick - 86_399, 0))
  if planned.departures[..500_000].any(row => row != [1]) { panic("one should set out each tick") }
  if directions_within(a_few_seconds, network).schedule.departures != planned.departures {
    panic("there's only one schedule")
  }
}

// Each backlog has its own trip of two edges, so it gets out as fast as the narrower one allows.
fn check_random_trips(edit rng: random.Rng) {
  count = 1 + rng.below(3)
  var rooms = List<(Int, Int?)>(), edges = List<(Int, Int, Int, Int)>(), trips = List<Trip>()
  for backlog in 0..2 * count by 2 {
    (first, second) = (rng.below(60_000), rng.below(60_000))
    (width, other_width) = (1 + rng.below(3), 1 + rng.below(3))
    rate = min(width, other_width)
    supply = rate * 100_000 + rng.below(50_000)
    rooms.push((supply, if rng.below(2) == 0 { supply } else { none }))
    rooms.push((0, if rng.below(2) == 0 { 0 } else { none }))
    edges.push((backlog, backlog + 1, first, width))
    edges.push((backlog + 1, 2 * count, second, other_width))
    trips.push(Trip { supply, transit: first + second, rate })
  }

  finish = trips.map(trip => trip.finish()).max() else panic("there's a trip")
  found = directions_within(a_few_seconds, venue(rooms, edges))
  check_curve(found.schedule, finish, tick => trips.sum(trip => trip.out_by(tick)))
}

type Trip { supply: Int, transit: Int, rate: Int }

fn Trip.finish(self) -> Int { @transit + @supply.ceil_div(@rate) - 1 }

fn Trip.out_by(self, tick: Int) -> Int { ((tick + 1 - @transit) * @rate).clamp(0, @supply) }

fn main() {
  var rng = random.new(1)
  for _ in 0..4 { check_random_trips(edit rng) }

  check_a_days_trip()
}
