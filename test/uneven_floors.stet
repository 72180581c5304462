// Holds `solve` to its time on floors whose capacities aren't round numbers.

import quickest { Network, Node }
import random
import /support/variations { in_uneven_thousandths, rebuilt }
import /support/venues { floor }
import /support/timed { plan_within }

fn check_a_few_halls() {
  network = in_uneven_thousandths(floor(side: 30, spacing: 200, crowd: 8000, exit_count: 4))
  finish = plan_within(30s, network).schedule.finish
  if finish != 709 { panic("it finished at tick {finish}") }
}

// Another such floor, counted in these parts of a unit, with a fraction added to every quantity.
fn random_floor(seed: u64, parts: Int) -> Network {
  var rng = random.new(seed)
  round = floor(side: 30, spacing: 180 + rng.below(40), crowd: 8000, exit_count: 4, seed)
  fractions = round.nodes.map(_ => rng.below(parts))
  rebuilt(
    round,
    (node, place) => Node {
      ..place,
      supply: if place.supply > 0 { place.supply * parts + fractions[node] } else { 0 },
      waiting_limit: place.waiting_limit.map(units => units * parts + fractions[node]),
    },
    (_, link) => link.capacity * parts + rng.below(parts),
  )
}

fn main() {
  for seed, parts in [1_000_000_000_000, 100] {
    _ = plan_within(60s, random_floor(u64(seed), parts))
  }

  check_a_few_halls()
}
