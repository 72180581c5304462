// Holds `solve` to its time on floors whose capacities aren't round numbers.

import quickest { Network }
import random
import /bench/floors { floor, in_uneven_thousandths }
import ./support/timed { schedule_within }

fn check_a_few_halls() {
  network = in_uneven_thousandths(floor(side: 30, spacing: 200, crowd: 8000, exit_count: 4))
  finish = schedule_within(30s, network).finish
  if finish != 709 { panic("it finished at tick {finish}") }
}

// Another such floor, counted in these parts of a unit, with a fraction added to every quantity.
fn random_floor(seed: u64, parts: Int) -> Network {
  var network = Network.new(), rng = random.new(seed)
  round = floor(side: 30, spacing: 180 + rng.below(40), crowd: 8000, exit_count: 4, seed)
  for node in round.nodes {
    fraction = rng.below(parts)
    supply = if node.supply > 0 { node.supply * parts + fraction } else { 0 }
    limit = node.waiting_limit.map(units => units * parts + fraction)
    _ = if node.is_exit { network.add_exit() } else { network.add_node(supply, limit) }
  }

  for edge in round.edges {
    _ = network.add_edge(edge.from, edge.to, edge.transit, edge.capacity * parts + rng.below(parts))
  }

  network
}

fn main() {
  for seed, parts in [1_000_000_000_000, 100] {
    _ = schedule_within(60s, random_floor(u64(seed), parts))
  }

  check_a_few_halls()
}
