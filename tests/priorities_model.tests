// Holds priorities to their rules, on random networks.

import quickest { give_directions, solve }
import random
import ./stewards { check_groups, check_routes }
import ./answers { directions_for }
import /support/random_networks { network_of_any_kind }
import /support/variations { with_priorities }

// There are only a few, so that ties are common.
fn any_priority(edit rng: random.Rng) -> Int { [0, 1, 2, Int.max_value()][rng.below(4)] }

test "if all units have the same priority, directions are exactly those with no priorities" {
  var rng = random.new(u64(each(0..10)))
  for _ in 0..50 {
    plain = network_of_any_kind(edit rng)
    shared_by_all = any_priority(edit rng)
    priorities =
      plain.nodes.map(node => if node.supply > 0 { shared_by_all } else { any_priority(edit rng) })
    expect give_directions(with_priorities(plain, priorities), 100) == give_directions(plain, 100)
  }
}

test "priorities are followed, and change nothing but the groups and routes" {
  var rng = random.new(u64(each(0..20)))
  for _ in 0..100 {
    plain = network_of_any_kind(edit rng)
    network = with_priorities(plain, plain.nodes.map(_ => any_priority(edit rng)))
    horizon_limit = rng.below(100)
    expect solve(network, horizon_limit) == solve(plain, horizon_limit)
    match give_directions(plain, horizon_limit) {
      :finished(expected) => {
        found = directions_for(network, horizon_limit)
        expect found.schedule == expected.schedule and found.bottleneck == expected.bottleneck
        check_groups(network, found)
        check_routes(found)
      }
      :horizon_reached(expected) => {
        expect give_directions(network, horizon_limit) == :horizon_reached(expected)
      }
    }
  }
}
