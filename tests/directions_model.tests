// Compares `give_directions` with `solve`, and with a plain version, which builds the whole network
// of copies and gives it to the graph library's least-cost flow.

import graph
import quickest { Network, give_directions, solve }
import random
import ./model { Arc, arcs_until, check_fullness, check_schedule, copy_of, sink, source }
import ./stewards { check_groups, check_routes }
import ./answers { directions_for }
import /support/random_networks {
  conveyor, crowded_network, mostly_instant_network, queuing_network, random_network,
}
import /support/travel { travel_and_crossings }
import /support/variations { scaled }

// More than the crossings of any schedule here, so that travel always counts for more.
const weight_of_travel = 1_000_000

// The least travel, and then the fewest crossings, of any schedule with this arrival curve.
fn least_cost(network: Network, curve: [Int]) -> (i128, i128) {
  // A tick's deliveries gather at one more node, which lets through just what the curve says.
  first_gate = copy_of(network, 0, curve.size)
  var arcs = arcs_until(network, curve.size - 1)
    .map(arc => if arc.to == sink { Arc { ..arc, to: first_gate + arc.tick } } else { arc })
  for tick, out in curve {
    capacity = if tick == 0 { out } else { out - curve[tick - 1] }
    arcs.push(Arc { from: first_gate + tick, to: sink, capacity, limit: :unlimited, tick })
  }

  costs = arcs.map(arc => match arc.limit {
    :edge(edge) => u32(network.edges[edge].transit * weight_of_travel + 1)
    else => u32(0)
  })

  ends = arcs.map(arc => (arc.from, arc.to))
  copies = graph.Network.from_edges(first_gate + curve.size, ends) else panic("a bad arc")
  capacities = arcs.map(arc => u32(arc.capacity))
  flow = copies.min_cost_flow(source, sink, capacities, costs, network.total_supply)
  expect flow.total == network.total_supply
  total = Int(flow.cost(costs))
  (total / weight_of_travel, total % weight_of_travel)
}

fn check(network: Network, horizon_limit: Int) {
  match solve(network, horizon_limit) {
    :finished(plan) => {
      found = directions_for(network, horizon_limit)
      curve = plan.schedule.delivered
      expect found.schedule.delivered == curve and found.bottleneck == plan.bottleneck
      expect travel_and_crossings(network, found.schedule) == least_cost(network, curve)
      check_schedule(network, found.schedule)
      check_groups(network, found)
      check_routes(found)
      if found.bottleneck is some(full) { check_fullness(network, found.schedule, full) }
    }
    :horizon_reached(found) => {
      expect give_directions(network, horizon_limit) == :horizon_reached(found)
    }
  }
}

test "directions for random networks agree with the plain version" {
  var rng = random.new(u64(each(0..20)))
  for _ in 0..200 { check(random_network(edit rng), rng.below(30)) }
}

test "directions for generated networks of up to 50 nodes agree with the plain version" (
  seed: u64,
) {
  set_time_limit(120s)
  var rng = random.new(seed)
  check(crowded_network(edit rng), rng.below(60))
}

test "directions agree with the plain version where most edges take no time" {
  var rng = random.new(u64(each(0..10)))
  for _ in 0..30 { check(mostly_instant_network(edit rng), 60) }
}

test "directions agree with the plain version where there are long queues" {
  set_time_limit(120s)
  var rng = random.new(u64(each(0..10)))
  for _ in 0..20 { check(queuing_network(edit rng), 120) }
}

test "supplies that nearly fill an Int get directions that cost the same for each unit" {
  var rng = random.new(u64(each(0..5)))
  for _ in 0..40 {
    small = crowded_network(edit rng)
    :finished(expected) = give_directions(small, 100) else continue
    factor = Int.max_value() / max(small.total_supply, 1)
    large = scaled(small, factor)
    found = directions_for(large)
    check_groups(large, found)
    check_routes(found)
    expect found.schedule.delivered == expected.schedule.delivered.map(units => units * factor)

    (travel, crossings) = travel_and_crossings(small, expected.schedule)
    expect travel_and_crossings(large, found.schedule) == (travel * factor, crossings * factor)
  }
}

test "directions for conveyors have the least cost, even with supplies that nearly fill an Int" {
  set_time_limit(120s)
  var rng = random.new(u64(each(0..30)))
  network = conveyor(edit rng)
  schedule = directions_for(network).schedule
  expect travel_and_crossings(network, schedule) == least_cost(network, schedule.delivered)

  // The call checks its own cost.
  large = scaled(network, Int.max_value() / network.total_supply)
  expect directions_for(large).schedule.finish == schedule.finish
}

test "the same network always gets the same directions" (seed: u64) {
  var rng = random.new(seed), again = random.new(seed)
  expect give_directions(random_network(edit rng), 30)
    == give_directions(random_network(edit again), 30)
}
