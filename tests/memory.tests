// Holds both calls to the README's promise that memory grows with (nodes + edges) × ticks, apart
// from the groups and routes.

import quickest { Network, give_directions, solve }
import random
import tasks
import /support/variations { with_priorities }
import /support/venues { venue }

// Returns the finish, and fails if the search needs more than 500 bytes for each copy of a node or
// an edge, plus a megabyte.
fn finish_within_memory(network: Network, horizon_limit: Int) -> Int? {
  copies = (network.nodes.size + network.edges.size) * (horizon_limit + 1)
  tasks.isolated(limits: tasks.Limits { memory: 500 * copies + (1 << 20) }, () => {
    :finished(plan) = solve(network, horizon_limit) else return none
    plan.schedule.finish
  })
}

// Fails if directions need more than `solve` is allowed, plus 200 bytes for each group and route,
// and 50 for each of their steps and edges.
fn check_memory_of_directions(network: Network, horizon_limit: Int) {
  :finished(found) = give_directions(network, horizon_limit) else panic("it didn't finish")
  copies = (network.nodes.size + network.edges.size) * (found.schedule.finish + 1)
  answer = found.groups.sum(group => 200 + 50 * group.steps.size)
    + found.routes.sum(route => 200 + 50 * route.edges.size)
  tasks.isolated(limits: tasks.Limits { memory: 500 * copies + (1 << 20) + answer }, () => {
    _ = give_directions(network, horizon_limit)
  })
}

// The lobby's own crowd goes first. The office's then all leave in one tick, each after a different
// wait.
test "a slow trickle into a crowded lobby fits in memory" {
  var network = Network.new()
  office = network.add_node(supply: 2000)
  lobby = network.add_node(supply: 2000 * 2000)
  street = network.add_exit()
  _ = network.add_edge(office, lobby, transit: 1, capacity: 1)
  _ = network.add_edge(lobby, street, transit: 1, capacity: 2000)
  expect finish_within_memory(network, 2001) == 2001
  check_memory_of_directions(network, 2001)
}

// Rooms trickle into a corridor, which may be long, and may have crowds of its own. So one tick can
// need many paths, each of which goes a long way through the network or back in time.
fn funnel(edit rng: random.Rng, size: Int, ticks: Int) -> Network {
  var network = Network.new(), last = network.add_exit()
  width = size * ticks
  for _ in 0..size {
    crowd = if rng.below(2 * size) == 0 { width * rng.below(ticks) } else { 0 }
    node = network.add_node(crowd, if rng.below(2) == 0 { crowd + width } else { none })
    _ = network.add_edge(node, last, transit: Int(rng.below(size) == 0), capacity: width)
    last = node
  }

  for _ in 0..size {
    room = network.add_node(supply: 1 + rng.below(ticks))
    _ = network.add_edge(room, 1 + rng.below(size), rng.below(2), 1 + rng.below(2))
  }

  network
}

test "funnels fit in memory, from small and slow to large and quick" {
  (size, ticks) = each((1, 2000), (3, 700), (30, 70), (300, 7), (1000, 2))
  var rng = random.new(u64(each(0..6)))
  _ = finish_within_memory(funnel(edit rng, size, ticks), ticks)
}

test "directions through funnels fit in memory" {
  set_time_limit(120s)
  (size, ticks) = each((1, 2000), (3, 700), (30, 70), (300, 7), (1000, 2))
  var rng = random.new(u64(each(0..3)))
  check_memory_of_directions(funnel(edit rng, size, ticks), Int.max_value())
}

test "directions fit in memory if every room has its own priority" {
  set_time_limit(120s)
  (size, ticks) = each((1, 2000), (3, 700), (30, 70), (300, 7), (1000, 2))
  var rng = random.new(0)
  plain = funnel(edit rng, size, ticks)
  network = with_priorities(plain, plain.nodes.map(_ => rng.below(1_000_000)))
  check_memory_of_directions(network, Int.max_value())
}

// There's just one group, so nearly all that's allowed is for the search.
test "directions along one long edge fit in memory" {
  var network = Network.new()
  room = network.add_node(supply: Int.max_value())
  street = network.add_exit()
  _ = network.add_edge(room, street, transit: 20_000, capacity: Int.max_value())
  check_memory_of_directions(network, 20_000)
}

// These take enough ticks for the search to gather units from all of them.
test "long queues at a shared door fit in memory" {
  set_time_limit(120s)
  network = venue(
    [(270_000, none), (30_000, none), (0, none)],
    [(0, 2, 1, 10), (1, 2, 1, 1), (2, 3, 1, 10)],
  )
  expect finish_within_memory(network, 30_001) == 30_001
  check_memory_of_directions(network, 30_001)
}
