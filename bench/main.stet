// Times `solve` on large networks of several shapes. To run just one, pass its name. To time
// `give_directions` on it, pass `directions` after that, and then `priorities` to give each node a
// random one.

import quickest { Network, give_directions, solve }
import random
import /support/variations { in_uneven_thousandths, with_priorities }
import /support/venues { floor, join }

// Each node has a backlog, and is joined to two earlier ones. The first five are exits.
fn tangle(size: Int, backlog: Int) -> Network {
  var network = Network.new(), rng = random.new(2)
  for _ in 0..5 { _ = network.add_exit() }
  for _ in 5..size {
    node = network.add_node(rng.below(2 * backlog))
    for _ in 0..2 { join(edit network, edit rng, node, rng.below(node)) }
  }

  network
}

// A burst that can't wait where it starts, ahead of a line of buffers that ends in a narrow exit.
fn pipeline(stages: Int, burst: Int) -> Network {
  var network = Network.new(), last = network.add_node(burst, waiting_limit: 0)
  for _ in 0..stages {
    buffer = network.add_node(waiting_limit: burst / stages)
    _ = network.add_edge(last, buffer, transit: 1, capacity: burst)
    last = buffer
  }

  done = network.add_exit()
  _ = network.add_edge(last, done, transit: 1, capacity: 10)
  network
}

// A large room and a small one share a hall, whose door is no wider than the large room's own.
fn shared_hall(ticks: Int) -> Network {
  var network = Network.new()
  large = network.add_node(supply: 9 * ticks)
  small = network.add_node(supply: ticks)
  hall = network.add_node()
  street = network.add_exit()
  _ = network.add_edge(large, hall, transit: 1, capacity: 10)
  _ = network.add_edge(small, hall, transit: 1, capacity: 1)
  _ = network.add_edge(hall, street, transit: 1, capacity: 10)
  network
}

// Each room has one unit, and its own edge to the only exit.
fn star(rooms: Int) -> Network {
  var network = Network.new()
  street = network.add_exit()
  for _ in 0..rooms {
    room = network.add_node(supply: 1)
    _ = network.add_edge(room, street, transit: 1, capacity: 1)
  }

  network
}

fn with_random_priorities(plain: Network) -> Network {
  var rng = random.new(3)
  priorities = plain.nodes.map(node => if node.is_exit { 0 } else { rng.below(1_000_000) })
  with_priorities(plain, priorities)
}

fn finish_of(network: Network, with_directions: Bool) -> Int {
  horizon_limit = 10_000_000
  if with_directions {
    :finished(found) = give_directions(network, horizon_limit) else panic("it didn't finish")
    return found.schedule.finish
  }

  :finished(plan) = solve(network, horizon_limit) else panic("it didn't finish")
  plan.schedule.finish
}

fn time(name: Str, plain: Network) {
  if Env.args() is [only, ..] and only != name { return }
  network = if Env.args() is [_, _, "priorities"] { with_random_priorities(plain) } else { plain }
  start = Clock.monotonic()
  finish = finish_of(network, with_directions: Env.args() is [_, "directions", ..])
  size = "{network.nodes.size} nodes, {network.edges.size} edges, {network.total_supply} units"
  Console.print("{name}: {size}, {finish} ticks, in {Clock.monotonic() - start}")
}

fn main() {
  time("full floor", floor(side: 30, spacing: 1, crowd: 50, exit_count: 4))
  halls = floor(side: 30, spacing: 200, crowd: 8000, exit_count: 4)
  time("a few halls", halls)
  time("uneven halls", in_uneven_thousandths(halls))
  time("one far hall", floor(side: 30, spacing: 900, crowd: 10_000, exit_count: 4))
  time("district", floor(side: 100, spacing: 1, crowd: 20, exit_count: 12))
  time("tangle", tangle(size: 2000, backlog: 100))
  time("long queue", floor(side: 2, spacing: 4, crowd: 5_000_000, exit_count: 1))
  time("pipeline", pipeline(stages: 10, burst: 100_000))
  time("shared hall", shared_hall(ticks: 20_000))
  time("star", star(rooms: 20_000))
}
