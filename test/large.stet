// Solves networks of the largest sizes that the README gives, whose answers are known by
// arithmetic.

import quickest { FullEdge, Network, Ticks }
import /support/timed { check_curve, plan_within }

// A hundred rows of a hundred full rooms. Together they can feed the one door faster than it lets
// units out.
fn district() -> Network {
  var network = Network.new()
  door = network.add_node(waiting_limit: 0)
  street = network.add_exit()
  _ = network.add_edge(door, street, transit: 1, capacity: 200)
  for _ in 0..100 {
    var ahead = door
    for _ in 0..100 {
      room = network.add_node(supply: 20, waiting_limit: 20)
      _ = network.add_edge(room, ahead, transit: 1, capacity: 5)
      _ = network.add_edge(ahead, room, transit: 1, capacity: 5)
      ahead = room
    }
  }

  network
}

fn long_queue() -> Network {
  var network = Network.new()
  room = network.add_node(supply: 5_000_000)
  street = network.add_exit()
  _ = network.add_edge(room, street, transit: 2, capacity: 6)
  network
}

// In both networks, the first unit is out at tick 2, and edge 0 is then the only limit.
fn check(name: Str, network: Network) {
  door = network.edges[0]
  finish = 1 + network.total_supply.ceil_div(door.capacity)

  // Each takes under a second. If the searches weren't guided, the district would take over a
  // minute.
  plan = plan_within(20s, network, horizon_limit: Int.max_value())
  check_curve(
    plan.schedule,
    finish,
    tick => ((tick - 1) * door.capacity).clamp(0, network.total_supply),
  )

  ticks = Ticks { first: 2 - door.transit, last: finish - 1 - door.transit }
  found = plan.bottleneck else panic("{name} has no bottleneck")
  if found.full_edges != [FullEdge { edge: 0, ticks }]
      or found.at_most != plan.schedule.delivered[finish - 1] {
    panic("{name} has the wrong bottleneck")
  }
}

fn main() {
  check("the district", district())
  check("the long queue", long_queue())
}
