// Gives directions for a stadium of 57,600, with priorities and without. Each may take a minute at
// most.

import quickest { Network, give_directions }
import tasks

// A ring of concourse nodes, each with its own section. Every eighth has a gate to the exit.
fn stadium(sections: Int, crowd: Int, has_priorities: Bool) -> Network {
  var network = Network.new()
  for _ in 0..sections { _ = network.add_node(waiting_limit: 200) }
  street = network.add_exit()
  for concourse in 0..sections {
    next = (concourse + 1) % sections
    _ = network.add_edge(concourse, next, transit: 15, capacity: 6)
    _ = network.add_edge(next, concourse, transit: 15, capacity: 6)
    section = network.add_node(supply: crowd, priority: if has_priorities { concourse } else { 0 })
    _ = network.add_edge(section, concourse, transit: 20, capacity: 2)
    if concourse % 8 == 0 {
      _ = network.add_edge(concourse, street, transit: 10, capacity: 9)
    }
  }

  network
}

fn check(network: Network) {
  :finished(found) = give_directions(network, 1000) else panic("it didn't finish")
  if found.schedule.finish != 846 { panic("it finished at tick {found.schedule.finish}") }

  travel =
    found.routes.sum(route => route.units * route.edges.sum(edge => network.edges[edge].transit))
  if travel != 3_456_000 { panic("its routes' travel is {travel}") }
}

fn main() {
  for has_priorities in [false, true] {
    network = stadium(sections: 64, crowd: 900, has_priorities)

    // It takes about a second.
    tasks.isolated(tasks.Limits { cpu: :total(60s) }, () => check(network))
  }
}
