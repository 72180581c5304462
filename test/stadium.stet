// Gives directions for a stadium of 57,600, with priorities and without. Each may take a minute at
// most.

import quickest { Network, give_directions }
import tasks
import /support/variations { with_priorities }
import /support/venues { stadium }

fn check(network: Network) {
  :finished(found) = give_directions(network, 1000) else panic("it didn't finish")
  if found.schedule.finish != 846 { panic("it finished at tick {found.schedule.finish}") }

  travel =
    found.routes.sum(route => route.units * route.edges.sum(edge => network.edges[edge].transit))
  if travel != 3_456_000 { panic("its routes' travel is {travel}") }
}

fn main() {
  plain = stadium(sections: 64, crowd: 900)

  // The sections come after the concourse and the exit, and each is more urgent than the last.
  priorities = List.filled(65, 0) + List.filled_by(64, section => Int(section))
  for network in [plain, with_priorities(plain, priorities)] {
    // It takes about a second.
    tasks.isolated(tasks.Limits { cpu: :total(60s) }, () => check(network))
  }
}
