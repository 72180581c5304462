// Holds `solve` to the README's promise that memory grows with (nodes + edges) × ticks.

import quickest { Network, solve }
import tasks

// Returns the finish, and fails if the search needs more than 500 bytes for each copy of a node or
// an edge, plus a megabyte.
fn finish_within_memory(network: Network, horizon_limit: Int) -> Int? {
  copies = (network.nodes.size + network.edges.size) * (horizon_limit + 1)
  tasks.isolated(limits: tasks.Limits { memory: 500 * copies + (1 << 20) }, () => {
    :finished(plan) = solve(network, horizon_limit) else return none
    plan.schedule.finish
  })
}

// The lobby's own crowd goes first. The office's then all leave in one tick, each after a different
// wait.
test "a slow trickle into a crowded lobby fits in memory" {
  var network = Network.new()
  office = network.add_node(supply: 2000)
  lobby = network.add_node(supply: 2000 * 2000)
  street = network.add_exit()
  _ = network.add_edge(office, lobby, transit: 1, capacity: 1)
  _ = network.add_edge(lobby, street, transit: 1, capacity: 2000)
  expect finish_within_memory(network, 2001) == 2001
}
