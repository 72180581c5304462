// Only speed depends on this, so no answer would show that the paths had been lost.
test "a steady flow's paths are kept from each tick to the next" {
  var network = Network.new()
  room = network.add_node(supply: 1000)
  street = network.add_exit()
  for _ in 0..5 { _ = network.add_edge(room, street, transit: 1, capacity: 1) }

  var expansion = Expansion.new(network)
  for tick in 0..20 {
    expansion.add_tick(network)
    expect expansion.paths.size == if tick == 0 { 0 } else { 5 }
  }
}
