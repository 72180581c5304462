// Only speed depends on this, so no answer would show that the paths had been lost.
test "a steady flow's paths are kept from each tick to the next" {
  var network = Network.new()
  room = network.add_node(supply: 1000)
  street = network.add_exit()
  for _ in 0..5 { _ = network.add_edge(room, street, transit: 1, capacity: 1) }

  var expansion = Expansion.new(network)
  for tick in 0..20 {
    expansion.add_tick(network)
    expect expansion.paths.size == if tick == 0 { 0 } else { 5 }
  }
}

test "crowds that have to queue in a hall are parked there, and keep up with the horizon" {
  var network = Network.new()
  hall = network.add_node()
  street = network.add_exit()
  _ = network.add_edge(hall, street, transit: 1, capacity: 1)
  for _ in 0..20 {
    room = network.add_node(supply: 100, waiting_limit: 0)
    _ = network.add_edge(room, hall, transit: 1, capacity: 100)
  }

  var expansion = Expansion.new(network)
  for _ in 0..=500 { expansion.add_tick(network) }
  expect expansion.flow.parked[hall].at(499) == expansion.flow.undelivered
  expect expansion.paths.map(path => path.size) == [2]
}
