test "nodes and edges are numbered in the order that they're added" {
  var network = Network.new()
  expect network.add_node(supply: 7) == 0
  expect network.add_exit() == 1
  expect network.add_node(supply: 2, waiting_limit: 0) == 2
  expect network.add_edge(0, 1, transit: 3, capacity: 4) == 0
  expect network.add_edge(2, 2, transit: 0, capacity: 0) == 1
  expect network.total_supply == 9
  expect network.edges[0] == Edge { from: 0, to: 1, transit: 3, capacity: 4 }
}

test "a bad number is refused, and changes nothing" {
  var network = Network.new()
  _ = network.add_node(supply: Int.max_value())
  before = network
  expect network.add_node(supply: -1) fails :negative_supply(-1)
  expect network.add_node(waiting_limit: -2) fails :negative_waiting_limit(-2)
  expect network.add_node(supply: 1) fails :total_supply_too_large
  expect network.add_edge(-1, 0, transit: 1, capacity: 1) fails :unknown_node(-1)
  expect network.add_edge(0, 1, transit: 1, capacity: 1) fails :unknown_node(1)
  expect network.add_edge(0, 0, transit: -3, capacity: 1) fails :negative_transit(-3)
  expect network.add_edge(0, 0, transit: 1, capacity: -4) fails :negative_capacity(-4)
  expect network == before
}

test "a node's priority is 0 unless it's given" {
  var network = Network.new()
  _ = network.add_node(3, 5)
  _ = network.add_node(priority: 7)
  _ = network.add_exit()
  expect network.nodes.map(node => node.priority) == [0, 7, 0]
  expect network.nodes[0] == Node { supply: 3, waiting_limit: 5, is_exit: false }
}

test "a negative priority is refused, and takes up no supply or number" {
  var network = Network.new()
  _ = network.add_node(supply: 2)
  before = network
  expect network.add_node(supply: 4, priority: -1) fails :negative_priority(-1)
  expect network == before and network.total_supply == 2
  expect network.add_node(supply: 4) == 1
}

expect "{InvalidInput.negative_supply(-1)}" == "a supply can't be negative, but this one is -1"

expect "{InvalidInput.negative_waiting_limit(-2)}"
  == "a waiting limit can't be negative, but this one is -2"

expect "{InvalidInput.negative_transit(-3)}"
  == "a transit time can't be negative, but this one is -3"

expect "{InvalidInput.negative_capacity(-4)}" == "a capacity can't be negative, but this one is -4"

expect "{InvalidInput.negative_horizon_limit(-5)}"
  == "the horizon limit can't be negative, but it is -5"

expect "{InvalidInput.total_supply_too_large}" == "the supplies add up to more than an Int can hold"
expect "{InvalidInput.negative_priority(-1)}" == "a priority can't be negative, but this one is -1"
expect "{InvalidInput.unknown_node(9)}" == "the network has no node 9"
