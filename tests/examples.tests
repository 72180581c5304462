// Small networks whose answers were worked out by hand.

import quickest { Bottleneck, FullEdge, FullNode, Network, Plan, Ticks, give_directions, solve }
import ./answers { directions_for }
import /support/venues { venue }

fn plan_for(network: Network, horizon_limit: Int = 100) -> Plan {
  :finished(plan) = solve(network, horizon_limit) else panic("it didn't finish")
  plan
}

fn obstacle_in(network: Network, horizon_limit: Int) -> Bottleneck {
  :horizon_reached(found) = solve(network, horizon_limit) else panic("it finished")
  found
}

fn full_edge(edge: Size, first: Size, last: Size) -> FullEdge {
  FullEdge { edge, ticks: Ticks { first, last } }
}

fn full_node(node: Size, first: Size, last: Size) -> FullNode {
  FullNode { node, ticks: Ticks { first, last } }
}

// Node 0 is a room, and node 1 is the exit.
fn one_door(supply: Int, transit: Int, capacity: Int) -> Network {
  var network = Network.new()
  room = network.add_node(supply)
  street = network.add_exit()
  _ = network.add_edge(room, street, transit, capacity)
  network
}

test "a room empties through one door" {
  plan = plan_for(one_door(supply: 10, transit: 2, capacity: 3))
  expect plan.schedule.finish == 5
  expect plan.schedule.departures == [[3], [3], [3], [1], [0], [0]]
  expect plan.schedule.waiting.map(row => row[0]) == [7, 4, 1, 0, 0, 0]
  expect plan.schedule.traveling == [3, 6, 6, 4, 1, 0]
  expect plan.schedule.delivered == [0, 0, 3, 6, 9, 10]

  found = plan.bottleneck else panic("there's no bottleneck")
  expect found.horizon == 4 and found.at_most == 9 and not found.holds_forever
  expect found.full_edges == [full_edge(0, 0, 2)] and found.held_nodes == [0]
}

test "a plan may finish at the horizon limit, but not after it" {
  network = one_door(supply: 10, transit: 2, capacity: 3)
  expect plan_for(network, 5).schedule.finish == 5
  expect obstacle_in(network, 4).at_most == 9
  expect obstacle_in(network, 0).at_most == 0
  expect solve(network, -1) fails :negative_horizon_limit(-1)
}

test "a long, wide route is only used when the crowd is large enough" {
  (supply, finish, by_long_route) = each((4, 4, 0), (50, 10, 40))
  var network = one_door(supply, transit: 1, capacity: 1)
  long = network.add_edge(0, 1, transit: 9, capacity: 20)
  schedule = plan_for(network).schedule
  expect schedule.finish == finish
  expect schedule.departures.sum(row => row[long]) == by_long_route
}

test "a unit gives up its quickest route to one that has no other" {
  var network = Network.new()
  near = network.add_node(supply: 3)
  far = network.add_node(supply: 3)
  gate = network.add_node(waiting_limit: 0)
  front = network.add_exit()
  back = network.add_exit()
  _ = network.add_edge(near, gate, transit: 0, capacity: 3)
  _ = network.add_edge(far, gate, transit: 0, capacity: 3)
  _ = network.add_edge(gate, front, transit: 1, capacity: 1)
  detour = network.add_edge(near, back, transit: 3, capacity: 3)
  schedule = plan_for(network).schedule
  expect schedule.delivered == [0, 1, 2, 6]
  expect schedule.departures[0][detour] == 3
}

// All 5 have to leave the train at once, for a platform whose stairs take 1 a tick.
fn station(platform_limit: Int) -> Network {
  var network = Network.new()
  train = network.add_node(supply: 5, waiting_limit: 0)
  platform = network.add_node(waiting_limit: platform_limit)
  street = network.add_exit()
  _ = network.add_edge(train, platform, transit: 1, capacity: 5)
  _ = network.add_edge(platform, street, transit: 1, capacity: 1)
  network
}

test "supply that can't wait where it starts waits further on" {
  expect plan_for(station(4)).schedule.waiting.map(row => row[1]) == [0, 4, 3, 2, 1, 0, 0]
}

test "a waiting limit can force a slower route" {
  var network = station(3)
  _ = network.add_edge(0, 2, transit: 20, capacity: 1)
  plan = plan_for(network)
  expect plan.schedule.finish == 20

  found = plan.bottleneck else panic("there's no bottleneck")
  expect found.at_most == 4 and found.full_edges == [full_edge(1, 1, 1)]
  expect found.full_nodes.has(full_node(1, 1, 1))
}

test "with nothing to move, or no distance to go, the finish is tick 0" {
  plan = plan_for(each(Network.new(), one_door(0, 5, 0), one_door(7, 0, 7)), 0)
  expect plan.schedule.finish == 0 and plan.bottleneck is none
}

test "the largest numbers don't overflow" {
  most = Int.max_value()
  var network = one_door(supply: most, transit: 1, capacity: most - 1)
  _ = network.add_edge(0, 1, transit: most, capacity: most)
  _ = network.add_edge(0, 0, transit: 0, capacity: most)
  expect plan_for(network, most).schedule.delivered == [0, most - 1, most]
}

test "a supply with no way out is reported without trying every tick" {
  var network = one_door(supply: 10, transit: 2, capacity: 3)
  cellar = network.add_node(supply: 2)
  _ = network.add_edge(0, cellar, transit: 1, capacity: 5)
  _ = network.add_edge(cellar, 0, transit: 1, capacity: 0)
  found = obstacle_in(network, Int.max_value())
  expect found.holds_forever and found.horizon == Int.max_value() and found.at_most == 10
  expect found.held_nodes == [cellar] and found.cleared_nodes == [0]
  expect found.full_edges.is_empty() and found.full_nodes.is_empty()
}

test "a network with no exit is never emptied" {
  var network = Network.new()
  _ = network.add_node(supply: 1)
  found = obstacle_in(network, each(0, Int.max_value()))
  expect found.holds_forever and found.at_most == 0
}

test "no horizon helps a crowd that has nowhere to wait" {
  found = obstacle_in(station(3), Int.max_value())
  expect found.holds_forever and found.at_most == 4
  expect found.full_edges == [full_edge(1, 1, 1)]
  expect found.full_nodes == [full_node(0, 0, 0), full_node(1, 1, 1)]
}

test "a long quiet spell isn't mistaken for a dead end" {
  network = one_door(supply: 1, transit: 5000, capacity: 1)
  expect plan_for(network, Int.max_value()).schedule.finish == 5000
  expect not obstacle_in(network, 4999).holds_forever
}

test "a room that's exactly full isn't mistaken for a dead end" {
  var network = Network.new()
  room = network.add_node(supply: 4, waiting_limit: 4)
  street = network.add_exit()
  _ = network.add_edge(room, street, transit: 3, capacity: 1)
  expect plan_for(network).schedule.finish == 6
}

test "the README's example gives what it prints" {
  var network = Network.new()
  hall = network.add_node(supply: 10)
  landing = network.add_node(waiting_limit: 2)
  street = network.add_exit()
  stairs = network.add_edge(hall, landing, transit: 2, capacity: 5)
  door = network.add_edge(landing, street, transit: 1, capacity: 3)
  plan = plan_for(network)
  expect plan.schedule.departures.map(row => row[stairs]) == [3, 3, 3, 1, 0, 0, 0]
  expect plan.schedule.delivered == [0, 0, 0, 3, 6, 9, 10]
  expect plan.bottleneck is some(found) and found.full_edges == [full_edge(door, 2, 4)]

  [route] = directions_for(network, 100).routes else panic("there should be one route")
  expect route.units == 10 and route.start == hall and route.edges == [stairs, door]
}

test "of two equally tight doors, the one nearer the exit is the bottleneck" {
  var network = Network.new()
  room = network.add_node(supply: 6)
  lobby = network.add_node()
  street = network.add_exit()
  _ = network.add_edge(room, lobby, transit: 1, capacity: 2)
  outer = network.add_edge(lobby, street, transit: 1, capacity: 2)
  expect plan_for(network).bottleneck is some(found)
    and found.full_edges == [full_edge(outer, 1, 2)]
}

// Nobody may stand still, so those who can't get out yet pace the corridor, both ways at once.
test "units with nowhere to wait go round a loop, whose two edges don't share a capacity" {
  var network = Network.new()
  near = network.add_node(supply: 3, waiting_limit: 0)
  far = network.add_node(supply: 2, waiting_limit: 0)
  street = network.add_exit()
  _ = network.add_edge(near, far, transit: 1, capacity: 2)
  _ = network.add_edge(far, near, transit: 1, capacity: 2)
  _ = network.add_edge(near, street, transit: 0, capacity: 1)
  expect plan_for(network).schedule.departures
    == [[2, 2, 1], [1, 2, 1], [1, 1, 1], [0, 1, 1], [0, 0, 1]]
}

test "a loop is no way out, and is reported without trying every tick" {
  var network = one_door(supply: 1, transit: 1, capacity: 1)
  trapped = network.add_node(supply: 2, waiting_limit: 0)
  _ = network.add_edge(trapped, trapped, transit: 3, capacity: 2)
  found = obstacle_in(network, Int.max_value())
  expect found.holds_forever and found.at_most == 1 and found.held_nodes == [trapped]
}

test "a node with no waiting limit can hold the largest supply" {
  most = Int.max_value()
  var network = Network.new()
  train = network.add_node(supply: most, waiting_limit: 0)
  platform = network.add_node()
  street = network.add_exit()
  _ = network.add_edge(train, platform, transit: 0, capacity: most)
  _ = network.add_edge(platform, street, transit: 2, capacity: 1)
  found = obstacle_in(network, 4)
  expect found.at_most == 3 and found.full_edges == [full_edge(1, 0, 2)]
}

test "a gate that nobody can get to isn't blamed" {
  var network = station(3)
  gate = network.add_node(waiting_limit: 0)
  _ = network.add_edge(gate, 1, transit: 1, capacity: 1)
  expect obstacle_in(network, 100).full_nodes.map(full => full.node) == [0, 1]
}

test "a room of 100 with a limit of 20 never empties unless 80 can leave at tick 0" {
  door = each(79, 80)
  var network = Network.new()
  room = network.add_node(supply: 100, waiting_limit: 20)
  street = network.add_exit()
  _ = network.add_edge(room, street, transit: 1, capacity: door)
  if door == 80 {
    expect plan_for(network).schedule.finish == 2
  } else {
    expect obstacle_in(network, 100).holds_forever
  }
}

test "a room far over its limit has an `at_most`, though no schedule keeps the limits" {
  network = venue([(100, 20)], [(0, 1, 1, 5)])
  found = obstacle_in(network, 100)
  expect found.at_most == 25 and found.holds_forever
  expect found.full_edges == [full_edge(0, 0, 0)] and found.full_nodes == [full_node(0, 0, 0)]
  expect found.held_nodes == [0] and found.cleared_nodes.is_empty()
  expect give_directions(network, 100) == :horizon_reached(found)
}

test "a door that's full on every other tick is listed once for each of them" {
  network = venue([(3, 0), (0, 0)], [(0, 1, 1, 3), (1, 0, 1, 3), (0, 2, 1, 1)])
  plan = plan_for(network)
  expect plan.schedule.delivered == [0, 1, 1, 2, 2, 3]

  found = plan.bottleneck else panic("there's no bottleneck")
  expect found.horizon == 4 and found.at_most == 2 and not found.holds_forever
  expect found.full_edges == [full_edge(2, 0, 0), full_edge(2, 2, 2)]
  expect found.full_nodes == [full_node(0, 0, 0), full_node(0, 2, 2), full_node(1, 1, 1)]

  directions = directions_for(network, 100)
  expect directions.schedule.delivered == plan.schedule.delivered and directions.bottleneck == found
}
