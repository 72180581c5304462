// Directions for small networks with priorities, whose answers were worked out by hand.

import quickest { FullEdge, Network, Ticks, give_directions, solve }
import ./answers { directions_for, group }
import /support/variations { with_priorities }
import /support/venues { venue }

// Both rooms have to empty at once, into a hall with a door for one.
fn ward_and_office() -> Network {
  venue([(2, 0), (2, 0), (0, none)], [(0, 2, 1, 2), (1, 2, 1, 2), (2, 3, 1, 1)])
}

test "the ward goes first" {
  found = directions_for(with_priorities(ward_and_office(), [1]))
  expect found.groups == [
    group(start: 0, units: 1, [(0, 0), (2, 1)], exit: 3, out_at: 2),
    group(start: 0, units: 1, [(0, 0), (2, 2)], exit: 3, out_at: 3),
    group(start: 1, units: 1, [(1, 0), (2, 3)], exit: 3, out_at: 4),
    group(start: 1, units: 1, [(1, 0), (2, 4)], exit: 3, out_at: 5),
  ]
  expect found.routes.map(route => route.last_out) == [3, 5]
  expect directions_for(ward_and_office()).routes.map(route => route.last_out) == [5, 3]
}

test "the office shares the door with the last of the ward" {
  network = venue([(3, 0), (3, 0), (0, none)], [(0, 2, 1, 3), (1, 2, 1, 3), (2, 3, 1, 2)])
  expect directions_for(with_priorities(network, [1])).groups == [
    group(start: 0, units: 2, [(0, 0), (2, 1)], exit: 3, out_at: 2),
    group(start: 0, units: 1, [(0, 0), (2, 2)], exit: 3, out_at: 3),
    group(start: 1, units: 1, [(1, 0), (2, 2)], exit: 3, out_at: 3),
    group(start: 1, units: 2, [(1, 0), (2, 3)], exit: 3, out_at: 4),
  ]
}

test "three priorities take their turns, though their edges take no time" {
  network = venue(
    [(1, 0), (1, 0), (1, 0), (0, none)],
    [(0, 3, 0, 1), (1, 3, 0, 1), (2, 3, 0, 1), (3, 4, 1, 1)],
  )
  expect directions_for(with_priorities(network, [1, Int.max_value()])).groups == [
    group(start: 0, units: 1, [(0, 0), (3, 1)], exit: 4, out_at: 2),
    group(start: 1, units: 1, [(1, 0), (3, 0)], exit: 4, out_at: 1),
    group(start: 2, units: 1, [(2, 0), (3, 2)], exit: 4, out_at: 3),
  ]
}

test "a priority lasts the whole trip" {
  network = venue(
    [(1, 0), (1, 0), (0, 0), (0, none)],
    [(0, 2, 1, 1), (1, 2, 1, 1), (2, 3, 2, 2), (3, 4, 1, 1)],
  )
  expect directions_for(with_priorities(network, [1, 0, 9])).groups == [
    group(start: 0, units: 1, [(0, 0), (2, 1), (3, 3)], exit: 4, out_at: 4),
    group(start: 1, units: 1, [(1, 0), (2, 1), (3, 4)], exit: 4, out_at: 5),
  ]
}

test "equal priorities are the same as none" {
  expect directions_for(with_priorities(ward_and_office(), [5, 5]))
    == directions_for(ward_and_office())
}

test "a priority doesn't clear the ward if time runs out" {
  network = with_priorities(ward_and_office(), [1])
  :horizon_reached(found) = solve(network, 4) else panic("it finished")
  expect found.at_most == 3 and found.held_nodes == [0, 1]
  expect found.full_edges == [FullEdge { edge: 2, ticks: Ticks { first: 1, last: 3 } }]
  expect give_directions(network, 4) == :horizon_reached(found)
}

test "a ward that gets to the hall a tick after the office doesn't jump the queue" {
  network = venue([(1, 0), (2, 0), (0, none)], [(0, 2, 2, 1), (1, 2, 1, 2), (2, 3, 1, 1)])
  expect directions_for(with_priorities(network, [1])).groups == [
    group(start: 0, units: 1, [(0, 0), (2, 3)], exit: 3, out_at: 4),
    group(start: 1, units: 1, [(1, 0), (2, 1)], exit: 3, out_at: 2),
    group(start: 1, units: 1, [(1, 0), (2, 2)], exit: 3, out_at: 3),
  ]
}

test "a node's own supply leaves before more urgent units that get there at tick 0" {
  network = venue([(1, 0), (1, none)], [(0, 1, 0, 1), (1, 2, 1, 1)])
  expect directions_for(with_priorities(network, [1])).groups == [
    group(start: 0, units: 1, [(0, 0), (1, 1)], exit: 2, out_at: 2),
    group(start: 1, units: 1, [(1, 0)], exit: 2, out_at: 1),
  ]
}

test "the ward gets the near door, whichever door is added first" {
  (first, second, near, far) = each((1, 30, 2, 3), (30, 1, 3, 2))
  network = venue(
    [(10, 0), (10, 0), (0, 0)],
    [(0, 2, 1, 10), (1, 2, 1, 10), (2, 3, first, 10), (2, 3, second, 10)],
  )
  expect directions_for(with_priorities(network, [1])).groups == [
    group(start: 0, units: 10, [(0, 0), (near, 1)], exit: 3, out_at: 2),
    group(start: 1, units: 10, [(1, 0), (far, 1)], exit: 3, out_at: 31),
  ]
}

test "the whole way out counts, and then its edges, but not a closed door" {
  network = venue(
    [(1, 0), (1, 0), (1, 0), (0, 0), (0, 0), (0, 0)],
    [
      (0, 3, 1, 1),
      (1, 3, 1, 1),
      (2, 3, 1, 1),
      (3, 6, 3, 1),
      (3, 4, 2, 1),
      (4, 6, 1, 1),
      (3, 5, 1, 1),
      (5, 6, 9, 1),
      (5, 6, 0, 0),
    ],
  )
  expect directions_for(with_priorities(network, [2, 1])).groups == [
    group(start: 0, units: 1, [(0, 0), (3, 1)], exit: 6, out_at: 4),
    group(start: 1, units: 1, [(1, 0), (4, 1), (5, 3)], exit: 6, out_at: 4),
    group(start: 2, units: 1, [(2, 0), (6, 1), (7, 2)], exit: 6, out_at: 11),
  ]
}

test "the queue says when, and priority says which way" {
  (first, second, near, far) = each((1, 2, 2, 3), (2, 1, 3, 2))
  network = venue(
    [(2, 0), (3, 0), (0, none)],
    [(0, 2, 2, 2), (1, 2, 1, 3), (2, 3, first, 1), (2, 3, second, 1)],
  )
  expect directions_for(with_priorities(network, [1])).groups == [
    group(start: 0, units: 1, [(0, 0), (near, 2)], exit: 3, out_at: 3),
    group(start: 0, units: 1, [(0, 0), (near, 3)], exit: 3, out_at: 4),
    group(start: 1, units: 1, [(1, 0), (near, 1)], exit: 3, out_at: 2),
    group(start: 1, units: 1, [(1, 0), (far, 1)], exit: 3, out_at: 3),
    group(start: 1, units: 1, [(1, 0), (far, 2)], exit: 3, out_at: 4),
  ]
}

test "the ward gets the nearer of two exits, and nobody goes on from one to the other" {
  var network = Network.new()
  ward = network.add_node(supply: 1, waiting_limit: 0, priority: 1)
  office = network.add_node(supply: 1, waiting_limit: 0)
  hall = network.add_node(waiting_limit: 0)
  front = network.add_exit()
  back = network.add_exit()
  _ = network.add_edge(ward, hall, transit: 1, capacity: 1)
  _ = network.add_edge(office, hall, transit: 1, capacity: 1)
  _ = network.add_edge(hall, front, transit: 4, capacity: 1)
  _ = network.add_edge(hall, back, transit: 2, capacity: 1)
  alley = network.add_edge(back, front, transit: 0, capacity: 1)
  found = directions_for(network, 100)
  expect found.groups == [
    group(start: ward, units: 1, [(0, 0), (3, 1)], exit: back, out_at: 3),
    group(start: office, units: 1, [(1, 0), (2, 1)], exit: front, out_at: 5),
  ]
  expect found.schedule.departures.all(row => row[alley] == 0)
}

test "an urgent unit can be the first to leave, and the last out" {
  network =
    venue([(2, 0), (1, 0), (0, 1)], [(0, 2, 1, 2), (1, 2, 1, 1), (2, 3, 1, 1), (2, 3, 5, 1)])
  expect directions_for(with_priorities(network, [1]), 100).groups == [
    group(start: 0, units: 1, [(0, 0), (2, 1)], exit: 3, out_at: 2),
    group(start: 0, units: 1, [(0, 0), (3, 1)], exit: 3, out_at: 6),
    group(start: 1, units: 1, [(1, 0), (2, 2)], exit: 3, out_at: 3),
  ]
}

test "a node's own supply yields the near door, whichever door is added first" {
  (first, second, near, far) = each((5, 1, 2, 1), (1, 5, 1, 2))
  network = venue([(1, 0), (1, 0)], [(0, 1, 0, 1), (1, 2, first, 1), (1, 2, second, 1)])
  expect directions_for(with_priorities(network, [1]), 100).groups == [
    group(start: 0, units: 1, [(0, 0), (near, 0)], exit: 2, out_at: 1),
    group(start: 1, units: 1, [(far, 0)], exit: 2, out_at: 5),
  ]
}

test "a way out may take longer than an Int can count" {
  most = Int.max_value()
  network = venue(
    [(1, 0), (0, 0), (0, 0)],
    [(0, 1, most, 1), (1, 2, most, 1), (2, 3, most, 1), (0, 3, 1, 1)],
  )
  expect directions_for(with_priorities(network, [1])).routes.map(route => route.edges) == [[3]]
}

// At a hundred times this size, sending the wards down the corridor takes ten times as long.
test "many small wards take a direct edge and not an equal corridor, with a priority or without" {
  var rooms: List<(Int, Int?)> = List.filled(5, (10, none))
  var edges = List.filled_by(5, ward => (Int(ward), 6, 1, 1))
  rooms.append([(50, none), (0, none), (0, none), (0, none)])
  edges.append([(5, 6, 1, 5), (6, 9, 3, 5), (6, 7, 1, 5), (7, 8, 1, 5), (8, 9, 1, 5)])
  found = directions_for(with_priorities(venue(rooms, edges), List.filled(5, each(0, 1))))
  expect found.routes.all(route => route.edges.has(6) == (route.start < 5))
}
