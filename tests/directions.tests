// Directions for small networks, whose answers were worked out by hand.

import quickest { FullEdge, Network, Route, Ticks, give_directions }
import ./stewards { check_groups, check_routes }
import ./answers { directions_for, group }
import /support/travel { travel_and_crossings }
import /support/venues { stadium, venue }

test "nobody is sent to the side room and back" {
  network = venue(
    [(3, none), (5, none), (0, none)],
    [(0, 1, 1, 1), (1, 2, 1, 1), (2, 1, 1, 1), (1, 3, 1, 2)],
  )
  found = directions_for(network)
  expect found.schedule.delivered == [0, 2, 4, 6, 8]
  expect travel_and_crossings(network, found.schedule) == (11, 11)
  expect found.schedule.departures.all(row => row[1] == 0 and row[2] == 0)
  expect found.routes == [
    Route { start: 0, edges: [0, 3], units: 3, first_departure: 0, last_out: 4 },
    Route { start: 1, edges: [3], units: 5, first_departure: 0, last_out: 3 },
  ]
}

// Both rooms have to empty at once, and the second is nearer the hall.
fn two_rooms_and_a_hall() -> Network {
  venue([(2, 0), (2, 0), (0, none)], [(0, 2, 2, 2), (1, 2, 1, 2), (2, 3, 1, 1)])
}

test "those who get to the hall first leave it first" {
  expect directions_for(two_rooms_and_a_hall()).groups == [
    group(start: 0, units: 1, [(0, 0), (2, 3)], exit: 3, out_at: 4),
    group(start: 0, units: 1, [(0, 0), (2, 4)], exit: 3, out_at: 5),
    group(start: 1, units: 1, [(1, 0), (2, 1)], exit: 3, out_at: 2),
    group(start: 1, units: 1, [(1, 0), (2, 2)], exit: 3, out_at: 3),
  ]
}

test "a node's own supply leaves before units that get there at tick 0" {
  network = venue([(1, 0), (1, none)], [(0, 1, 0, 1), (1, 2, 1, 1)])
  expect directions_for(network).groups == [
    group(start: 0, units: 1, [(0, 0), (1, 1)], exit: 2, out_at: 2),
    group(start: 1, units: 1, [(1, 0)], exit: 2, out_at: 1),
  ]
}

test "a unit that comes back joins the queue anew" {
  // One of the four may not wait at tick 0, and is back at tick 1, behind the two that did.
  network = venue([(4, 2)], [(0, 0, 1, 1), (0, 1, 1, 1)])
  expect directions_for(network).groups == [
    group(start: 0, units: 1, [(1, 0)], exit: 1, out_at: 1),
    group(start: 0, units: 1, [(1, 1)], exit: 1, out_at: 2),
    group(start: 0, units: 1, [(1, 2)], exit: 1, out_at: 3),
    group(start: 0, units: 1, [(0, 0), (1, 3)], exit: 1, out_at: 4),
  ]
}

test "the arrival curve comes before travel" {
  network = venue([(3, none), (1, none)], [(0, 2, 1, 1), (0, 2, 2, 1), (1, 2, 5, 1)])
  found = directions_for(network)
  expect found.schedule.delivered == [0, 1, 3, 3, 3, 4]
  expect travel_and_crossings(network, found.schedule) == (9, 4)
  expect found.routes == [
    Route { start: 0, edges: [0], units: 2, first_departure: 0, last_out: 2 },
    Route { start: 0, edges: [1], units: 1, first_departure: 0, last_out: 2 },
    Route { start: 1, edges: [2], units: 1, first_departure: 0, last_out: 5 },
  ]
}

test "a unit that can't wait takes a detour" {
  network = venue([(2, 0), (0, none)], [(0, 1, 1, 1), (1, 0, 1, 1), (0, 2, 1, 1)])
  found = directions_for(network)
  expect found.schedule.departures == [[1, 0, 1], [0, 1, 0], [0, 0, 1], [0, 0, 0]]
  expect found.groups == [
    group(start: 0, units: 1, [(2, 0)], exit: 2, out_at: 1),
    group(start: 0, units: 1, [(0, 0), (1, 1), (2, 2)], exit: 2, out_at: 3),
  ]
  expect found.routes == [
    Route { start: 0, edges: [0, 1, 2], units: 1, first_departure: 0, last_out: 3 },
    Route { start: 0, edges: [2], units: 1, first_departure: 0, last_out: 1 },
  ]
}

test "where travel is the same, there are as few crossings as can be" {
  network = venue([(3, none), (0, none)], [(0, 1, 0, 5), (1, 2, 2, 5), (0, 2, 2, 2)])
  found = directions_for(network)
  expect found.schedule.finish == 2
  expect travel_and_crossings(network, found.schedule) == (6, 4)
  expect found.groups == [
    group(start: 0, units: 1, [(0, 0), (1, 0)], exit: 2, out_at: 2),
    group(start: 0, units: 2, [(2, 0)], exit: 2, out_at: 2),
  ]
  expect found.routes == [
    Route { start: 0, edges: [2], units: 2, first_departure: 0, last_out: 2 },
    Route { start: 0, edges: [0, 1], units: 1, first_departure: 0, last_out: 2 },
  ]
}

test "less travel is worth any number of crossings" {
  // The hall is busy with its own crowd, so the room's unit has time to take either way there.
  var rooms: List<(Int, Int?)> = [(5, none), (1, none)]
  var edges: List<(Int, Int, Int, Int)> = [(0, 52, 1, 1), (1, 0, 1, 1), (51, 0, 0, 1)]
  for node in 2..52 {
    rooms.push((0, none))
    edges.push((node - 1, node, 0, 1))
  }

  network = venue(rooms, edges)
  expect travel_and_crossings(network, directions_for(network).schedule) == (6, 57)
}

test "the largest supply gets directions, though its travel is more than an Int holds" {
  most = Int.max_value()
  found = directions_for(venue([(most, none)], [(0, 1, 3, most)]))
  expect found.schedule.departures == [[most], [0], [0], [0]]
  expect found.groups == [group(start: 0, units: most, [(0, 0)], exit: 1, out_at: 3)]
  expect found.routes
    == [Route { start: 0, edges: [0], units: most, first_departure: 0, last_out: 3 }]
}

test "an edge of the longest transit is passed over" {
  most = Int.max_value()
  network = venue([(2, most)], [(0, 1, most, most), (0, 0, most, most), (0, 1, 1, 1)])
  expect directions_for(network, most).schedule.departures == [[0, 0, 1], [0, 0, 1], [0, 0, 0]]
}

test "there are no directions if the horizon limit is reached, or is negative" {
  :horizon_reached(found) = give_directions(two_rooms_and_a_hall(), 4) else panic("it finished")
  expect found.at_most == 3
  expect found.full_edges == [FullEdge { edge: 2, ticks: Ticks { first: 1, last: 3 } }]
  expect give_directions(two_rooms_and_a_hall(), -1) fails :negative_horizon_limit(-1)
}

test "a network with no supply needs no directions" {
  found =
    directions_for(if each(true, false) { Network.new() } else { venue([(0, 0)], [(0, 1, 1, 1)]) })
  expect found.schedule.finish == 0 and found.bottleneck is none
  expect found.groups.is_empty() and found.routes.is_empty()
}

test "directions that take no time need no horizon" {
  found = directions_for(venue([(7, none)], [(0, 1, 0, 7)]), horizon_limit: 0)
  expect found.schedule.finish == 0 and found.bottleneck is none
  expect found.groups == [group(start: 0, units: 7, [(0, 0)], exit: 1, out_at: 0)]
  expect found.routes == [Route { start: 0, edges: [0], units: 7, first_departure: 0, last_out: 0 }]
}

test "a stadium empties with no needless travel" {
  network = stadium(sections: 16, crowd: 100)
  found = directions_for(network)
  expect found.schedule.finish == 139
  expect travel_and_crossings(network, found.schedule) == (96_000, 6400)
  check_groups(network, found)
  check_routes(found)
}
