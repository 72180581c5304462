import ./groups { Step }

// Two rooms of one each lead to a hall, a tick and `far_transit` away, which has a door for one.
fn two_rooms(far_transit: Int, far_priority: Int) -> Network {
  var network = Network.new()
  near = network.add_node(supply: 1)
  far = network.add_node(supply: 1, priority: far_priority)
  hall = network.add_node()
  street = network.add_exit()
  _ = network.add_edge(near, hall, transit: 1, capacity: 1)
  _ = network.add_edge(far, hall, transit: far_transit, capacity: 1)
  _ = network.add_edge(hall, street, transit: 1, capacity: 1)
  network
}

// A room's unit sets out at once, and leaves the hall at this tick.
fn from_room(start: Size, tick: Size) -> Group {
  steps: List<Step> = [Step { edge: start, tick: 0 }, Step { edge: 2, tick }]
  Group { start, units: 1, steps, exit: 3, out_at: tick + 1 }
}

fn passes(groups: [Group], far_transit: Int = 2, far_priority: Int = 0) -> Bool {
  network = two_rooms(far_transit, far_priority)
  check_groups(network, [[1, 1, 0], [0, 0, 0], [0, 0, 1], [0, 0, 1], [0, 0, 0]], groups)
}

test "groups pass if they take their turns, but not if one jumps the queue" {
  expect passes([from_room(0, 2), from_room(1, 3)])
  expect not passes([from_room(0, 3), from_room(1, 2)])
}

test "of groups that arrive together, the more urgent has to leave first" {
  expect passes([from_room(0, 2), from_room(1, 3)], far_transit: 1)
  expect passes([from_room(0, 3), from_room(1, 2)], far_transit: 1, far_priority: each(0, 1))
  expect not passes([from_room(0, 2), from_room(1, 3)], far_transit: 1, far_priority: 1)
}

test "a priority doesn't excuse jumping the queue" {
  expect passes([from_room(0, 2), from_room(1, 3)], far_priority: 1)
  expect not passes([from_room(0, 3), from_room(1, 2)], far_priority: 1)
}

test "groups have to make just the timetable's departures, with every unit" {
  expect not passes([from_room(0, 1), from_room(1, 3)])
  expect not passes([from_room(0, 2)])
}

test "a group's steps have to lead from its start to its exit" {
  (near, far) = (from_room(0, 2), from_room(1, 3))
  expect not passes([Group { ..near, start: 1 }, Group { ..far, start: 0 }])
  expect not passes([Group { ..near, exit: 2 }, far])
  expect not passes([Group { ..near, out_at: 4 }, far])
}

test "of groups that leave together, the more urgent mustn't take the longer way out" {
  far_priority = each(0, 1)
  var network = two_rooms(far_transit: 1, far_priority)
  far_door = network.add_edge(2, 3, transit: 2, capacity: 1)
  timetable: List<List<Int>> = [[1, 1, 0, 0], [0, 0, 1, 1], [0, 0, 0, 0], [0, 0, 0, 0]]
  for start in 0..2 {
    steps: List<Step> = [Step { edge: start, tick: 0 }, Step { edge: far_door, tick: 1 }]
    groups: List<Group> = [
      Group { start, units: 1, steps, exit: 3, out_at: 3 },
      from_room(1 - start, 1),
    ]
    expect check_groups(network, timetable, groups) == (start == 0 or far_priority == 0)
  }
}
