// A room of 10 leads to a hall where 4 may wait, and its door takes 1. The horizon is tick 3.
fn room_and_hall() -> (Network, Flow) {
  var network = Network.new()
  room = network.add_node(supply: 10)
  hall = network.add_node(waiting_limit: 4)
  street = network.add_exit()
  _ = network.add_edge(room, hall, transit: 1, capacity: 6)
  _ = network.add_edge(hall, street, transit: 1, capacity: 1)

  var flow = Flow.new(network)
  for _ in 0..=3 { flow.add_tick(network) }
  (network, flow)
}

test "units that advance are parked where each move ends, until they get to an exit" {
  (network, start) = room_and_hall()
  var flow = start
  expect flow.advance(network, Move { tick: 0, node: 0, action: :send(0) }, most: 99) == 6
  expect flow.advance(network, Move { tick: 1, node: 1, action: :wait }, most: 99) == 4
  expect flow.advance(network, Move { tick: 2, node: 1, action: :send(1) }, most: 99) == 1
  expect List.filled_by(4, tick => flow.parked[1].at(tick)) == [0, 2, 3, 0]
  expect flow.reserve[0] == 4 and flow.undelivered == 9
}

test "no move may deliver before the horizon, pass the horizon or disturb a reserve" {
  (network, flow) = room_and_hall()
  expect flow.end_of(network, Move { tick: each(1, 3), node: 1, action: :send(1) }) is none
  expect flow.end_of(network, Move {
    tick: 1,
    node: 0,
    action: each(Action.wait, Action.undo_wait),
  }) is none
}
