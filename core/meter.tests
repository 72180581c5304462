fn room_with_two_doors() -> Network {
  var network = Network.new()
  room = network.add_node(supply: 1)
  street = network.add_exit()
  for _ in 0..2 { _ = network.add_edge(room, street, transit: 1, capacity: 1) }
  network
}

// For its two nodes and two edges.
const allowance = 4 * work_per_copy

test "work that a tick doesn't use is saved, and a gathering puts off the next" {
  var meter = Meter.new(head_start: 0)
  for _ in 0..10 { meter.add_tick(room_with_two_doors()) }

  meter.spend(10 * allowance)
  expect meter.budget() is none
  meter.spend(1)
  expect meter.budget() == (10 * allowance + 1) * reach

  meter.note_gathering(5 * reach)
  meter.note_path()
  meter.spend(5)
  expect meter.budget() is none
  meter.spend(1)
  expect meter.budget() is not none
}

test "a tick doesn't gather twice in a row, or once it has sent a path for each edge" {
  var meter = Meter.new(head_start: 0)
  meter.add_tick(room_with_two_doors())
  meter.note_gathering(0)
  meter.spend(allowance + 1)
  expect meter.budget() is none
  meter.note_path()
  expect meter.is_guided() and meter.budget() is not none
  meter.note_path()
  expect not meter.is_guided() and meter.budget() is none
}

test "a very long path is only repeated until the tick has overspent" {
  network = room_with_two_doors()
  var meter = Meter.new(head_start: 0)
  meter.add_tick(network)
  expect meter.is_worth_repeating(network, Size(allowance) + 1)
  meter.spend(allowance + 1)
  expect meter.is_worth_repeating(network, Size(allowance))
  expect not meter.is_worth_repeating(network, Size(allowance) + 1)
}
