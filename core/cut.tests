// A room of 10 with a door that takes 3 a tick, and 1 tick to go through.
fn room(waiting_limit: Int?) -> Network {
  var network = Network.new()
  inside = network.add_node(supply: 10, waiting_limit: waiting_limit)
  outside = network.add_exit()
  _ = network.add_edge(inside, outside, transit: 1, capacity: 3)
  network
}

test "a cut counts an edge once for each tick in which it crosses" {
  cut = Cut { rows: [[false, true], [false, true], [false, true], [false, false]] }
  expect cut.capacity(room(none)) == 6
  expect cut.covers_exits(room(none), 2)
  expect not cut.covers_exits(room(none), each(3, Int.max_value()))
}

test "a cut counts a supply that starts past it" {
  cut = Cut { rows: [[true, true]] }
  expect cut.capacity(room(none)) == 10
  expect cut.covers_exits(room(none), Int.max_value())
}

test "a cut can only cross a wait that has a limit" {
  cut = Cut { rows: [[false, true], [true, true]] }
  expect cut.capacity(room(4)) == 7
  expect cut.capacity(room(none)) is none
}

test "an edge that crosses forever is no limit" {
  expect Cut { rows: [[false, true]] }.capacity(room(none)) is none
}

test "a cut that lets more through than an Int holds is no limit" {
  var network = room(none)
  _ = network.add_edge(0, 1, transit: 1, capacity: Int.max_value() - 3)
  expect Cut { rows: [[false, true], [false, true], [false, false]] }.capacity(network)
    == Int.max_value()

  _ = network.add_edge(0, 1, transit: 1, capacity: 1)
  expect Cut { rows: [[false, true], [false, true], [false, false]] }.capacity(network) is none
}
