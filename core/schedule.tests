// A room of 3, a landing on which 1 may wait, and an exit that has an edge back to the landing.
fn stairs() -> Network {
  var network = Network.new()
  room = network.add_node(supply: 3)
  landing = network.add_node(waiting_limit: 1)
  street = network.add_exit()
  _ = network.add_edge(room, landing, transit: 2, capacity: 2)
  _ = network.add_edge(landing, street, transit: 0, capacity: 1)
  _ = network.add_edge(street, landing, transit: 1, capacity: 1)
  network
}

test "a legal timetable is counted tick by tick" {
  timetable: List<List<Int>> = [[2, 0, 0], [1, 0, 0], [0, 1, 0], [0, 1, 0], [0, 1, 0]]
  schedule = play(stairs(), timetable) else panic("it was refused")
  expect schedule.finish == 4
  expect schedule.departures == timetable
  expect schedule.waiting == [[1, 0, 0], [0, 0, 0], [0, 1, 0], [0, 1, 0], [0, 0, 0]]
  expect schedule.traveling == [2, 3, 1, 0, 0]
  expect schedule.delivered == [0, 0, 1, 2, 3]
}

test "an edge can't take more than its capacity, or less than nothing" {
  expect play(stairs(), [[each(3, -1), 0, 0]]) is none
}

test "a node can't hold more than its waiting limit" {
  expect play(stairs(), [[2, 0, 0], [0, 0, 0], [0, 0, 0]]) is none
}

test "a unit can't leave a node before it gets there" {
  expect play(stairs(), [[2, 0, 0], [0, 1, 0]]) is none
}

test "a unit can't come back from an exit" {
  expect play(stairs(), [[1, 0, 0], [0, 0, 0], [0, 1, 1]]) is none
}

test "a row has to cover the edges exactly" {
  expect play(stairs(), [[0, 0]]) is none
  expect play(stairs(), [[0, 0, 0, 0]]) is none
}
