test "loops that share an edge are removed, and other flow is kept" {
  var network = Network.new()
  for _ in 0..3 { _ = network.add_node() }
  for (from, to) in [(0, 1), (1, 0), (1, 2), (2, 0), (2, 2)] {
    _ = network.add_edge(from, to, transit: 0, capacity: 9)
  }

  _ = network.add_edge(1, 0, transit: 1, capacity: 9)

  var timetable: List<List<Int>> = [[7, 2, 4, 3, 5, 1], [1, 0, 1, 0, 0, 1]]
  remove_instant_loops(network, edit timetable)
  expect timetable == [[2, 0, 1, 0, 0, 1], [1, 0, 1, 0, 0, 1]]
}
