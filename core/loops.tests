import graph

test "loops that share an edge are removed, and other flow is kept" {
  var network = Network.new()
  for _ in 0..3 { _ = network.add_node() }
  for (from, to) in [(0, 1), (1, 0), (1, 2), (2, 0), (2, 2)] {
    _ = network.add_edge(from, to, transit: 0, capacity: 9)
  }

  _ = network.add_edge(1, 0, transit: 1, capacity: 9)

  var timetable: List<List<Int>> = [[7, 2, 4, 3, 5, 1], [1, 0, 1, 0, 0, 1]]
  remove_instant_loops(network, edit timetable)
  expect timetable == [[2, 0, 1, 0, 0, 1], [1, 0, 1, 0, 0, 1]]
}

type Corner = Int where 0 <= it < 4
type Amount = Int where 0 <= it <= 5

// How much each node gains from a row's edges.
fn gains(network: Network, row: [Int]) -> List<Int> {
  var totals = List.filled(network.nodes.size, 0)
  for edge, link in network.edges {
    totals[link.from] -= row[edge]
    totals[link.to] += row[edge]
  }

  totals
}

test "any tangle loses its loops and nothing else" (flows: List<(Corner, Corner, Bool, Amount)>) {
  var network = Network.new(), row = List<Int>()
  for _ in 0..4 { _ = network.add_node() }
  for (from, to, takes_time, amount) in flows {
    _ = network.add_edge(from, to, transit: Int(takes_time), capacity: amount)
    row.push(amount)
  }

  var timetable: List<List<Int>> = [row]
  remove_instant_loops(network, edit timetable)
  expect gains(network, timetable[0]) == gains(network, row)

  var instant = List.filled(4, List<Int>())
  for edge, link in network.edges {
    left = timetable[0][edge]
    expect if link.transit == 0 { 0 <= left <= row[edge] } else { left == row[edge] }
    if link.transit == 0 and left > 0 { instant[link.from].push(link.to) }
  }

  has_loop = graph.Graph.of_lists(instant).cycles().any(cycle => cycle is not none)
  expect not has_loop

  // What has no loop is left alone.
  once = timetable
  remove_instant_loops(network, edit timetable)
  expect timetable == once
}
