// A room of 10 in which 4 may wait, with a door that takes 3 a tick, and 1 tick to go through.
fn room() -> Network {
  var network = Network.new()
  inside = network.add_node(supply: 10, waiting_limit: 4)
  outside = network.add_exit()
  _ = network.add_edge(inside, outside, transit: 1, capacity: 3)
  network
}

fn cut_at_door(horizon: Size) -> Cut {
  Cut { rows: List.filled_by(horizon + 2, tick => [false, tick <= horizon]) }
}

test "an edge's ticks are joined into one run" {
  found = explain(room(), cut_at_door(3), 3) else panic("it was refused")
  expect found.at_most == 9 and not found.holds_forever
  expect found.full_edges == [FullEdge { edge: 0, ticks: Ticks { first: 0, last: 2 } }]
  expect found.full_nodes.is_empty()
  expect found.held_nodes == [0] and found.cleared_nodes.is_empty()
}

test "a waiting limit can rule out every horizon" {
  cut = Cut { rows: [[false, true], [true, true]] }
  found = explain(room(), cut, 50) else panic("it was refused")
  expect found.at_most == 7 and found.holds_forever
  expect found.full_nodes == [FullNode { node: 0, ticks: Ticks { first: 0, last: 0 } }]
}

test "a cut that lets everything through is refused" {
  expect explain(room(), cut_at_door(4), 4) is none
  expect explain(room(), Cut { rows: [[true, true]] }, 4) is none
}

test "a cut for an earlier horizon is refused" { expect explain(room(), cut_at_door(2), 3) is none }

test "a gap starts a new run" {
  runs = runs_across(cut_at_door(4), 1, (tick, _) => tick != 2)
  expect runs == [[Ticks { first: 0, last: 1 }, Ticks { first: 3, last: 4 }]]
}
