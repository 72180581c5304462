import ./cheapest { cheapest_timetable }
import ./schedule { play }

// A room of 2 has a door for 1, and two loops back to itself: one takes a tick, and one no time.
fn room_with_loops() -> Network {
  var network = Network.new()
  room = network.add_node(supply: 2)
  street = network.add_exit()
  _ = network.add_edge(room, street, transit: 1, capacity: 1)
  _ = network.add_edge(room, room, transit: 1, capacity: 1)
  _ = network.add_edge(room, room, transit: 0, capacity: 1)
  network
}

fn passes(prices: Prices, first_row: List<Int>) -> Bool {
  network = room_with_loops()
  schedule = play(network, [first_row, [1, 0, 0], [0, 0, 0]]) else panic("it was refused")
  prices.show_cheapest(network, schedule)
}

test "the search's prices pass the cheapest schedule, but not needless travel or crossings" {
  (_, prices) = cheapest_timetable(room_with_loops(), [0, 1, 2])
  expect passes(prices, [1, 0, 0])
  expect not passes(prices, [1, 1, 0]) and not passes(prices, [1, 0, 1])
}

test "prices have to cover every node in every tick" {
  (ticks, columns) = each((2, 3), (3, 2))
  expect not passes(Prices { rows: List.filled(ticks, List.filled(columns, Cost {})) }, [1, 0, 0])
}
