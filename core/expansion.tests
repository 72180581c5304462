import random
import /support/random_networks { queuing_network }

// Only speed depends on this, so no answer would show that the paths had been lost.
test "a steady flow's paths are kept from each tick to the next" {
  var network = Network.new()
  room = network.add_node(supply: 1000)
  street = network.add_exit()
  for _ in 0..5 { _ = network.add_edge(room, street, transit: 1, capacity: 1) }

  var expansion = Expansion.new(network)
  for tick in 0..20 {
    expansion.add_tick(network)
    expect expansion.paths.size == if tick == 0 { 0 } else { 5 }
  }
}

fn quick_to_gather(network: Network) -> Expansion {
  Expansion { ..Expansion.new(network), meter: Meter.new(head_start: 0) }
}

test "crowds that have to queue in a hall are parked there, and keep up with the horizon" {
  var network = Network.new()
  hall = network.add_node()
  street = network.add_exit()
  _ = network.add_edge(hall, street, transit: 1, capacity: 1)
  for _ in 0..20 {
    room = network.add_node(supply: 100, waiting_limit: 0)
    _ = network.add_edge(room, hall, transit: 1, capacity: 100)
  }

  var expansion = quick_to_gather(network)
  for _ in 0..=500 { expansion.add_tick(network) }
  expect expansion.flow.parked[hall].at(499) == expansion.flow.undelivered
  expect expansion.paths.map(path => path.size) == [2]
}

test "gathering changes no tick's deliveries, no cut, and nothing about when to give up" {
  var rng = random.new(u64(each(0..10))), ticks_changed = 0
  for _ in 0..30 {
    network = queuing_network(edit rng)
    var gathered = quick_to_gather(network), plain = Expansion.new(network)
    for tick in 0..120 {
      gathered.add_tick(network)
      plain.add_tick(network)
      expect gathered.flow.undelivered == plain.flow.undelivered
      if plain.flow.undelivered == 0 { break }
      expect gathered.cut(network, proof_only(tick)) == plain.cut(network, proof_only(tick))
      expect gathered.final_cut(network) == plain.final_cut(network)
      ticks_changed += Int(gathered.flow.sent != plain.flow.sent)
    }
  }

  expect ticks_changed > 0
}
