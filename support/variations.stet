// The same network with other numbers.

import quickest { Edge, Network, Node }

// Calls `node_for` on each node in turn, and then `capacity_for` on each edge, with its number. An
// exit stays as it is.
pub fn rebuilt(
  original: Network,
  node_for: fn(Size, Node) -> Node,
  capacity_for: fn(Size, Edge) -> Int,
) -> Network {
  var network = Network.new()
  for node, place in original.nodes {
    if place.is_exit {
      _ = network.add_exit()
    } else {
      changed = node_for(node, place)
      _ = network.add_node(changed.supply, changed.waiting_limit, changed.priority)
    }
  }

  for edge, link in original.edges {
    _ = network.add_edge(link.from, link.to, link.transit, capacity_for(edge, link))
  }

  network
}

// Puts these priorities on the first nodes. An exit's is ignored.
pub fn with_priorities(plain: Network, priorities: [Int]) -> Network {
  rebuilt(
    plain,
    (node, place) => Node { ..place, priority: priorities.get(node) else 0 },
    (_, link) => link.capacity,
  )
}

// Multiplies every quantity. A limit that no longer fits an Int was more than the supply anyway.
pub fn scaled(small: Network, factor: Int) -> Network {
  rebuilt(
    small,
    (_, place) => Node {
      ..place,
      supply: place.supply * factor,
      waiting_limit: place.waiting_limit.map(units => units.saturating_mul(factor)),
    },
    (_, link) => link.capacity.saturating_mul(factor),
  )
}

// Multiplies every quantity by 1,000, and adds to each edge's capacity its number modulo 1,000.
pub fn in_uneven_thousandths(round: Network) -> Network {
  rebuilt(scaled(round, 1000), (_, place) => place, (edge, link) => link.capacity + edge % 1000)
}
