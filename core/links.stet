// The edges that units can use, listed by the nodes at their ends.

import ./network { Network }

pub type Links {
  pub readonly incoming: List<List<Size>>,
  pub readonly outgoing: List<List<Size>>,
  pub readonly exits: List<Size>,
  // Whether each node has a route to an exit, given enough time.
  pub readonly has_route: List<Bool>,
}

pub fn Links.new(network: Network) -> Links {
  var incoming = List.filled(network.nodes.size, List<Size>())
  var outgoing = List.filled(network.nodes.size, List<Size>())
  for edge, link in network.edges {
    if link.capacity == 0 or network.nodes[link.from].is_exit { continue }
    incoming[link.to].push(edge)
    outgoing[link.from].push(edge)
  }

  var exits = List<Size>()
  for node, place in network.nodes {
    if place.is_exit { exits.push(node) }
  }

  has_route = find_routes(network, incoming, exits)
  Links { incoming, outgoing, exits, has_route }
}

// Works backward from the exits.
fn find_routes(network: Network, incoming: [List<Size>], exits: [Size]) -> List<Bool> {
  var has_route = network.nodes.map(place => place.is_exit), pending = copy exits
  while pending.pop() is some(node) {
    for edge in incoming[node] {
      from = network.edges[edge].from
      if has_route[from] { continue }
      has_route[from] = true
      pending.push(from)
    }
  }

  has_route
}
