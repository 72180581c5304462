// The edges that units can use, listed by the nodes at their ends.

import ./network { Edge, Network }
import ./rules { is_exit }

pub type Links {
  pub readonly incoming: List<List<Size>>,
  pub readonly outgoing: List<List<Size>>,
  pub readonly exits: List<Size>,
  // Whether each node has a route to an exit, given enough time.
  pub readonly has_route: List<Bool>,
}

pub spec fn is_usable(network: Network, edge: Int) -> Bool {
  network.edges.get(edge) is some(link)
    and link.capacity > 0
    and not network.nodes[link.from].is_exit
}

// The lists have just the usable edges and the exits, and no usable edge gains a route.
pub spec fn Links.is_true_of(self, network: Network) -> Bool {
  are_incoming(network, @incoming, network.edges.size)
    and are_outgoing(network, @outgoing, network.edges.size)
    and are_exits(network, @exits, network.nodes.size)
    and has_every_route(network, @has_route)
}

// These say that the lists are right for the first `count` edges or nodes.
spec fn are_incoming(network: Network, lists: [List<Size>], count: Size) -> Bool {
  lists.size == network.nodes.size
    and (every node, edges in lists {
      every edge in edges { is_usable(network, edge) and network.edges[edge].to == node }
    })
    and every edge in 0..count {
      if is_usable(network, edge) { lists[network.edges[edge].to].has(edge) }
    }
}

spec fn are_outgoing(network: Network, lists: [List<Size>], count: Size) -> Bool {
  lists.size == network.nodes.size
    and (every node, edges in lists {
      every edge in edges {
        is_usable(network, edge) and network.edges[edge].from == node
      }
    })
    and every edge in 0..count {
      if is_usable(network, edge) { lists[network.edges[edge].from].has(edge) }
    }
}

spec fn are_exits(network: Network, exits: [Size], count: Size) -> Bool {
  (every node in exits { is_exit(network, node) }) and every node in 0..count {
    if is_exit(network, node) { exits.has(node) }
  }
}

spec fn has_every_route(network: Network, has_route: [Bool]) -> Bool {
  has_route.size == network.nodes.size
    and (every node, place in network.nodes {
      if place.is_exit { has_route[node] }
    })
    and every edge, link in network.edges {
      if is_usable(network, edge) and has_route[link.to] { has_route[link.from] }
    }
}

pub fn can_be_used(network: Network, link: Edge) -> Bool {
  link.capacity > 0 and not network.nodes[link.from].is_exit
}

pub fn Links.new(network: Network) -> Links {
  claim never panics
  claim terminates
  claim result.is_true_of(network)

  var incoming = List.filled(network.nodes.size, List<Size>())
  var outgoing = List.filled(network.nodes.size, List<Size>())
  for edge, link in network.edges {
    invariant are_incoming(network, incoming, edge) and are_outgoing(network, outgoing, edge)

    if not can_be_used(network, link) { continue }
    incoming[link.to].push(edge)
    outgoing[link.from].push(edge)
  }

  var exits = List<Size>()
  for node, place in network.nodes {
    invariant are_exits(network, exits, node)

    if place.is_exit { exits.push(node) }
  }

  has_route = find_routes(network, incoming, exits)
  Links { incoming, outgoing, exits, has_route }
}

// Works backward from the exits.
fn find_routes(network: Network, incoming: [List<Size>], exits: [Size]) -> List<Bool> {
  proved require are_incoming(network, incoming, network.edges.size),
    are_exits(network, exits, network.nodes.size)
  claim never panics
  claim terminates
  claim has_every_route(network, result)

  var has_route = network.nodes.map(place => place.is_exit), pending = copy exits
  while pending.pop() is some(node) {
    invariant has_route.size == network.nodes.size
      and every each in pending { each < has_route.size }
    invariant every each, place in network.nodes {
      if place.is_exit { has_route[each] }
    }

    invariant every edge, link in network.edges {
      if is_usable(network, edge) and has_route[link.to] {
        has_route[link.from] or pending.has(link.to)
      }
    }

    decreases pending.size + has_route.count(is_found => not is_found)

    spec work = pending.size + has_route.count(is_found => not is_found)
    for at, edge in incoming[node] {
      invariant has_route.size == network.nodes.size
        and every each in pending { each < has_route.size }
      invariant every each, place in network.nodes {
        if place.is_exit { has_route[each] }
      }

      invariant pending.size + has_route.count(is_found => not is_found) == work
      invariant every done in 0..at { has_route[network.edges[incoming[node][done]].from] }
      invariant every other, link in network.edges {
        if is_usable(network, other) and has_route[link.to] {
          has_route[link.from] or pending.has(link.to) or link.to == node
        }
      }

      from = network.edges[edge].from
      if has_route[from] { continue }
      has_route[from] = true
      pending.push(from)
    }
  }

  has_route
}
