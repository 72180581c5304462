// An edge's way out is the shortest list of edges that starts with it and leads to an exit. Queues
// are ignored, and no edge of capacity 0 is used.

import ./links { is_usable }
import ./network { Network }
import ./rules { is_exit, transit_of }

// Whatever way out starts with `other`, one that starts with `edge` is no longer.
pub spec fn has_no_longer_way(network: Network, edge: Size, other: Size) -> Bool {
  every rival: List<Size> {
    if is_way_by(network, other, rival) {
      any way: List<Size> {
        is_way_by(network, edge, way) and is_no_longer(network, way, rival)
      }
    }
  }
}

spec fn is_way_by(network: Network, edge: Size, way: [Size]) -> Bool {
  way.first() == edge
    and network.edges.get(edge) is some(link)
    and leads_out(network, link.from, way)
}

spec fn leads_out(network: Network, node: Int, way: [Size]) -> Bool {
  edge = way.first() else return is_exit(network, node)
  is_usable(network, edge)
    and network.edges[edge].from == node
    and leads_out(network, network.edges[edge].to, way[1..])
}

// Of two ways that take as long, the one with fewer edges is shorter.
spec fn is_no_longer(network: Network, way: [Size], rival: [Size]) -> Bool {
  transit_along(network, way) < transit_along(network, rival)
    or (transit_along(network, way) == transit_along(network, rival) and way.size <= rival.size)
}

spec fn transit_along(network: Network, way: [Size]) -> Int {
  way.sum(edge => transit_of(network, edge))
}
