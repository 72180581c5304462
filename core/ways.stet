// An edge's way out is the shortest list of edges that starts with it and leads to an exit. Queues
// are ignored, and no edge of capacity 0 is used.

import ./cost { Cost }
import ./links { Links, can_be_used, is_usable }
import ./network { Edge, Network }
import ./rules { is_exit, transit_of }

part ways_proof

// A way's length is its cost. No horizon limits its travel, so that can be more than an Int holds.
type Length = Cost<i128>

// Stands for the length of a way out that doesn't exist.
const endless = Length { travel: i128.max_value() }

// Whatever way out starts with `other`, one that starts with `edge` is no longer.
pub spec fn has_no_longer_way(network: Network, edge: Size, other: Size) -> Bool {
  every rival: Way {
    if is_way_by(network, other, rival.edges) {
      any way: Way {
        is_way_by(network, edge, way.edges) and is_no_longer(network, way.edges, rival.edges)
      }
    }
  }
}

spec data Way { edges: List<Size> }

spec fn is_way_by(network: Network, edge: Size, way: [Size]) -> Bool {
  way.first() == edge
    and network.edges.get(edge) is some(link)
    and leads_out(network, link.from, way)
}

spec fn leads_out(network: Network, node: Int, way: [Size]) -> Bool {
  edge = way.first() else return is_exit(network, node)
  is_usable(network, edge)
    and network.edges[edge].from == node
    and leads_out(network, network.edges[edge].to, way[1..])
}

// Of two ways that take as long, the one with fewer edges is shorter.
spec fn is_no_longer(network: Network, way: [Size], rival: [Size]) -> Bool {
  transit_along(network, way) < transit_along(network, rival)
    or (transit_along(network, way) == transit_along(network, rival) and way.size <= rival.size)
}

spec fn transit_along(network: Network, way: [Size]) -> Int {
  way.sum(edge => transit_of(network, edge))
}

// Gives each edge a rank, which is lower for a shorter way out, and the same for an equal one.
pub fn rank_ways_out(network: Network) -> List<Size> {
  claim every edge, rank in result {
    every other, other_rank in result {
      if rank <= other_rank { has_no_longer_way(network, edge, other) }
    }
  }

  ranks_of(measure_ways_out(network))
}

// For each length, how many of them are shorter.
fn ranks_of(lengths: [Length]) -> List<Size> {
  claim result.size == lengths.size and every at, rank in result {
    every other, other_rank in result { (rank <= other_rank) == (lengths[at] <= lengths[other]) }
  }

  sorted = lengths.sorted()
  lengths.map(length => sorted.partition_point(other => other < length))
}

spec fn are_in_order_of_ways(network: Network, lengths: [Length]) -> Bool {
  every edge, length in lengths {
    every other, other_length in lengths {
      if length <= other_length { has_no_longer_way(network, edge, other) }
    }
  }
}

// The length of each edge's way out. The search isn't proved, so its answer is checked.
fn measure_ways_out(network: Network) -> List<Length> {
  claim are_in_order_of_ways(network, result)

  distances = find_distances(network)
  if not check_distances(network, distances) { panic("the search finds the shortest ways out") }
  lengths = network.edges.map(link => length_by(network, distances, link))
  prove every edge in 0..lengths.size { is_shortest(network, edge, lengths[edge]) } by {
    measures_edge(network, distances, edge, lengths[edge])
  }

  lengths
}

// The length of the shortest way out that starts with this edge.
fn length_by(network: Network, distances: [Length], link: Edge) -> Length {
  claim is_length_by(network, distances, link, result)

  rest = distances[link.to]
  if rest == endless or not can_be_used(network, link) { return endless }
  length = rest.plus(Length { travel: link.transit, crossings: 1 })
  if length >= endless { panic("no network has so many edges") }
  length
}

// How far each node is from an exit. This is Dijkstra's search, run backward.
fn find_distances(network: Network) -> List<Length> {
  links = Links.new(network)
  var distances = List.filled(network.nodes.size, endless), offers = Heap<(Length, Size)>()
  for node in links.exits { offers.push((Length {}, node), (a, b) => a < b) }

  while offers.pop((a, b) => a < b) is some((length, node)) {
    if distances[node] != endless { continue }
    distances[node] = length
    for edge in links.incoming[node] {
      link = network.edges[edge]
      offers.push((length_by(network, distances, link), link.from), (a, b) => a < b)
    }
  }

  distances
}

// An exit is no distance away, and any other node is just as far as its best edge makes it.
fn check_distances(network: Network, distances: [Length]) -> Bool {
  claim if result { are_distances(network, distances) }

  var best = network.nodes.map(place => if place.is_exit { Length {} } else { endless })
  for edge, link in network.edges {
    invariant are_best_by(network, distances, edge, best)

    length = length_by(network, distances, link)
    if length < best[link.from] { best[link.from] = length }
  }

  best == distances and distances.all(length => length.crossings >= 0)
}
