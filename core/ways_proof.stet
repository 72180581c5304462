// The proof that distances which pass their check are those of the shortest ways out.

part of ways

// What `length_by` works out.
spec fn is_length_by(network: Network, distances: [Length], link: Edge, length: Length) -> Bool {
  rest = distances.get(link.to) else return false
  if rest == endless or link.capacity <= 0 or is_exit(network, link.from) {
    return length == endless
  }

  length < endless
    and length.travel == rest.travel + link.transit
    and length.crossings == rest.crossings + 1
}

// Each node's `best` is the least that the first `count` edges offer it.
spec fn are_best_by(network: Network, distances: [Length], count: Size, best: [Length]) -> Bool {
  best.size == network.nodes.size
    and count <= network.edges.size
    and (every edge in 0..count {
      any length: Length {
        is_length_by(network, distances, network.edges[edge], length)
          and best[network.edges[edge].from] <= length
      }
    })
    and every node, length in best {
      if is_exit(network, node) {
        length == Length {}
      } else {
        length == endless or any edge in 0..count {
          network.edges[edge].from == node
            and is_length_by(network, distances, network.edges[edge], length)
        }
      }
    }
}

spec fn are_distances(network: Network, distances: [Length]) -> Bool {
  are_best_by(network, distances, network.edges.size, distances)
    and every length in distances { length.crossings >= 0 }
}

spec fn has_length(network: Network, way: [Size], length: Length) -> Bool {
  transit_along(network, way) == length.travel and way.size == length.crossings
}

spec fn is_at_least(network: Network, way: [Size], length: Length) -> Bool {
  length < endless
    and (length.travel < transit_along(network, way)
      or (length.travel == transit_along(network, way) and length.crossings <= way.size))
}

spec fn is_shortest(network: Network, edge: Size, length: Length) -> Bool {
  (every way: Way {
    if is_way_by(network, edge, way.edges) { is_at_least(network, way.edges, length) }
  })
    and if length != endless {
      any way: Way {
        is_way_by(network, edge, way.edges) and has_length(network, way.edges, length)
      }
    }
}

proof fn no_way_is_shorter(network: Network, distances: [Length], node: Size, way: [Size]) {
  require are_distances(network, distances), node < distances.size, leads_out(network, node, way)
  decreases way.size
  claim is_at_least(network, way, distances[node])

  if way.first() is some(edge) {
    no_way_is_shorter(network, distances, network.edges[edge].to, way[1..])
  }
}

// Follows each node's best edge.
spec fn best_way(network: Network, distances: [Length], node: Size) -> [Size] {
  require are_distances(network, distances), node < distances.size, distances[node] != endless
  decreases distances[node].crossings
  claim leads_out(network, node, result) and has_length(network, result, distances[node])

  edge = network.edges.find_where(
    link => link.from == node and is_length_by(network, distances, link, distances[node])
  ) else return []
  joined(network, edge, best_way(network, distances, network.edges[edge].to))
}

spec fn joined(network: Network, edge: Size, rest: [Size]) -> [Size] {
  claim result.size == rest.size + 1 and result[0] == edge and result[1..] == rest
  claim transit_along(network, result) == transit_of(network, edge) + transit_along(network, rest)

  [edge] + rest
}

proof fn measures_edge(network: Network, distances: [Length], edge: Size, length: Length) {
  require are_distances(network, distances), edge < network.edges.size
  require is_length_by(network, distances, network.edges[edge], length)
  claim is_shortest(network, edge, length)

  next = network.edges[edge].to
  prove every way: Way {
    if is_way_by(network, edge, way.edges) { is_at_least(network, way.edges, length) }
  } by {
    no_way_is_shorter(network, distances, next, way.edges[1..])
    prove transit_along(network, way.edges)
      == transit_of(network, edge) + transit_along(network, way.edges[1..])
  }

  if length != endless {
    way = Way { edges: joined(network, edge, best_way(network, distances, next)) }
    prove is_way_by(network, edge, way.edges) and has_length(network, way.edges, length)
  }
}
