// The terms in which the walk that removes loops is proved.

part of loops

// What an edge would bring to a node less what it would take away, if it took no time.
spec fn into(network: Network, row: [Int], node: Int, edge: Int) -> Int {
  link = network.edges.get(edge) else return 0
  amount = row.get(edge) else return 0
  (if link.to == node { amount } else { 0 }) - (if link.from == node { amount } else { 0 })
}

spec fn net_into(network: Network, row: [Int], node: Int) -> Int {
  range_list(0, network.edges.size).sum(edge => into(network, row, node, edge))
}

spec fn has_same_effect(network: Network, before: [Int], after: [Int]) -> Bool {
  every node in 0..network.nodes.size {
    net_into(network, after, node) == net_into(network, before, node)
  }
}

spec fn edges_from(untried: Map<Size, List<Size>>, node: Size) -> [Size] {
  untried.get(node) else []
}

spec fn is_instant(network: Network, edge: Int) -> Bool {
  0 <= edge < network.edges.size and network.edges[edge].transit == 0
}

spec fn are_instant_edges(network: Network, untried: Map<Size, List<Size>>) -> Bool {
  every node, edges in untried {
    every edge in edges {
      is_instant(network, edge) and network.edges[edge].from == node
    }
  }
}

// The trail is a chain of instant edges that are in use, and `left_at` is its index.
spec fn Walk.is_valid(self, network: Network, row: [Int]) -> Bool {
  row.size == network.edges.size
    and are_instant_edges(network, @untried)
    and (every edge in @trail { is_instant(network, edge) and row[edge] > 0 })
    and (every at, edge in @trail {
      @left_at.get(network.edges[edge].from) == at
        and network.edges[edge].to
          == if at + 1 < @trail.size { network.edges[@trail[at + 1]].from } else { @node }
    })
    and every node, at in @left_at { at < @trail.size and network.edges[@trail[at]].from == node }
}

// Where the trail starts.
spec fn Walk.origin(self, network: Network) -> Int {
  if @trail.first() is some(edge) and network.edges.get(edge) is some(link) {
    link.from
  } else {
    @node
  }
}

// The walk has yet to drop this edge.
spec fn Walk.holds(self, network: Network, edge: Int) -> Bool {
  link = network.edges.get(edge) else return false
  edges_from(@untried, link.from).has(edge)
    or (@left_at.get(link.from) is some(at) and @trail.get(at) == edge)
}

// The walk has yet to drop some edge out of this node.
spec fn Walk.is_open(self, node: Size) -> Bool {
  edges_from(@untried, node).size > 0 or @left_at.has(node)
}

spec fn Walk.has_every_loop(self, network: Network, row: [Int]) -> Bool {
  every circuit: List<Size> {
    if is_instant_loop(network, row, circuit) {
      every edge in circuit { @holds(network, edge) }
    }
  }
}

// Until a loop is drained, each edge can go on the trail once, and come off it once.
spec fn Walk.steps_left(self) -> Int {
  claim result >= 0

  2 * @untried.values().sum(edges => edges.size) + @trail.size
}

proof fn units_are_unmoved(
  network: Network,
  before: [List<Int>],
  after: [List<Int>],
  tick: Int,
  node: Int,
) {
  require after.size == before.size, tick < after.size, 0 <= node < network.nodes.size
  require every at, row in after {
    only_lowers_instant_edges(network, before[at], row)
      and has_same_effect(network, before[at], row)
  }

  decreases tick + 1
  claim units_at(network, after, tick, node) == units_at(network, before, tick, node)

  if tick >= 0 {
    units_are_unmoved(network, before, after, tick - 1, node)
    prove every edge in 0..network.edges.size {
      rules.gain(network, after, tick, node, edge) - into(network, after[tick], node, edge)
        == rules.gain(network, before, tick, node, edge) - into(network, before[tick], node, edge)
    }

    edges = range_list(0, network.edges.size)
    prove edges.sum(edge => rules.gain(network, after, tick, node, edge))
        - net_into(network, after[tick], node)
      == edges.sum(edge => rules.gain(network, before, tick, node, edge))
        - net_into(network, before[tick], node)
  }
}
