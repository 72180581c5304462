// The proof that no timetable loses a unit or makes one up.

import ./network { Network }
import ./rules { sent, gain, units_at, units_on, total_waiting, total_traveling, total_delivered }

pub proof fn units_add_up(network: Network, timetable: [List<Int>], tick: Int) {
  claim total_waiting(network, timetable, tick)
      + total_traveling(network, timetable, tick)
      + total_delivered(network, timetable, tick)
    == network.total_supply

  nodes_and_edges_add_up(network, timetable, tick)
}

// So in a legal timetable, no count is more than the supply.
pub proof fn counts_are_within_supply(network: Network, timetable: [List<Int>], tick: Int) {
  require rules.is_legal(network, timetable, tick)
  claim every node in 0..network.nodes.size {
    0 <= units_at(network, timetable, tick, node) <= network.total_supply
  }

  claim 0 <= total_traveling(network, timetable, tick) <= network.total_supply
  claim total_delivered(network, timetable, tick) <= network.total_supply

  nodes = range_list(0, network.nodes.size)
  nodes_and_edges_add_up(network, timetable, tick)
  prove every edge in 0..network.edges.size { units_on(network, timetable, tick, edge) >= 0 }
  prove every node in nodes {
    units_at(network, timetable, tick, node) <= total_at_nodes(network, timetable, tick)
  } by {
    term_is_within_sum(network.nodes.size, node, each => units_at(network, timetable, tick, each))
  }
}

pub proof fn none_delivers_more_than_supply(network: Network, tick: Int) {
  claim rules.none_delivers_more(network, tick, network.total_supply)

  prove every timetable: List<List<Int>> {
    if rules.is_legal(network, timetable, tick) {
      total_delivered(network, timetable, tick) <= network.total_supply
    }
  } by {
    counts_are_within_supply(network, timetable, tick)
  }
}

pub proof fn term_is_within_sum(count: Int, at: Int, term: fn(Int) -> Int) {
  require 0 <= at < count, every each in 0..count { term(each) >= 0 }
  decreases count
  claim term(at) <= range_list(0, count).sum(each => term(each))

  if at < count - 1 { term_is_within_sum(count - 1, at, term) }
}

spec fn total_at_nodes(network: Network, timetable: [List<Int>], tick: Int) -> Int {
  range_list(0, network.nodes.size).sum(node => units_at(network, timetable, tick, node))
}

proof fn nodes_and_edges_add_up(network: Network, timetable: [List<Int>], tick: Int) {
  decreases tick + 1
  claim total_at_nodes(network, timetable, tick) + total_traveling(network, timetable, tick)
    == network.total_supply

  nodes = range_list(0, network.nodes.size)
  edges = range_list(0, network.edges.size)
  if tick < 0 {
    prove every edge in edges { units_on(network, timetable, tick, edge) == 0 }
    prove total_at_nodes(network, timetable, tick) == network.total_supply
  } else {
    nodes_and_edges_add_up(network, timetable, tick - 1)

    // What an edge loses in a tick is what the nodes gain from it.
    prove every edge in edges {
      units_on(network, timetable, tick - 1, edge) - units_on(network, timetable, tick, edge)
        == nodes.sum(node => gain(network, timetable, tick, node, edge))
    } by {
      gains_of_edge(network, timetable, tick, edge, network.nodes.size)
    }

    sum_by_rows_or_columns(
      nodes,
      edges,
      (node, edge) => gain(network, timetable, tick, node, edge),
      node => units_at(network, timetable, tick, node)
        - units_at(network, timetable, tick - 1, node),
      edge => units_on(network, timetable, tick - 1, edge)
        - units_on(network, timetable, tick, edge),
    )
  }
}

pub proof fn edge_advances(network: Network, timetable: [List<Int>], tick: Int, edge: Int) {
  require 0 <= edge < network.edges.size
  claim units_on(network, timetable, tick, edge)
    == units_on(network, timetable, tick - 1, edge)
      + sent(timetable, tick, edge)
      - sent(timetable, tick - network.edges[edge].transit, edge)
}

// An edge only changes the nodes at its two ends.
proof fn gains_of_edge(network: Network, timetable: [List<Int>], tick: Int, edge: Int, count: Int) {
  require 0 <= edge < network.edges.size, count >= 0
  decreases count

  spec link = network.edges[edge]
  claim range_list(0, count).sum(node => gain(network, timetable, tick, node, edge))
    == (if link.to < count { sent(timetable, tick - link.transit, edge) } else { 0 })
      - (if link.from < count { sent(timetable, tick, edge) } else { 0 })

  if count > 0 { gains_of_edge(network, timetable, tick, edge, count - 1) }
}
