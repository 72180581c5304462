// Checks that groups keep the rules in trips.stet. Nothing here depends on how they were formed.

import ./groups { Group }
import ./network { Network }
import ./precedence { check_priorities, check_queues }
import ./rules { sent }
import ./trips {
  are_true_groups, follows_priorities, is_trip, node_after, spares_the_urgent, tick_after,
  units_from, units_in_step, units_setting_out,
}

// It panics on a node, an edge or a tick that doesn't exist.
pub fn check_groups(network: Network, timetable: [List<Int>], groups: [Group]) -> Bool {
  claim if result {
    are_true_groups(network, timetable, groups)
      and follows_priorities(network, groups)
      and spares_the_urgent(network, groups)
  }

  groups.all(group => check_trip(network, group))
    and check_supplies(network, groups)
    and check_departures(timetable, groups)
    and check_queues(network, timetable.size, groups)
    and check_priorities(network, timetable.size, groups)
}

fn check_trip(network: Network, group: Group) -> Bool {
  claim if result { is_trip(network, group) }

  var node = group.start, arrived = -1
  for at, step in group.steps {
    invariant node == node_after(network, group, at) and arrived == tick_after(network, group, at)

    link = network.edges[step.edge]
    if link.from != node or step.tick < arrived { return false }
    node = link.to
    arrived = step.tick + link.transit
  }

  group.units > 0 and network.nodes[node].is_exit and group.exit == node and group.out_at == arrived
}

fn check_supplies(network: Network, groups: [Group]) -> Bool {
  claim if result {
    every node, place in network.nodes { units_from(groups, node) == place.supply }
  }

  var left = network.nodes.map(place => place.supply)
  for at, group in groups {
    invariant left.size == network.nodes.size and every node, place in network.nodes {
      left[node] == place.supply - units_from(groups[..at], node)
    }

    left[group.start] -= group.units
  }

  left.all(units => units == 0)
}

fn check_departures(timetable: [List<Int>], groups: [Group]) -> Bool {
  claim if result {
    every tick: Int {
      every edge: Int {
        units_setting_out(groups, tick, edge) == sent(timetable, tick, edge)
      }
    }
  }

  var left = copy timetable
  for at, group in groups {
    invariant every tick: Int {
      every edge: Int {
        sent(left, tick, edge)
          == sent(timetable, tick, edge) - units_setting_out(groups[..at], tick, edge)
      }
    }

    take_departures(edit left, group)
  }

  left.all(row => row.all(units => units == 0))
}

fn take_departures(edit left: List<List<Int>>, group: Group) {
  claim every tick: Int {
    every edge: Int {
      sent(left, tick, edge)
        == sent(old left, tick, edge)
          - group.steps.sum(step => units_in_step(group, step, tick, edge))
    }
  }

  for step in group.steps { left[step.tick][step.edge] -= group.units }
}
