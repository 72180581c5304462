// The rules that groups have to keep. The claims on directions are written in these terms, and
// audit.stet checks them.

import ./groups { Group, Step }
import ./network { Network }
import ./rules { is_exit, sent }
import ./ways { has_no_longer_way }

// Each group makes a real trip, each unit is in one group, the groups make just the timetable's
// departures, and nobody jumps a queue.
pub spec fn are_true_groups(network: Network, timetable: [List<Int>], groups: [Group]) -> Bool {
  (every group in groups { is_trip(network, group) })
    and (every node, place in network.nodes { units_from(groups, node) == place.supply })
    and (every tick: Int {
      every edge: Int {
        units_setting_out(groups, tick, edge) == sent(timetable, tick, edge)
      }
    })
    and every one in groups {
      every other in groups { waits_its_turn(network, one, other) }
    }
}

// Each step starts where the group is, once it's there, and the last reaches its exit at `out_at`.
pub spec fn is_trip(network: Network, group: Group) -> Bool {
  group.units > 0
    and is_exit(network, group.exit)
    and node_after(network, group, group.steps.size) == group.exit
    and tick_after(network, group, group.steps.size) == group.out_at
    and every at in 0..group.steps.size { follows_on(network, group, at) }
}

spec fn follows_on(network: Network, group: Group, at: Int) -> Bool {
  group.steps.get(at) is some(step)
    and network.edges.get(step.edge) is some(link)
    and link.from == node_after(network, group, at)
    and step.tick >= tick_after(network, group, at)
}

// Where a group is after `count` of its steps.
pub spec fn node_after(network: Network, group: Group, count: Int) -> Int {
  step = group.steps.get(count - 1) else return group.start
  network.edges.get(step.edge)?.to else -1
}

// When it got there. A node's own supply was there before tick 0.
pub spec fn tick_after(network: Network, group: Group, count: Int) -> Int {
  step = group.steps.get(count - 1) else return -1
  step.tick + rules.transit_of(network, step.edge)
}

pub spec fn units_from(groups: [Group], node: Int) -> Int {
  groups.sum(group => if group.start == node { group.units } else { 0 })
}

pub spec fn units_setting_out(groups: [Group], tick: Int, edge: Int) -> Int {
  groups.sum(group => group.steps.sum(step => units_in_step(group, step, tick, edge)))
}

pub spec fn units_in_step(group: Group, step: Step, tick: Int, edge: Int) -> Int {
  if step.tick == tick and step.edge == edge { group.units } else { 0 }
}

// Wherever `late` got to a node in a later tick than `early`, it doesn't leave in an earlier one.
pub spec fn waits_its_turn(network: Network, late: Group, early: Group) -> Bool {
  every late_at, late_step in late.steps {
    every early_at, early_step in early.steps {
      if node_after(network, late, late_at) == node_after(network, early, early_at)
          and tick_after(network, late, late_at) > tick_after(network, early, early_at) {
        late_step.tick >= early_step.tick
      }
    }
  }
}

pub spec fn follows_priorities(network: Network, groups: [Group]) -> Bool {
  every one in groups {
    every other in groups {
      if priority_of(network, one) < priority_of(network, other) { gives_way(network, one, other) }
    }
  }
}

pub spec fn priority_of(network: Network, group: Group) -> Int {
  network.nodes.get(group.start)?.priority else 0
}

// Wherever `group` got to a node in the same tick as `urgent`, it doesn't leave in an earlier one.
spec fn gives_way(network: Network, group: Group, urgent: Group) -> Bool {
  every at, step in group.steps {
    every urgent_at, urgent_step in urgent.steps {
      if node_after(network, group, at) == node_after(network, urgent, urgent_at)
          and tick_after(network, group, at) == tick_after(network, urgent, urgent_at) {
        step.tick >= urgent_step.tick
      }
    }
  }
}

// Of the units that leave a node in the same tick, none has a longer way out than a less urgent
// one.
pub spec fn spares_the_urgent(network: Network, groups: [Group]) -> Bool {
  every one in groups {
    every other in groups {
      if priority_of(network, one) < priority_of(network, other) {
        yields_edges(network, one, other)
      }
    }
  }
}

spec fn yields_edges(network: Network, group: Group, urgent: Group) -> Bool {
  every at, step in group.steps {
    every urgent_at, urgent_step in urgent.steps {
      if node_after(network, group, at) == node_after(network, urgent, urgent_at)
          and step.tick == urgent_step.tick {
        has_no_longer_way(network, urgent_step.edge, step.edge)
      }
    }
  }
}
