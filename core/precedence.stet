// Checks the rules in trips.stet that say who goes first at a node, and who gets which edge.

import ./groups { Group }
import ./network { Network }
import ./trips {
  follows_priorities, gives_way, node_after, spares_the_urgent, tick_after, waits_its_turn,
  yields_edges,
}
import ./ways { Length, are_in_order_of_ways, measure_ways_out }

// A group's time at the node from which it makes one of its steps.
type Stay { node: Size, arrived: Int, left: Int }

fn stay_before(network: Network, group: Group, at: Size) -> Stay {
  claim at < group.steps.size and result.left == group.steps[at].tick
  claim result.node == node_after(network, group, at)
  claim result.arrived == tick_after(network, group, at) and result.arrived >= -1

  left = group.steps[at].tick
  if at == 0 { return Stay { node: group.start, arrived: -1, left } }
  step = group.steps[at - 1]
  link = network.edges[step.edge]
  Stay { node: link.to, arrived: step.tick + link.transit, left }
}

pub fn check_queues(network: Network, ticks: Size, groups: [Group]) -> Bool {
  claim if result {
    every one in groups {
      every other in groups { waits_its_turn(network, one, other) }
    }
  }

  turns = find_turns(network, ticks, groups)
  for group in groups {
    if not check_turns(network, turns, group) { return false }
  }

  true
}

fn check_turns(network: Network, turns: [List<Int>], group: Group) -> Bool {
  claim if result {
    every early: Group {
      if is_ahead_of_turns(network, turns, early) { waits_its_turn(network, group, early) }
    }
  }

  for at in 0..group.steps.size {
    stay = stay_before(network, group, at)
    if stay.arrived >= 0 and stay.left < turns[stay.node][stay.arrived] { return false }
  }

  true
}

spec fn turn_of(turns: [List<Int>], node: Int, tick: Int) -> Int? {
  row = try turns.get(node)
  row.get(tick)
}

// No unit that gets to a node after this group has its turn before the group has left.
spec fn is_ahead_of_turns(network: Network, turns: [List<Int>], group: Group) -> Bool {
  every at, step in group.steps {
    every tick: Int {
      if tick > tick_after(network, group, at)
          and turn_of(turns, node_after(network, group, at), tick) is some(turn) {
        turn >= step.tick
      }
    }
  }
}

// The next to arrive has its turn no sooner than this step.
spec fn is_noted(network: Network, turns: [List<Int>], group: Group, at: Int) -> Bool {
  group.steps.get(at) is some(step)
    and turn_of(turns, node_after(network, group, at), tick_after(network, group, at) + 1)
      is some(turn)
    and turn >= step.tick
}

// `turns[node][tick]` is when the last unit leaves, of those that got to the node before that tick.
fn find_turns(network: Network, ticks: Size, groups: [Group]) -> List<List<Int>> {
  claim every group in groups { is_ahead_of_turns(network, result, group) }

  var turns = List.filled(network.nodes.size, List.filled(ticks + 1, 0))
  for done, group in groups {
    invariant every noted in groups[..done] {
      every at in 0..noted.steps.size { is_noted(network, turns, noted, at) }
    }

    note_stays(network, edit turns, group)
  }

  for node in 0..turns.size { carry_forward(edit turns[node]) }

  turns
}

fn note_stays(network: Network, edit turns: List<List<Int>>, group: Group) {
  claim every at in 0..group.steps.size { is_noted(network, turns, group, at) }
  claim are_no_sooner(old turns, turns)

  for at in 0..group.steps.size {
    stay = stay_before(network, group, at)
    edit turn = turns[stay.node][stay.arrived + 1]
    turn = max(turn, stay.left)
  }
}

spec fn are_no_sooner(before: [List<Int>], after: [List<Int>]) -> Bool {
  after.size == before.size and every node, row in after {
    row.size == before[node].size and every tick, turn in row { turn >= before[node][tick] }
  }
}

spec fn is_running_maximum(before: [Int], after: [Int]) -> Bool {
  after.size == before.size and every tick, turn in after {
    every earlier in 0..=tick { turn >= before[earlier] }
  }
}

fn carry_forward(edit row: List<Int>) {
  claim is_running_maximum(old row, row)

  var latest = 0
  for tick in 0..row.size {
    latest = max(latest, row[tick])
    row[tick] = latest
  }
}

// Goes through the groups, most urgent first. `last_left[node][tick + 1]` is when the last unit
// leaves, of those that got to the node in that tick and are more urgent than the group in hand.
pub fn check_priorities(network: Network, ticks: Size, groups: [Group]) -> Bool {
  claim if result { follows_priorities(network, groups) }

  priorities = groups.map(group => network.nodes[group.start].priority)
  ranked = List.filled_by(groups.size, at => at).sorted_by(at => -priorities[at])
  var last_left = List.filled(network.nodes.size, List.filled(ticks + 1, 0)), noted = 0
  for rank, at in ranked {
    // The first `noted` groups are in the table, and those done give way to all that outrank them.
    invariant noted <= ranked.size
      and every urgent in ranked[..noted] { are_stays_noted(network, last_left, groups[urgent]) }
    invariant every done in ranked[..rank] {
      every urgent in ranked {
        if priorities[done] < priorities[urgent] {
          gives_way(network, groups[done], groups[urgent])
        }
      }
    }

    while priorities[ranked[noted]] > priorities[at] {
      invariant noted <= ranked.size
        and every urgent in ranked[..noted] { are_stays_noted(network, last_left, groups[urgent]) }

      note_stays(network, edit last_left, groups[ranked[noted]])
      noted += 1
    }

    if not check_gives_way(network, last_left, groups[at]) { return false }
  }

  true
}

fn check_gives_way(network: Network, last_left: [List<Int>], group: Group) -> Bool {
  claim if result {
    every urgent: Group {
      if are_stays_noted(network, last_left, urgent) { gives_way(network, group, urgent) }
    }
  }

  for at in 0..group.steps.size {
    stay = stay_before(network, group, at)
    if stay.left < last_left[stay.node][stay.arrived + 1] { return false }
  }

  true
}

spec fn are_stays_noted(network: Network, last_left: [List<Int>], group: Group) -> Bool {
  every at in 0..group.steps.size { is_noted(network, last_left, group, at) }
}

// Goes through the groups in the same order. `longest[node][tick]` is the longest way out that any
// unit takes from the node in that tick, of those that are more urgent than the group in hand.
pub fn check_ways_out(network: Network, ticks: Size, groups: [Group]) -> Bool {
  claim if result { spares_the_urgent(network, groups) }

  lengths = measure_ways_out(network)
  priorities = groups.map(group => network.nodes[group.start].priority)
  ranked = List.filled_by(groups.size, at => at).sorted_by(at => -priorities[at])
  var longest = List.filled(network.nodes.size, List.filled(ticks, Length {})), noted = 0
  prove every at in 0..groups.size { ranked.has(at) }
  for rank, at in ranked {
    // The first `noted` groups are in the table, and those done yield to all that outrank them.
    invariant noted <= ranked.size and every urgent in ranked[..noted] {
      are_ways_noted(network, lengths, longest, groups[urgent])
    }

    invariant every done in ranked[..rank] {
      every urgent in ranked {
        if priorities[done] < priorities[urgent] {
          yields_edges(network, groups[done], groups[urgent])
        }
      }
    }

    while priorities[ranked[noted]] > priorities[at] {
      invariant noted <= ranked.size and every urgent in ranked[..noted] {
        are_ways_noted(network, lengths, longest, groups[urgent])
      }

      note_ways(network, lengths, edit longest, groups[ranked[noted]])
      noted += 1
    }

    if not check_yields_edges(network, lengths, longest, groups[at]) { return false }
  }

  true
}

fn note_ways(network: Network, lengths: [Length], edit longest: List<List<Length>>, group: Group) {
  claim are_ways_noted(network, lengths, longest, group)
  claim every other: Group {
    if are_ways_noted(network, lengths, old longest, other) {
      are_ways_noted(network, lengths, longest, other)
    }
  }

  for at, step in group.steps {
    edit length = longest[stay_before(network, group, at).node][step.tick]
    if length < lengths[step.edge] { length = lengths[step.edge] }
  }
}

fn check_yields_edges(
  network: Network,
  lengths: [Length],
  longest: [List<Length>],
  group: Group,
) -> Bool {
  proved require are_in_order_of_ways(network, lengths)
  claim if result {
    every urgent: Group {
      if are_ways_noted(network, lengths, longest, urgent) { yields_edges(network, group, urgent) }
    }
  }

  for at, step in group.steps {
    if lengths[step.edge] < longest[stay_before(network, group, at).node][step.tick] {
      return false
    }
  }

  true
}

spec fn are_ways_noted(
  network: Network,
  lengths: [Length],
  longest: [List<Length>],
  group: Group,
) -> Bool {
  every at in 0..group.steps.size { is_way_noted(network, lengths, longest, group, at) }
}

spec fn is_way_noted(
  network: Network,
  lengths: [Length],
  longest: [List<Length>],
  group: Group,
  at: Int,
) -> Bool {
  group.steps.get(at) is some(step)
    and lengths.get(step.edge) is some(length)
    and longest.get(node_after(network, group, at)) is some(row)
    and row.get(step.tick) is some(most)
    and length <= most
}
