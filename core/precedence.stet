// Checks the rules in trips.stet that say who goes first at a node, and who gets which edge.
//
// Those rules compare every two steps. Here each step is only compared with a table, which has the
// worst that any of the steps ahead of it has fared.

import ./groups { Group, Step }
import ./network { Network }
import ./trips {
  follows_priorities, node_after, priority_of, spares_the_urgent, tick_after, waits_its_turn,
}
import ./ways { rank_ways_out }

// What units compete for at a node. Those that got there in the same tick compete to leave sooner.
// Those that leave in the same tick compete for a shorter way out, by these ranks of the edges.
type Race = leaving_sooner | shorter_way(List<Size>)

// How one step of a group fares. Its rivals have the same node and heat, and a low score is better.
type Showing { node: Size, heat: Int, score: Int }

fn Race.showing(self, network: Network, group: Group, at: Size) -> Showing {
  claim at < group.steps.size and result.node == node_after(network, group, at)
  claim result.heat == @heat_of(tick_after(network, group, at), group.steps[at])
  claim @score_of(group.steps[at]) == result.score

  var node = group.start, arrived = -1
  if at > 0 {
    before = group.steps[at - 1]
    node = network.edges[before.edge].to
    arrived = before.tick + network.edges[before.edge].transit
  }

  step = group.steps[at]
  match self {
    :leaving_sooner => Showing { node, heat: arrived + 1, score: step.tick }
    :shorter_way(ranks) => Showing { node, heat: step.tick, score: ranks[step.edge] }
  }
}

// Heats are numbered from 0, and a node's own supply arrived at tick -1.
spec fn Race.heat_of(self, arrived: Int, step: Step) -> Int {
  match self {
    :leaving_sooner => arrived + 1
    :shorter_way(_) => step.tick
  }
}

spec fn Race.score_of(self, step: Step) -> Int? {
  match self {
    :leaving_sooner => step.tick
    :shorter_way(ranks) => try ranks.get(step.edge)
  }
}

// `worst[node][heat]` is the highest score there, of the groups that have been noted.
fn Race.note(self, network: Network, edit worst: List<List<Int>>, group: Group) {
  claim @is_noted(network, worst, group) and are_no_lower(old worst, worst)

  for at in 0..group.steps.size {
    showing = @showing(network, group, at)
    edit score = worst[showing.node][showing.heat]
    score = max(score, showing.score)
  }
}

spec fn Race.is_noted(self, network: Network, worst: [List<Int>], group: Group) -> Bool {
  every at in 0..group.steps.size { @is_step_noted(network, worst, group, at) }
}

spec fn Race.is_step_noted(
  self,
  network: Network,
  worst: [List<Int>],
  group: Group,
  at: Int,
) -> Bool {
  step = group.steps.get(at) else return false
  heat = @heat_of(tick_after(network, group, at), step)
  @score_of(step) is some(score)
    and cell_of(worst, node_after(network, group, at), heat) is some(highest)
    and score <= highest
}

spec fn cell_of(rows: [List<Int>], node: Int, column: Int) -> Int? {
  row = try rows.get(node)
  row.get(column)
}

spec fn are_no_lower(before: [List<Int>], after: [List<Int>]) -> Bool {
  after.size == before.size and every node, row in after {
    row.size == before[node].size and every heat, score in row { score >= before[node][heat] }
  }
}

pub fn check_priorities(network: Network, ticks: Size, groups: [Group]) -> Bool {
  claim if result {
    follows_priorities(network, groups) and spares_the_urgent(network, groups)
  }

  Race.leaving_sooner.check(network, ticks, groups)
    and Race.shorter_way(rank_ways_out(network)).check(network, ticks, groups)
}

// Says whether no group beats a more urgent one. It goes through them most urgent first.
fn Race.check(self, network: Network, ticks: Size, groups: [Group]) -> Bool {
  claim if result {
    every one in groups {
      every other in groups {
        if priority_of(network, one) < priority_of(network, other) {
          @never_beats(network, one, other)
        }
      }
    }
  }

  priorities = groups.map(group => network.nodes[group.start].priority)
  order = List.filled_by(groups.size, at => at).sorted_by(at => -priorities[at])
  var worst = List.filled(network.nodes.size, List.filled(ticks + 1, 0)), noted = 0
  prove every at in 0..groups.size { order.has(at) }
  for position, at in order {
    // The first `noted` groups are in the table, and those done beat none that are more urgent.
    invariant noted <= order.size
      and every urgent in order[..noted] { @is_noted(network, worst, groups[urgent]) }
    invariant every done in order[..position] {
      every urgent in order {
        if priorities[done] < priorities[urgent] {
          @never_beats(network, groups[done], groups[urgent])
        }
      }
    }

    while priorities[order[noted]] > priorities[at] {
      invariant noted <= order.size
        and every urgent in order[..noted] { @is_noted(network, worst, groups[urgent]) }

      @note(network, edit worst, groups[order[noted]])
      noted += 1
    }

    if @beats_any_noted(network, worst, groups[at]) { return false }
  }

  true
}

fn Race.beats_any_noted(self, network: Network, worst: [List<Int>], group: Group) -> Bool {
  claim if not result {
    every other: Group {
      if @is_noted(network, worst, other) { @never_beats(network, group, other) }
    }
  }

  for at in 0..group.steps.size {
    showing = @showing(network, group, at)
    if showing.score < worst[showing.node][showing.heat] { return true }
  }

  false
}

// Wherever the two are rivals, `group` has no lower a score.
spec fn Race.never_beats(self, network: Network, group: Group, other: Group) -> Bool {
  every at, step in group.steps {
    every other_at, other_step in other.steps {
      if node_after(network, group, at) == node_after(network, other, other_at)
          and @heat_of(tick_after(network, group, at), step)
            == @heat_of(tick_after(network, other, other_at), other_step) {
        @score_of(step) is some(score) and @score_of(other_step) is some(rival) and score >= rival
      }
    }
  }
}

pub fn check_queues(network: Network, ticks: Size, groups: [Group]) -> Bool {
  claim if result {
    every one in groups {
      every other in groups { waits_its_turn(network, one, other) }
    }
  }

  turns = find_turns(network, ticks, groups)
  for group in groups {
    if not check_turns(network, turns, group) { return false }
  }

  true
}

fn check_turns(network: Network, turns: [List<Int>], group: Group) -> Bool {
  claim if result {
    every early: Group {
      if is_ahead_of_turns(network, turns, early) { waits_its_turn(network, group, early) }
    }
  }

  for at in 0..group.steps.size {
    showing = Race.leaving_sooner.showing(network, group, at)
    (arrived, left) = (showing.heat - 1, showing.score)
    if arrived >= 0 and left < turns[showing.node][arrived] { return false }
  }

  true
}

// No unit that gets to a node after this group has its turn before the group has left.
spec fn is_ahead_of_turns(network: Network, turns: [List<Int>], group: Group) -> Bool {
  every at, step in group.steps {
    every tick: Int {
      if tick > tick_after(network, group, at)
          and cell_of(turns, node_after(network, group, at), tick) is some(turn) {
        turn >= step.tick
      }
    }
  }
}

// `result[node][tick]` is when the last unit leaves, of those that got to the node before that
// tick.
fn find_turns(network: Network, ticks: Size, groups: [Group]) -> List<List<Int>> {
  claim every group in groups { is_ahead_of_turns(network, result, group) }

  race = Race.leaving_sooner
  var worst = List.filled(network.nodes.size, List.filled(ticks + 1, 0))
  for done, group in groups {
    invariant every noted in groups[..done] { race.is_noted(network, worst, noted) }

    race.note(network, edit worst, group)
  }

  for node in 0..worst.size { carry_forward(edit worst[node]) }

  worst
}

spec fn is_running_maximum(before: [Int], after: [Int]) -> Bool {
  after.size == before.size and every tick, turn in after {
    every earlier in 0..=tick { turn >= before[earlier] }
  }
}

fn carry_forward(edit row: List<Int>) {
  claim is_running_maximum(old row, row)

  var latest = 0
  for tick in 0..row.size {
    latest = max(latest, row[tick])
    row[tick] = latest
  }
}
