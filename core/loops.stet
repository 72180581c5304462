// Paths that cross can leave some flow going round a loop of edges that take no time. It changes no
// count, but nobody could act on those departures, so they're taken out.

import ./network { Network }
import ./rules { has_no_instant_loop, is_instant_loop, units_at }

part loops_proof

pub fn remove_instant_loops(network: Network, edit timetable: List<List<Int>>) {
  proved require every row in timetable {
    row.size == network.edges.size and every amount in row { amount >= 0 }
  }

  claim never panics
  claim terminates

  // No such loop is left, and only departures that take no time have been lowered.
  claim every row in timetable { has_no_instant_loop(network, row) }
  claim timetable.size == old timetable.size
  claim every tick, row in timetable {
    only_lowers_instant_edges(network, (old timetable)[tick], row)
  }

  // Every unit is where it was, at the end of every tick.
  claim every tick in 0..timetable.size {
    every node in 0..network.nodes.size {
      units_at(network, timetable, tick, node) == units_at(network, old timetable, tick, node)
    }
  }

  // So a legal timetable stays legal, and has the same arrival curve.
  claim if rules.is_legal(network, old timetable, timetable.size - 1) {
    rules.is_legal(network, timetable, timetable.size - 1)
  }

  claim every tick in 0..timetable.size {
    rules.total_delivered(network, timetable, tick)
      == rules.total_delivered(network, old timetable, tick)
  }

  spec before = timetable
  for tick in 0..timetable.size { remove_from_row(network, edit timetable[tick]) }

  prove every tick in 0..timetable.size {
    every node in 0..network.nodes.size {
      units_at(network, timetable, tick, node) == units_at(network, before, tick, node)
    }
  } by {
    units_are_unmoved(network, before, timetable, tick, node)
  }
}

pub spec fn only_lowers_instant_edges(network: Network, before: [Int], after: [Int]) -> Bool {
  before.size == network.edges.size
    and after.size == network.edges.size
    and every edge, link in network.edges {
      0 <= after[edge] <= before[edge] and (link.transit == 0 or after[edge] == before[edge])
    }
}

// A depth-first walk along the instant edges that are in use in one tick.
type Walk {
  // The edges out of each node that may still be on a loop, apart from those on the trail.
  untried: Map<Size, List<Size>>,
  trail: List<Size> = [],
  // The position in `trail` at which the walk left each node that's on it.
  left_at: Map<Size, Size> = Map(),
  // Where the trail ends.
  node: Size = 0,
}

// Walks from each node in turn, and drains each loop that the walk closes.
fn remove_from_row(network: Network, edit row: List<Int>) {
  proved require row.size == network.edges.size, every amount in row { amount >= 0 }
  claim never panics
  claim terminates
  claim has_no_instant_loop(network, row)
  claim only_lowers_instant_edges(network, old row, row) and has_same_effect(network, old row, row)

  var walk = Walk.new(network, row)
  roots = walk.untried.keys()
  for at, root in roots {
    invariant every node: Size {
      if walk.is_open(node) { roots[at..].has(node) }
    }

    walk.explore(network, edit row, root)
  }

  prove every circuit: List<Size> { not is_instant_loop(network, row, circuit) } by {
    if is_instant_loop(network, row, circuit) { prove walk.is_open(network.edges[circuit[0]].from) }
  }
}

fn Walk.new(network: Network, row: [Int]) -> Walk {
  proved require row.size == network.edges.size
  claim never panics
  claim result.is_valid(network, row)
    and result.has_every_loop(network, row)
    and result.trail.is_empty()

  var untried = Map<Size, List<Size>>()
  for edge, link in network.edges {
    invariant are_instant_edges(network, untried)
    invariant every done in 0..edge {
      if network.edges[done].transit == 0 and row[done] > 0 {
        edges_from(untried, network.edges[done].from).has(done)
      }
    }

    if link.transit == 0 and row[edge] > 0 { untried.get_or_insert(link.from, []).push(edge) }
  }

  Walk { untried }
}

// Walks from `root` until it has no edge left to try.
fn Walk.explore(edit self, network: Network, edit row: List<Int>, root: Size) {
  proved require @is_valid(network, row), @has_every_loop(network, row), @trail.is_empty()
  proved require every amount in row { amount >= 0 }
  claim never panics
  claim terminates
  claim @is_valid(network, row) and @has_every_loop(network, row) and @trail.is_empty()
  claim only_lowers_instant_edges(network, old row, row) and has_same_effect(network, old row, row)
  claim every node: Size {
    if @is_open(node) { (old self).is_open(node) and node != root }
  }

  @node = root
  loop {
    // No edge is dropped while it's still on a loop.
    invariant @is_valid(network, row) and @has_every_loop(network, row)
    invariant @origin(network) == root
    invariant only_lowers_instant_edges(network, old row, row)
      and has_same_effect(network, old row, row)

    decreases (row.sum(), @steps_left())

    if @left_at.get(@node) is some(start) {
      @drain(network, edit row, start)
    } else if @untried.get(@node) is some(edges) and not edges.is_empty() {
      @advance(network, row)
    } else if @trail.is_empty() {
      return
    } else {
      @retreat(network, proof_only(row))
    }
  }
}

// Tries the next edge out of the node. One that has been drained is just dropped.
fn Walk.advance(edit self, network: Network, row: [Int]) {
  proved require @is_valid(network, row), @has_every_loop(network, row)
  proved require not @left_at.has(@node), edges_from(@untried, @node).size > 0
  claim never panics
  claim @is_valid(network, row) and @has_every_loop(network, row)
  claim @origin(network) == (old self).origin(network) and @steps_left() < (old self).steps_left()
  claim every node: Size {
    if @is_open(node) { (old self).is_open(node) }
  }

  edge = @untried[@node].pop() else panic("the node has an edge")
  if row[edge] > 0 {
    @left_at[@node] = @trail.size
    @trail.push(edge)
    @node = network.edges[edge].to
  }

  prove every other in 0..network.edges.size {
    if row[other] > 0 and (old self).holds(network, other) { @holds(network, other) }
  }
}

// Backs out of a dead end. The edge into it can't be on a loop, so it's dropped.
fn Walk.retreat(edit self, network: Network, row: ProofOnly<List<Int>>) {
  proved require @is_valid(network, row), @has_every_loop(network, row)
  proved require not @is_open(@node), @trail.size > 0
  claim never panics
  claim @is_valid(network, row) and @has_every_loop(network, row)
  claim @origin(network) == (old self).origin(network) and @steps_left() < (old self).steps_left()
  claim every node: Size {
    if @is_open(node) { (old self).is_open(node) }
  }

  dead_end = @trail.pop() else panic("the trail has an edge")
  @node = network.edges[dead_end].from
  _ = @left_at.swap_remove(@node)
  prove every circuit: List<Size> {
    if is_instant_loop(network, row, circuit) { not circuit.has(dead_end) }
  }

  prove every other in 0..network.edges.size {
    if other != dead_end and (old self).holds(network, other) { @holds(network, other) }
  }
}

// The trail has come back to where it was at `start`. Takes out all that goes round that loop.
fn Walk.drain(edit self, network: Network, edit row: List<Int>, start: Size) {
  proved require @is_valid(network, row),
    @has_every_loop(network, row),
    @left_at.get(@node) == start
  proved require every amount in row { amount >= 0 }
  claim never panics
  claim terminates
  claim @is_valid(network, row) and @has_every_loop(network, row)
  claim @origin(network) == (old self).origin(network) and row.sum() < old row.sum()
  claim only_lowers_instant_edges(network, old row, row) and has_same_effect(network, old row, row)
  claim every node: Size {
    if @is_open(node) { (old self).is_open(node) }
  }

  amount = @trail[start..].map(edge => row[edge]).min() else panic("a loop has an edge")
  spec home = @node
  spec size = @trail.size
  while @trail.size > start {
    invariant @trail == (old @trail)[..@trail.size]
      and @origin(network) == (old self).origin(network)
    invariant every at in start..@trail.size { row[@trail[at]] >= amount }
    invariant if @trail.size == start { @node == home }
    invariant only_lowers_instant_edges(network, old row, row)
      and row.sum() <= old row.sum() - (size - @trail.size)

    // Only the trail's end and the loop's start are out of balance, until they meet.
    invariant every node in 0..network.nodes.size {
      net_into(network, row, node)
        == net_into(network, old row, node)
          + (if node == @node { amount } else { 0 })
          - (if node == home { amount } else { 0 })
    }

    // Each edge that leaves the trail will be tried again.
    invariant every edge in 0..network.edges.size {
      if (old self).holds(network, edge) { @holds(network, edge) }
    }

    @take_back(network, edit row, amount)
  }
}

// Takes some units off the trail's last edge, and puts that edge back to be tried again.
fn Walk.take_back(edit self, network: Network, edit row: List<Int>, amount: Int) {
  spec last = (old @trail)[old @trail.size - 1]

  proved require @is_valid(network, row), @trail.size > 0, 0 < amount <= row[last]
  claim never panics
  claim @is_valid(network, row) and @node == network.edges[last].from
  claim @trail == (old @trail)[..old @trail.size - 1]
  claim row == (old row).with_item_at(last, (old row)[last] - amount)
  claim every node in 0..network.nodes.size {
    net_into(network, row, node)
      == net_into(network, old row, node)
        + (if node == @node { amount } else { 0 })
        - (if node == old @node { amount } else { 0 })
  }

  claim every edge in 0..network.edges.size {
    if (old self).holds(network, edge) { @holds(network, edge) }
  }

  claim every node: Size {
    if @is_open(node) { (old self).is_open(node) }
  }

  edge = @trail.pop() else panic("the trail has an edge")
  @node = network.edges[edge].from
  _ = @left_at.swap_remove(@node)
  @untried.get_or_insert(@node, []).push(edge)
  row[edge] -= amount
  prove every node in 0..network.nodes.size {
    net_into(network, row, node)
      == net_into(network, old row, node)
        + (if node == @node { amount } else { 0 })
        - (if node == old @node { amount } else { 0 })
  } by {
    sum_differs_at(
      range_list(0, network.edges.size),
      edge,
      each => into(network, row, node, each),
      each => into(network, old row, node, each),
    )
  }
}
