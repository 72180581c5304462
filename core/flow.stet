// The units that have been sent toward the exits so far, as a flow in a copy of the network for
// each tick.

import ./conservation { term_is_within_sum, units_add_up }
import ./cut {
  Cut, crossing_at, crossing_on, filling_delivers_room, is_drained, is_filled, is_past, passes_at,
  past_at, past_on, sent_past, room_at, room_on, room_on_edges, room_until,
}
import ./network { Network }
import ./rules { Attempt, is_exit, total_delivered, units_at }
import ./tally { Tally }

part flow_proof, maximum_proof, parking_proof

// What a move does. The last two take back what the flow does so far, and so go back in time.
pub type Action = deliver | send(Size) | wait | undo_send(Size) | undo_wait

// An action from one copy of a node.
pub data Move { tick: Size, node: Size, action: Action }

// The copy that a move leads to.
pub spec fn Move.end(self, network: Network) -> (Int, Int) {
  match @action {
    :send(edge) if network.edges.get(edge) is some(link) => (@tick + link.transit, link.to)
    :undo_send(edge) if network.edges.get(edge) is some(link) => (@tick - link.transit, link.from)
    :wait => (@tick + 1, @node)
    :undo_wait => (@tick - 1, @node)
    else => (@tick, @node)
  }
}

pub spec fn Move.start(self) -> (Int, Int) { (@tick, @node) }

// The move starts by the horizon, and the network allows its action. An exit only delivers.
pub spec fn Move.is_possible(self, network: Network, horizon: Int) -> Bool {
  @tick <= horizon
    and @node < network.nodes.size
    and (@action is :deliver) == is_exit(network, @node)
    and match @action {
      :deliver => @tick == horizon
      :send(edge) => network.edges.get(edge) is some(link) and link.from == @node
      :wait => true
      :undo_send(edge) => network.edges.get(edge) is some(link)
        and link.to == @node
        and link.transit <= @tick
        and not is_exit(network, link.from)
      :undo_wait => @tick > 0
    }
}

pub type Flow {
  // `sent[tick][edge]` units set out, and `waiting[tick][node]` stay until the next tick.
  pub readonly sent: List<List<Int>> = [],
  pub readonly waiting: List<List<Int>> = [],
  // Supply that has no path yet and waits at its node.
  pub readonly reserve: List<Int>,
  // The units that have left each reserve, by tick. Each lowers the waiting in every later tick, so
  // a node's `waiting` isn't worked out until its reserve is gone. No path needs it before then.
  drawn: List<Tally>,
  // Other units that have no path yet, by node and tick. They take up no room, and can only go on
  // from that copy. At first they're the supply that's over its node's waiting limit, at tick 0.
  pub readonly parked: List<Tally>,
  pub readonly undelivered: Int,
}

// The flow keeps every limit, and accounts for every unit.
pub spec fn Flow.is_valid(self, network: Network) -> Bool {
  @has_shape(network) and @keeps_limits(network) and @is_balanced(network, (0, 0), 0)
}

pub spec fn Flow.has_shape(self, network: Network) -> Bool {
  @waiting.size == @sent.size
    and @reserve.size == network.nodes.size
    and @drawn.size == network.nodes.size
    and @parked.size == network.nodes.size
    and (every row in @sent { row.size == network.edges.size })
    and every row in @waiting { row.size == network.nodes.size }
}

// Each move starts where the last one ends, at a node with no reserve, and no copy comes twice.
pub spec fn Flow.is_chain(self, network: Network, horizon: Int, moves: [Move]) -> Bool {
  @reserve.size == network.nodes.size
    and (every move in moves { move.is_possible(network, horizon) })
    and (every at in 1..moves.size {
      moves[at - 1].action is not :deliver
        and moves[at].start() == moves[at - 1].end(network)
        and @reserve[moves[at].node] == 0
    })
    and every at in 0..moves.size {
      every earlier in 0..at { moves[earlier].start() != moves[at].start() }
    }
}

pub spec fn Flow.is_path(self, network: Network, horizon: Int, path: [Move]) -> Bool {
  @is_chain(network, horizon, path) and path.size > 0 and path[path.size - 1].action is :deliver
}

// There's a unit at the start of the path, and room for it all the way.
pub spec fn Flow.can_send_along(self, network: Network, path: [Move]) -> Bool {
  path.first() is some(start)
    and ((@reserve.get(start.node) else 0) > 0 or @parked_at(start.tick, start.node) > 0)
    and every move in path { @room(network, move) > 0 }
}

// The same units have reached each exit by each tick up to `last`.
pub spec fn Flow.delivers_as(self, network: Network, other: Flow, last: Int) -> Bool {
  every tick in 0..=last {
    every node, place in network.nodes {
      if place.is_exit {
        units_at(network, @sent, tick, node) == units_at(network, other.sent, tick, node)
      }
    }
  }
}

// The move ends by the horizon, delivers nothing before it, and doesn't disturb a reserve.
pub spec fn Flow.can_advance(self, network: Network, move: Move) -> Bool {
  (tick, node) = move.end(network)
  move.is_possible(network, @sent.size - 1)
    and move.action is not :deliver
    and (if is_exit(network, node) { tick == @sent.size - 1 } else { tick < @sent.size })
    and if move.action is :wait | :undo_wait { @reserve.get(node) == 0 }
}

// Units have moved, but no earlier delivery is disturbed, and none has got into a region that's
// full.
pub spec fn Flow.follows_from(self, network: Network, before: Flow) -> Bool {
  @is_valid(network)
    and @sent.size == before.sent.size
    and @undelivered <= before.undelivered
    and @delivers_as(network, before, @sent.size - 2)
    and @reserve.size == before.reserve.size
    and (every node, units in @reserve { 0 <= units <= before.reserve[node] })
    and every region: Region {
      if before.fills(network, region) { @fills(network, region) }
    }
}

pub fn Flow.new(network: Network) -> Flow {
  claim never panics
  claim result.is_valid(network) and result.sent.is_empty()

  var reserve = List<Int>(), parked = List<Tally>()
  for node, place in network.nodes {
    invariant reserve.size == node and parked.size == node
    invariant every done in 0..node {
      0 <= reserve[done] <= most_waiting(network, done)
        and parked[done].size() <= 1
        and reserve[done] + parked[done].total() == network.nodes[done].supply
    }

    staying = min(place.supply, place.waiting_limit else place.supply)
    reserve.push(staying)
    var excess = Tally.new()
    if staying < place.supply { excess.add(0, place.supply - staying) }
    parked.push(excess)
  }

  drawn = List.filled(network.nodes.size, Tally.new())
  Flow { reserve, drawn, parked, undelivered: network.total_supply }
}

// The last tick that has been added.
pub fn Flow.horizon(self) -> Int { @sent.size - 1 }

pub fn Flow.add_tick(edit self, network: Network) {
  proved require @is_valid(network)
  claim never panics
  claim @is_valid(network) and @delivers_as(network, old self, old @horizon())
  claim @sent.size == old @sent.size + 1
    and @reserve == old @reserve
    and @undelivered == old @undelivered
  claim every region: Region {
    if (old self).fills(network, region) and region.ends_by(old @horizon()) {
      @fills(network, region)
    }
  }

  @sent.push(List.filled(network.edges.size, 0))
  @waiting.push(List.filled(network.nodes.size, 0))
  proof idle_tick_is_valid(network, old self, self)
}

pub fn Flow.into_timetable(take self) -> List<List<Int>> { take @sent }

// How many more units can make this move.
pub inline fn Flow.room_for(self, network: Network, move: Move) -> Int {
  proved require @has_shape(network), @keeps_limits(network), move.is_possible(network, @horizon())
  proved require if move.action is :wait | :undo_wait { @reserve[move.node] == 0 }
  claim never panics
  claim result == @room(network, move) and result >= 0

  Move { tick, node, .. } = move
  match move.action {
    :deliver => @undelivered
    :send(edge) => network.edges[edge].capacity - @sent[tick][edge]
    :wait => match network.nodes[node].waiting_limit {
      some(limit) => limit - @waiting[tick][node]
      none => Int.max_value()
    }
    :undo_send(edge) => @sent[tick - network.edges[edge].transit][edge]
    :undo_wait => @waiting[tick - 1][node]
  }
}

// How many units could start a path at this copy.
pub fn Flow.supply_at(self, tick: Size, node: Size) -> Int {
  proved require node < @parked.size, node < @reserve.size
  claim never panics

  parked = @parked[node].at(tick)
  if parked > 0 { parked } else { @reserve[node] }
}

// Sends as many units as fit along a path, and returns false if none do.
pub fn Flow.send_along(edit self, network: Network, path: [Move]) -> Bool {
  proved require @is_valid(network), @is_path(network, @horizon(), path)
  claim never panics
  claim terminates
  claim @is_valid(network) and @sent.size == old @sent.size
  claim if result { @undelivered < old @undelivered } else { identical(self, old self) }
  claim result == (old self).can_send_along(network, path)

  // No earlier delivery is disturbed, and no reserve grows.
  claim @delivers_as(network, old self, @horizon() - 1)
  claim every node, units in @reserve { 0 <= units <= (old @reserve)[node] }

  // No path gets into a region that's full.
  claim every region: Region {
    if (old self).fills(network, region) { @fills(network, region) }
  }

  var amount = @supply_at(path[0].tick, path[0].node)
  for move in path { amount = min(amount, @room_for(network, move)) }

  if amount == 0 { return false }

  @pick_up(proof_only(network), path[0], amount)
  for at, move in path {
    invariant @has_shape(network) and @sent.size == old @sent.size and @keeps_limits(network)

    // The units are in hand at this move's start, and the rest of the path still has room for them.
    invariant if at < path.size {
      @is_balanced(network, path[at].start(), amount)
    } else {
      @is_balanced(network, (0, 0), 0)
    }

    invariant every later in at..path.size { amount <= @room(network, path[later]) }
    invariant every region: Region {
      if (old self).fills(network, region) {
        @fills(network, region) and (at == path.size or not region.has(path[at].start()))
      }
    }

    @make_move(network, move, amount)
  }

  true
}

// The copy that a move leads to, unless it can't be made by itself.
pub inline fn Flow.end_of(self, network: Network, move: Move) -> (Size, Size)? {
  proved require @has_shape(network)
  claim never panics
  claim (result is not none) == @can_advance(network, move)
  claim if result is some((tick, node)) {
    move.end(network) == (tick, node) and tick < @sent.size and node < network.nodes.size
  }

  Move { tick, node, .. } = move
  if tick >= @sent.size or node >= network.nodes.size or network.nodes[node].is_exit { return none }
  match move.action {
    :send(edge) => {
      link = try network.edges.get(edge)
      ticks_left = @horizon() - tick
      if link.from != node or link.transit > ticks_left { return none }
      if network.nodes[link.to].is_exit and link.transit < ticks_left { return none }
      (tick + link.transit, link.to)
    }
    :undo_send(edge) => {
      link = try network.edges.get(edge)
      if link.to != node or link.transit > tick or network.nodes[link.from].is_exit { return none }
      (tick - link.transit, link.from)
    }
    :wait if tick < @horizon() and @reserve[node] == 0 => (tick + 1, node)
    :undo_wait if tick > 0 and @reserve[node] == 0 => (tick - 1, node)
    else => none
  }
}

// Sends up to `most` units of a supply by just one move, and returns how many. They're parked where
// it ends, or delivered if that's an exit.
pub fn Flow.advance(edit self, network: Network, move: Move, most: Int) -> Int {
  proved require @is_valid(network), @can_advance(network, move), most >= 0
  claim never panics
  claim @follows_from(network, old self)
  claim result
      == min(most, min((old self).supply_at(move.tick, move.node), (old self).room(network, move)))
    and result >= 0
  claim if move.action is :undo_send(_) | :undo_wait {
    @undelivered == old @undelivered
      and if result > 0 and (old @reserve)[move.node] == 0 { @activity() < (old self).activity() }
  }

  amount = min(most, min(@supply_at(move.tick, move.node), @room_for(network, move)))
  if amount == 0 { return 0 }

  (tick, node) = @end_of(network, move) else panic("the move can be made")
  @pick_up(proof_only(network), move, amount)
  @make_move(network, move, amount)
  if network.nodes[node].is_exit {
    @make_move(network, Move { tick, node, action: :deliver }, amount)
  } else {
    @park(proof_only(network), tick, node, amount)
  }

  amount
}

// Leaves the units in hand where they are.
fn Flow.park(edit self, network: ProofOnly<Network>, tick: Size, node: Size, amount: Int) {
  proved require @keeps_limits(network), @is_balanced(network, (tick, node), amount), amount > 0
  proved require tick < @sent.size, node < network.nodes.size, not is_exit(network, node)
  claim never panics
  claim @is_valid(network) and identical(self, Flow { ..old self, parked: @parked })
  claim every region: Region {
    if (old self).fills(network, region) and not region.has((tick, node)) {
      @fills(network, region)
    }
  }

  @parked[node].add(tick, amount)
}

// Takes units from a supply. They're in hand at the start of a path, and not yet delivered.
fn Flow.pick_up(edit self, network: ProofOnly<Network>, start: Move, amount: Int) {
  proved require @is_valid(network),
    start.is_possible(network, @horizon()),
    0 < amount <= @supply_at(start.tick, start.node)
  claim never panics
  claim @has_shape(network)
    and @keeps_limits(network)
    and @is_balanced(network, start.start(), amount)
  claim @sent == old @sent and @undelivered == old @undelivered
  claim every node, units in @reserve { units <= (old @reserve)[node] }

  claim every region: Region {
    if (old self).fills(network, region) {
      @fills(network, region) and not region.has(start.start())
    }
  }

  // Only a node that had a reserve has fewer units waiting.
  claim every tick in 0..@sent.size {
    every node in 0..network.nodes.size {
      if (old @reserve)[node] == 0 { @waiting_at(tick, node) == (old self).waiting_at(tick, node) }
    }
  }

  claim if (old @reserve)[start.node] == 0 { @waiting == old @waiting }

  if @parked[start.node].at(start.tick) > 0 {
    @parked[start.node].add(start.tick, -amount)
  } else {
    @draw(network, start.tick, start.node, amount)
  }
}

// Takes units from a node's reserve, so that they don't wait there from this tick on.
fn Flow.draw(edit self, network: ProofOnly<Network>, start: Size, node: Size, amount: Int) {
  proved require @keeps_limits(network),
    start < @sent.size,
    node < network.nodes.size,
    0 < amount <= @reserve[node]
  claim never panics
  claim @has_shape(network) and @keeps_supplies(network)
  claim @sent == old @sent and identical(@parked, old @parked) and @undelivered == old @undelivered
  claim @reserve == (old @reserve).with_item_at(node, (old @reserve)[node] - amount)
  claim every tick in 0..@sent.size {
    every each in 0..network.nodes.size {
      @waiting_at(tick, each)
        == (old self).waiting_at(tick, each)
          - if each == node and tick >= start { amount } else { 0 }
    }
  }

  @reserve[node] -= amount
  @drawn[node].add(start, amount)
  if @reserve[node] == 0 {
    fill_in_waiting(edit @waiting, node, replace(edit @drawn[node], Tally.new()))
  }
}

// In each tick, the units that wait at the node are those that were drawn later.
fn fill_in_waiting(edit waiting: List<List<Int>>, node: Size, drawn: Tally) {
  proved require drawn.size() <= waiting.size,
    drawn.total() <= Int.max_value(),
    every row in waiting { node < row.size }
  claim never panics
  claim waiting.size == old waiting.size and every tick, row in waiting {
    row.size == (old waiting)[tick].size and every each, units in row {
      units == if each == node { drawn.after(tick) } else { (old waiting)[tick][each] }
    }
  }

  var later = 0
  for tick in reverse 0..waiting.size {
    invariant later == drawn.after(tick - 1)

    waiting[tick][node] = later
    later += drawn.at(tick)
  }
}

// Carries the units in hand from the start of a move to its end.
fn Flow.make_move(edit self, network: Network, move: Move, amount: Int) {
  spec end = move.end(network)

  proved require @has_shape(network),
    @keeps_limits(network),
    @is_balanced(network, move.start(), amount)
  proved require move.is_possible(network, @horizon()), 0 < amount <= @room(network, move)
  proved require end.0 <= @horizon(), if is_exit(network, end.1) { end.0 == @horizon() }
  proved require if move.action is :wait | :undo_wait { @reserve[move.node] == 0 }
  claim never panics
  claim @has_shape(network) and @sent.size == old @sent.size and @keeps_limits(network)
  claim if move.action is :deliver {
    @is_balanced(network, (0, 0), 0)
  } else {
    @is_balanced(network, move.end(network), amount)
  }

  claim @reserve == old @reserve and @delivers_as(network, old self, @horizon() - 1)
  claim @undelivered == old @undelivered - if move.action is :deliver { amount } else { 0 }

  claim every region: Region {
    if (old self).fills(network, region) and not region.has(move.start()) {
      @fills(network, region) and not region.has(end)
    }
  }

  claim if move.action is :undo_send(_) | :undo_wait { @activity() < (old self).activity() }

  // It takes no room from a move that starts elsewhere.
  claim every other: Move {
    if other.is_possible(network, @horizon())
        and other.start() != move.start()
        and move.action is not :deliver {
      @room(network, other) >= (old self).room(network, other)
    }
  }

  Move { tick, node, .. } = move
  match move.action {
    :deliver => @undelivered -= amount
    :send(edge) => {
      @sent[tick][edge] += amount
      proof sending_moves_units(network, old @sent, @sent, tick, edge, amount)
    }
    :wait => {
      proof @holds_no_more_than_supply(network, move.start(), amount)
      @waiting[tick][node] += amount
    }
    :undo_send(edge) => {
      departure = tick - network.edges[edge].transit
      @sent[departure][edge] -= amount
      proof sending_moves_units(network, old @sent, @sent, departure, edge, -amount)
    }
    :undo_wait => @waiting[tick - 1][node] -= amount
  }
}
