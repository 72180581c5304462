// The units that have been given a way out so far, as a flow in a copy of the network for each
// tick.

import ./conservation { term_is_within_sum, units_add_up }
import ./cut {
  Cut, crossing_at, crossing_on, filling_delivers_room, is_drained, is_filled, is_past, passes_at,
  past_at, past_on, sent_past, room_at, room_on, room_on_edges, room_until,
}
import ./network { Network }
import ./rules { Attempt, is_exit, total_delivered, units_at }

part flow_proof, maximum_proof

// A step of a path. The last two take back what the flow does so far, and so go back in time.
pub type Step = deliver | send(Size) | wait | undo_send(Size) | undo_wait

// A step from one copy of a node.
pub data Move { tick: Size, node: Size, step: Step }

// The copy that a move leads to.
pub spec fn Move.end(self, network: Network) -> (Int, Int) {
  match @step {
    :send(edge) if network.edges.get(edge) is some(link) => (@tick + link.transit, link.to)
    :undo_send(edge) if network.edges.get(edge) is some(link) => (@tick - link.transit, link.from)
    :wait => (@tick + 1, @node)
    :undo_wait => (@tick - 1, @node)
    else => (@tick, @node)
  }
}

pub spec fn Move.start(self) -> (Int, Int) { (@tick, @node) }

// The move starts by the horizon, and the network has its step. An exit only delivers.
pub spec fn Move.is_possible(self, network: Network, horizon: Int) -> Bool {
  @tick <= horizon
    and @node < network.nodes.size
    and (@step is :deliver) == is_exit(network, @node)
    and match @step {
      :deliver => @tick == horizon
      :send(edge) => network.edges.get(edge) is some(link) and link.from == @node
      :wait => true
      :undo_send(edge) => network.edges.get(edge) is some(link)
        and link.to == @node
        and link.transit <= @tick
        and not is_exit(network, link.from)
      :undo_wait => @tick > 0
    }
}

pub type Flow {
  // `sent[tick][edge]` units set out, and `waiting[tick][node]` stay until the next tick.
  pub readonly sent: List<List<Int>> = [],
  pub readonly waiting: List<List<Int>> = [],
  // Supply that has no path yet and waits at its node, where it counts in each row of `waiting`.
  pub readonly reserve: List<Int>,
  // Supply that has no path yet and is over its node's waiting limit, so must leave at tick 0.
  pub readonly overflow: List<Int>,
  pub readonly undelivered: Int,
}

// The flow keeps every limit, and accounts for every unit.
pub spec fn Flow.is_valid(self, network: Network) -> Bool {
  @has_shape(network) and @keeps_limits(network) and @is_balanced(network, (0, 0), 0)
}

pub spec fn Flow.has_shape(self, network: Network) -> Bool {
  @waiting.size == @sent.size
    and @reserve.size == network.nodes.size
    and @overflow.size == network.nodes.size
    and (every row in @sent { row.size == network.edges.size })
    and every row in @waiting { row.size == network.nodes.size }
}

// Each move starts where the last one ends, at a node with no reserve, and no copy comes twice.
pub spec fn Flow.is_chain(self, network: Network, horizon: Int, moves: [Move]) -> Bool {
  @reserve.size == network.nodes.size
    and (every move in moves { move.is_possible(network, horizon) })
    and (every at in 1..moves.size {
      moves[at - 1].step is not :deliver
        and moves[at].start() == moves[at - 1].end(network)
        and @reserve[moves[at].node] == 0
    })
    and every at in 0..moves.size {
      every earlier in 0..at { moves[earlier].start() != moves[at].start() }
    }
}

pub spec fn Flow.is_path(self, network: Network, horizon: Int, path: [Move]) -> Bool {
  @is_chain(network, horizon, path) and path.size > 0 and path[path.size - 1].step is :deliver
}

// There's a unit at the start of the path, and room for it all the way.
pub spec fn Flow.can_send_along(self, network: Network, path: [Move]) -> Bool {
  path.first() is some(start)
    and ((@reserve.get(start.node) else 0) > 0
      or (start.tick == 0 and (@overflow.get(start.node) else 0) > 0))
    and every move in path { @room(network, move) > 0 }
}

// The same units have reached each exit by each tick up to `last`.
pub spec fn Flow.delivers_as(self, network: Network, other: Flow, last: Int) -> Bool {
  every tick in 0..=last {
    every node, place in network.nodes {
      if place.is_exit {
        units_at(network, @sent, tick, node) == units_at(network, other.sent, tick, node)
      }
    }
  }
}

pub fn Flow.new(network: Network) -> Flow {
  claim never panics
  claim result.is_valid(network) and result.sent.is_empty()

  var reserve = List<Int>(), overflow = List<Int>()
  for place in network.nodes {
    staying = min(place.supply, place.waiting_limit else place.supply)
    reserve.push(staying)
    overflow.push(place.supply - staying)
  }

  Flow { reserve, overflow, undelivered: network.total_supply }
}

// The last tick that has been added.
pub fn Flow.horizon(self) -> Int { @sent.size - 1 }

pub fn Flow.add_tick(edit self, network: Network) {
  proved require @is_valid(network)
  claim never panics
  claim @is_valid(network) and @delivers_as(network, old self, old @horizon())
  claim @sent.size == old @sent.size + 1
    and @reserve == old @reserve
    and @undelivered == old @undelivered
  claim every region: Region {
    if (old self).fills(network, region) and region.ends_by(old @horizon()) {
      @fills(network, region)
    }
  }

  @sent.push(List.filled(network.edges.size, 0))
  @waiting.push(@reserve)
  proof idle_tick_is_valid(network, old self, self)
}

pub fn Flow.into_timetable(take self) -> List<List<Int>> { take @sent }

// How many more units can make this move.
pub inline fn Flow.room_for(self, network: Network, move: Move) -> Int {
  proved require @has_shape(network), @keeps_limits(network), move.is_possible(network, @horizon())
  claim never panics
  claim result == @room(network, move) and result >= 0

  Move { tick, node, .. } = move
  match move.step {
    :deliver => @undelivered
    :send(edge) => network.edges[edge].capacity - @sent[tick][edge]
    :wait => (network.nodes[node].waiting_limit else network.total_supply) - @waiting[tick][node]
    :undo_send(edge) => @sent[tick - network.edges[edge].transit][edge]
    :undo_wait => @waiting[tick - 1][node]
  }
}

fn Flow.has_overflow(self, move: Move) -> Bool { move.tick == 0 and @overflow[move.node] > 0 }

// How many units could start a path with this move.
pub fn Flow.supply_at(self, move: Move) -> Int {
  if @has_overflow(move) { @overflow[move.node] } else { @reserve[move.node] }
}

// Sends as many units as fit along a path, and returns false if none do.
pub fn Flow.send_along(edit self, network: Network, path: [Move]) -> Bool {
  proved require @is_valid(network), @is_path(network, @horizon(), path)
  claim never panics
  claim terminates
  claim @is_valid(network) and @sent.size == old @sent.size
  claim if result { @undelivered < old @undelivered } else { identical(self, old self) }
  claim result == (old self).can_send_along(network, path)

  // No earlier delivery is disturbed, and no reserve grows.
  claim @delivers_as(network, old self, @horizon() - 1)
  claim every node, units in @reserve { 0 <= units <= (old @reserve)[node] }

  // No path gets into a region that's full.
  claim every region: Region {
    if (old self).fills(network, region) { @fills(network, region) }
  }

  var amount = @supply_at(path[0])
  for move in path { amount = min(amount, @room_for(network, move)) }

  if amount == 0 { return false }

  @pick_up(proof_only(network), path[0], amount)
  prove every move in path { amount <= @room(network, move) }
  for at, move in path {
    invariant @has_shape(network) and @sent.size == old @sent.size and @keeps_limits(network)

    // The units are in hand at this move's start, and the rest of the path still has room for them.
    invariant if at < path.size {
      @is_balanced(network, path[at].start(), amount)
    } else {
      @is_balanced(network, (0, 0), 0)
    }

    invariant every later in at..path.size { amount <= @room(network, path[later]) }
    invariant every region: Region {
      if (old self).fills(network, region) {
        @fills(network, region) and (at == path.size or not region.has(path[at].start()))
      }
    }

    @make_move(network, move, amount)
  }

  true
}

// Takes units from a supply. They're in hand at the start of a path, and not yet delivered.
fn Flow.pick_up(edit self, network: ProofOnly<Network>, start: Move, amount: Int) {
  proved require @is_valid(network),
    start.is_possible(network, @horizon()),
    0 < amount <= @supply_at(start)
  claim never panics
  claim @has_shape(network)
    and @keeps_limits(network)
    and @is_balanced(network, start.start(), amount)
  claim @sent == old @sent and @undelivered == old @undelivered
  claim every node, units in @reserve { units <= (old @reserve)[node] }

  claim every region: Region {
    if (old self).fills(network, region) {
      @fills(network, region) and not region.has(start.start())
    }
  }

  // Only a node that had a reserve has fewer units waiting.
  claim every tick, row in @waiting {
    every node, units in row {
      units == (old @waiting)[tick][node]
        or (node == start.node and (old @reserve)[node] > 0 and units < (old @waiting)[tick][node])
    }
  }

  if @has_overflow(start) {
    @overflow[start.node] -= amount
  } else {
    @reserve[start.node] -= amount
    for tick in start.tick..@waiting.size {
      invariant @waiting.size == old @waiting.size
        and every row in @waiting { row.size == network.nodes.size }
      invariant every at, row in @waiting {
        every node, units in row {
          units
            == (old @waiting)[at][node]
              - if node == start.node and start.tick <= at < tick { amount } else { 0 }
        }
      }

      @waiting[tick][start.node] -= amount
    }
  }
}

// Carries the units in hand from the start of a move to its end.
fn Flow.make_move(edit self, network: Network, move: Move, amount: Int) {
  spec end = move.end(network)

  proved require @has_shape(network),
    @keeps_limits(network),
    @is_balanced(network, move.start(), amount)
  proved require move.is_possible(network, @horizon()), 0 < amount <= @room(network, move)
  proved require end.0 <= @horizon(), if is_exit(network, end.1) { end.0 == @horizon() }
  proved require if move.step is :undo_wait { @reserve[move.node] == 0 }
  claim never panics
  claim @has_shape(network) and @sent.size == old @sent.size and @keeps_limits(network)
  claim if move.step is :deliver {
    @is_balanced(network, (0, 0), 0)
  } else {
    @is_balanced(network, move.end(network), amount)
  }

  claim @reserve == old @reserve and @delivers_as(network, old self, @horizon() - 1)
  claim @undelivered == old @undelivered - if move.step is :deliver { amount } else { 0 }

  claim every region: Region {
    if (old self).fills(network, region) and not region.has(move.start()) {
      @fills(network, region) and not region.has(end)
    }
  }

  // It takes no room from a move that starts elsewhere.
  claim every other: Move {
    if other.is_possible(network, @horizon())
        and other.start() != move.start()
        and move.step is not :deliver {
      @room(network, other) >= (old self).room(network, other)
    }
  }

  Move { tick, node, .. } = move
  match move.step {
    :deliver => @undelivered -= amount
    :send(edge) => {
      @sent[tick][edge] += amount
      proof sending_moves_units(network, old @sent, @sent, tick, edge, amount)
    }
    :wait => @waiting[tick][node] += amount
    :undo_send(edge) => {
      departure = tick - network.edges[edge].transit
      @sent[departure][edge] -= amount
      proof sending_moves_units(network, old @sent, @sent, departure, edge, -amount)
    }
    :undo_wait => @waiting[tick - 1][node] -= amount
  }
}
