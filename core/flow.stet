// The units that have been given a way out so far, as a flow in a copy of the network for each
// tick.

import ./network { Network }

// A step of a path. The last two take back what the flow does so far, and so go back in time.
pub type Step = deliver | send(Size) | wait | undo_send(Size) | undo_wait

// A step from one copy of a node.
pub data Move { tick: Size, node: Size, step: Step }

pub type Flow {
  // `sent[tick][edge]` units set out, and `waiting[tick][node]` stay until the next tick.
  pub readonly sent: List<List<Int>> = [],
  pub readonly waiting: List<List<Int>> = [],
  // Supply that has no path yet and waits at its node, where it counts in each row of `waiting`.
  pub readonly reserve: List<Int>,
  // Supply that has no path yet and is over its node's waiting limit, so must leave at tick 0.
  pub readonly overflow: List<Int>,
  pub readonly undelivered: Int,
}

pub fn Flow.new(network: Network) -> Flow {
  var reserve = List<Int>(), overflow = List<Int>()
  for place in network.nodes {
    staying = min(place.supply, place.waiting_limit else place.supply)
    reserve.push(staying)
    overflow.push(place.supply - staying)
  }

  Flow { reserve, overflow, undelivered: network.total_supply }
}

// The last tick that has been added.
pub fn Flow.horizon(self) -> Int { @sent.size - 1 }

pub fn Flow.add_tick(edit self, network: Network) {
  @sent.push(List.filled(network.edges.size, 0))
  @waiting.push(@reserve)
}

pub fn Flow.into_timetable(take self) -> List<List<Int>> { take @sent }

// How many more units can make this move.
pub inline fn Flow.room_for(self, network: Network, move: Move) -> Int {
  Move { tick, node, .. } = move
  match move.step {
    :deliver => @undelivered
    :send(edge) => network.edges[edge].capacity - @sent[tick][edge]
    :wait => (network.nodes[node].waiting_limit else network.total_supply) - @waiting[tick][node]
    :undo_send(edge) => @sent[tick - network.edges[edge].transit][edge]
    :undo_wait => @waiting[tick - 1][node]
  }
}

fn Flow.has_overflow(self, move: Move) -> Bool { move.tick == 0 and @overflow[move.node] > 0 }

// How many units could start a path with this move.
pub fn Flow.supply_at(self, move: Move) -> Int {
  if @has_overflow(move) { @overflow[move.node] } else { @reserve[move.node] }
}

// Sends as many units as fit along a path, and returns false if none do.
pub fn Flow.send_along(edit self, network: Network, path: [Move]) -> Bool {
  var amount = @supply_at(path[0])
  for move in path { amount = min(amount, @room_for(network, move)) }
  if amount == 0 { return false }

  @pick_up(path[0], amount)
  for move in path { @make_move(network, move, amount) }
  true
}

fn Flow.pick_up(edit self, start: Move, amount: Int) {
  if @has_overflow(start) {
    @overflow[start.node] -= amount
  } else {
    @reserve[start.node] -= amount
    for tick in start.tick..@waiting.size { @waiting[tick][start.node] -= amount }
  }
}

fn Flow.make_move(edit self, network: Network, move: Move, amount: Int) {
  Move { tick, node, .. } = move
  match move.step {
    :deliver => @undelivered -= amount
    :send(edge) => @sent[tick][edge] += amount
    :wait => @waiting[tick][node] += amount
    :undo_send(edge) => @sent[tick - network.edges[edge].transit][edge] -= amount
    :undo_wait => @waiting[tick - 1][node] -= amount
  }
}
