// The proof that parking changes no answer. Parked units could all be sent back to where they
// started, which leaves an attempt that delivers as many. The code here is only called by proofs.

part of flow

// Nothing is parked but some of each node's own supply, at tick 0.
spec fn Flow.is_unparked(self, network: Network) -> Bool {
  @has_shape(network) and every node, place in network.nodes {
    @reserve[node] == 0
      and @parked[node].total() <= place.supply
      and every tick in 0..@sent.size { @parked[node].until(tick) == @parked[node].total() }
  }
}

// Taking back a move lowers this.
pub spec fn Flow.activity(self) -> Int {
  @sent.sum(row => row.sum()) + @waiting.sum(row => row.sum())
}

// An attempt that delivers what the flow does.
pub spec fn Flow.best_attempt(self, network: Network) -> Attempt {
  require @is_valid(network), @sent.size > 0

  @unparked(network).attempt()
}

pub proof fn Flow.best_attempt_is_legal(self, network: Network, last: Int) {
  require @is_valid(network), @sent.size > 0, last >= 0
  claim @best_attempt(network).is_legal(network, last)
  claim @best_attempt(network).delivered(network, last) == total_delivered(network, @sent, last)

  @unparked(network).attempt_is_legal(network, last)
  delivers_as_many(network, self, @unparked(network), last)
}

proof fn delivers_as_many(network: Network, before: Flow, after: Flow, tick: Int) {
  require before.is_valid(network), after.follows_from(network, before), before.sent.size > 0
  require after.undelivered == before.undelivered, tick >= 0
  claim total_delivered(network, after.sent, tick) == total_delivered(network, before.sent, tick)

  if tick >= before.sent.size - 1 { before.delivers_the_rest(network, tick) }
}

fn Flow.unparked(self, network: Network) -> Flow {
  proved require @is_valid(network), @sent.size > 0
  claim never panics
  claim terminates
  claim result.follows_from(network, self) and result.undelivered == @undelivered
  claim result.is_unparked(network)

  var flow = self
  for node in 0..network.nodes.size {
    invariant flow.follows_from(network, self) and flow.undelivered == @undelivered
    invariant every done in 0..node { flow.reserve[done] == 0 }

    if flow.reserve[node] > 0 { flow.park_reserve(network, node) }
  }

  loop {
    // Sending a unit back changes no delivery.
    invariant flow.follows_from(network, self) and flow.undelivered == @undelivered
    decreases flow.activity()

    proof flow.activity_is_not_negative(network)
    move = flow.find_way_back(network) else {
      proof flow.is_back_at_start(network)
      return flow
    }

    _ = flow.advance(network, move, 1)
  }
}

// Units can't be sent back through a node while it has a reserve.
fn Flow.park_reserve(edit self, network: Network, node: Size) {
  proved require @is_valid(network), @sent.size > 0, node < network.nodes.size, @reserve[node] > 0
  claim never panics
  claim @follows_from(network, old self)
    and @undelivered == old @undelivered
    and @reserve[node] == 0

  amount = @reserve[node]
  @draw(proof_only(network), 0, node, amount)
  @park(proof_only(network), 0, node, amount)
}

// A move that takes back one by which units got to a copy where some are parked.
fn Flow.find_way_back(self, network: Network) -> Move? {
  proved require @is_valid(network), every units in @reserve { units == 0 }
  claim never panics
  claim match result {
    some(move) => @can_advance(network, move)
      and move.action is :undo_send(_) | :undo_wait
      and @parked_at(move.tick, move.node) > 0
      and @room(network, move) > 0
    none => every tick in 0..@sent.size { @has_no_way_back(network, tick) }
  }

  for tick in 0..@sent.size {
    for edge, link in network.edges {
      if link.transit <= tick
          and @sent[tick - link.transit][edge] > 0
          and @parked[link.to].at(tick) > 0 {
        return Move { tick, node: link.to, action: :undo_send(edge) }
      }
    }

    for node in 0..network.nodes.size {
      if tick > 0 and @waiting[tick - 1][node] > 0 and @parked[node].at(tick) > 0 {
        return Move { tick, node, action: :undo_wait }
      }
    }
  }

  none
}

spec fn Flow.has_no_way_back(self, network: Network, tick: Int) -> Bool {
  (every edge in 0..network.edges.size { @parks_none_by(network, tick, edge) })
    and every node in 0..network.nodes.size {
      @parked_at(tick, node) == 0 or @waiting_at(tick - 1, node) == 0
    }
}

spec fn Flow.parks_none_by(self, network: Network, tick: Int, edge: Int) -> Bool {
  link = network.edges.get(edge) else return true
  @parked_at(tick, link.to) == 0 or rules.sent(@sent, tick - link.transit, edge) == 0
}

proof fn Flow.activity_is_not_negative(self, network: Network) {
  require @is_valid(network), every units in @reserve { units == 0 }
  claim @activity() >= 0

  prove every tick, row in @sent { row.sum() >= 0 } by {
    prove every edge, units in row { units == rules.sent(@sent, tick, edge) and units >= 0 }
  }

  prove every tick, row in @waiting { row.sum() >= 0 } by {
    prove every node, units in row { units == @waiting_at(tick, node) and units >= 0 }
  }
}

// Units that neither arrived nor waited must be a node's own, at tick 0.
proof fn Flow.is_back_at_start(self, network: Network) {
  require @is_valid(network), @sent.size > 0, every units in @reserve { units == 0 }
  require every tick in 0..@sent.size { @has_no_way_back(network, tick) }
  claim @is_unparked(network)

  prove every node, place in network.nodes {
    @parked[node].total() <= place.supply
      and every tick in 0..@sent.size { @parked[node].until(tick) == @parked[node].total() }
  } by {
    @parks_only_at_start(network, node, @sent.size - 1)
  }
}

proof fn Flow.parks_only_at_start(self, network: Network, node: Size, last: Int) {
  require @is_valid(network), node < network.nodes.size, 0 <= last < @sent.size
  require every tick in 0..@sent.size { @has_no_way_back(network, tick) }
  decreases last
  claim every tick in 0..=last { @parked[node].until(tick) == @parked[node].until(last) }
  claim @parked[node].until(last) <= network.nodes[node].supply

  if last > 0 { @parks_only_at_start(network, node, last - 1) }
  if @parked_at(last, node) > 0 {
    prove units_at(network, @sent, last, node) <= units_at(network, @sent, last - 1, node)
  }
}
