// The terms in which a flow is proved to stay valid as units are sent along paths.

part of flow

pub spec fn Flow.waiting_at(self, tick: Int, node: Int) -> Int {
  if not (0 <= tick < @waiting.size and 0 <= node < @waiting[tick].size) { return 0 }
  if node < @reserve.size and node < @drawn.size and @reserve[node] > 0 {
    @reserve[node] + @drawn[node].after(tick)
  } else {
    @waiting[tick][node]
  }
}

pub spec fn Flow.parked_at(self, tick: Int, node: Int) -> Int {
  parked = @parked.get(node) else return 0
  parked.during(tick)
}

pub spec fn most_waiting(network: Network, node: Int) -> Int {
  place = network.nodes.get(node) else return 0
  place.waiting_limit else Int.max_value()
}

// What `room_for` works out.
pub spec fn Flow.room(self, network: Network, move: Move) -> Int {
  match move.action {
    :deliver => @undelivered
    :send(edge) => (network.edges.get(edge)?.capacity else 0) - rules.sent(@sent, move.tick, edge)
    :wait => match network.nodes.get(move.node)?.waiting_limit {
      some(limit) => limit - @waiting_at(move.tick, move.node)
      none => Int.max_value()
    }
    :undo_send(edge) => rules.sent(@sent, move.end(network).0, edge)
    :undo_wait => @waiting_at(move.tick - 1, move.node)
  }
}

pub spec fn Flow.keeps_limits(self, network: Network) -> Bool {
  @has_shape(network)
    and @undelivered >= 0
    and @keeps_capacities(network)
    and @keeps_waiting_limits(network)
    and @keeps_supplies(network)
}

// Nothing leaves an exit, and all that sets out arrives by the horizon.
spec fn Flow.keeps_capacities(self, network: Network) -> Bool {
  every tick in 0..@sent.size {
    every edge, link in network.edges {
      0 <= rules.sent(@sent, tick, edge) <= link.capacity
        and if is_exit(network, link.from) or tick + link.transit >= @sent.size {
          rules.sent(@sent, tick, edge) == 0
        }
    }
  }
}

// Only the reserves wait at an exit, where they're 0, or beyond the horizon.
spec fn Flow.keeps_waiting_limits(self, network: Network) -> Bool {
  every tick in 0..@sent.size {
    every node, units in @reserve {
      units <= @waiting_at(tick, node) <= most_waiting(network, node)
        and if is_exit(network, node) or tick == @sent.size - 1 { @waiting_at(tick, node) == units }
    }
  }
}

spec fn Flow.keeps_supplies(self, network: Network) -> Bool {
  @has_shape(network) and every node, place in network.nodes {
    0 <= @reserve[node] <= most_waiting(network, node)
      and @drawn[node].size() <= @sent.size
      and @drawn[node].total() <= place.supply - @reserve[node]
      and @parked[node].size() <= max(@sent.size, 1)
      and @parked[node].total() <= (if place.is_exit { 0 } else { Int.max_value() })
      and if @sent.is_empty() { @reserve[node] + @parked[node].total() == place.supply }
  }
}

// Every unit that the departures leave at a node is counted, as waiting, as parked or as one of
// the `amount` that are in hand at `place`.
pub spec fn Flow.is_balanced(self, network: Network, place: (Int, Int), amount: Int) -> Bool {
  @has_shape(network)
    and @undelivered == @reserve.sum() + @parked.sum(each => each.total()) + amount
    and every tick in 0..@sent.size {
      every node in 0..network.nodes.size {
        if is_exit(network, node) {
          units_at(network, @sent, tick, node) >= 0
        } else {
          units_at(network, @sent, tick, node)
            == @waiting_at(tick, node)
              + @parked[node].until(tick)
              + if node == place.1 and tick >= place.0 { amount } else { 0 }
        }
      }
    }
}

// So the units that wait at a node with no limit always fit an Int.
proof fn Flow.holds_no_more_than_supply(self, network: Network, place: (Int, Int), amount: Int) {
  require @keeps_limits(network), @is_balanced(network, place, amount), amount >= 0
  require 0 <= place.0 < @sent.size, 0 <= place.1 < network.nodes.size
  claim units_at(network, @sent, place.0, place.1) <= network.total_supply

  (tick, node) = place
  units_add_up(network, @sent, tick)
  prove every edge in 0..network.edges.size { rules.units_on(network, @sent, tick, edge) >= 0 }
  term_is_within_sum(network.nodes.size, node, each => units_at(network, @sent, tick, each))
}

// Sending more along an edge moves that many units from one of its ends to the other.
proof fn sending_moves_units(
  network: Network,
  before: [List<Int>],
  after: [List<Int>],
  start: Int,
  edge: Int,
  amount: Int,
) {
  require 0 <= edge < network.edges.size, 0 <= start < before.size, edge < before[start].size
  require after
    == before.with_item_at(start, before[start].with_item_at(edge, before[start][edge] + amount))
  claim every tick in 0..before.size {
    every node in 0..network.nodes.size {
      units_at(network, after, tick, node)
        == units_at(network, before, tick, node)
          + amount_moved(network, start, edge, amount, tick, node)
    }
  } by {
    sending_changes_node(network, before, after, start, edge, amount, tick, node)
  }
}

spec fn amount_moved(
  network: Network,
  start: Int,
  edge: Int,
  amount: Int,
  tick: Int,
  node: Int,
) -> Int {
  link = network.edges.get(edge) else return 0
  (if link.to == node and tick >= start + link.transit { amount } else { 0 })
    - (if link.from == node and tick >= start { amount } else { 0 })
}

proof fn sending_changes_node(
  network: Network,
  before: [List<Int>],
  after: [List<Int>],
  start: Int,
  edge: Int,
  amount: Int,
  tick: Int,
  node: Int,
) {
  require 0 <= edge < network.edges.size, 0 <= start < before.size, edge < before[start].size
  require after
    == before.with_item_at(start, before[start].with_item_at(edge, before[start][edge] + amount))
  require 0 <= node < network.nodes.size
  decreases tick + 1
  claim units_at(network, after, tick, node)
    == units_at(network, before, tick, node)
      + amount_moved(network, start, edge, amount, tick, node)

  if tick >= 0 {
    sending_changes_node(network, before, after, start, edge, amount, tick - 1, node)
    sum_differs_at(
      range_list(0, network.edges.size),
      edge,
      each => rules.gain(network, after, tick, node, each),
      each => rules.gain(network, before, tick, node, each),
    )
  }
}

proof fn idle_tick_is_valid(network: Network, before: Flow, after: Flow) {
  require before.is_valid(network), after.has_shape(network)
  require after.reserve == before.reserve,
    identical(after.parked, before.parked),
    after.undelivered == before.undelivered
  require identical(after.drawn, before.drawn), after.sent.size == before.sent.size + 1
  require after.waiting[..before.sent.size] == before.waiting,
    every units in after.waiting[before.sent.size] { units == 0 }
  require after.sent[..before.sent.size] == before.sent,
    every amount in after.sent[before.sent.size] { amount == 0 }
  claim after.is_valid(network) and after.delivers_as(network, before, before.sent.size - 1)

  prove every tick in 0..after.sent.size {
    every node in 0..network.nodes.size {
      units_at(network, after.sent, tick, node)
        == units_at(network, before.sent, min(tick, before.sent.size - 1), node)
    }
  } by {
    idle_row_changes_nothing(network, before.sent, after.sent, tick, node)
    if tick == before.sent.size { before.rests_after_horizon(network, tick, node) }
  }
}

proof fn idle_row_changes_nothing(
  network: Network,
  before: [List<Int>],
  after: [List<Int>],
  tick: Int,
  node: Int,
) {
  require after.size == before.size + 1,
    after[..before.size] == before,
    every amount in after[before.size] { amount == 0 }
  decreases tick + 1
  claim units_at(network, after, tick, node) == units_at(network, before, tick, node)

  if tick >= 0 {
    idle_row_changes_nothing(network, before, after, tick - 1, node)
    prove every edge in 0..network.edges.size {
      rules.gain(network, after, tick, node, edge) == rules.gain(network, before, tick, node, edge)
    }
  }
}

// Nothing moves after the horizon.
pub proof fn Flow.rests_after_horizon(self, network: Network, tick: Int, node: Int) {
  require @keeps_limits(network), tick >= @sent.size - 1
  decreases tick + 1
  claim units_at(network, @sent, tick, node) == units_at(network, @sent, @sent.size - 1, node)

  if tick >= @sent.size {
    @rests_after_horizon(network, tick - 1, node)
    prove every edge in 0..network.edges.size { rules.gain(network, @sent, tick, node, edge) == 0 }
  }
}
