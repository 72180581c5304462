// The proof that a flow is as large as it can be, once it fills every way into some region that has
// the exits and no supply. That region is the far side of a cut, and the flow meets its capacity.

part of flow

// The copies whose marks are at least `least`, and the `beyond` nodes at every later tick.
pub spec data Region { marks: List<List<Int>>, least: Int, beyond: List<Bool> }

pub spec fn Region.has(self, place: (Int, Int)) -> Bool {
  (tick, node) = place
  if tick >= @marks.size { return @beyond.get(node) else false }
  tick >= 0 and @marks[tick].get(node) is some(mark) and mark >= @least
}

pub spec fn Region.ends_by(self, last: Int) -> Bool {
  (every is_in in @beyond { not is_in }) and every tick, row in @marks {
    if tick > last {
      every mark in row { mark < @least }
    }
  }
}

// No usable edge leads into the nodes that the region has forever.
pub spec fn Region.is_closed_beyond(self, network: Network) -> Bool {
  @beyond.size == network.nodes.size and every link in network.edges {
    if link.capacity > 0 and not is_exit(network, link.from) and @beyond[link.to] {
      @beyond[link.from]
    }
  }
}

// No more units can get into the region, none come out, and it has no supply that's still to go.
pub spec fn Flow.fills(self, network: Network, region: Region) -> Bool {
  every tick in 0..@sent.size {
    (every edge in 0..network.edges.size { @fills_edge(network, region, tick, edge) })
      and every node in 0..network.nodes.size { @fills_node(network, region, tick, node) }
  }
}

pub spec fn Flow.fills_edge(self, network: Network, region: Region, tick: Int, edge: Int) -> Bool {
  link = network.edges.get(edge) else return true
  starts_in = region.has((tick, link.from))
  ends_in = region.has((tick + link.transit, link.to))
  amount = rules.sent(@sent, tick, edge)
  (if ends_in and not starts_in and not is_exit(network, link.from) { amount == link.capacity })
    and if starts_in and not ends_in { amount == 0 }
}

pub spec fn Flow.fills_node(self, network: Network, region: Region, tick: Int, node: Int) -> Bool {
  place = network.nodes.get(node) else return true
  starts_in = region.has((tick, node))
  ends_in = region.has((tick + 1, node))
  (if starts_in or ends_in { @reserve.get(node) == 0 })
    and (if starts_in { @parked_at(tick, node) == 0 })
    and (if ends_in and not starts_in {
      place.waiting_limit is some(limit) and @waiting_at(tick, node) == limit
    })
    and if starts_in and not ends_in { @waiting_at(tick, node) == 0 }
}

// The flow as a timetable that leaves behind the supply that has no path yet.
spec fn Flow.attempt(self) -> Attempt {
  Attempt {
    timetable: @sent,
    left_behind: range_list(0, @reserve.size)
      .map(node => @reserve[node] + (@parked.get(node)?.total() else 0)),
  }
}

proof fn Flow.attempt_counts(self, network: Network, tick: Int) {
  require @is_valid(network),
    0 <= tick < @sent.size,
    @is_unparked(network) or tick == @sent.size - 1
  claim every node in 0..network.nodes.size {
    @attempt().units_at(network, tick, node) >= 0
      and @attempt().left_at(node) == @reserve[node] + @parked[node].total()
      and if not is_exit(network, node) {
        @attempt().units_at(network, tick, node) == @waiting_at(tick, node) - @reserve[node]
      }
  }
}

proof fn Flow.attempt_is_legal(self, network: Network, last: Int) {
  require @is_valid(network), @is_unparked(network), @sent.size > 0
  claim @attempt().is_legal(network, last)

  prove every tick in 0..=last { @attempt().keeps_waiting_limits(network, tick) } by {
    prove every node in 0..network.nodes.size {
      units_at(network, @sent, tick, node)
        == units_at(network, @sent, min(tick, @sent.size - 1), node)
    } by {
      if tick >= @sent.size { @rests_after_horizon(network, tick, node) }
    }
  }
}

// The units that have a path are all waiting, traveling or delivered.
proof fn Flow.attempt_adds_up(self, network: Network, tick: Int) {
  require @is_valid(network), 0 <= tick < @sent.size
  claim range_list(0, network.nodes.size).sum(node => @attempt().units_at(network, tick, node))
      + rules.total_traveling(network, @sent, tick)
    == network.total_supply - @undelivered

  units_add_up(network, @sent, tick)
}

// From the horizon on, every unit that has a path has been delivered.
pub proof fn Flow.delivers_the_rest(self, network: Network, tick: Int) {
  require @is_valid(network), tick >= @sent.size - 1 >= 0
  claim total_delivered(network, @sent, tick) == network.total_supply - @undelivered

  horizon = @sent.size - 1
  @attempt_adds_up(network, horizon)
  @attempt_counts(network, horizon)
  prove every edge in 0..network.edges.size { rules.units_on(network, @sent, horizon, edge) == 0 }
  prove every node in 0..network.nodes.size {
    rules.delivered_at(network, @sent, tick, node) == @attempt().units_at(network, horizon, node)
  } by {
    @rests_after_horizon(network, tick, node)
  }
}

// With nothing left to deliver, the flow is a timetable that gets everything out.
pub proof fn Flow.is_finished(self, network: Network) {
  require @is_valid(network), @sent.size > 0, @undelivered == 0
  claim rules.finishes_by(network, @sent, @sent.size - 1)
  claim every row in @sent {
    row.size == network.edges.size and every amount in row { amount >= 0 }
  }

  @delivers_the_rest(network, @sent.size - 1)
}

// The cut has the region on its far side.
pub spec fn Region.is_past_of(self, network: Network, cut: Cut) -> Bool {
  cut.fits(network) and cut.rows.size == @marks.size + 1 and every tick, row in cut.rows {
    every node, is_in in row { is_in == @has((tick, node)) }
  }
}

pub spec fn Region.cut(self, network: Network) -> Cut {
  require @marks.size < 1 << 48, network.nodes.size <= 1 << 48
  claim @is_past_of(network, result)

  Cut {
    rows: range_list(0, @marks.size + 1)
      .map(tick => range_list(0, network.nodes.size).map(node => @has((tick, node)))),
  }
}

pub spec fn Region.has_exits_until(self, network: Network, last: Int) -> Bool {
  every tick in 0..=last {
    every node, place in network.nodes {
      if place.is_exit { @has((tick, node)) }
    }
  }
}

// The flow fills the region, which has the exits up to `last`, and lets nothing in after that.
pub spec fn Flow.is_stopped_by(self, network: Network, region: Region, last: Int) -> Bool {
  @fills(network, region)
    and region.marks.size == @sent.size
    and 0 <= last < @sent.size
    and region.has_exits_until(network, last)
    and (region.ends_by(last) or (last == @sent.size - 1 and region.is_closed_beyond(network)))
}

pub proof fn Flow.meets_capacity(self, network: Network, region: Region, cut: Cut, last: Int) {
  require @is_valid(network), @is_stopped_by(network, region, last), region.is_past_of(network, cut)
  claim cut.allows(network, last, total_delivered(network, @sent, last))

  flow = @unparked(network)
  prove every tick in 0..=last { is_filled(network, cut, flow.attempt(), tick) } by {
    flow.fills_tick(network, region, cut, last, tick)
  }

  flow.drains_region(network, region, cut, last)
  filling_delivers_room(network, cut, flow.attempt(), last)
  delivers_as_many(network, self, flow, last)
  @no_room_after(network, region, cut, last, @sent.size)
  prove every tick in 1..cut.rows.size {
    every node, place in network.nodes {
      if passes_at(cut, tick, node) { place.waiting_limit is not none }
    }
  }
}

proof fn Flow.fills_tick(self, network: Network, region: Region, cut: Cut, last: Int, tick: Int) {
  require @is_valid(network), @is_stopped_by(network, region, last), region.is_past_of(network, cut)
  require @is_unparked(network), 0 <= tick <= last
  claim is_filled(network, cut, @attempt(), tick)
}

proof fn Flow.drains_region(self, network: Network, region: Region, cut: Cut, last: Int) {
  require @is_valid(network), @is_stopped_by(network, region, last), region.is_past_of(network, cut)
  require @is_unparked(network)
  claim is_drained(network, cut, @attempt(), last)

  @attempt_counts(network, last)
  prove every edge, link in network.edges { past_on(network, cut, @sent, last, edge) == 0 } by {
    prove every start in last + 1 - link.transit..last + 1 {
      sent_past(network, cut, @sent, start, edge) == 0
    }
  }
}

proof fn Flow.no_room_after(
  self,
  network: Network,
  region: Region,
  cut: Cut,
  last: Int,
  tick: Int,
) {
  require @is_valid(network), @is_stopped_by(network, region, last), region.is_past_of(network, cut)
  require last <= tick <= @sent.size
  decreases tick
  claim room_until(network, cut, tick) == room_until(network, cut, last)
  claim if tick > last { room_on_edges(network, cut, tick) == 0 }

  if tick > last {
    @no_room_after(network, region, cut, last, tick - 1)
    prove every edge, link in network.edges { room_on(network, cut, tick, edge) == 0 }

    prove every node in 0..network.nodes.size { room_at(network, cut, tick, node) == 0 }
  }
}
