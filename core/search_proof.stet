// The terms in which a search is proved to find a path if there is one.

part of search

spec fn Search.mark_at(self, place: (Int, Int)) -> Int {
  (tick, node) = place
  if 0 <= tick < @marks.size and 0 <= node < @marks[tick].size { @marks[tick][node] } else { 0 }
}

// The copies that this search has visited, and those that it skips.
spec fn Search.visited(self) -> Region { Region { marks: @marks, least: @number, beyond: [] } }

pub spec fn Search.fits(self, network: Network) -> Bool {
  @links.is_true_of(network)
    and @agenda.node_count() == network.nodes.size
    and 0 <= @number < cut_off
    and every row in @marks {
      row.size == network.nodes.size and every mark in row { mark <= @number or mark == cut_off }
    }
}

// A search is under way, and has one visit for each copy that has its mark.
spec fn Search.is_running(self, network: Network, flow: Flow) -> Bool {
  @fits(network)
    and can_grow(network, flow)
    and @number > 0
    and @marks.size == flow.sent.size > 0
    and (every each: Size {
      if @agenda.count_of(each) > 0 { each < @visits.size }
    })
    and (every at, visit in @visits {
      visit.move.is_possible(network, flow.sent.size - 1)
        and @mark_at(visit.move.start()) == @number
        and flow.room(network, visit.move) > 0
        and @leads_on(network, flow, visit, at)
    })
    and (every at in 0..@visits.size {
      every earlier in 0..at { @visits[earlier].move.start() != @visits[at].move.start() }
    })
    and every tick, row in @marks {
      every node, mark in row {
        if mark == @number {
          any visit in @visits { visit.move.start() == (tick, node) }
        }
      }
    }
}

spec fn can_grow(network: Network, flow: Flow) -> Bool {
  flow.has_shape(network) and flow.keeps_limits(network) and flow.undelivered > 0
}

// The visit delivers, goes beyond the horizon, or leads to an earlier one that has no reserve.
spec fn Search.leads_on(self, network: Network, flow: Flow, visit: Visit, at: Int) -> Bool {
  if visit.move.action is :deliver or visit.move.end(network).0 >= @marks.size { return true }
  next = @visits.get(visit.next) else return false
  visit.next < at
    and next.move.start() == visit.move.end(network)
    and flow.reserve.get(next.move.node) == 0
}

// No visit goes beyond the horizon.
spec fn Search.stays_inside(self, network: Network) -> Bool {
  every visit in @visits { visit.move.end(network).0 < @marks.size }
}

spec fn Search.has_exits(self, network: Network) -> Bool {
  @visited().has_exits_until(network, @marks.size - 1)
}

// Each copy goes on the agenda at most once.
spec fn Search.work_left(self) -> Int {
  claim result >= 0

  @agenda.size() + @marks.sum(row => row.count(mark => mark < @number))
}

// It's the same search, and any new marks are its own.
spec fn Search.has_marks_of(self, before: Search) -> Bool {
  @number == before.number
    and identical(@links, before.links)
    and @marks.size == before.marks.size
    and every tick, row in @marks {
      row.size == before.marks[tick].size and every node, mark in row {
        mark == before.marks[tick][node] or before.marks[tick][node] < mark == @number
      }
    }
}

// It has only added visits, and put them on the agenda.
spec fn Search.has_grown_from(self, before: Search) -> Bool {
  @has_marks_of(before)
    and @work_left() <= before.work_left()
    and @visits.size >= before.visits.size
    and (every at, visit in before.visits { @visits[at] == visit })
    and every at in 0..@visits.size {
      if at >= before.visits.size or before.agenda.count_of(at) > 0 { @agenda.count_of(at) > 0 }
    }
}

// This copy has no supply, and each copy from which a unit could get to it has been visited.
spec fn Search.is_searched(self, network: Network, flow: Flow, place: (Int, Int)) -> Bool {
  (tick, node) = place
  flow.reserve.get(node) == 0
    and flow.parked_at(tick, node) == 0
    and @has_neighbors(network, flow, place)
}

spec fn Search.has_neighbors(self, network: Network, flow: Flow, place: (Int, Int)) -> Bool {
  (tick, node) = place
  (every edge, link in network.edges {
    if link.from == node { @has_arrivals(network, flow, tick, edge) }
  })
    and (every edge, link in network.edges {
      if link.to == node { @has_senders(network, flow, tick, edge) }
    })
    and (flow.waiting_at(tick, node) == 0 or @visited().has((tick + 1, node)))
    and (tick == 0 or @has_waiters(network, flow, tick - 1, node))
}

// Any units that set out along this edge at this tick arrive at a copy that has been visited.
spec fn Search.has_arrivals(self, network: Network, flow: Flow, tick: Int, edge: Int) -> Bool {
  link = network.edges.get(edge) else return true
  sent(flow.sent, tick, edge) == 0 or @visited().has((tick + link.transit, link.to))
}

// If more could arrive by this edge at this tick, the copy that would send them has been visited.
spec fn Search.has_senders(self, network: Network, flow: Flow, tick: Int, edge: Int) -> Bool {
  link = network.edges.get(edge) else return true
  departure = tick - link.transit
  departure < 0
    or is_exit(network, link.from)
    or sent(flow.sent, departure, edge) == link.capacity
    or @visited().has((departure, link.from))
}

// If more could wait at this copy, it has been visited.
spec fn Search.has_waiters(self, network: Network, flow: Flow, tick: Int, node: Int) -> Bool {
  place = network.nodes.get(node) else return true
  @visited().has((tick, node))
    or (place.waiting_limit is some(limit) and flow.waiting_at(tick, node) == limit)
}

// Each copy from which a unit on this edge would arrive after the horizon has been visited.
spec fn Search.has_last_departures(self, network: Network, edge: Int) -> Bool {
  link = network.edges.get(edge) else return true
  every tick in max(@marks.size - link.transit, 0)..@marks.size {
    @visited().has((tick, link.from))
  }
}

spec fn Search.has_ways_beyond(self, network: Network, flow: Flow, node: Int) -> Bool {
  (flow.reserve.get(node) != 0 or @has_waiters(network, flow, @marks.size - 1, node))
    and every edge, link in network.edges {
      if link.to == node and is_usable(network, edge) { @has_last_departures(network, edge) }
    }
}

proof fn fills_same_region(network: Network, flow: Flow, region: Region, same: Region) {
  require flow.fills(network, region)
  require every tick in 0..max(region.marks.size, same.marks.size) {
    every node in 0..network.nodes.size { same.has((tick, node)) == region.has((tick, node)) }
  }

  require region.beyond.is_empty(), same.beyond.is_empty()
  claim flow.fills(network, same)
}

// A search's own marks don't change which copies are cut off.
proof fn Search.stays_settled(self, network: Network, flow: Flow, before: Search, last: Int) {
  require before.is_settled(network, flow, last), @fits(network), @marks.size == before.marks.size
  require every tick, row in @marks {
    every node, mark in row { (mark == cut_off) == (before.marks[tick][node] == cut_off) }
  }

  claim @is_settled(network, flow, last)

  fills_same_region(network, flow, before.cut_off_region(), @cut_off_region())
}

// If a search runs out of copies without finding a supply, the flow fills all that it visited.
proof fn Search.fills_visited(self, network: Network, flow: Flow) {
  require @is_running(network, flow), flow.fills(network, @cut_off_region())
  require every visit in @visits { @is_searched(network, flow, visit.move.start()) }
  claim flow.fills(network, @visited())

  prove every tick in 0..flow.sent.size {
    every edge, link in network.edges { flow.fills_edge(network, @visited(), tick, edge) }
  } by {
    @visited_is_done(network, flow, tick, link.from)
  }

  prove every tick in 0..flow.sent.size {
    every node in 0..network.nodes.size { flow.fills_node(network, @visited(), tick, node) }
  } by {
    @visited_is_done(network, flow, tick, node)
  }
}

proof fn Search.visited_is_done(self, network: Network, flow: Flow, tick: Int, node: Int) {
  require @is_running(network, flow)
  require every visit in @visits { @is_searched(network, flow, visit.move.start()) }
  claim if @visited().has((tick, node)) {
    @cut_off_region().has((tick, node)) or @is_searched(network, flow, (tick, node))
  }

  claim if @cut_off_region().has((tick, node)) { @visited().has((tick, node)) }
}

// If those copies have every way to a node with a route beyond the horizon, no later tick can help.
proof fn Search.holds_forever(self, network: Network, flow: Flow, cut: Cut) {
  spec region = Region { ..@visited(), beyond: @links.has_route }

  require @is_running(network, flow),
    flow.is_valid(network),
    flow.fills(network, @visited()),
    @has_exits(network)
  require every node, has_route in @links.has_route {
    if has_route {
      flow.reserve[node] == 0 and @has_ways_beyond(network, flow, node)
    }
  }

  require region.is_past_of(network, cut)

  claim cut.allows(
    network,
    Int.max_value(),
    total_delivered(network, flow.sent, flow.sent.size - 1),
  )

  prove every tick in 0..flow.sent.size {
    every edge in 0..network.edges.size { flow.fills_edge(network, region, tick, edge) }
  }

  flow.meets_capacity(network, region, cut, flow.sent.size - 1)
}
