// Looks for a path along which a flow could deliver more.
//
// Paths are found backward from the exits. If a search reaches no supply, none will ever reach the
// copies that it visited. Later searches skip those, and they're the far side of a minimum cut.

import ./agenda { Agenda, are_nodes }
import ./cut { Cut }
import ./flow { Flow, Move, Region }
import ./gathering { Place, are_copies }
import ./links { Links, is_usable }
import ./meter { survey_limit }
import ./network { Network }
import ./rules { is_exit, sent, total_delivered }

part search_proof

// The mark of a copy that no supply can reach any more.
const cut_off = Int.max_value()

// A copy that a search has reached. Its move leads to the visit at position `next`.
type Visit { move: Move, next: Size }

pub type Search {
  links: Links,
  // `marks[tick][node]` is the number of the last search to visit that copy.
  marks: List<List<Int>> = [],
  number: Int = 0,
  visits: List<Visit> = [],
  agenda: Agenda,
  // The moves that the last search has tried.
  moves_tried: u64 = 0,
}

// The copies that no supply can reach any more.
pub spec fn Search.cut_off_region(self) -> Region {
  Region { marks: @marks, least: cut_off, beyond: [] }
}

// The flow fills the copies that are cut off. Those have the exits up to `last`, and none is later.
pub spec fn Search.is_settled(self, network: Network, flow: Flow, last: Int) -> Bool {
  @fits(network)
    and flow.fills(network, @cut_off_region())
    and @cut_off_region().has_exits_until(network, last)
    and @cut_off_region().ends_by(last)
}

pub spec fn Search.tick_count(self) -> Int { @marks.size }

pub fn Search.new(network: Network, take links: Links) -> Search {
  proved require links.is_true_of(network)
  claim never panics
  claim terminates
  claim result.fits(network) and result.tick_count() == 0

  var forward = List.filled(network.nodes.size, List<Size>())
  var backward = List.filled(network.nodes.size, List<Size>())
  for node in 0..network.nodes.size {
    for edge in links.outgoing[node] { forward[node].push(network.edges[edge].to) }
    for edge in links.incoming[node] { backward[node].push(network.edges[edge].from) }
  }

  Search { links, agenda: Agenda.new(forward, backward) }
}

// Catches up with a flow that has a new tick.
pub fn Search.add_tick(edit self, network: Network, flow: Flow) {
  proved require flow.is_valid(network),
    @is_settled(network, flow, flow.horizon() - 1),
    @tick_count() == flow.horizon()
  claim never panics
  claim terminates
  claim @is_settled(network, flow, flow.horizon() - 1) and @tick_count() == flow.sent.size

  @marks.push(List.filled(network.nodes.size, 0))

  // Searches aim at the units that are still at tick 0, since the paths to those reach further back
  // the longer they're put off. Any that are parked later were left by a gathering, as near the
  // exits as it could get them.
  @agenda.aim(
    List.filled_by(network.nodes.size, node => flow.reserve[node] + flow.parked[node].at(0))
  )
}

// Returns a path from a supply to an exit, or else cuts off every copy that could reach an exit.
pub fn Search.find_path(edit self, network: Network, flow: Flow, is_guided: Bool) -> List<Move>? {
  proved require flow.is_valid(network), flow.undelivered > 0, @tick_count() == flow.sent.size > 0
  proved require @is_settled(network, flow, flow.horizon() - 1)
  claim never panics except [out_of_search_numbers]
  claim terminates
  claim @tick_count() == flow.sent.size
  claim @is_settled(network, flow, if result is none { flow.horizon() } else { flow.horizon() - 1 })
  claim if result is some(path) {
    flow.is_path(network, flow.horizon(), path) and flow.can_send_along(network, path)
  }

  @restart(proof_only(network), proof_only(flow), is_guided)
  @start_at_exits(network, flow)
  source = @find_supply(network, flow)
  proof @stays_settled(network, flow, old self, flow.horizon() - 1)
  if source is some(at) { return @path_from(proof_only(network), proof_only(flow), at) }

  proof @fills_visited(network, flow)
  spec visited = @visited()
  @cut_off_visits(proof_only(network), proof_only(flow))
  proof fills_same_region(network, flow, visited, @cut_off_region())
  none
}

// Lists the copies from which units could get to an exit, nearest first. It stops once it has done
// `budget` of work, and has gone well past the nearest supply.
pub fn Search.survey(edit self, network: Network, flow: Flow, budget: u64) -> List<Place> {
  proved require flow.is_valid(network), flow.undelivered > 0, @tick_count() == flow.sent.size > 0
  proved require @is_settled(network, flow, flow.horizon() - 1)
  claim never panics except [out_of_search_numbers]
  claim terminates
  claim @tick_count() == flow.sent.size and @is_settled(network, flow, flow.horizon() - 1)
  claim are_copies(network, flow.sent.size, result)

  @restart(proof_only(network), proof_only(flow), is_guided: false)
  spec restarted = self
  @start_at_exits(network, flow)
  var limit: u64? = none
  while @work() < (limit else u64.max_value()) and @agenda.next() is some(at) {
    invariant @is_running(network, flow) and @has_marks_of(restarted) and @has_exits(network)
    decreases @work_left()

    Move { tick, node, .. } = @visits[at].move
    if limit is none and flow.supply_at(tick, node) > 0 {
      limit = survey_limit(budget, work_to_first_supply: @work())
    }

    if flow.reserve[node] == 0 { @reach_neighbors(network, flow, at) }
  }

  proof @stays_settled(network, flow, old self, flow.horizon() - 1)
  places_of(@visits)
}

fn places_of(visits: [Visit]) -> List<Place> {
  claim never panics
  claim result.size == visits.size
    and every at, place in result { (place.tick, place.node) == visits[at].move.start() }

  var places = List<Place>()
  for at, visit in visits {
    invariant places.size == at and every done, place in places {
      place.distance <= done and (place.tick, place.node) == visits[done].move.start()
    }

    distance = if visit.move.action is not :deliver and places.get(visit.next) is some(next) {
      next.distance + 1
    } else {
      0
    }

    places.push(Place { tick: visit.move.tick, node: visit.move.node, distance })
  }

  places
}

// What the last search cost, in moves. Making a visit costs about as much as trying two more.
pub fn Search.work(self) -> u64 { @moves_tried.saturating_add(2 * u64(@visits.size)) }

// A minimum cut for the last tick that left some supply undelivered.
pub fn Search.cut(self, network: Network) -> Cut {
  proved require @fits(network)
  claim never panics
  claim @cut_off_region().is_past_of(network, result)

  @marked_from(cut_off, List.filled(network.nodes.size, false))
}

// Returns a cut that holds for every horizon, if no more ticks could deliver any more. That's so
// when no supply can get beyond the horizon at a node that has a route to an exit.
pub fn Search.final_cut(edit self, network: Network, flow: Flow) -> Cut? {
  proved require flow.is_valid(network), flow.undelivered > 0, @tick_count() == flow.sent.size > 0
  proved require @is_settled(network, flow, flow.horizon())
  claim never panics except [out_of_search_numbers]
  claim terminates
  claim @tick_count() == flow.sent.size and @is_settled(network, flow, flow.horizon())
  claim if result is some(cut) {
    cut.allows(network, Int.max_value(), total_delivered(network, flow.sent, flow.horizon()))
  }

  for node, has_route in @links.has_route {
    invariant every done in 0..node {
      if @links.has_route[done] { flow.reserve[done] == 0 }
    }

    if has_route and flow.reserve[node] > 0 { return none }
  }

  @restart(proof_only(network), proof_only(flow), is_guided: false)
  spec restarted = self
  for node in 0..network.nodes.size {
    invariant @is_running(network, flow) and @has_grown_from(restarted)
    invariant every done in 0..node {
      if @links.has_route[done] { @has_ways_beyond(network, flow, done) }
    }

    if @links.has_route[node] { @start_beyond_horizon(network, flow, node) }
  }

  source = @find_supply(network, flow)
  proof @stays_settled(network, flow, old self, flow.horizon())
  if source is not none { return none }

  cut = @marked_from(@number, @links.has_route)
  proof @fills_visited(network, flow)
  proof @holds_forever(network, flow, cut)
  cut
}

fn Search.marked_from(self, least: Int, take last_row: List<Bool>) -> Cut {
  claim never panics
  claim result.rows.size == @marks.size + 1 and result.rows[@marks.size] == old last_row
  claim every tick, row in @marks {
    result.rows[tick].size == row.size
      and every node, mark in row { result.rows[tick][node] == (mark >= least) }
  }

  var rows = @marks.map(row => row.map(mark => mark >= least))
  rows.push(last_row)
  Cut { rows }
}

fn Search.restart(edit self, network: ProofOnly<Network>, flow: ProofOnly<Flow>, is_guided: Bool) {
  proved require @fits(network), @tick_count() == flow.sent.size > 0, flow.is_valid(network)
  proved require flow.undelivered > 0
  claim never panics except [out_of_search_numbers]
  claim @is_running(network, flow)
    and @visits.is_empty()
    and @marks == old @marks
    and identical(@links, old @links)

  if @number == cut_off - 1 { out_of_search_numbers() }
  @number += 1
  @visits.clear()
  @moves_tried = 0
  @agenda.restart(@number, is_guided)
}

// At a billion searches a second, this would take 292 years.
pub fn out_of_search_numbers() -> never { panic("there have been too many searches to number") }

fn Search.start_at_exits(edit self, network: Network, flow: Flow) {
  proved require @is_running(network, flow), @visits.is_empty()
  claim never panics
  claim @is_running(network, flow) and @has_grown_from(old self) and @stays_inside(network)
  claim every node, place in network.nodes {
    if place.is_exit { @visited().has((flow.horizon(), node)) }
  }

  for at in 0..@links.exits.size {
    invariant every done in 0..at { @visited().has((flow.horizon(), @links.exits[done])) }

    @reach(
      network,
      flow,
      Move { tick: flow.horizon(), node: @links.exits[at], action: :deliver },
      0,
    )
  }
}

// Reaches each copy from which a unit could get to this node after the horizon, in one move.
fn Search.start_beyond_horizon(edit self, network: Network, flow: Flow, node: Size) {
  proved require @is_running(network, flow), @has_exits(network), node < network.nodes.size
  proved require flow.reserve[node] == 0
  claim never panics
  claim @is_running(network, flow)
    and @has_grown_from(old self)
    and @has_ways_beyond(network, flow, node)

  horizon = flow.horizon()
  @reach(network, flow, Move { tick: horizon, node, action: :wait }, 0)
  spec waited = self
  for position in 0..@links.incoming[node].size {
    invariant @is_running(network, flow) and @has_grown_from(waited)
    invariant every done in 0..position {
      @has_last_departures(network, @links.incoming[node][done])
    }

    @start_on_edge(network, flow, @links.incoming[node][position])
  }
}

// Reaches each copy from which a unit on this edge would arrive after the horizon.
fn Search.start_on_edge(edit self, network: Network, flow: Flow, edge: Size) {
  proved require @is_running(network, flow), is_usable(network, edge)
  claim never panics
  claim @is_running(network, flow)
    and @has_grown_from(old self)
    and @has_last_departures(network, edge)

  link = network.edges[edge]
  first = max(flow.sent.size - link.transit, 0)
  for tick in first..flow.sent.size {
    invariant every done in first..tick { @visited().has((done, link.from)) }

    @reach(network, flow, Move { tick, node: link.from, action: :send(edge) }, 0)
  }
}

// Runs the search, and returns the position of a visit at which there are units to send.
// It never searches past such a visit, so no path disturbs the waiting of a node with a reserve.
fn Search.find_supply(edit self, network: Network, flow: Flow) -> Size? {
  proved require @is_running(network, flow), @has_exits(network)
  proved require every at in 0..@visits.size { @agenda.count_of(at) > 0 }
  claim never panics
  claim terminates
  claim @is_running(network, flow) and @has_marks_of(old self)
  claim if (old self).stays_inside(network) { @stays_inside(network) }
  claim match result {
    some(at) =>
      at < @visits.size and flow.supply_at(@visits[at].move.tick, @visits[at].move.node) > 0
    none => every visit in @visits { @is_searched(network, flow, visit.move.start()) }
  }

  loop {
    invariant @is_running(network, flow) and @has_marks_of(old self)

    // No visit is forgotten, so an empty agenda means that there's no path.
    invariant every at, visit in @visits {
      @agenda.count_of(at) > 0 or @is_searched(network, flow, visit.move.start())
    }

    decreases @work_left()

    at = try @agenda.next()
    if flow.supply_at(@visits[at].move.tick, @visits[at].move.node) > 0 { return at }
    @reach_neighbors(network, flow, at)
  }
}

// Reaches each copy from which one more unit could get to this visit in one move.
fn Search.reach_neighbors(edit self, network: Network, flow: Flow, at: Size) {
  proved require @is_running(network, flow), @has_exits(network), at < @visits.size
  proved require flow.reserve[@visits[at].move.node] == 0
  claim never panics
  claim @is_running(network, flow) and @has_grown_from(old self)
  claim if (old self).stays_inside(network) { @stays_inside(network) }
  claim @has_neighbors(network, flow, @visits[at].move.start())

  Move { tick, node, .. } = @visits[at].move
  moves = 2 + @links.outgoing[node].size + @links.incoming[node].size
  @moves_tried = @moves_tried.saturating_add(u64(moves))
  for position in 0..@links.outgoing[node].size {
    invariant @is_running(network, flow) and @has_grown_from(old self)
    invariant if (old self).stays_inside(network) { @stays_inside(network) }
    invariant every done in 0..position {
      @has_arrivals(network, flow, tick, @links.outgoing[node][done])
    }

    edge = @links.outgoing[node][position]
    link = network.edges[edge]
    if link.transit <= flow.horizon() - tick {
      arrival = tick + link.transit
      @reach(network, flow, Move { tick: arrival, node: link.to, action: :undo_send(edge) }, at)
    }
  }

  prove every edge, link in network.edges {
    if link.from == node { @has_arrivals(network, flow, tick, edge) }
  }

  if tick < flow.horizon() {
    @reach(network, flow, Move { tick: tick + 1, node, action: :undo_wait }, at)
  }

  spec halfway = self
  prove @has_grown_from(old self)
  prove flow.waiting_at(tick, node) == 0 or @visited().has((tick + 1, node))
  for position in 0..@links.incoming[node].size {
    invariant @is_running(network, flow) and @has_grown_from(old self) and @has_marks_of(halfway)
    invariant if (old self).stays_inside(network) { @stays_inside(network) }
    invariant every done in 0..position {
      @has_senders(network, flow, tick, @links.incoming[node][done])
    }

    edge = @links.incoming[node][position]
    link = network.edges[edge]
    if link.transit <= tick {
      departure = tick - link.transit
      @reach(network, flow, Move { tick: departure, node: link.from, action: :send(edge) }, at)
    }
  }

  prove every edge, link in network.edges {
    if link.to == node { @has_senders(network, flow, tick, edge) }
  }

  if tick > 0 {
    @reach(network, flow, Move { tick: tick - 1, node, action: :wait }, at)
  }
}

// Visits the copy at which this move starts, unless it has been visited or the move has no room.
inline fn Search.reach(edit self, network: Network, flow: Flow, move: Move, next: Size) {
  proved require @is_running(network, flow), move.tick < @marks.size, move.node < network.nodes.size
  proved require @visited().has(move.start())
    or (move.is_possible(network, flow.horizon())
      and (if move.action is :wait { flow.reserve[move.node] == 0 })
      and @leads_on(network, flow, Visit { move, next }, @visits.size))
  claim never panics
  claim @is_running(network, flow) and @has_grown_from(old self)
  claim if (old self).stays_inside(network) and move.end(network).0 < @marks.size {
    @stays_inside(network)
  }

  claim @visited().has(move.start()) or flow.room(network, move) == 0

  if @marks[move.tick][move.node] >= @number or flow.room_for(network, move) == 0 { return }
  @marks[move.tick][move.node] = @number
  @agenda.add(move.node, @visits.size)
  @visits.push(Visit { move, next })
}

fn Search.cut_off_visits(edit self, network: ProofOnly<Network>, flow: ProofOnly<Flow>) {
  proved require @is_running(network, flow)
  claim never panics
  claim @fits(network) and @marks.size == old @marks.size
  claim every tick, row in @marks {
    every node, mark in row {
      (mark == cut_off) == ((old @marks)[tick][node] >= old @number)
    }
  }

  for at, visit in @visits {
    invariant every tick, row in @marks {
      every node, mark in row {
        mark == (old @marks)[tick][node]
          or (mark == cut_off and (old @marks)[tick][node] == @number)
      }
    }

    invariant every done in 0..at { @mark_at(@visits[done].move.start()) == cut_off }

    @marks[visit.move.tick][visit.move.node] = cut_off
  }
}

// The moves that lead from this visit to an exit.
fn Search.path_from(
  self,
  network: ProofOnly<Network>,
  flow: ProofOnly<Flow>,
  source: Size,
) -> List<Move> {
  proved require @is_running(network, flow), @stays_inside(network), source < @visits.size
  claim never panics
  claim terminates
  claim flow.is_path(network, flow.horizon(), result) and result[0] == @visits[source].move
  claim every move in result { flow.room(network, move) > 0 }

  var path: List<Move> = [@visits[source].move], at = source
  while @visits[at].move.action is not :deliver {
    invariant path[0] == @visits[source].move and path[path.size - 1] == @visits[at].move
    invariant flow.is_chain(network, flow.horizon(), path)
      and every move in path { flow.room(network, move) > 0 }
    invariant every move in path {
      every earlier in 0..at { @visits[earlier].move.start() != move.start() }
    }

    decreases at

    at = @visits[at].next
    path.push(@visits[at].move)
  }

  path
}
