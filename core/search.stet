// Looks for a path along which a flow could deliver more.
//
// Paths are found backward from the exits. If a search reaches no supply, none will ever reach the
// copies that it visited. Later searches skip those, and they're the far side of a minimum cut.

import ./agenda { Agenda }
import ./cut { Cut }
import ./flow { Flow, Move }
import ./links { Links }
import ./network { Network }

// The mark of a copy that no supply can reach any more.
const cut_off = Int.max_value()

// A copy that a search has reached. Its move leads to the visit at position `next`.
type Visit { move: Move, next: Size }

pub type Search {
  links: Links,
  // `marks[tick][node]` is the number of the last search to visit that copy.
  marks: List<List<Int>> = [],
  number: Int = 0,
  visits: List<Visit> = [],
  agenda: Agenda,
}

pub fn Search.new(network: Network) -> Search {
  links = Links.new(network)
  agenda = Agenda.new(
    links.outgoing.map(edges => edges.map(edge => network.edges[edge].to)),
    links.incoming.map(edges => edges.map(edge => network.edges[edge].from)),
  )

  Search { links, agenda }
}

// Catches up with a flow that has a new tick.
pub fn Search.add_tick(edit self, network: Network, flow: Flow) {
  @marks.push(List.filled(network.nodes.size, 0))
  @agenda.aim(List.filled_by(network.nodes.size, node => flow.reserve[node] + flow.overflow[node]))
}

// Returns a path from a supply to an exit, or else cuts off every copy that could reach an exit.
pub fn Search.find_path(edit self, network: Network, flow: Flow, is_guided: Bool) -> List<Move>? {
  @restart(is_guided)
  @start_at_exits(network, flow)
  if @find_supply(network, flow) is some(source) { return @path_from(source) }
  @cut_off_visits()
  none
}

// A minimum cut for the last tick that left some supply undelivered.
pub fn Search.cut(self, network: Network) -> Cut {
  @marked_from(cut_off, List.filled(network.nodes.size, false))
}

// Returns a cut that holds for every horizon, if no more ticks could deliver any more. That's so
// when no supply can get beyond the horizon at a node that has a route to an exit.
pub fn Search.final_cut(edit self, network: Network, flow: Flow) -> Cut? {
  @restart(is_guided: false)
  for node in 0..network.nodes.size {
    if not @links.has_route[node] { continue }
    if flow.reserve[node] > 0 { return none }
    @start_beyond_horizon(network, flow, node)
  }

  if @find_supply(network, flow) is not none { return none }
  @marked_from(@number, @links.has_route)
}

fn Search.marked_from(self, least: Int, take last_row: List<Bool>) -> Cut {
  var rows = @marks.map(row => row.map(mark => mark >= least))
  rows.push(last_row)
  Cut { rows }
}

fn Search.restart(edit self, is_guided: Bool) {
  @number += 1
  @visits.clear()
  @agenda.restart(@number, is_guided)
}

fn Search.start_at_exits(edit self, network: Network, flow: Flow) {
  for at in 0..@links.exits.size {
    @reach(network, flow, Move { tick: flow.horizon(), node: @links.exits[at], step: :deliver }, 0)
  }
}

// Reaches each copy from which a unit could get to this node after the horizon, in one step.
fn Search.start_beyond_horizon(edit self, network: Network, flow: Flow, node: Size) {
  horizon = flow.horizon()
  @reach(network, flow, Move { tick: horizon, node, step: :wait }, 0)
  for position in 0..@links.incoming[node].size {
    edge = @links.incoming[node][position]
    link = network.edges[edge]
    for tick in max(horizon + 1 - link.transit, 0)..horizon + 1 {
      @reach(network, flow, Move { tick, node: link.from, step: :send(edge) }, 0)
    }
  }
}

// Runs the search, and returns the position of a visit at which there are units to send.
// It never searches past such a visit, so no path disturbs the waiting of a node with a reserve.
fn Search.find_supply(edit self, network: Network, flow: Flow) -> Size? {
  while @agenda.next() is some(at) {
    if flow.supply_at(@visits[at].move) > 0 { return at }
    @reach_neighbors(network, flow, at)
  }

  none
}

// Reaches each copy from which one more unit could get to this visit in one step.
fn Search.reach_neighbors(edit self, network: Network, flow: Flow, at: Size) {
  Move { tick, node, .. } = @visits[at].move
  for position in 0..@links.outgoing[node].size {
    edge = @links.outgoing[node][position]
    link = network.edges[edge]
    if link.transit <= flow.horizon() - tick {
      @reach(
        network,
        flow,
        Move { tick: tick + link.transit, node: link.to, step: :undo_send(edge) },
        at,
      )
    }
  }

  if tick < flow.horizon() {
    @reach(network, flow, Move { tick: tick + 1, node, step: :undo_wait }, at)
  }

  for position in 0..@links.incoming[node].size {
    edge = @links.incoming[node][position]
    link = network.edges[edge]
    if link.transit <= tick {
      @reach(
        network,
        flow,
        Move { tick: tick - link.transit, node: link.from, step: :send(edge) },
        at,
      )
    }
  }

  if tick > 0 {
    @reach(network, flow, Move { tick: tick - 1, node, step: :wait }, at)
  }
}

inline fn Search.reach(edit self, network: Network, flow: Flow, move: Move, next: Size) {
  if @marks[move.tick][move.node] >= @number or flow.room_for(network, move) == 0 { return }
  @marks[move.tick][move.node] = @number
  @agenda.add(move.node, @visits.size)
  @visits.push(Visit { move, next })
}

fn Search.cut_off_visits(edit self) {
  for visit in @visits { @marks[visit.move.tick][visit.move.node] = cut_off }
}

// The moves that lead from this visit to an exit.
fn Search.path_from(self, source: Size) -> List<Move> {
  var path = List<Move>(), at = source
  loop {
    path.push(@visits[at].move)
    if @visits[at].move.step is :deliver { return path }
    at = @visits[at].next
  }
}
