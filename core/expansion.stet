// The search: a maximum flow in a copy of the network for each tick, grown a tick at a time.
//
// Each new tick keeps the flow so far, and adds paths to that tick's exits until none is left. A
// path may reroute earlier units but never delays a delivery, so as many units as possible are out
// by every tick, and the first tick at which none remain is the earliest finish.
//
// Paths are found backward from the exits. If a search reaches no supply, none will ever reach the
// copies that it visited. Later searches skip those, and they're the far side of a minimum cut.
//
// Nothing here is proved. Its answers are checked by schedule.stet and bottleneck.stet.

import graph
import ./agenda { Agenda }
import ./cut { Cut }
import ./network { Network }

// The mark of a copy that no supply can reach any more.
const cut_off = Int.max_value()

// One tick's copy of the network. A node's mark is the number of the last search to visit it.
type Layer { sent: List<Int>, waiting: List<Int>, marks: List<Int> }

// A step of a path. The last two take back what the flow does so far, and so go back in time.
type Step = deliver | send(Size) | wait | undo_send(Size) | undo_wait

// A copy that a search has reached. Its step leads to the visit at position `next`.
type Visit { tick: Size, node: Size, step: Step, next: Size }

pub type Expansion {
  network: Network,
  incoming: List<List<Size>>,
  outgoing: List<List<Size>>,
  exits: List<Size>,
  // Whether each node has a route to an exit, given enough time.
  has_route: List<Bool>,
  // Supply that has no path yet and waits at its node, where it counts in each layer's `waiting`.
  reserve: List<Int>,
  // Supply that has no path yet and is over its node's waiting limit, so must leave at tick 0.
  overflow: List<Int>,
  pub readonly undelivered: Int,
  layers: List<Layer> = [],
  // The paths that delivered something in the last tick.
  paths: List<List<Visit>> = [],
  search_count: Int = 0,
  visits: List<Visit> = [],
  agenda: Agenda,
}

pub fn Expansion.new(network: Network) -> Expansion {
  var incoming = List.filled(network.nodes.size, List<Size>())
  var outgoing = List.filled(network.nodes.size, List<Size>())
  for edge, link in network.edges {
    if link.capacity == 0 or network.nodes[link.from].is_exit { continue }
    incoming[link.to].push(edge)
    outgoing[link.from].push(edge)
  }

  var exits = List<Size>(), reserve = List<Int>(), overflow = List<Int>()
  for node, place in network.nodes {
    if place.is_exit { exits.push(node) }
    staying = min(place.supply, place.waiting_limit else place.supply)
    reserve.push(staying)
    overflow.push(place.supply - staying)
  }

  links = graph.Graph.of_lists(outgoing.map(edges => edges.map(at => Int(network.edges[at].to))))
  Expansion {
    network,
    incoming,
    outgoing,
    exits,
    has_route: links.ancestors(network.nodes.map(node => node.is_exit)),
    reserve,
    overflow,
    undelivered: network.total_supply,
    agenda: Agenda.new(links),
  }
}

// The last tick that has been added.
pub fn Expansion.horizon(self) -> Int { @layers.size - 1 }

// Adds the next tick, and delivers as much as can be delivered in it.
pub fn Expansion.add_tick(edit self) {
  @layers.push(Layer {
    sent: List.filled(@network.edges.size, 0),
    waiting: @reserve,
    marks: List.filled(@network.nodes.size, 0),
  })

  // Most ticks are like the one before, so its paths are tried again, a tick later.
  for path in take replace(edit @paths, []) {
    @send_along(path.map(visit => Visit { ..visit, tick: visit.tick + 1 }))
  }

  @agenda.aim(List.filled_by(@reserve.size, node => @reserve[node] + @overflow[node]))

  // Guided searches could take a path for each unit. The number of breadth-first ones doesn't
  // depend on the quantities, so they take over if a tick goes on for long.
  guided_until = @search_count + @network.edges.size
  while @undelivered > 0 {
    @start_at_exits(is_guided: @search_count < guided_until)
    source = @find_supply() else {
      for visit in @visits { @layers[visit.tick].marks[visit.node] = cut_off }
      return
    }

    @send_along(@path_from(source))
  }
}

// A minimum cut for the last tick that left some supply undelivered.
pub fn Expansion.cut(self) -> Cut {
  var rows = @layers.map(layer => layer.marks.map(mark => mark == cut_off))
  rows.push(List.filled(@network.nodes.size, false))
  Cut { rows }
}

// Returns a cut that holds for every horizon, if no more ticks could deliver any more. That's so
// when no supply can get beyond the horizon at a node that has a route to an exit.
pub fn Expansion.final_cut(edit self) -> Cut? {
  horizon = @horizon()
  @start_at_exits(is_guided: false)
  for node in 0..@has_route.size {
    if not @has_route[node] { continue }
    if @reserve[node] > 0 { return none }
    @reach(horizon, node, :wait, 0)
    for position in 0..@incoming[node].size {
      edge = @incoming[node][position]
      link = @network.edges[edge]
      for tick in max(horizon + 1 - link.transit, 0)..=horizon {
        @reach(tick, link.from, :send(edge), 0)
      }
    }
  }

  if @find_supply() is not none { return none }
  var rows = @layers.map(layer => layer.marks.map(mark => mark >= @search_count))
  rows.push(@has_route)
  Cut { rows }
}

pub fn Expansion.into_timetable(take self) -> List<List<Int>> {
  var timetable = List<List<Int>>()
  for layer in take @layers { timetable.push(layer.sent) }
  timetable
}

fn Expansion.start_at_exits(edit self, is_guided: Bool) {
  @search_count += 1
  @visits.clear()
  @agenda.restart(is_guided)
  for at in 0..@exits.size { @reach(@horizon(), @exits[at], :deliver, 0) }
}

// Runs the search, and returns the position of a visit at which there are units to send.
// It never searches past such a visit, so no path disturbs the waiting of a node with a reserve.
fn Expansion.find_supply(edit self) -> Size? {
  while @agenda.next() is some(at) {
    if @supply_at(@visits[at]) > 0 { return at }
    @reach_neighbors(at)
  }

  none
}

// Reaches each copy from which one more unit could get to this visit in one step.
fn Expansion.reach_neighbors(edit self, at: Size) {
  Visit { tick, node, .. } = @visits[at]
  for position in 0..@outgoing[node].size {
    edge = @outgoing[node][position]
    link = @network.edges[edge]
    if link.transit <= @horizon() - tick {
      @reach(tick + link.transit, link.to, :undo_send(edge), at)
    }
  }

  if tick < @horizon() { @reach(tick + 1, node, :undo_wait, at) }
  for position in 0..@incoming[node].size {
    edge = @incoming[node][position]
    link = @network.edges[edge]
    if link.transit <= tick { @reach(tick - link.transit, link.from, :send(edge), at) }
  }

  if tick > 0 { @reach(tick - 1, node, :wait, at) }
}

inline fn Expansion.reach(edit self, tick: Size, node: Size, step: Step, next: Size) {
  visit = Visit { tick, node, step, next }
  if @layers[tick].marks[node] >= @search_count or @room_for(visit) == 0 { return }
  @layers[tick].marks[node] = @search_count
  @agenda.add(node, @visits.size)
  @visits.push(visit)
}

// How many more units can take this visit's step.
inline fn Expansion.room_for(self, visit: Visit) -> Int {
  Visit { tick, node, .. } = visit
  match visit.step {
    :deliver => @undelivered
    :send(edge) => @network.edges[edge].capacity - @layers[tick].sent[edge]
    :wait =>
      (@network.nodes[node].waiting_limit else @network.total_supply) - @layers[tick].waiting[node]
    :undo_send(edge) => @layers[tick - @network.edges[edge].transit].sent[edge]
    :undo_wait => @layers[tick - 1].waiting[node]
  }
}

fn Expansion.has_overflow(self, visit: Visit) -> Bool {
  visit.tick == 0 and @overflow[visit.node] > 0
}

fn Expansion.supply_at(self, visit: Visit) -> Int {
  if @has_overflow(visit) { @overflow[visit.node] } else { @reserve[visit.node] }
}

// The visits that lead from this one to an exit.
fn Expansion.path_from(self, source: Size) -> List<Visit> {
  var path = List<Visit>(), visit = @visits[source]
  loop {
    path.push(visit)
    if visit.step is :deliver { return path }
    visit = @visits[visit.next]
  }
}

// Sends as many units as fit along a path, and remembers it if any did.
fn Expansion.send_along(edit self, take path: List<Visit>) {
  start = path[0]
  var amount = @supply_at(start)
  for visit in path { amount = min(amount, @room_for(visit)) }
  if amount == 0 { return }

  if @has_overflow(start) {
    @overflow[start.node] -= amount
  } else {
    @reserve[start.node] -= amount
    for edit layer in @layers[start.tick..] { layer.waiting[start.node] -= amount }
  }

  for visit in path { @take_step(visit, amount) }
  @paths.push(path)
}

fn Expansion.take_step(edit self, visit: Visit, amount: Int) {
  Visit { tick, node, .. } = visit
  match visit.step {
    :deliver => @undelivered -= amount
    :send(edge) => @layers[tick].sent[edge] += amount
    :wait => @layers[tick].waiting[node] += amount
    :undo_send(edge) => @layers[tick - @network.edges[edge].transit].sent[edge] -= amount
    :undo_wait => @layers[tick - 1].waiting[node] -= amount
  }
}
