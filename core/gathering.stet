// Brings units in bulk from far back in a flow, and parks them as near the exits as they can get.
//
// A path only takes what fits its narrowest move. So where the units that are left are far away,
// many paths in many ticks would each search the same copies. A gathering makes those searches
// short. That affects their speed, but never the arrival curve or the bottleneck. meter.stet says
// when there is one, and its warning about small changes holds for the choices here too.
//
// `sweep`, `carry`, `push`, `pass_on` and `stuck` do the same jobs as their namesakes in
// cheapest.stet. Those keep to the cheapest arcs and have to finish. These work on a Flow, ignore
// costs, and may leave units anywhere.

import ./flow { Flow, Move, Action }
import ./links { Links }
import ./network { Network }

// A copy from which units could get to an exit in `distance` moves.
pub data Place { tick: Size, node: Size, distance: Size }

// `load` is how many of the units at the place are being gathered. They move toward lower ranks.
type Stop { place: Place, rank: Int, load: Int } where load >= 0

// The rank of a stop that has no way to pass units on.
const stuck = Int.max_value()

pub type Gathering {
  // The actions that may lead from each node, in the order that they're tried.
  actions: List<List<Action>>,
  // Nearest the exits first.
  stops: List<Stop> = [],
  // `positions[tick][node]` is where that copy was in `stops`, when it was last there.
  positions: List<List<Size>> = [],
  // The stops that have yet to be dealt with.
  pending: Deque<Size> = Deque(),
  // The horizon at the last gathering.
  horizon: Int = -1,
  may_deliver: Bool = false,
  turn: u64 = 0,
}
  claim every at in @pending { at < @stops.size }

pub spec fn Gathering.fits(self, network: Network) -> Bool {
  @actions.size == network.nodes.size and every row in @positions { row.size == network.nodes.size }
}

pub spec fn are_copies(network: Network, ticks: Int, places: [Place]) -> Bool {
  every place in places { place.tick < ticks and place.node < network.nodes.size }
}

spec fn Gathering.is_running(self, network: Network, ticks: Int) -> Bool {
  @fits(network) and @positions.size >= ticks and every stop in @stops {
    stop.place.tick < ticks and stop.place.node < network.nodes.size
  }
}

pub fn Gathering.new(network: Network, links: Links) -> Gathering {
  proved require links.is_true_of(network)
  claim never panics
  claim result.fits(network)

  Gathering { actions: List.filled_by(network.nodes.size, node => actions_from(links, node)) }
}

// Those along edges come first, in order of edge.
fn actions_from(links: Links, node: Size) -> List<Action> {
  proved require node < links.outgoing.size, node < links.incoming.size
  claim never panics

  var by_edge = links.outgoing[node].map(edge => (edge, Action.send(edge)))
  for edge in links.incoming[node] { by_edge.push((edge, :undo_send(edge))) }
  by_edge.sort_by(((edge, _)) => edge)
  by_edge.map(((_, action)) => action) + [Action.undo_wait, Action.wait]
}

// Gathers the units at these places, which come nearest first.
pub fn Gathering.run(edit self, network: Network, edit flow: Flow, places: [Place]) {
  proved require @fits(network), flow.is_valid(network), are_copies(network, flow.sent.size, places)
  claim never panics
  claim terminates
  claim @fits(network) and flow.follows_from(network, old flow)

  // A tick's first gathering leaves the deliveries to paths, since the next tick can repeat those.
  @may_deliver = @horizon == flow.horizon()
  @horizon = flow.horizon()

  // Where the way is long mostly in time, each method frees units that the other can't, so they
  // take turns. The turns have no period, or one method might get all the large gatherings.
  @turn = @turn +% 1
  is_long = places.last() is some(last) and last.distance > network.nodes.size
  @load_up(network, flow, places)
  if is_long and @turn.count_ones() % 2 == 1 {
    @sweep(network, edit flow)
  } else {
    @push(network, edit flow)
  }
}

fn Gathering.load_up(edit self, network: Network, flow: Flow, places: [Place]) {
  proved require @fits(network), flow.is_valid(network), are_copies(network, flow.sent.size, places)
  claim never panics
  claim @is_running(network, flow.sent.size)

  // No stop gives up more than half of all the units in sight. Otherwise two exits that draw on the
  // same crowd would keep taking the whole of it from each other.
  var in_sight = 0
  for place in places {
    invariant in_sight >= 0

    in_sight = in_sight.saturating_add(flow.supply_at(place.tick, place.node))
  }

  most = in_sight - in_sight / 2
  @pending.clear()
  @stops.clear()
  @positions.grow_to(flow.sent.size, List.filled(network.nodes.size, 0))
  for at, place in places {
    load = min(flow.supply_at(place.tick, place.node), most)
    @positions[place.tick][place.node] = at
    @stops.push(Stop { place, rank: place.distance, load })
  }
}

// Finds ways round the moves that fill up, by the push-relabel method.
fn Gathering.push(edit self, network: Network, edit flow: Flow) {
  proved require @is_running(network, flow.sent.size), flow.is_valid(network)
  claim never panics
  claim terminates
  claim @fits(network) and flow.follows_from(network, old flow)

  // Ranks go stale as moves fill, so this only does about as much work as it took to find them.
  var work_left: u64 = 0
  for at in 0..@stops.size {
    work_left = work_left.saturating_add(@work_at(at))
    if @stops[at].load > 0 { @pending.push_front(at) }
  }

  while work_left > 0 and @pending.pop_front() is some(at) {
    decreases work_left

    work_left = work_left.saturating_sub(@work_at(at))
    @pass_on(network, edit flow, at)
  }

  // Units that found the exits full have wandered off by now. One pass brings them back.
  for at in 0..@stops.size { @stops[at].rank = @stops[at].place.distance }

  for at in reverse 0..@stops.size {
    if @stops[at].load > 0 { @pass_on(network, edit flow, at) }
  }
}

fn Gathering.work_at(self, at: Size) -> u64 { u64(1 + @actions[@stops[at].place.node].size) }

// Sends a stop's load to lower ranks. If some is left, the stop is ranked higher to try again.
fn Gathering.pass_on(edit self, network: Network, edit flow: Flow, at: Size) {
  proved require @is_running(network, flow.sent.size), flow.is_valid(network), at < @stops.size
  claim never panics
  claim @is_running(network, flow.sent.size) and @stops.size == old @stops.size
  claim flow.follows_from(network, old flow)

  Place { tick, node, distance } = @stops[at].place
  if distance == 0 or (distance == 1 and not @may_deliver) { return }

  var next_rank = stuck
  for position in 0..@actions[node].size {
    move = Move { tick, node, action: @actions[node][position] }
    to = @open_stop_after(network, flow, move) else continue
    if @stops[to].rank < @stops[at].rank {
      if @stops[to].load == 0 { @pending.push_back(to) }
      @hand_over(network, edit flow, move, at, to)
      if @stops[at].load == 0 { return }
    } else if @stops[to].rank < next_rank {
      next_rank = @stops[to].rank + 1
    }
  }

  @stops[at].rank = next_rank
  if next_rank != stuck { @pending.push_front(at) }
}

// Takes each load back in time at its node, and then forward, so that it can use a narrow edge in
// all of those ticks. Pushing would only find the nearest few.
fn Gathering.sweep(edit self, network: Network, edit flow: Flow) {
  proved require @is_running(network, flow.sent.size), flow.is_valid(network)
  claim never panics
  claim terminates
  claim @fits(network) and flow.follows_from(network, old flow)

  @rank_by_edges(network, flow)

  // The highest rank goes first, so that units which meet go on together.
  order = @by_rank_and_tick()
  var first = 0
  for last, at in order {
    if order.get(last + 1) is some(next) and @stops[next].rank == @stops[at].rank { continue }
    @sweep_within(network, edit flow, order[first..=last])
    first = last + 1
  }
}

// The stops' positions, with the highest rank first, and then the earliest tick.
fn Gathering.by_rank_and_tick(self) -> List<Size> {
  claim never panics
  claim every at in result { at < @stops.size }

  var order = List.filled_by(@stops.size, at => (@stops[at].rank, @stops[at].place.tick, at))
  order.sort_by_int(((_, tick, _)) => -tick)
  order.sort_by_int(((rank, _, _)) => rank)
  order.reverse()
  order.map(((_, _, at)) => at)
}

fn Gathering.sweep_within(edit self, network: Network, edit flow: Flow, level: [Size]) {
  proved require @is_running(network, flow.sent.size), flow.is_valid(network)
  proved require every at in level { at < @stops.size }
  claim never panics
  claim @is_running(network, flow.sent.size) and @stops.size == old @stops.size
  claim flow.follows_from(network, old flow)

  for at in reverse level { @carry(network, edit flow, at, but_not: :wait) }

  for at in level { @carry(network, edit flow, at, but_not: :undo_wait) }
}

// Ranks each stop by the fewest edges that lead from it to an exit, with any amount of waiting.
fn Gathering.rank_by_edges(edit self, network: Network, flow: Flow) {
  proved require @is_running(network, flow.sent.size), flow.is_valid(network)
  claim never panics
  claim @is_running(network, flow.sent.size)

  for at in 0..@stops.size {
    if @stops[at].rank == 1 { @pending.push_back(at) }
    if @stops[at].rank > 1 { @stops[at].rank = stuck }
  }

  // A stop can be pending twice: it's reached by an edge, and then found to be nearer by waiting.
  for _ in 0..2 * @stops.size {
    at = @pending.pop_front() else return
    Place { tick, node, .. } = @stops[at].place
    for position in 0..@actions[node].size {
      action = @actions[node][position]
      from = @stop_after(network, flow, Move { tick, node, action }) else continue
      rank = @stops[at].rank.saturating_add(edges_in(action))
      back = Move {
        tick: @stops[from].place.tick,
        node: @stops[from].place.node,
        action: opposite(action),
      }

      if @stops[from].rank <= rank or @open_stop_after(network, flow, back) is none { continue }
      @stops[from].rank = rank
      if edges_in(action) == 0 { @pending.push_front(from) } else { @pending.push_back(from) }
    }
  }
}

// Sends a stop's load along edges to lower ranks, and the rest through time within its own.
fn Gathering.carry(edit self, network: Network, edit flow: Flow, at: Size, but_not: Action) {
  proved require @is_running(network, flow.sent.size), flow.is_valid(network), at < @stops.size
  claim never panics
  claim @is_running(network, flow.sent.size) and @stops.size == old @stops.size
  claim flow.follows_from(network, old flow)

  Place { tick, node, .. } = @stops[at].place
  for position in 0..@actions[node].size {
    if @stops[at].load == 0 { return }
    move = Move { tick, node, action: @actions[node][position] }
    to = @open_stop_after(network, flow, move) else continue
    is_along =
      edges_in(move.action) == 0 and move.action != but_not and @stops[to].rank == @stops[at].rank
    if is_along or @stops[to].rank < @stops[at].rank {
      @hand_over(network, edit flow, move, at, to)
    }
  }
}

fn Gathering.hand_over(
  edit self,
  network: Network,
  edit flow: Flow,
  move: Move,
  at: Size,
  to: Size,
) {
  proved require @is_running(network, flow.sent.size), at < @stops.size, to < @stops.size
  proved require flow.is_valid(network), flow.can_advance(network, move)
  claim never panics
  claim @is_running(network, flow.sent.size) and @stops.size == old @stops.size
  claim flow.follows_from(network, old flow)

  // The stops of a node with a reserve all draw on it, so this one may have less than it had.
  load = min(@stops[at].load, flow.supply_at(move.tick, move.node))
  moved = flow.advance(network, move, most: load)
  @stops[at].load = load - moved
  if @stops[to].place.distance > 0 { @stops[to].load = @stops[to].load.saturating_add(moved) }
}

// The stop that a move leads to, if there's room to get there. A node that has a reserve is passed
// over, since it has units of its own to send.
inline fn Gathering.open_stop_after(self, network: Network, flow: Flow, move: Move) -> Size? {
  proved require @is_running(network, flow.sent.size), flow.is_valid(network)
  claim never panics
  claim if result is some(to) { to < @stops.size and flow.can_advance(network, move) }

  (_, node) = try flow.end_of(network, move)
  if flow.reserve[node] > 0 or flow.room_for(network, move) == 0 { return none }
  @stop_after(network, flow, move)
}

// The position in `stops` of the copy that a move leads to, if it has one.
inline fn Gathering.stop_after(self, network: Network, flow: Flow, move: Move) -> Size? {
  proved require @is_running(network, flow.sent.size), flow.is_valid(network)
  claim never panics
  claim if result is some(to) { to < @stops.size }

  (tick, node) = try flow.end_of(network, move)
  to = @positions[tick][node]
  stop = try @stops.get(to)
  if stop.place.tick == tick and stop.place.node == node { to } else { none }
}

fn edges_in(action: Action) -> Int { Int(action is :send(_) | :undo_send(_)) }

fn opposite(action: Action) -> Action {
  match action {
    :send(edge) => :undo_send(edge)
    :undo_send(edge) => :send(edge)
    :wait => :undo_wait
    :undo_wait => :wait
    :deliver => :deliver
  }
}
