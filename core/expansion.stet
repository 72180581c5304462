// A maximum flow in a copy of the network for each tick, grown a tick at a time.
//
// Each new tick keeps the flow so far, and adds paths to that tick's exits until none is left. A
// path may reroute earlier units but never delays a delivery, so as many units as possible are out
// by every tick, and the first tick at which none remain is the earliest finish.
//
// A tick repeats the last tick's paths, and then searches for more. If the units that are left are
// far from the exits, those searches get costly, and it gathers the units nearer before it goes on.
// meter.stet decides when to do that, and gathering.stet does it.

import ./cut { Cut, has_exits, limits_deliveries }
import ./flow { Flow, Move }
import ./gathering { Gathering }
import ./links { Links }
import ./meter { Meter }
import ./network { Network }
import ./rules { none_delivers_more, total_delivered }
import ./search { Search, out_of_search_numbers }

part expansion_proof

pub type Expansion {
  pub readonly flow: Flow,
  search: Search,
  gathering: Gathering,
  meter: Meter = Meter.new(),
  // Paths that delivered something in the last tick, and how many more moves there's room to keep.
  paths: List<List<Move>> = [],
  spare_moves: i128 = 0,
}

// The flow is valid, and the search has found that no more can be delivered by tick `last`.
pub spec fn Expansion.is_settled(self, network: Network, last: Int) -> Bool {
  @flow.is_valid(network)
    and @search.tick_count() == @flow.sent.size
    and @search.is_settled(network, @flow, last)
    and @gathering.fits(network)
    and are_paths(network, @flow, @flow.sent.size - 1, @paths)
    and is_best_until(network, @flow, @flow.sent.size - 2)
}

spec fn are_paths(network: Network, flow: Flow, horizon: Int, paths: [List<Move>]) -> Bool {
  every path in paths { flow.is_path(network, horizon, path) }
}

// Up to tick `last`, no timetable delivers more than the flow, which is short of the supply.
spec fn is_best_until(network: Network, flow: Flow, last: Int) -> Bool {
  every tick in 0..=last {
    total_delivered(network, flow.sent, tick) < network.total_supply
      and none_delivers_more(network, tick, total_delivered(network, flow.sent, tick))
  }
}

pub fn Expansion.new(network: Network) -> Expansion {
  claim never panics
  claim terminates
  claim result.is_settled(network, -1) and result.flow.sent.is_empty()

  links = Links.new(network)
  gathering = Gathering.new(network, links)
  Expansion { flow: Flow.new(network), search: Search.new(network, links), gathering }
}

// Adds the next tick, and delivers as much as can be delivered in it.
pub fn Expansion.add_tick(edit self, network: Network) {
  proved require @is_settled(network, @flow.horizon()),
    @flow.sent.is_empty() or @flow.undelivered > 0
  claim never panics except [out_of_search_numbers]
  claim terminates
  claim @flow.sent.size == old @flow.sent.size + 1
  claim @is_settled(
    network,
    if @flow.undelivered > 0 { @flow.horizon() } else { @flow.horizon() - 1 },
  )

  @flow.add_tick(network)
  proof if @flow.horizon() > 0 { (old self).is_best_at_horizon(network) }
  proof stays_best(network, old @flow, @flow, old @flow.horizon())
  @meter.add_tick(network)
  @repeat_paths(network)
  @search.add_tick(network, @flow)

  while @flow.undelivered > 0 {
    // Nothing disturbs the earlier ticks, and each path delivers at least one unit.
    invariant @flow.sent.size == old @flow.sent.size + 1
      and @is_settled(network, @flow.horizon() - 1)
    decreases (@flow.undelivered, Int(not @meter.has_just_gathered))

    path = @search.find_path(network, @flow, @meter.is_guided()) else return
    @meter.spend(@search.work())

    // Gathering comes before the path, which might fill the last way to an exit.
    if @meter.budget() is some(budget) {
      @gather(network, budget)
    } else {
      @send_along(network, path)
      @meter.note_path()
    }
  }
}

fn Expansion.gather(edit self, network: Network, budget: u64) {
  proved require @is_settled(network, @flow.horizon() - 1),
    @flow.undelivered > 0,
    @flow.sent.size > 0
  claim never panics except [out_of_search_numbers]
  claim terminates
  claim @is_settled(network, @flow.horizon() - 1) and @flow.follows_from(network, old @flow)
  claim @meter.has_just_gathered

  places = @search.survey(network, @flow, budget)
  @meter.note_gathering(@search.work())
  @gathering.run(network, edit @flow, places)
  proof stays_best(network, old @flow, @flow, @flow.horizon() - 1)
}

// A minimum cut for tick `last`, which is the last that left some supply undelivered.
pub fn Expansion.cut(self, network: Network, last: ProofOnly<Int>) -> Cut {
  proved require @is_settled(network, last), last <= @flow.horizon()
  claim never panics
  claim if last >= 0 {
    result.allows(network, last, total_delivered(network, @flow.sent, last))
  }

  cut = @search.cut(network)
  proof if last >= 0 {
    @flow.meets_capacity(network, @search.cut_off_region(), cut, last)
  }

  cut
}

// Returns a cut that holds for every horizon, if no more ticks could deliver any more.
pub fn Expansion.final_cut(edit self, network: Network) -> Cut? {
  proved require @is_settled(network, @flow.horizon()), @flow.undelivered > 0, @flow.horizon() >= 0
  claim never panics except [out_of_search_numbers]
  claim terminates
  claim @is_settled(network, @flow.horizon()) and identical(@flow, old @flow)
  claim if result is some(cut) {
    cut.allows(network, Int.max_value(), total_delivered(network, @flow.sent, @flow.horizon()))
  }

  @search.final_cut(network, @flow)
}

pub fn Expansion.into_timetable(take self) -> List<List<Int>> { (take @flow).into_timetable() }

// Most ticks are like the one before, so its paths are tried again, a tick later.
fn Expansion.repeat_paths(edit self, network: Network) {
  spec last = old @flow.horizon() - 1

  proved require @is_growing(network), are_paths(network, @flow, last, @paths)
  claim never panics
  claim terminates
  claim @is_growing(network) and are_paths(network, @flow, last + 1, @paths)
  claim @flow.sent.size == old @flow.sent.size and identical(@search, old @search)

  // One tick's paths can be far larger than the flow, so they get a move for each of its numbers.
  @spare_moves = i128(network.nodes.size + network.edges.size) * @flow.sent.size
  earlier = replace(edit @paths, [])
  for path in earlier {
    spec before = @flow
    @keep_parked_in_step(network, path[0])
    proof paths_stay_paths(network, before, @flow, last, earlier)
    @send_along(network, a_tick_later(proof_only(network), proof_only(@flow), path))
  }
}

// Any units that are parked where a path started wait a tick, to be at the start of its repeat.
fn Expansion.keep_parked_in_step(edit self, network: Network, start: Move) {
  proved require @is_growing(network), are_paths(network, @flow, @flow.horizon(), @paths)
  claim never panics
  claim @is_growing(network) and are_paths(network, @flow, @flow.horizon(), @paths)
  claim @flow.sent.size == old @flow.sent.size and identical(@search, old @search)
  claim every node, units in @flow.reserve { 0 <= units <= (old @flow.reserve)[node] }

  wait = Move { ..start, action: :wait }
  if @flow.end_of(network, wait) is none { return }
  _ = @flow.advance(network, wait, most: @flow.undelivered)
  proof stays_best(network, old @flow, @flow, @flow.horizon() - 1)
}

fn a_tick_later(network: ProofOnly<Network>, flow: ProofOnly<Flow>, path: [Move]) -> List<Move> {
  proved require flow.is_path(network, flow.horizon() - 1, path)
  claim never panics
  claim flow.is_path(network, flow.horizon(), result)

  var later = copy path
  for at in 0..later.size {
    invariant every each, move in later {
      move.tick == path[each].tick + Int(each < at)
        and move.node == path[each].node
        and move.action == path[each].action
    }

    later[at].tick += 1
  }

  prove every at, move in later {
    move.is_possible(network, flow.horizon())
      and move.end(network) == (path[at].end(network).0 + 1, path[at].end(network).1)
  }

  later
}

// Sends as many units as fit along a path, and may keep it for the next tick to repeat.
fn Expansion.send_along(edit self, network: Network, take path: List<Move>) {
  proved require @is_growing(network), are_paths(network, @flow, @flow.horizon(), @paths)
  proved require @flow.is_path(network, @flow.horizon(), path)
  claim never panics
  claim terminates
  claim @is_growing(network) and are_paths(network, @flow, @flow.horizon(), @paths)
  claim @flow.sent.size == old @flow.sent.size and identical(@search, old @search)
  claim if (old @flow).can_send_along(network, old path) {
    @flow.undelivered < old @flow.undelivered
  }

  claim every node, units in @flow.reserve { 0 <= units <= (old @flow.reserve)[node] }

  @meter.spend(u64(path.size))
  has_sent = @flow.send_along(network, path)
  if has_sent and @meter.is_worth_repeating(network, path.size) and path.size <= @spare_moves {
    @spare_moves -= path.size
    @paths.push(path)
  }

  proof stays_best(network, old @flow, @flow, @flow.horizon() - 1)
  proof paths_stay_paths(network, old @flow, @flow, @flow.horizon(), @paths)
}
