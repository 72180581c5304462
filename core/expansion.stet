// A maximum flow in a copy of the network for each tick, grown a tick at a time.
//
// Each new tick keeps the flow so far, and adds paths to that tick's exits until none is left. A
// path may reroute earlier units but never delays a delivery, so as many units as possible are out
// by every tick, and the first tick at which none remain is the earliest finish.

import ./cut { Cut }
import ./flow { Flow, Move }
import ./network { Network }
import ./search { Search }

pub type Expansion {
  pub readonly flow: Flow,
  search: Search,
  // The paths that delivered something in the last tick.
  paths: List<List<Move>> = [],
}

pub fn Expansion.new(network: Network) -> Expansion {
  Expansion { flow: Flow.new(network), search: Search.new(network) }
}

// Adds the next tick, and delivers as much as can be delivered in it.
pub fn Expansion.add_tick(edit self, network: Network) {
  @flow.add_tick(network)

  // Most ticks are like the one before, so its paths are tried again, a tick later.
  for path in take replace(edit @paths, []) {
    @send_along(network, path.map(move => Move { ..move, tick: move.tick + 1 }))
  }

  @search.add_tick(network, @flow)

  // Guided searches could take a path for each unit. The number of breadth-first ones doesn't
  // depend on the quantities, so they take over if a tick goes on for long.
  var guided_left = network.edges.size
  while @flow.undelivered > 0 {
    path = @search.find_path(network, @flow, is_guided: guided_left > 0) else return
    @send_along(network, path)
    if guided_left > 0 { guided_left -= 1 }
  }
}

// A minimum cut for the last tick that left some supply undelivered.
pub fn Expansion.cut(self, network: Network) -> Cut { @search.cut(network) }

// Returns a cut that holds for every horizon, if no more ticks could deliver any more.
pub fn Expansion.final_cut(edit self, network: Network) -> Cut? {
  @search.final_cut(network, @flow)
}

pub fn Expansion.into_timetable(take self) -> List<List<Int>> { (take @flow).into_timetable() }

// Sends as many units as fit along a path, and remembers it if any did.
fn Expansion.send_along(edit self, network: Network, take path: List<Move>) {
  if @flow.send_along(network, path) { @paths.push(path) }
}
