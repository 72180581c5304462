// The proof that each tick's deliveries are the most that there could be, and stay that way.

part of expansion

// Every tick is settled but the newest.
spec fn Expansion.is_growing(self, network: Network) -> Bool {
  @flow.is_valid(network)
    and @search.is_settled(network, @flow, @flow.sent.size - 2)
    and is_best_until(network, @flow, @flow.sent.size - 2)
}

proof fn paths_stay_paths(
  network: Network,
  before: Flow,
  after: Flow,
  horizon: Int,
  paths: [List<Move>],
) {
  require are_paths(network, before, horizon, paths), after.reserve.size == before.reserve.size
  require every node, units in after.reserve { 0 <= units <= before.reserve[node] }
  claim are_paths(network, after, horizon, paths)
}

proof fn stays_best(network: Network, before: Flow, after: Flow, last: Int) {
  require is_best_until(network, before, last), after.delivers_as(network, before, last)
  claim is_best_until(network, after, last)

  prove every tick in 0..=last {
    total_delivered(network, after.sent, tick) == total_delivered(network, before.sent, tick)
  }
}

// The flow meets the capacity of a cut, so no timetable does better.
proof fn Expansion.is_best_at_horizon(self, network: Network) {
  spec horizon = @flow.sent.size - 1

  require @is_settled(network, horizon), @flow.undelivered > 0
  require 0 < @flow.sent.size < 1 << 48  // A list has room for the cut's extra row.

  claim is_best_until(network, @flow, horizon)

  region = @search.cut_off_region()
  @flow.delivers_the_rest(network, horizon)
  @flow.meets_capacity(network, region, region.cut(network), horizon)
  cut_limits_every_timetable(
    network,
    region.cut(network),
    horizon,
    total_delivered(network, @flow.sent, horizon),
  )
}

proof fn cut_limits_every_timetable(network: Network, cut: Cut, tick: Int, most: Int) {
  require tick >= 0, cut.allows(network, tick, most)
  claim none_delivers_more(network, tick, most)

  prove every timetable: List<List<Int>> {
    if rules.is_legal(network, timetable, tick) {
      total_delivered(network, timetable, tick) <= most
    }
  } by {
    limits_deliveries(network, cut, most, timetable, tick)
  }
}
