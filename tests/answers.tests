// Shorthands for getting directions, and for writing the ones that a test expects.

import quickest { Directions, Group, Network, Step, give_directions }

pub fn directions_for(network: Network, horizon_limit: Int = 1000) -> Directions {
  :finished(directions) = give_directions(network, horizon_limit) else panic("it didn't finish")
  directions
}

// A step is (edge, tick).
pub fn group(start: Size, units: Int, steps: [(Size, Size)], exit: Size, out_at: Int) -> Group {
  Group { start, units, steps: steps.map(((edge, tick)) => Step { edge, tick }), exit, out_at }
}
