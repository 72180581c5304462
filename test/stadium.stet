// Gives directions for a stadium of 57,600, with priorities and without. Each may take a minute at
// most.

import /support/timed { directions_within }
import /support/travel { travel_and_crossings_of_routes }
import /support/variations { with_priorities }
import /support/venues { stadium }

fn main() {
  plain = stadium(sections: 64, crowd: 900)

  // The sections come after the concourse and the exit, and each is more urgent than the last.
  priorities = List.filled(65, 0) + List.filled_by(64, section => Int(section))
  for network in [plain, with_priorities(plain, priorities)] {
    // It takes about a second.
    found = directions_within(60s, network, horizon_limit: 1000)
    if found.schedule.finish != 846 { panic("it finished at tick {found.schedule.finish}") }

    (travel, _) = travel_and_crossings_of_routes(network, found.routes)
    if travel != 3_456_000 { panic("its routes' travel is {travel}") }
  }
}
