// How the scripts in test/ time both calls, and check their answers.

import quickest { Directions, Network, Plan, Schedule, give_directions, solve }
import tasks
import ./travel { travel_and_crossings_of_routes }

// Scripts run on a development build, which can take twice as long as `stet build`'s. Most calls
// have plenty of room, but on a slow machine the last of crowded_halls.stet comes close to this.
pub const a_few_seconds = 15s

pub fn plan_within(limit: Duration, network: Network, horizon_limit: Int = 1_000_000) -> Plan {
  tasks.isolated(tasks.Limits { cpu: :total(limit) }, () => {
    :finished(plan) = solve(network, horizon_limit) else panic("it didn't finish")
    plan
  })
}

// This call runs `solve` first, so it holds that to the limit too.
pub fn directions_within(
  limit: Duration,
  network: Network,
  horizon_limit: Int = 1_000_000,
) -> Directions {
  tasks.isolated(tasks.Limits { cpu: :total(limit) }, () => {
    :finished(directions) = give_directions(network, horizon_limit) else panic("it didn't finish")
    directions
  })
}

pub fn check_curve(schedule: Schedule, finish: Size, out_by: fn(Int) -> Int) {
  if schedule.delivered != List.filled_by(finish + 1, tick => out_by(tick)) {
    panic("the arrival curve is wrong")
  }
}

pub fn check_cost(network: Network, directions: Directions, travel: i128, crossings: i128) {
  found = travel_and_crossings_of_routes(network, directions.routes)
  if found != (travel, crossings) { panic("the travel and crossings are {found}") }
}
