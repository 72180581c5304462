// What the scripts that time both calls share.

import quickest { Directions, Network, Schedule, give_directions, solve }
import tasks

// Calls that are held to this take four seconds or less, so a slower machine has room to spare.
pub const a_few_seconds = 15s

pub fn schedule_within(limit: Duration, network: Network) -> Schedule {
  tasks.isolated(tasks.Limits { cpu: :total(limit) }, () => {
    :finished(plan) = solve(network, 1_000_000) else panic("it didn't finish")
    plan.schedule
  })
}

// This call runs `solve` first, so it holds that to the limit too.
pub fn directions_within(limit: Duration, network: Network) -> Directions {
  tasks.isolated(tasks.Limits { cpu: :total(limit) }, () => {
    :finished(directions) = give_directions(network, 1_000_000) else panic("it didn't finish")
    directions
  })
}

pub fn check_curve(schedule: Schedule, finish: Size, out_by: fn(Int) -> Int) {
  if schedule.delivered != List.filled_by(finish + 1, tick => out_by(tick)) {
    panic("the arrival curve is wrong")
  }
}

pub fn check_cost(network: Network, directions: Directions, travel: Int, crossings: Int) {
  routes = directions.routes
  found = (
    routes.sum(route => route.units * route.edges.sum(edge => network.edges[edge].transit)),
    routes.sum(route => route.units * route.edges.size),
  )
  if found != (travel, crossings) { panic("the travel and crossings are {found}") }
}
