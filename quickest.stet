// Finds the quickest way to empty a network whose edges have travel times and per-tick capacities.
//
// Build a Network, and pass it to `solve` or `give_directions`.

pub module

import ./core/audit { check_groups }
import ./core/bottleneck as bottlenecks
import ./core/cheapest { cheapest_timetable }
import ./core/conservation { none_delivers_more_than_supply }
import ./core/cut { Cut }
import ./core/expansion { Expansion }
import ./core/flow { Flow }
import ./core/groups as grouping { form_groups }
import ./core/loops { remove_instant_loops }
import ./core/network as networks
import ./core/routes as routing { are_true_routes, routes_of }
import ./core/rules { Attempt, total_delivered }
import ./core/schedule as schedules
import ./core/search { out_of_search_numbers }
import ./core/trim { trim_allows_no_more, trimmed }
import ./core/trips { are_true_groups, follows_priorities, spares_the_urgent }

pub type Network = networks.Network
pub type Node = networks.Node
pub type Edge = networks.Edge
pub type InvalidInput = networks.InvalidInput
pub type Schedule = schedules.Schedule
pub type Bottleneck = bottlenecks.Bottleneck
pub type FullEdge = bottlenecks.FullEdge
pub type FullNode = bottlenecks.FullNode
pub type Ticks = bottlenecks.Ticks
pub type Group = grouping.Group
pub type Step = grouping.Step
pub type Route = routing.Route

// The bottleneck rules out finishing a tick sooner. It's none only if the finish is tick 0.
pub data Plan { schedule: Schedule, bottleneck: Bottleneck? }

pub type Outcome = finished(Plan) | horizon_reached(Bottleneck)

// A plan whose schedule has no needless travel, and who goes which way in it.
pub data Directions {
  schedule: Schedule,
  bottleneck: Bottleneck?,
  // In order of `start`, then of `out_at`, then of `steps`. Every node is first come, first served,
  // and of those that get there in the same tick, the higher priority leaves first. Of those that
  // leave in the same tick, it never has a longer way out.
  groups: List<Group>,
  // In order of `start`, then most units first, then in order of `edges`.
  routes: List<Route>,
}

pub type DirectionsOutcome = finished(Directions) | horizon_reached(Bottleneck)

// Returns a plan that gets every unit to an exit as early as possible, or else the bottleneck that
// rules out doing so by tick `horizon_limit`. It only fails if that limit is negative.
//
// Memory grows with the size of the network times the ticks that it has to try. Time can grow much
// faster, as README.md shows.
pub fn solve(network: Network, horizon_limit: Int) -> Outcome fails InvalidInput {
  claim fails == (horizon_limit < 0)
  claim terminates
  claim never panics except [out_of_search_numbers]

  // A plan keeps every limit, accounts for every unit at every tick, and gets them all out.
  claim if succeeds and result is :finished(plan) {
    0 <= plan.schedule.finish <= horizon_limit
      and plan.schedule.is_true_of(network)
      and plan.schedule.accounts_for(network.total_supply)
      and rules.finishes_by(network, plan.schedule.departures, plan.schedule.finish)
  }

  // No number in a plan is negative or over its limit. This doesn't rest on the terms in
  // rules.stet.
  claim if succeeds and result is :finished(plan) {
    every tick in 0..=plan.schedule.finish {
      (every edge, link in network.edges {
        0 <= plan.schedule.departures[tick][edge] <= link.capacity
      })
        and every node, place in network.nodes {
          plan.schedule.waiting[tick][node] >= 0
            and if place.waiting_limit is some(limit) { plan.schedule.waiting[tick][node] <= limit }
        }
    }
  }

  // Nothing is sent round a loop that takes no time.
  claim if succeeds and result is :finished(plan) {
    every row in plan.schedule.departures { rules.has_no_instant_loop(network, row) }
  }

  // The arrival curve is as high as it can be at every tick.
  claim if succeeds and result is :finished(plan) { plan.schedule.is_ahead_of_all(network) }

  // Nothing finishes sooner than a plan does, or within a limit that was reached.
  claim if succeeds {
    match result {
      :finished(plan) => cannot_finish_by(network, plan.schedule.finish - 1)
      :horizon_reached(_) => cannot_finish_by(network, horizon_limit)
    }
  }

  // The bottleneck is true, and is about the last tick that's ruled out.
  claim if succeeds {
    match result {
      :finished(plan) => match plan.bottleneck {
        some(found) => found.horizon == plan.schedule.finish - 1 and found.is_true_of(network)
        none => plan.schedule.finish == 0
      }
      :horizon_reached(found) => found.horizon == horizon_limit and found.is_true_of(network)
    }
  }

  // Its `at_most` is just what could get out if the units left behind took up no room.
  claim if succeeds and bottleneck_of(result) is some(found) {
    found.limits_every_attempt(network) and found.can_be_met(network)
  }

  // A plan has that many out in the tick before its finish.
  claim if succeeds and result is :finished(plan) and plan.bottleneck is some(found) {
    found.at_most == plan.schedule.delivered[plan.schedule.finish - 1]
  }

  // What a bottleneck lists is in the way of every journey, and adds up to its `at_most`.
  claim if succeeds and bottleneck_of(result) is some(found) {
    found.blocks_every_journey(network)
      and found.adds_up(network)
      and found.divides_supplies(network)
  }

  if horizon_limit < 0 { fail :negative_horizon_limit(horizon_limit) }

  var expansion = Expansion.new(network), next_look = 0
  loop {
    // Every tick so far delivered all that it could.
    invariant expansion.is_settled(network, expansion.flow.horizon())

    // None of them got everything out, so the first that does is the earliest finish.
    invariant expansion.flow.sent.is_empty() or expansion.flow.undelivered > 0
    decreases horizon_limit - expansion.flow.horizon()

    expansion.add_tick(network)
    if expansion.flow.undelivered == 0 { return :finished(finished_plan(network, expansion)) }

    // Stop early if more ticks can't help. Finding out may visit every copy, so it's done rarely.
    horizon = expansion.flow.horizon()
    if horizon == min(next_look, horizon_limit) {
      next_look = 2 * horizon + 1
      if expansion.final_cut(network) is some(cut) {
        return :horizon_reached(obstacle(network, proof_only(expansion.flow), cut, horizon_limit))
      }
    }

    if horizon == horizon_limit {
      cut = expansion.cut(network, proof_only(horizon))
      return :horizon_reached(obstacle(network, proof_only(expansion.flow), cut, horizon))
    }
  }
}

// Has the same refusals, finish, arrival curve and bottleneck as `solve`, but of the schedules with
// that curve, it gives one with the least travel, and then the fewest crossings. It takes longer.
pub fn give_directions(network: Network, horizon_limit: Int) -> DirectionsOutcome
    fails InvalidInput {
  claim fails == (horizon_limit < 0)

  // It agrees with `solve`, so all that's claimed there of the finish, the curve and the bottleneck
  // holds here too.
  claim if succeeds and solve(network, horizon_limit) returns outcome {
    match outcome {
      :finished(plan) => result is :finished(found)
        and found.schedule.finish == plan.schedule.finish
        and found.schedule.delivered == plan.schedule.delivered
        and identical(found.bottleneck, plan.bottleneck)
      :horizon_reached(expected) => result is :horizon_reached(found) and identical(found, expected)
    }
  }

  // The schedule keeps all the rules of a plan's, and none with its curve is cheaper.
  claim if succeeds and result is :finished(found) {
    is_quickest_and_cheapest(network, found.schedule)
  }

  // Every unit is in one group, which really gets out. Together the groups make just the schedule's
  // departures, and nobody jumps a queue.
  claim if succeeds and result is :finished(found) {
    are_true_groups(network, found.schedule.departures, found.groups)
  }

  // Of the units that get to a node in the same tick, none leaves before one of higher priority.
  claim if succeeds and result is :finished(found) { follows_priorities(network, found.groups) }

  // Of those that leave a node in the same tick, a more urgent one never gets a longer way out.
  claim if succeeds and result is :finished(found) { spares_the_urgent(network, found.groups) }

  // The routes add up to the groups.
  claim if succeeds and result is :finished(found) { are_true_routes(found.groups, found.routes) }

  match solve(network, horizon_limit) {
    :finished(plan) => {
      schedule = cheapest_schedule(network, plan.schedule)
      groups = form_groups(network, schedule.departures)
      if not check_groups(network, schedule.departures, groups) { panic("the groups are true") }
      routes = routes_of(groups)
      :finished(Directions { schedule, bottleneck: plan.bottleneck, groups, routes })
    }
    :horizon_reached(found) => :horizon_reached(found)
  }
}

spec fn is_quickest_and_cheapest(network: Network, schedule: Schedule) -> Bool {
  schedule.is_true_of(network)
    and schedule.accounts_for(network.total_supply)
    and schedule.is_ahead_of_all(network)
    and rules.finishes_by(network, schedule.departures, schedule.finish)
    and (every row in schedule.departures { rules.has_no_instant_loop(network, row) })
    and rules.is_cheapest(network, schedule.departures, schedule.finish)
}

// The search isn't proved, so its answer is checked.
fn cheapest_schedule(network: Network, quickest: Schedule) -> Schedule {
  proved require quickest.is_true_of(network),
    quickest.is_ahead_of_all(network),
    quickest.finish >= 0
  proved require rules.finishes_by(network, quickest.departures, quickest.finish)
  claim result.finish == quickest.finish and result.delivered == quickest.delivered
  claim is_quickest_and_cheapest(network, result)

  (timetable, prices) = cheapest_timetable(network, quickest.delivered)
  schedule = schedules.play(network, timetable) else panic("the search keeps every limit")
  if schedule.delivered != quickest.delivered { panic("the search keeps the arrival curve") }
  if not prices.show_cheapest(network, schedule) { panic("the search finds the least cost") }
  schedule
}

spec fn bottleneck_of(outcome: Outcome) -> Bottleneck? {
  match outcome {
    :finished(plan) => plan.bottleneck
    :horizon_reached(found) => found
  }
}

spec fn cannot_finish_by(network: Network, last: Int) -> Bool {
  every timetable: List<List<Int>> {
    every tick: Int {
      if 0 <= tick <= last { not rules.finishes_by(network, timetable, tick) }
    }
  }
}

// All that `solve` claims of a bottleneck.
spec fn is_exact(network: Network, found: Bottleneck, horizon: Int) -> Bool {
  found.horizon == horizon
    and found.is_true_of(network)
    and found.limits_every_attempt(network)
    and found.can_be_met(network)
    and found.blocks_every_journey(network)
    and found.adds_up(network)
    and found.divides_supplies(network)
}

fn finished_plan(network: Network, take expansion: Expansion) -> Plan {
  spec flow = old expansion.flow
  spec finish = flow.sent.size - 1

  proved require expansion.is_settled(network, finish - 1), flow.undelivered == 0, finish >= 0
  claim never panics
  claim terminates
  claim result.schedule.finish == finish and result.schedule.is_true_of(network)
  claim result.schedule.accounts_for(network.total_supply)
    and result.schedule.is_ahead_of_all(network)
  claim rules.finishes_by(network, result.schedule.departures, finish)
  claim every row in result.schedule.departures { rules.has_no_instant_loop(network, row) }
  claim match result.bottleneck {
    some(found) => finish > 0
      and is_exact(network, found, finish - 1)
      and found.at_most == result.schedule.delivered[finish - 1]
    none => finish == 0
  }

  last_cut = expansion.cut(network, proof_only(finish - 1))
  var timetable = expansion.into_timetable()
  proof flow.is_finished(network)
  remove_instant_loops(network, edit timetable)
  schedule = schedules.play(network, timetable) else panic("the search keeps every limit")
  proof none_delivers_more_than_supply(network, finish)
  if schedule.finish == 0 { return Plan { schedule, bottleneck: none } }

  proof flow.best_attempt_is_legal(network, finish - 1)
  bottleneck =
    explained(network, last_cut, schedule.finish - 1, proof_only(flow.best_attempt(network)))
  Plan { schedule, bottleneck }
}

// The bottleneck of a flow that can deliver no more by the horizon.
fn obstacle(network: Network, flow: ProofOnly<Flow>, cut: Cut, horizon: Int) -> Bottleneck {
  proved require flow.is_valid(network), flow.undelivered > 0, 0 <= flow.horizon() <= horizon
  proved require cut.allows(network, horizon, total_delivered(network, flow.sent, flow.horizon()))
  claim never panics
  claim terminates
  claim is_exact(network, result, horizon)

  proof flow.delivers_the_rest(network, horizon)
  proof flow.best_attempt_is_legal(network, horizon)
  explained(network, cut, horizon, proof_only(flow.best_attempt(network)))
}

fn explained(network: Network, cut: Cut, horizon: Int, best: ProofOnly<Attempt>) -> Bottleneck {
  spec most = best.delivered(network, horizon)

  proved require horizon >= 0,
    best.is_legal(network, horizon),
    cut.allows(network, horizon, most),
    most < network.total_supply
  claim never panics
  claim terminates
  claim is_exact(network, result, horizon) and result.at_most == most

  trim = trimmed(network, cut)
  proof trim_allows_no_more(network, cut, trim, horizon, most)
  bottlenecks.explain(network, trim, horizon) else panic("the search's cut rules out finishing")
}
