// Finds the quickest way to empty a network whose edges have travel times and per-tick capacities.
//
// Build a Network, and pass it to `solve`.

pub module

import ./core/bottleneck as bottlenecks
import ./core/cut { Cut }
import ./core/expansion { Expansion }
import ./core/loops { remove_instant_loops }
import ./core/network as networks
import ./core/rules
import ./core/schedule as schedules

pub type Network = networks.Network
pub type Node = networks.Node
pub type Edge = networks.Edge
pub type InvalidInput = networks.InvalidInput
pub type Schedule = schedules.Schedule
pub type Bottleneck = bottlenecks.Bottleneck
pub type FullEdge = bottlenecks.FullEdge
pub type FullNode = bottlenecks.FullNode
pub type Ticks = bottlenecks.Ticks

// The bottleneck rules out finishing a tick sooner. It's none only if the finish is tick 0.
pub data Plan { schedule: Schedule, bottleneck: Bottleneck? }

pub type Outcome = finished(Plan) | horizon_reached(Bottleneck)

// Returns a plan that gets every unit to an exit as early as possible, or else the bottleneck that
// rules out doing so by tick `horizon_limit`. It only fails if that limit is negative.
//
// Time and memory grow with the size of the network times the ticks that it has to try.
pub fn solve(network: Network, horizon_limit: Int) -> Outcome fails InvalidInput {
  claim fails == (horizon_limit < 0)

  // The rest hold because the search's answer is checked on every call, and a wrong one panics.
  // A plan keeps every limit, accounts for every unit at every tick, and gets them all out.
  claim if succeeds and result is :finished(plan) {
    0 <= plan.schedule.finish <= horizon_limit
      and plan.schedule.is_true_of(network)
      and plan.schedule.accounts_for(network.total_supply)
      and rules.finishes_by(network, plan.schedule.departures, plan.schedule.finish)
  }

  // No number in a plan is negative or over its limit. This doesn't rest on the terms in
  // rules.stet.
  claim if succeeds and result is :finished(plan) {
    every tick in 0..=plan.schedule.finish {
      (every edge, link in network.edges {
        0 <= plan.schedule.departures[tick][edge] <= link.capacity
      })
        and every node, place in network.nodes {
          plan.schedule.waiting[tick][node] >= 0
            and if place.waiting_limit is some(limit) { plan.schedule.waiting[tick][node] <= limit }
        }
    }
  }

  // Nothing is sent round a loop that takes no time.
  claim if succeeds and result is :finished(plan) {
    every row in plan.schedule.departures { rules.has_no_instant_loop(network, row) }
  }

  // Nothing finishes sooner than a plan does, or within a limit that was reached.
  claim if succeeds {
    match result {
      :finished(plan) => cannot_finish_by(network, plan.schedule.finish - 1)
      :horizon_reached(_) => cannot_finish_by(network, horizon_limit)
    }
  }

  // The bottleneck is true, and is about the last tick that's ruled out.
  claim if succeeds {
    match result {
      :finished(plan) => match plan.bottleneck {
        some(found) => found.horizon == plan.schedule.finish - 1 and found.is_true_of(network)
        none => plan.schedule.finish == 0
      }
      :horizon_reached(found) => found.horizon == horizon_limit and found.is_true_of(network)
    }
  }

  // No more than its `at_most` would get out, even if the units left behind took up no room.
  claim if succeeds and bottleneck_of(result) is some(found) { found.limits_every_attempt(network) }

  // What a bottleneck lists is in the way of every route, and adds up to its `at_most`.
  claim if succeeds and bottleneck_of(result) is some(found) {
    found.blocks_every_route(network) and found.adds_up(network) and found.divides_supplies(network)
  }

  if horizon_limit < 0 { fail :negative_horizon_limit(horizon_limit) }

  var expansion = Expansion.new(network), next_look = 0
  loop {
    expansion.add_tick(network)
    if expansion.flow.undelivered == 0 {
      return :finished(checked_plan(network, expansion, horizon_limit))
    }

    // Stop early if more ticks can't help. Finding out may visit every copy, so it's done rarely.
    if expansion.flow.horizon() == min(next_look, horizon_limit) {
      next_look = 2 * next_look + 1
      if expansion.final_cut(network) is some(cut) {
        return :horizon_reached(checked_bottleneck(network, cut, horizon_limit))
      }
    }

    if expansion.flow.horizon() == horizon_limit {
      return :horizon_reached(
        checked_bottleneck(
          network,
          expansion.cut(network, proof_only(horizon_limit)),
          horizon_limit,
        )
      )
    }
  }
}

spec fn bottleneck_of(outcome: Outcome) -> Bottleneck? {
  match outcome {
    :finished(plan) => plan.bottleneck
    :horizon_reached(found) => found
  }
}

spec fn cannot_finish_by(network: Network, last: Int) -> Bool {
  every timetable: List<List<Int>> {
    every tick: Int {
      if 0 <= tick <= last { not rules.finishes_by(network, timetable, tick) }
    }
  }
}

fn checked_plan(network: Network, take expansion: Expansion, horizon_limit: Int) -> Plan {
  last_cut = expansion.cut(network, proof_only(expansion.flow.horizon() - 1))
  var timetable = expansion.into_timetable()
  remove_instant_loops(network, edit timetable)
  schedule = schedules.play(network, timetable) else panic("the search broke a limit")
  finish = schedule.finish
  if not 0 <= finish <= horizon_limit or schedule.delivered[finish] != network.total_supply {
    panic("the search didn't get everything out in time")
  }

  if finish == 0 { return Plan { schedule, bottleneck: none } }
  Plan { schedule, bottleneck: checked_bottleneck(network, last_cut, finish - 1) }
}

fn checked_bottleneck(network: Network, cut: Cut, horizon: Int) -> Bottleneck {
  bottlenecks.explain(network, cut, horizon)
    else panic("the search's cut doesn't rule out finishing")
}
