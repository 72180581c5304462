// Checks that a schedule is the cheapest with its arrival curve, given a price for each node in
// each tick. Nothing here depends on how the schedule or the prices were found.
//
// A move's surcharge is its cost, less the fall in price from its start to its end. Along any trip
// the prices cancel out, so timetables with the same curve differ in cost just as they do in
// surcharges. None can beat one that fills every move whose surcharge is negative, and makes none
// whose surcharge is positive.

import ./conservation { counts_are_within_supply, term_is_within_sum, units_add_up }
import ./cost { Cost }
import ./links { can_be_used }
import ./network { Network }
import ./rules { gain, is_exit, sent, total_delivered, transit_of, units_at, waiting_at }
import ./schedule { Schedule }

part prices_proof

// `rows[tick][node]` is the price of a node. The exits share one more, at the end of the row.
pub data Prices { rows: List<List<Cost>> }

pub fn Prices.show_cheapest(self, network: Network, schedule: Schedule) -> Bool {
  spec timetable = schedule.departures

  proved require schedule.is_true_of(network), schedule.finish >= 0
  proved require rules.finishes_by(network, timetable, schedule.finish)
  claim if result { rules.is_cheapest(network, timetable, schedule.finish) }
  claim if result {
    every row in timetable { rules.has_no_instant_loop(network, row) }
  }

  if @rows.size != schedule.finish + 1 or @rows.any(row => row.size != network.nodes.size + 1) {
    return false
  }

  for tick in 0..@rows.size {
    if not @suits_departures(network, schedule, tick) { return false }
    if not @suits_waiting(network, schedule, tick) { return false }
  }

  proof @beats_all(network, timetable)
  prove every tick, row in timetable { rules.has_no_instant_loop(network, row) } by {
    @rules_out_loops(network, timetable, tick)
  }

  true
}

fn Prices.suits_departures(self, network: Network, schedule: Schedule, tick: Size) -> Bool {
  proved require schedule.is_true_of(network), @fits(network, schedule.finish), tick < @rows.size
  claim if result { @suits_edges(network, schedule.departures, tick) }

  for edge, link in network.edges {
    if not can_be_used(network, link) or link.transit > schedule.finish - tick { continue }
    fall = @at(network, tick, link.from).minus(@at(network, tick + link.transit, link.to))
    surcharge = Cost { travel: link.transit, crossings: 1 }.minus(fall)
    if not is_best_use(schedule.departures[tick][edge], link.capacity, surcharge) { return false }
  }

  true
}

fn Prices.suits_waiting(self, network: Network, schedule: Schedule, tick: Size) -> Bool {
  proved require schedule.is_true_of(network), @fits(network, schedule.finish), tick < @rows.size
  claim if result { @suits_nodes(network, schedule.departures, tick) }

  if tick == schedule.finish { return true }
  for node, place in network.nodes {
    if place.is_exit { continue }
    surcharge = @at(network, tick + 1, node).minus(@at(network, tick, node))
    most = place.waiting_limit else network.total_supply
    if not is_best_use(schedule.waiting[tick][node], most, surcharge) { return false }
  }

  true
}

fn is_best_use(units: Int, most: Int, surcharge: Cost) -> Bool {
  claim result == is_best(units, most, surcharge.travel, surcharge.crossings)

  (units == 0 or surcharge <= Cost {}) and (units == most or surcharge >= Cost {})
}

fn Prices.at(self, network: Network, tick: Size, node: Size) -> Cost {
  claim result.travel == @price(network, :travel, tick, node)
  claim result.crossings == @price(network, :crossings, tick, node)

  @rows[tick][if network.nodes[node].is_exit { network.nodes.size } else { node }]
}
