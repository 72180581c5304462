// Finds the cheapest timetable that has a given arrival curve, as a least-cost flow.
//
// Each copy has a price, and units only move along an arc that's fair: one whose cost is just the
// fall in price from its start to its end. No arc with room ever costs less than that, so the flow
// is always the cheapest way to get the units where they are. They're pushed as far as fair arcs
// allow, and then the prices are raised to open new ones, until all are out.
//
// Units move in bulk and their costs are never added up, so a large supply is no harder.

import ./copies { Arc, Copies }
import ./cost { Cost }
import ./network { Network }
import ./prices { Prices }

// The rank of a copy from which no fair arcs lead to a shortfall.
const stuck = Int.max_value()

type Market {
  copies: Copies,
  // The units at each copy that have yet to move on. It's negative, a shortfall, where the outside
  // has had fewer than the curve calls for in that tick.
  surplus: List<Int>,
  prices: List<Cost>,
}

// Also returns the prices that show it to be the cheapest. Some timetable has to get everything out
// with this curve.
pub fn cheapest_timetable(network: Network, curve: [Int]) -> (List<List<Int>>, Prices) {
  var market = Market.new(network, curve)
  while market.surplus.any(units => units > 0) {
    market.raise_prices()
    while market.push_surplus() {}
  }

  rows = market.prices.chunks(network.nodes.size + 1).map(row => copy row)
  (market.copies.timetable(network), Prices { rows })
}

fn Market.new(network: Network, curve: [Int]) -> Market {
  copies = Copies.new(network, curve.size)
  var surplus = List.filled(copies.count, 0), out_before = 0
  for node, place in network.nodes { surplus[copies.of_node(0, node)] = place.supply }

  for tick, out in curve {
    surplus[copies.of_outside(tick)] = out_before - out
    out_before = out
  }

  prices = List.filled(copies.count, Cost {})
  Market { copies, surplus, prices }
}

type Offer { rise: Cost, at: Size }

fn is_lower(one: Offer, other: Offer) -> Bool { one.rise < other.rise }

// Raises each price just enough to give every surplus a fair way to a shortfall. This is Dijkstra's
// search, run backward from the shortfalls.
fn Market.raise_prices(edit self) {
  var rises = List.filled(@copies.count, Cost { travel: Int.max_value() })
  var offers = Heap<Offer>(), rise = Cost {}, unreached = @surplus.count(units => units > 0)

  // Most copies rise by as much as the one before, and needn't go through the heap.
  var ready = @shortfalls()
  for here in ready { rises[here] = rise }

  while unreached > 0 {
    here = ready.pop() else {
      offer = offers.pop(is_lower) else panic("some timetable has this curve")
      rise = offer.rise
      if rises[offer.at] == rise { ready.push(offer.at) }
      continue
    }

    if @surplus[here] > 0 { unreached -= 1 }
    for arc in @copies.arcs_from(here) {
      there = @copies.end_of(here, arc) else continue
      if @copies.room_back(here, arc) == 0 { continue }
      needed = rise.plus(@prices[here]).minus(arc.cost).minus(@prices[there])
      if needed >= rises[there] { continue }
      rises[there] = needed
      if needed == rise {
        ready.push(there)
      } else {
        offers.push(Offer { rise: needed, at: there }, is_lower)
      }
    }
  }

  // The copies that weren't reached keep pace, so that no arc becomes cheaper than is fair.
  for here, needed in rises { @prices[here] = @prices[here].plus(min(needed, rise)) }
}

// Pushes surpluses toward the shortfalls for a while, by the push-relabel method. Returns false if
// none has a fair way to one.
fn Market.push_surplus(edit self) -> Bool {
  var ranks = List.filled(@copies.count, stuck), active = Deque<Size>()
  ranked = @rank_copies(edit ranks)
  for here in ranked {
    if @surplus[here] > 0 { active.push_front(here) }
  }

  if active.is_empty() { return false }

  // Ranks go stale as arcs fill, so this only does about as much work as it took to find them.
  for _ in ranked {
    here = active.pop_front() else break
    @pass_on(here, edit ranks, edit active)
  }

  true
}

// Ranks each copy by the fewest fair arcs that lead from it to a shortfall, and returns those that
// aren't stuck, nearest first.
fn Market.rank_copies(self, edit ranks: List<Int>) -> List<Size> {
  var ranked = @shortfalls(), done = 0
  for here in ranked { ranks[here] = 0 }

  while done < ranked.size {
    here = ranked[done]
    done += 1
    for arc in @copies.arcs_from(here) {
      there = @fair_end(here, arc) else continue
      if ranks[there] != stuck or @copies.room_back(here, arc) == 0 { continue }
      ranks[there] = ranks[here] + 1
      ranked.push(there)
    }
  }

  ranked
}

// Sends a copy's surplus to lower ranks. If some is left, the copy is ranked higher to try again.
fn Market.pass_on(edit self, here: Size, edit ranks: List<Int>, edit active: Deque<Size>) {
  var next_rank = stuck
  for at in 0..@copies.arcs_from(here).size {
    arc = @copies.arcs_from(here)[at]
    there = @fair_end(here, arc) else continue
    units = min(@surplus[here], @copies.room(here, arc))
    if units == 0 or ranks[there] == stuck { continue }
    if ranks[there] >= ranks[here] {
      next_rank = min(next_rank, ranks[there] + 1)
      continue
    }

    if -units < @surplus[there] <= 0 { active.push_back(there) }
    @copies.send(here, arc, units)
    @surplus[there] += units
    @surplus[here] -= units
    if @surplus[here] == 0 { return }
  }

  ranks[here] = next_rank
  if next_rank != stuck { active.push_front(here) }
}

// The copy that an arc leads to, if the arc is fair. Then so is the one that comes back.
fn Market.fair_end(self, here: Size, arc: Arc) -> Size? {
  there = try @copies.end_of(here, arc)
  if @prices[here] == @prices[there].plus(arc.cost) { there } else { none }
}

fn Market.shortfalls(self) -> List<Size> {
  var found = List<Size>()
  for here, units in @surplus {
    if units < 0 { found.push(here) }
  }

  found
}
