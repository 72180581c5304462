// Finds the cheapest timetable that has a given arrival curve, as a least-cost flow.
//
// Each copy has a price, and units only move along an arc that's fair: one whose cost is just the
// fall in price from its start to its end. No arc with room ever costs less than that, so the flow
// is always the cheapest way to get the units where they are. They're pushed as far as fair arcs
// allow, and then the prices are raised to open new ones, until all are out.
//
// That's all that the answer needs. Units move in bulk and their costs are never added up, so a
// large supply is no harder. Leaps, mirroring and the choice of ranks are only for speed, and are
// in cheapest_tuning.stet.
//
// gathering.stet also moves units down ranks, and its `sweep`, `carry`, `push`, `pass_on` and
// `stuck` do the same jobs as these. They share no code, because a gathering works on a Flow,
// ignores costs and may stop anywhere, while this keeps to fair arcs and has to finish.

import ./copies { Arc, Copies }
import ./cost { Cost }
import ./network { Network }
import ./prices { Prices }

part cheapest_tuning

// The rank of a copy from which no fair arcs lead to a shortfall.
const stuck = Int.max_value()

// The rank of a copy that has yet to be given one.
const unranked = stuck - 1

type Market {
  copies: Copies,
  // The units at each copy that have yet to move on. It's negative, a shortfall, where the outside
  // has had fewer than the curve calls for in that tick.
  surplus: List<Int>,
  prices: List<Cost>,
  is_mirrored: Bool = false,
}

// Also returns the prices that show it to be the cheapest. Some timetable has to get everything out
// with this curve.
pub fn cheapest_timetable(network: Network, curve: [Int]) -> (List<List<Int>>, Prices) {
  var market = Market.new(network, curve), pace = Pace.new(network.total_supply)
  while market.units_left() > 0 {
    pace.start_phase(edit market)
    if not market.raise_prices(least_units: 1) { panic("some timetable has this curve") }
    market.use_fair_arcs()
  }

  market.set_mirrored(false)
  rows = List.filled_by(curve.size, tick => {
    List.filled_by(network.nodes.size + 1, node => market.prices[market.copies.of_node(tick, node)])
  })

  (market.copies.timetable(network), Prices { rows })
}

fn Market.new(network: Network, curve: [Int]) -> Market {
  copies = Copies.new(network, curve.size)
  var surplus = List.filled(copies.count, 0), out_before = 0
  for node, place in network.nodes { surplus[copies.of_node(0, node)] = place.supply }

  for tick, out in curve {
    surplus[copies.of_outside(tick)] = out_before - out
    out_before = out
  }

  prices = List<Cost>.filled(copies.count, Cost {})
  Market { copies, surplus, prices }
}

fn Market.units_left(self) -> Int { @surplus.sum(units => max(units, 0)) }

type Offer { rise: Cost, at: Size }

fn is_lower(one: Offer, other: Offer) -> Bool { one.rise < other.rise }

// Raises each price just enough to give every surplus a fair way to a shortfall. This is Dijkstra's
// search, run backward from the shortfalls. It ignores any room or shortfall of under
// `least_units`, and returns false if that leaves some surplus with no way at all.
fn Market.raise_prices(edit self, least_units: Int) -> Bool {
  var rises = List.filled(@copies.count, Cost { travel: Int.max_value() })
  var offers = Heap<Offer>(), rise = Cost {}, unreached = @surplus.count(units => units > 0)

  // Most copies rise by as much as the one before, and needn't go through the heap.
  var ready = @shortfalls().filter(here => @surplus[here] <= -least_units)
  for here in ready { rises[here] = rise }

  while unreached > 0 {
    here = ready.pop() else {
      offer = offers.pop(is_lower) else break
      rise = offer.rise
      if rises[offer.at] == rise { ready.push(offer.at) }
      continue
    }

    if @surplus[here] > 0 { unreached -= 1 }
    for arc in @copies.arcs_from(here) {
      there = @copies.end_of(here, arc) else continue
      if rises[there] <= rise or @copies.room_back(here, arc) < least_units { continue }
      needed = rise.plus(@prices[here]).minus(arc.cost).minus(@prices[there])
      if needed >= rises[there] { continue }
      rises[there] = needed
      if needed == rise {
        ready.push(there)
      } else {
        offers.push(Offer { rise: needed, at: there }, is_lower)
      }
    }
  }

  // The copies that weren't reached keep pace, so that no arc becomes cheaper than is fair.
  for here, needed in rises { @prices[here] = @prices[here].plus(min(needed, rise)) }

  unreached == 0
}

// Moves units in rounds, until no surplus has a fair way to a shortfall.
fn Market.use_fair_arcs(edit self) {
  var ranks = List.filled(@copies.count, unranked), round = 0
  loop {
    waiting_counts = @counts_waiting_in(round)
    var ranked = @rank_copies(edit ranks, waiting_counts)
    if not ranked.any(here => @surplus[here] > 0) { return }

    if @is_mirrored { ranked.reverse() }
    ranked.sort_by_int(here => -ranks[here])
    @sweep(ranked, ranks)
    if waiting_counts { @push(ranked, edit ranks) }

    // A copy that was stuck is on no fair way from a surplus to a shortfall, so it stays stuck.
    for here in ranked { ranks[here] = unranked }
    if not @is_plain(round) { @set_mirrored(not @is_mirrored) }
    round += 1
  }
}

// Ranks each unranked copy by the fewest fair arcs that lead from it to a shortfall, and returns
// those that aren't stuck, in order.
fn Market.rank_copies(self, edit ranks: List<Int>, waiting_counts: Bool) -> List<Size> {
  var pending = Deque<Size>()
  for here in @shortfalls() {
    ranks[here] = 0
    pending.push_back(here)
  }

  while pending.pop_front() is some(here) {
    for arc in @copies.arcs_from(here) {
      there = @copies.end_of(here, arc) else continue
      rank = ranks[here] + Int(waiting_counts or not arc.is_waiting())
      if not rank < ranks[there] < stuck { continue }
      if @fair_end(here, arc) is none or @copies.room_back(here, arc) == 0 { continue }
      ranks[there] = rank
      if rank == ranks[here] { pending.push_front(there) } else { pending.push_back(there) }
    }
  }

  var ranked = List<Size>()
  for here in 0..ranks.size {
    if ranks[here] < unranked { ranked.push(here) } else { ranks[here] = stuck }
  }

  ranked
}

// Carries every surplus as far as the ranks lead it. The highest rank goes first, so that units
// which meet go on together. Within a rank, `ranked` is in the order in which units wait.
fn Market.sweep(edit self, ranked: [Size], ranks: [Int]) {
  for level in ranked.chunks_by(here => ranks[here]) {
    for here in reverse level { @carry(here, ranks, is_undo: true) }
    for here in level { @carry(here, ranks, is_undo: false) }
  }
}

// Sends a copy's surplus to lower ranks. The rest waits, or takes waiting back, if it can do that
// within its rank. That arc comes after the edges.
fn Market.carry(edit self, here: Size, ranks: [Int], is_undo: Bool) {
  for at in 0..@copies.arcs_from(here).size {
    if @surplus[here] <= 0 { return }
    arc = @copies.arcs_from(here)[at]
    there = @fair_end(here, arc) else continue
    is_along = ranks[there] == ranks[here] and arc.is_waiting() and arc.is_undo == is_undo
    if ranks[there] < ranks[here] or is_along {
      @send(here, arc, min(@surplus[here], @copies.room(here, arc)))
    }
  }
}

// Looks for ways round the arcs that have filled, for a while, by the push-relabel method.
fn Market.push(edit self, ranked: [Size], edit ranks: List<Int>) {
  var active = Deque<Size>()
  for here in ranked {
    if @surplus[here] > 0 { active.push_back(here) }
  }

  // Ranks go stale as arcs fill, so this only does about as much work as it took to find them.
  var work_left = ranked.sum(here => @copies.arcs_from(here).size)
  while work_left > 0 and active.pop_front() is some(here) {
    work_left -= @copies.arcs_from(here).size
    @pass_on(here, edit ranks, edit active)
  }
}

// Sends a copy's surplus to lower ranks. If some is left, the copy is ranked higher to try again.
fn Market.pass_on(edit self, here: Size, edit ranks: List<Int>, edit active: Deque<Size>) {
  var next_rank = stuck
  for at in 0..@copies.arcs_from(here).size {
    arc = @copies.arcs_from(here)[at]
    there = @fair_end(here, arc) else continue
    units = min(@surplus[here], @copies.room(here, arc))
    if units == 0 or ranks[there] == stuck { continue }
    if ranks[there] >= ranks[here] {
      next_rank = min(next_rank, ranks[there] + 1)
      continue
    }

    if -units < @surplus[there] <= 0 { active.push_back(there) }
    @send(here, arc, units)
    if @surplus[here] == 0 { return }
  }

  ranks[here] = next_rank
  if next_rank != stuck { active.push_front(here) }
}

fn Market.send(edit self, here: Size, arc: Arc, units: Int) {
  @copies.send(here, arc, units)
  @surplus[here + arc.shift] += units
  @surplus[here] -= units
}

// The copy that an arc leads to, if the arc is fair. Then so is the one that comes back.
fn Market.fair_end(self, here: Size, arc: Arc) -> Size? {
  there = try @copies.end_of(here, arc)
  if @prices[here] == @prices[there].plus(arc.cost) { there } else { none }
}

fn Market.shortfalls(self) -> List<Size> {
  var found = List<Size>()
  for here, units in @surplus {
    if units < 0 { found.push(here) }
  }

  found
}
