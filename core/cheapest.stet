// Finds the cheapest timetable that has a given arrival curve, as a least-cost flow.
//
// Each copy has a price, and units only move along an arc that's fair: one whose cost is just the
// fall in price from its start to its end. No arc with room ever costs less than that, so the flow
// is always the cheapest way to get the units where they are. They're pushed as far as fair arcs
// allow, and then the prices are raised to open new ones, until all are out.
//
// A rise or a push serves every surplus, but perhaps only the nearest of many shortfalls. So every
// other one works on a mirror image of the market, in which the two have changed places.
//
// Units move in bulk and their costs are never added up, so a large supply is no harder.

import ./copies { Arc, Copies }
import ./cost { Cost }
import ./network { Network }
import ./prices { Prices }

// The rank of a copy from which no fair arcs lead to a shortfall.
const stuck = Int.max_value()

// The rank of a copy that has yet to be given one.
const unranked = stuck - 1

type Market {
  copies: Copies,
  // The units at each copy that have yet to move on. It's negative, a shortfall, where the outside
  // has had fewer than the curve calls for in that tick.
  surplus: List<Int>,
  prices: List<Cost>,
  is_mirrored: Bool = false,
}

// Also returns the prices that show it to be the cheapest. Some timetable has to get everything out
// with this curve.
pub fn cheapest_timetable(network: Network, curve: [Int]) -> (List<List<Int>>, Prices) {
  var market = Market.new(network, curve), phase = 0
  var next_review = 2, left_at_review = network.total_supply
  while market.units_left() > 0 {
    market.set_mirrored(phase % 2 == 0)

    // A search that has stalled tries a leap. That can undo some progress, so it's done ever more
    // rarely.
    if phase == next_review {
      left = market.units_left()
      if left_at_review - left <= left / 10 { market.leap(network.total_supply) }
      left_at_review = market.units_left()
      next_review *= 2
    }

    market.raise_prices(least: 1)
    market.use_fair_arcs()
    phase += 1
  }

  market.set_mirrored(false)
  rows = List.filled_by(curve.size, tick => {
    List.filled_by(network.nodes.size + 1, node => market.prices[market.copies.of_node(tick, node)])
  })

  (market.copies.timetable(network), Prices { rows })
}

fn Market.new(network: Network, curve: [Int]) -> Market {
  copies = Copies.new(network, curve.size)
  var surplus = List.filled(copies.count, 0), out_before = 0
  for node, place in network.nodes { surplus[copies.of_node(0, node)] = place.supply }

  for tick, out in curve {
    surplus[copies.of_outside(tick)] = out_before - out
    out_before = out
  }

  prices = List<Cost>.filled(copies.count, Cost {})
  Market { copies, surplus, prices }
}

fn Market.units_left(self) -> Int { @surplus.sum(units => max(units, 0)) }

fn Market.set_mirrored(edit self, is_mirrored: Bool) {
  if @is_mirrored == is_mirrored { return }
  @is_mirrored = is_mirrored
  @copies.mirror()
  for edit units in @surplus { units = -units }
  for edit price in @prices { price = Cost {}.minus(price) }
}

type Offer { rise: Cost, at: Size }

fn is_lower(one: Offer, other: Offer) -> Bool { one.rise < other.rise }

// Raises each price just enough to give every surplus a fair way to a shortfall. This is Dijkstra's
// search, run backward from the shortfalls. It ignores any room or shortfall of under `least`.
fn Market.raise_prices(edit self, least: Int) {
  var rises = List.filled(@copies.count, Cost { travel: Int.max_value() })
  var offers = Heap<Offer>(), rise = Cost {}, unreached = @surplus.count(units => units > 0)

  // Most copies rise by as much as the one before, and needn't go through the heap.
  var ready = @shortfalls().filter(here => @surplus[here] <= -least)
  for here in ready { rises[here] = rise }

  while unreached > 0 {
    here = ready.pop() else {
      if offers.is_empty() and least > 1 { break }
      offer = offers.pop(is_lower) else panic("some timetable has this curve")
      rise = offer.rise
      if rises[offer.at] == rise { ready.push(offer.at) }
      continue
    }

    if @surplus[here] > 0 { unreached -= 1 }
    for arc in @copies.arcs_from(here) {
      there = @copies.end_of(here, arc) else continue
      if rises[there] <= rise or @copies.room_back(here, arc) < least { continue }
      needed = rise.plus(@prices[here]).minus(arc.cost).minus(@prices[there])
      if needed >= rises[there] { continue }
      rises[there] = needed
      if needed == rise {
        ready.push(there)
      } else {
        offers.push(Offer { rise: needed, at: there }, is_lower)
      }
    }
  }

  // The copies that weren't reached keep pace, so that no arc becomes cheaper than is fair.
  for here, needed in rises { @prices[here] = @prices[here].plus(min(needed, rise)) }
}

// A crowd that goes round a loop may pass a narrow way off it on each lap, and need a phase to fill
// each of those. So this raises the prices as if there were only wide arcs, and then fills all the
// narrow ones that are left cheaper than is fair. It does nothing if that's far worse than starting
// again with the whole `supply`.
fn Market.leap(edit self, supply: Int) {
  prices_before = @prices
  @raise_prices(least: 1 + @units_left() / 16)

  var bargains = List<(Size, Arc)>(), surplus_after = @surplus.map(units => i128(units))
  for here in 0..@copies.count {
    for arc in @copies.arcs_from(here) {
      there = @copies.end_of(here, arc) else continue
      units = @copies.room(here, arc)
      if units == 0 or @prices[here] <= @prices[there].plus(arc.cost) { continue }
      bargains.push((here, arc))
      surplus_after[here] -= units
      surplus_after[there] += units
    }
  }

  if surplus_after.sum(units => max(units, 0)) > supply.saturating_mul(8) {
    @prices = prices_before
    return
  }

  for (here, arc) in bargains { @copies.send(here, arc, @copies.room(here, arc)) }
  @surplus = surplus_after.map(units => Int(units))
}

// Moves units in rounds, until no surplus has a fair way to a shortfall.
fn Market.use_fair_arcs(edit self) {
  var ranks = List.filled(@copies.count, unranked), round = 0
  loop {
    // Plain rounds can be slow, but their number doesn't depend on the quantities, so they take
    // over if this goes on for long.
    is_plain = round >= @copies.count

    // If waiting adds nothing to a rank, a crowd can use a narrow edge in all its ticks at once.
    // But it may then all make for one shortfall, so most rounds count it. The others come in
    // pairs, to have one each way round.
    waiting_counts = is_plain or 1 <= round % 8 <= 6
    var ranked = @rank_copies(edit ranks, waiting_counts)
    if not ranked.any(here => @surplus[here] > 0) { return }

    if @is_mirrored { ranked.reverse() }
    ranked.sort_by_int(here => -ranks[here])
    @sweep(ranked, ranks)
    if waiting_counts { @push_surplus(ranked, edit ranks) }

    // A copy that was stuck is on no fair way from a surplus to a shortfall, so it stays stuck.
    for here in ranked { ranks[here] = unranked }
    if not is_plain { @set_mirrored(not @is_mirrored) }
    round += 1
  }
}

// Ranks each unranked copy by the fewest fair arcs that lead from it to a shortfall, and returns
// those that aren't stuck, in order.
fn Market.rank_copies(self, edit ranks: List<Int>, waiting_counts: Bool) -> List<Size> {
  var pending = Deque<Size>()
  for here in @shortfalls() {
    ranks[here] = 0
    pending.push_back(here)
  }

  while pending.pop_front() is some(here) {
    for arc in @copies.arcs_from(here) {
      there = @copies.end_of(here, arc) else continue
      rank = ranks[here] + Int(waiting_counts or not arc.is_waiting())
      if not rank < ranks[there] < stuck { continue }
      if @fair_end(here, arc) is none or @copies.room_back(here, arc) == 0 { continue }
      ranks[there] = rank
      if rank == ranks[here] { pending.push_front(there) } else { pending.push_back(there) }
    }
  }

  var ranked = List<Size>()
  for here in 0..ranks.size {
    if ranks[here] < unranked { ranked.push(here) } else { ranks[here] = stuck }
  }

  ranked
}

// Carries every surplus as far as the ranks lead it. The highest rank goes first, so that units
// which meet go on together. Within a rank, `ranked` is in the order in which units wait.
fn Market.sweep(edit self, ranked: [Size], ranks: [Int]) {
  for level in ranked.chunks_by(here => ranks[here]) {
    for here in reverse level { @carry(here, ranks, is_undo: true) }
    for here in level { @carry(here, ranks, is_undo: false) }
  }
}

// Sends a copy's surplus to lower ranks. The rest waits, or takes waiting back, if it can do that
// within its rank. That arc comes after the edges.
fn Market.carry(edit self, here: Size, ranks: [Int], is_undo: Bool) {
  for at in 0..@copies.arcs_from(here).size {
    if @surplus[here] <= 0 { return }
    arc = @copies.arcs_from(here)[at]
    there = @fair_end(here, arc) else continue
    is_along = ranks[there] == ranks[here] and arc.is_waiting() and arc.is_undo == is_undo
    if ranks[there] < ranks[here] or is_along {
      @send(here, arc, min(@surplus[here], @copies.room(here, arc)))
    }
  }
}

// Looks for ways round the arcs that have filled, for a while, by the push-relabel method.
fn Market.push_surplus(edit self, ranked: [Size], edit ranks: List<Int>) {
  var active = Deque<Size>()
  for here in ranked {
    if @surplus[here] > 0 { active.push_back(here) }
  }

  // Ranks go stale as arcs fill, so this only does about as much work as it took to find them.
  var work_left = ranked.sum(here => @copies.arcs_from(here).size)
  while work_left > 0 and active.pop_front() is some(here) {
    work_left -= @copies.arcs_from(here).size
    @pass_on(here, edit ranks, edit active)
  }
}

// Sends a copy's surplus to lower ranks. If some is left, the copy is ranked higher to try again.
fn Market.pass_on(edit self, here: Size, edit ranks: List<Int>, edit active: Deque<Size>) {
  var next_rank = stuck
  for at in 0..@copies.arcs_from(here).size {
    arc = @copies.arcs_from(here)[at]
    there = @fair_end(here, arc) else continue
    units = min(@surplus[here], @copies.room(here, arc))
    if units == 0 or ranks[there] == stuck { continue }
    if ranks[there] >= ranks[here] {
      next_rank = min(next_rank, ranks[there] + 1)
      continue
    }

    if -units < @surplus[there] <= 0 { active.push_back(there) }
    @send(here, arc, units)
    if @surplus[here] == 0 { return }
  }

  ranks[here] = next_rank
  if next_rank != stuck { active.push_front(here) }
}

fn Market.send(edit self, here: Size, arc: Arc, units: Int) {
  @copies.send(here, arc, units)
  @surplus[here + arc.shift] += units
  @surplus[here] -= units
}

// The copy that an arc leads to, if the arc is fair. Then so is the one that comes back.
fn Market.fair_end(self, here: Size, arc: Arc) -> Size? {
  there = try @copies.end_of(here, arc)
  if @prices[here] == @prices[there].plus(arc.cost) { there } else { none }
}

fn Market.shortfalls(self) -> List<Size> {
  var found = List<Size>()
  for here, units in @surplus {
    if units < 0 { found.push(here) }
  }

  found
}
