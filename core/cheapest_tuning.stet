// What the search for the cheapest timetable only does for speed.
//
// Nothing here can change the cost, though it can change which of the cheapest timetables is found.
// Like those in meter.stet, the numbers were tuned by timing, and a small change to one can speed
// up some networks and slow others a lot. So after any, run bench/ and test/.

part of cheapest

// The phase in which progress is first reviewed.
const first_review = 2

// A search has stalled if its progress between reviews is at most the units left, divided by this.
const stall_divisor = 10

// To a leap, an arc is narrow if its room is at most the units left, divided by this.
const narrow_divisor = 16

// A leap is called off if it would leave more than this many times the supply still to move.
const worst_setback = 8

// Waiting adds nothing to a rank in the first and last rounds of each cycle.
const rounds_per_cycle = 8

// A phase is one rise in the prices, and the rounds that use the arcs which that makes fair.
type Pace { supply: Int, phase: Int = 0, next_review: Int = first_review, left_at_review: Int }

fn Pace.new(supply: Int) -> Pace { Pace { supply, left_at_review: supply } }

fn Pace.start_phase(edit self, edit market: Market) {
  market.set_mirrored(@phase % 2 == 0)
  if @phase == @next_review { @review(edit market) }
  @phase += 1
}

// A search that has stalled tries a leap. That can undo some progress, so it's done ever more
// rarely.
fn Pace.review(edit self, edit market: Market) {
  left = market.units_left()
  has_stalled = @left_at_review - left <= left / stall_divisor
  if has_stalled { market.leap(@supply) }
  @left_at_review = market.units_left()
  @next_review *= 2
}

// A crowd that goes round a loop may pass a narrow way off it on each lap, and need a phase to fill
// each of those. So this raises the prices as if there were only wide arcs, and then fills all the
// narrow ones that are left cheaper than is fair. It does nothing if that's far worse than starting
// again with the whole `supply`.
fn Market.leap(edit self, supply: Int) {
  prices_before = @prices
  _ = @raise_prices(least_units: 1 + @units_left() / narrow_divisor)

  var bargains = List<(Size, Arc)>(), surplus_after = @surplus.map(units => i128(units))
  for here in 0..@copies.count {
    for arc in @copies.arcs_from(here) {
      there = @copies.end_of(here, arc) else continue
      units = @copies.room(here, arc)
      if units == 0 or @prices[here] <= @prices[there].plus(arc.cost) { continue }
      bargains.push((here, arc))
      surplus_after[here] -= units
      surplus_after[there] += units
    }
  }

  if surplus_after.sum(units => max(units, 0)) > supply.saturating_mul(worst_setback) {
    @prices = prices_before
    return
  }

  for (here, arc) in bargains { @copies.send(here, arc, @copies.room(here, arc)) }
  @surplus = surplus_after.map(units => Int(units))
}

// A rise or a round serves every surplus, but perhaps only the nearest of many shortfalls. So every
// other one works on a mirror image of the market, in which the two have changed places.
fn Market.set_mirrored(edit self, is_mirrored: Bool) {
  if @is_mirrored == is_mirrored { return }
  @is_mirrored = is_mirrored
  @copies.mirror()
  for edit units in @surplus { units = -units }
  for edit price in @prices { price = Cost {}.minus(price) }
}

// A plain round counts waiting, and doesn't turn the mirror. Those can be slow, but their number
// doesn't depend on the quantities, so they take over if a phase goes on for long.
fn Market.is_plain(self, round: Int) -> Bool { round >= @copies.count }

// If waiting adds nothing to a rank, a crowd can use a narrow edge in all its ticks at once. But it
// may then all make for one shortfall, so most rounds count it. The others come in pairs, to have
// one each way round.
fn Market.counts_waiting_in(self, round: Int) -> Bool {
  @is_plain(round) or 0 < round % rounds_per_cycle < rounds_per_cycle - 1
}
