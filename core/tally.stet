// A number of units for each tick. Ticks after the last that was changed take no memory.

pub type Tally { counts: List<Int> = [] }
  claim every count in @counts { count >= 0 }

pub fn Tally.new() -> Tally {
  claim result.size() == 0 and result.total() == 0

  Tally {}
}

// From this tick on, it has no units.
pub spec fn Tally.size(self) -> Int { @counts.size }

pub spec fn Tally.total(self) -> Int {
  claim result >= 0

  @counts.sum()
}

// The units of this tick and all earlier ones.
pub spec fn Tally.until(self, tick: Int) -> Int {
  opaque

  claim 0 <= result <= @total()
  claim if tick < 0 { result == 0 }
  claim if tick >= @size() - 1 { result == @total() }

  @counts[..max(min(tick + 1, @counts.size), 0)].sum()
}

pub spec fn Tally.after(self, tick: Int) -> Int { @total() - @until(tick) }

pub spec fn Tally.during(self, tick: Int) -> Int {
  claim result >= 0

  @until(tick) - @until(tick - 1)
}

pub fn Tally.at(self, tick: Size) -> Int {
  claim never panics
  claim result == @during(tick)

  @counts.get(tick) else 0
}

// `units` may be negative.
pub fn Tally.add(edit self, tick: Size, units: Int) {
  proved require tick < 1 << 48, @at(tick) + units >= 0, @total() + units <= Int.max_value()
  claim never panics
  claim @size() == max((old self).size(), tick + 1) and @total() == (old self).total() + units
  claim every last: Int {
    @until(last) == (old self).until(last) + if last >= tick { units } else { 0 }
  }

  @counts.grow_to(tick + 1, 0)
  @counts[tick] += units
}
