// Decides when searches have cost so much that units should be gathered, and how far to look for
// them. Work is counted in moves, and a count that's too large to matter stays at its limit.

import ./network { Network }

// Each tick allows this much work for each node and edge, and what isn't used is saved. So a
// network whose searches are short never pays for a gathering.
const work_per_copy: u64 = 8

// A gathering may do this many times the work of the searches that called for it.
const reach: u64 = 16

pub type Meter {
  // These are all for the current tick.
  allowed: u64 = 0,
  spent: u64 = 0,
  gather_after: u64 = 0,
}

// A gathering can leave units parked far apart, so a short spell of long searches shouldn't start
// one. The usual head start is worth a fraction of a second.
pub fn Meter.new(head_start: u64 = 30_000_000) -> Meter { Meter { allowed: head_start } }

pub fn work_per_tick(network: Network) -> u64 {
  work_per_copy * u64(network.nodes.size + network.edges.size)
}

pub fn Meter.add_tick(edit self, network: Network) {
  @allowed = @allowed.saturating_sub(@spent).saturating_add(work_per_tick(network))
  @spent = 0
  @gather_after = @allowed
}

pub fn Meter.spend(edit self, work: u64) { @spent = @spent.saturating_add(work) }

// The work that a gathering may do, if one is due.
pub fn Meter.budget(self) -> u64? {
  if @spent > @gather_after { @spent.saturating_mul(reach) } else { none }
}

// The tick's next gathering is put off until searches have done their share of what this one did.
pub fn Meter.note_gathering(edit self, work: u64) {
  @gather_after = @spent.saturating_add(work / reach)
}
