// Decides when an expansion gathers, and how far it looks for units. Work is counted in moves, and
// a count that's too large to matter stays at its limit.
//
// Each tick is allowed some work. Once it has spent more than that, a path that a search finds is
// dropped, and units are gathered instead. `Meter.budget` has the exact rule.
//
// Nothing here can change the arrival curve or the bottleneck. It only changes the speed, and which
// of the quickest schedules is found. The numbers were tuned by timing, and a small change to one
// can speed up some networks and slow others a lot. So after any, run bench/ and test/.

import ./network { Network }

// Each tick allows this much work for each node and edge, and what isn't used is saved. So a
// network whose searches are short never pays for a gathering.
const work_per_copy: u64 = 8

// A gathering can leave units parked far apart, so a short spell of long searches shouldn't start
// one. This is worth a fraction of a second.
const usual_head_start: u64 = 30_000_000

// A gathering's survey may do this many times the work of the searches that called for it.
const reach: u64 = 16

// It may also do this many times the work that it took to get to the first supply. A guided search
// can get there far sooner, so the budget alone might run out with nothing to gather.
const reach_past_first_supply: u64 = 4

// These fields are all for the current tick.
pub type Meter {
  allowed: u64 = 0,
  spent: u64 = 0,
  gather_after: u64 = 0,
  guided_paths_left: Size = 0,
  pub readonly has_just_gathered: Bool = false,
}

pub fn Meter.new(head_start: u64 = usual_head_start) -> Meter { Meter { allowed: head_start } }

pub fn Meter.add_tick(edit self, network: Network) {
  allowed = @allowed.saturating_sub(@spent).saturating_add(work_per_tick(network))
  self = Meter { allowed, gather_after: allowed, guided_paths_left: network.edges.size }
}

pub fn Meter.spend(edit self, work: u64) { @spent = @spent.saturating_add(work) }

// The work that a gathering may do, if one is due. A path is always sent between two gatherings,
// since they may deliver nothing, and the tick has to end.
pub fn Meter.budget(self) -> u64? {
  claim if @has_just_gathered { result is none }

  is_due = @is_overspent() and @is_guided() and not @has_just_gathered
  if is_due { @spent.saturating_mul(reach) } else { none }
}

// The work at which a survey stops.
pub fn survey_limit(budget: u64, work_to_first_supply: u64) -> u64 {
  max(budget, work_to_first_supply.saturating_mul(reach_past_first_supply))
}

// Guided searches could take a path for each unit. The number of breadth-first ones doesn't depend
// on the quantities, so they take over, with no gathering, if a tick goes on for long.
pub fn Meter.is_guided(self) -> Bool { @guided_paths_left > 0 }

// Only a search can call for a gathering, and a very long path could be repeated for many ticks
// without one. So a tick that has overspent doesn't pass such a path on.
pub fn Meter.is_worth_repeating(self, network: Network, moves: Size) -> Bool {
  u64(moves) <= work_per_tick(network) or not @is_overspent()
}

// A search's path has been sent.
pub fn Meter.note_path(edit self) {
  @has_just_gathered = false
  if @guided_paths_left > 0 { @guided_paths_left -= 1 }
}

// The tick's next gathering is put off until searches have done their share of what this one did.
pub fn Meter.note_gathering(edit self, work: u64) {
  @has_just_gathered = true
  @gather_after = @spent.saturating_add(work / reach)
}

fn Meter.is_overspent(self) -> Bool { @spent > @gather_after }

fn work_per_tick(network: Network) -> u64 {
  work_per_copy * u64(network.nodes.size + network.edges.size)
}
