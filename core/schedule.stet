// Plays a timetable tick by tick, to check its limits and to count where the units are. This is the
// only way to make a Schedule, so nothing about one depends on how the timetable was found.

import ./conservation { counts_are_within_supply, edge_advances, units_add_up }
import ./network { Network }
import ./rules

pub type Schedule {
  // The last tick. Each list below has an item for every tick from 0 to this one.
  pub readonly finish: Int,
  // `departures[tick][edge]` units set out along that edge.
  pub readonly departures: List<List<Int>>,
  // `waiting[tick][node]` units stay at that node until the next tick.
  pub readonly waiting: List<List<Int>>,
  // The units that are on an edge when each tick ends.
  pub readonly traveling: List<Int>,
  // The arrival curve: all the units that have reached an exit by the end of each tick.
  pub readonly delivered: List<Int>,
}

// The departures keep every limit, and the counts are the ones that they lead to.
pub spec fn Schedule.is_true_of(self, network: Network) -> Bool {
  rules.is_legal(network, @departures, @finish)
    and @departures.size == @finish + 1
    and (every row in @departures { row.size == network.edges.size })
    and @waiting.size == @finish + 1
    and @traveling.size == @finish + 1
    and @delivered.size == @finish + 1
    and every tick in 0..=@finish {
      is_waiting_row(network, @departures, tick, @waiting[tick])
        and @traveling[tick] == rules.total_traveling(network, @departures, tick)
        and @delivered[tick] == rules.total_delivered(network, @departures, tick)
    }
}

// At every tick, the reported counts add up to the supply.
pub spec fn Schedule.accounts_for(self, supply: Int) -> Bool {
  @waiting.size == @finish + 1
    and @traveling.size == @finish + 1
    and @delivered.size == @finish + 1
    and every tick in 0..=@finish {
      @waiting[tick].sum() + @traveling[tick] + @delivered[tick] == supply
    }
}

// At no tick could a timetable have more units out than this one does.
pub spec fn Schedule.is_ahead_of_all(self, network: Network) -> Bool {
  every tick, units in @delivered { rules.none_delivers_more(network, tick, units) }
}

spec fn is_waiting_row(network: Network, timetable: [List<Int>], tick: Int, row: [Int]) -> Bool {
  row.size == network.nodes.size and every node in 0..row.size {
    row[node] == rules.waiting_at(network, timetable, tick, node)
  }
}

spec fn are_units_at(network: Network, timetable: [List<Int>], tick: Int, units: [i128]) -> Bool {
  units.size == network.nodes.size and every node in 0..units.size {
    units[node] == rules.units_at(network, timetable, tick, node)
  }
}

// Returns none if the timetable breaks a limit, or a row doesn't have one number for each edge.
pub fn play(network: Network, take timetable: List<List<Int>>) -> Schedule? {
  claim never panics
  claim terminates
  claim (result is not none)
    == ((every row in old timetable { row.size == network.edges.size })
      and rules.is_legal(network, old timetable, old timetable.size - 1))
  claim if result is some(schedule) {
    schedule.departures == old timetable
      and schedule.is_true_of(network)
      and schedule.accounts_for(network.total_supply)
  }

  if timetable.any(row => row.size != network.edges.size) { return none }

  // The counts are wider than an Int, since partway through a tick they can pass the total supply.
  var units = network.nodes.map(node => i128(node.supply)), on_edges: i128 = 0
  var waiting = List<List<Int>>(), traveling = List<Int>(), delivered = List<Int>()
  proof nothing_travels_at_first(network, timetable)
  for tick in 0..timetable.size {
    // The running counts are the ones that the rules give for the end of the tick before.
    invariant are_units_at(network, timetable, tick - 1, units)
    invariant on_edges == rules.total_traveling(network, timetable, tick - 1)
    invariant rules.is_legal(network, timetable, tick - 1)

    if not fits_edges(network, timetable, tick) { return none }
    on_edges += move_units(network, timetable, tick, edit units)
    if not fits_nodes(network, units) { return none }
    proof counts_are_within_supply(network, timetable, tick)

    (row, out) = count_units(network, units, proof_only(timetable), proof_only(tick))
    proof units_add_up(network, timetable, tick)
    waiting.push(row)
    traveling.push(Int(on_edges))
    delivered.push(out)
  }

  Schedule { finish: timetable.size - 1, departures: timetable, waiting, traveling, delivered }
}

fn fits_edges(network: Network, timetable: [List<Int>], tick: Size) -> Bool {
  require tick < timetable.size and timetable[tick].size == network.edges.size
  claim result == rules.keeps_capacities(network, timetable, tick)

  for edge, link in network.edges {
    most = if network.nodes[link.from].is_exit { 0 } else { link.capacity }
    if not 0 <= timetable[tick][edge] <= most { return false }
  }

  true
}

fn fits_nodes(network: Network, units: [i128]) -> Bool {
  require units.size == network.nodes.size

  every node, place in network.nodes {
    units[node] >= 0
      and if place.waiting_limit is some(limit) { units[node] <= limit } else { true }
  }
}

// Applies one tick's arrivals and departures, and returns the change in the units on edges.
fn move_units(
  network: Network,
  timetable: [List<Int>],
  tick: Size,
  edit units: List<i128>,
) -> i128 {
  proved require tick < timetable.size, every row in timetable { row.size == network.edges.size }
  proved require are_units_at(network, timetable, tick - 1, units)
  proved require every count in units { 0 <= count <= network.total_supply }
  claim never panics
  claim -(1 << 120) <= result <= 1 << 120
  claim are_units_at(network, timetable, tick, units)
  claim result
    == rules.total_traveling(network, timetable, tick)
      - rules.total_traveling(network, timetable, tick - 1)

  var change: i128 = 0
  for edge, link in network.edges {
    invariant every node in 0..units.size {
      units[node]
        == rules.units_at(network, timetable, tick - 1, node)
          + range_list(0, edge).sum(done => rules.gain(network, timetable, tick, node, done))
    }

    invariant change
      == range_list(0, edge).sum(done => rules.units_on(network, timetable, tick, done))
        - range_list(0, edge).sum(done => rules.units_on(network, timetable, tick - 1, done))

    // No count moves far enough to overflow.
    invariant units.size == network.nodes.size and -(edge << 64) <= change <= edge << 64
    invariant every count in units { -((edge + 1) << 64) <= count <= (edge + 1) << 64 }

    leaving = i128(timetable[tick][edge])
    arriving = i128(if link.transit <= tick { timetable[tick - link.transit][edge] } else { 0 })
    units[link.from] -= leaving
    units[link.to] += arriving
    change += leaving - arriving
    proof edge_advances(network, timetable, tick, edge)
  }

  change
}

// Returns the units that wait at each node, and the total at the exits.
fn count_units(
  network: Network,
  units: [i128],
  timetable: ProofOnly<List<List<Int>>>,
  tick: ProofOnly<Int>,
) -> (List<Int>, Int) {
  proved require are_units_at(network, timetable, tick, units)
  proved require every count in units { 0 <= count <= network.total_supply }
  proved require rules.total_delivered(network, timetable, tick) <= network.total_supply
  claim never panics
  claim is_waiting_row(network, timetable, tick, result.0)
  claim result.0.sum() == rules.total_waiting(network, timetable, tick)
  claim result.1 == rules.total_delivered(network, timetable, tick)

  var waiting = List<Int>(), delivered = 0
  waiting.reserve(units.size)
  for node, place in network.nodes {
    invariant waiting.size == node
    invariant delivered
      == range_list(0, node).sum(done => rules.delivered_at(network, timetable, tick, done))

    proof range_list_join(0, node + 1, units.size)
    prove range_list(0, node + 1).sum(done => rules.delivered_at(network, timetable, tick, done))
      <= network.total_supply
    here = Int(units[node])
    waiting.push(if place.is_exit { 0 } else { here })
    if place.is_exit { delivered += here }
  }

  (waiting, delivered)
}

proof fn nothing_travels_at_first(network: Network, timetable: [List<Int>]) {
  claim rules.total_traveling(network, timetable, -1) == 0

  prove every edge in 0..network.edges.size { rules.units_on(network, timetable, -1, edge) == 0 }
}
