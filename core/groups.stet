// Follows the units through a schedule, first come first served, to find who goes which way. Of
// those that get to a node in the same tick, the more urgent go first, and of those that leave it
// in the same tick, the more urgent get the shorter ways out.

import ./network { Network }
import ./ways { rank_ways_out }

// Setting out along an edge.
pub data Step { edge: Size, tick: Size }

// Steps are compared by edge, and then by tick.
Step is Ordered

// Units that start at the same node and make the whole trip together. Between steps, they wait
// where they are.
pub data Group { start: Size, units: Int, steps: List<Step>, exit: Size, out_at: Int }

// Units that have made the same steps so far. Those that part never join up again, so no two have
// the same steps.
type Party { start: Size, units: Int, steps: List<Step> }

fn Party.priority(self, network: Network) -> Int { network.nodes[@start].priority }

// A party in a queue. `number` counts the parties that joined any queue before it.
type Queued { party: Party, arrived: Int, priority: Int, number: Int }

// Priority only decides among those that arrived together, or it would let one jump the queue.
fn goes_before(one: Queued, other: Queued) -> Bool {
  (one.arrived, -one.priority, one.number) < (other.arrived, -other.priority, other.number)
}

// Units that have yet to set out along an edge in this tick.
type Departure { edge: Size, units: Int }

type Crowd {
  // An edge with a shorter way out has a lower rank.
  way_ranks: List<Size>,
  // The parties at each node, ordered by `goes_before`.
  queues: List<Heap<Queued>>,
  next_number: Int = 0,
  // The departures from each node that are still to be made in this tick.
  due: List<List<Departure>>,
  // Nodes that may be able to make those.
  to_serve: List<Size> = [],
  // The units that have yet to reach each node in this tick, by edges that take no time.
  expected: List<Int>,
  // The parties that are on edges, by the tick at which they arrive, each with the node.
  arrivals: List<List<(Size, Party)>>,
  out: List<Group> = [],
}

// The timetable has to keep every limit, get everything out, and have no loop that takes no time.
pub fn form_groups(network: Network, timetable: [List<Int>]) -> List<Group> {
  var crowd = Crowd.new(network, timetable.size)
  for tick, row in timetable {
    for (node, party) in replace(edit crowd.arrivals[tick], []) {
      crowd.join_queue(network, node, party, arrived: tick)
    }

    for edge, units in row {
      if units > 0 {
        link = network.edges[edge]
        crowd.due[link.from].push(Departure { edge, units })
        if link.transit == 0 { crowd.expected[link.to] += units }
      }
    }

    for node in 0..network.nodes.size { crowd.to_serve.push(node) }
    while crowd.to_serve.pop() is some(node) { crowd.serve(network, tick, node) }
  }

  var groups = take crowd.out
  groups.sort_by(group => (group.start, group.out_at, group.steps[..]))
  groups
}

fn Crowd.new(network: Network, ticks: Size) -> Crowd {
  var crowd = Crowd {
    way_ranks: rank_ways_out(network),
    queues: List.filled(network.nodes.size, Heap<Queued>()),
    due: List.filled(network.nodes.size, []),
    expected: List.filled(network.nodes.size, 0),
    arrivals: List.filled(ticks, []),
  }

  for start, place in network.nodes {
    if place.supply > 0 {
      crowd.join_queue(network, start, Party { start, units: place.supply, steps: [] }, arrived: -1)
    }
  }

  crowd
}

fn Crowd.join_queue(edit self, network: Network, node: Size, take party: Party, arrived: Int) {
  priority = party.priority(network)
  @queues[node].push(Queued { party, arrived, priority, number: @next_number }, goes_before)
  @next_number += 1
  @to_serve.push(node)
}

// Makes a node's departures. The queue says who leaves, and their priorities say by which edges.
//
// If more units are on their way by edges that take no time, the node is served when they get
// there. Those edges form no loop, so nodes never wait for each other.
fn Crowd.serve(edit self, network: Network, tick: Size, node: Size) {
  if @expected[node] > 0 or @due[node].is_empty() { return }

  var leaving = take_front(edit @queues[node], @due[node].sum(departure => departure.units))
  var departures = replace(edit @due[node], [])

  // These are paired off from their ends. Unless priorities differ, any pairing will do.
  leaving.reverse()
  if leaving.any(party => party.priority(network) != leaving[0].priority(network)) {
    leaving.sort_by(party => party.priority(network))
    departures.sort_with((one, other) => @way_ranks[one.edge] > @way_ranks[other.edge])
  }

  for departure in reverse departures {
    var room = departure.units
    while room > 0 {
      var party = leaving.pop() else panic("there's a unit for each departure")
      if party.units > room {
        leaving.push(Party { ..party, units: party.units - room })
        party.units = room
      }

      room -= party.units
      @set_out(network, party, Step { edge: departure.edge, tick })
    }
  }
}

fn Crowd.set_out(edit self, network: Network, take party: Party, step: Step) {
  party.steps.push(step)

  link = network.edges[step.edge]
  arrival = step.tick + link.transit
  if link.transit == 0 { @expected[link.to] -= party.units }
  if network.nodes[link.to].is_exit {
    Party { start, units, steps } = take party
    @out.push(Group { start, units, steps, exit: link.to, out_at: arrival })
  } else if link.transit == 0 {
    @join_queue(network, link.to, party, arrived: arrival)
  } else {
    @arrivals[arrival].push((link.to, party))
  }
}

// Takes this many units from the front of a queue. Those of a party that stay keep their place.
fn take_front(edit queue: Heap<Queued>, units: Int) -> List<Party> {
  var taken = List<Party>(), wanted = units
  while wanted > 0 {
    var first = queue.pop(goes_before) else panic("the queue has enough units")
    if first.party.units > wanted {
      taken.push(Party { ..first.party, units: wanted })
      first.party.units -= wanted
      queue.push(first, goes_before)
      break
    }

    wanted -= first.party.units
    taken.push(take first.party)
  }

  // Otherwise a crowd would leave room for itself in every queue along its way.
  if queue.size < taken.size { queue.shrink_to_fit() }
  taken
}
