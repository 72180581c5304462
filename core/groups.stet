// Follows the units through a schedule, first come first served, to find who goes which way. Of
// those that get to a node in the same tick, the more urgent go first.

import ./network { Network }

// Setting out along an edge.
pub data Step { edge: Size, tick: Size }

// Steps are compared by edge, and then by tick.
Step is Ordered

// Units that start at the same node and make the whole trip together. Between steps, they wait
// where they are.
pub data Group { start: Size, units: Int, steps: List<Step>, exit: Size, out_at: Int }

// Units that have made the same steps so far. Those that part never join up again, so no two have
// the same steps.
type Party { start: Size, units: Int, steps: List<Step> }

// A party in a queue. `number` counts the parties that joined any queue before it.
type Queued { party: Party, arrived: Int, priority: Int, number: Int }

// Priority only decides among those that arrived together, or it would let one jump the queue.
fn goes_before(one: Queued, other: Queued) -> Bool {
  (one.arrived, -one.priority, one.number) < (other.arrived, -other.priority, other.number)
}

// Units that have yet to set out along an edge in this tick.
type Departure { edge: Size, units: Int }

type Crowd {
  // The highest priority that any unit has.
  top_priority: Int,
  // The parties at each node, ordered by `goes_before`.
  queues: List<Heap<Queued>>,
  next_number: Int = 0,
  // The departures from each node that are still to be made in this tick.
  due: List<List<Departure>>,
  // Nodes that may be able to make more of those.
  to_serve: List<Size> = [],
  // The units that have yet to reach each node in this tick, by edges that take no time.
  expected: List<Int>,
  // The parties that are on edges, by the tick at which they arrive, each with the node.
  arrivals: List<List<(Size, Party)>>,
  out: List<Group> = [],
}

// The timetable has to keep every limit, get everything out, and have no loop that takes no time.
pub fn form_groups(network: Network, timetable: [List<Int>]) -> List<Group> {
  var crowd = Crowd.new(network, timetable.size)
  for tick, row in timetable {
    for (node, party) in replace(edit crowd.arrivals[tick], []) {
      crowd.join_queue(network, node, party, arrived: tick)
    }

    for edge, units in row {
      if units > 0 {
        link = network.edges[edge]
        crowd.due[link.from].push(Departure { edge, units })
        if link.transit == 0 { crowd.expected[link.to] += units }
      }
    }

    for node in 0..network.nodes.size { crowd.to_serve.push(node) }
    while crowd.to_serve.pop() is some(node) { crowd.serve(network, tick, node) }
  }

  var groups = take crowd.out
  groups.sort_by(group => (group.start, group.out_at, group.steps[..]))
  groups
}

fn Crowd.new(network: Network, ticks: Size) -> Crowd {
  var crowd = Crowd {
    top_priority: 0,
    queues: List.filled(network.nodes.size, Heap<Queued>()),
    due: List.filled(network.nodes.size, []),
    expected: List.filled(network.nodes.size, 0),
    arrivals: List.filled(ticks, []),
  }

  for start, place in network.nodes {
    if place.supply > 0 {
      crowd.top_priority = max(crowd.top_priority, place.priority)
      crowd.join_queue(network, start, Party { start, units: place.supply, steps: [] }, arrived: -1)
    }
  }

  crowd
}

fn Crowd.join_queue(edit self, network: Network, node: Size, take party: Party, arrived: Int) {
  priority = network.nodes[party.start].priority
  @queues[node].push(Queued { party, arrived, priority, number: @next_number }, goes_before)
  @next_number += 1
  @to_serve.push(node)
}

// The first in a queue is held back while more urgent units could still get there in this tick. So
// if all units have the same priority, none ever is.
fn Crowd.is_first_ready(self, node: Size) -> Bool {
  @queues[node].peek() is some(first) and (@expected[node] == 0 or first.priority == @top_priority)
}

// Makes a node's departures from the front of its queue. If nobody is ready, more are on their way
// by edges that take no time, and the node is served again when they get there. Those edges form no
// loop, so nodes never wait for each other.
fn Crowd.serve(edit self, network: Network, tick: Size, node: Size) {
  while @is_first_ready(node) and @due[node].pop() is some(Departure { edge, units }) {
    var party = take_front(edit @queues[node], units)
    if party.units < units {
      @due[node].push(Departure { edge, units: units - party.units })
    }

    party.steps.push(Step { edge, tick })

    link = network.edges[edge]
    if link.transit == 0 { @expected[link.to] -= party.units }
    if network.nodes[link.to].is_exit {
      Party { start, units: count, steps } = take party
      @out.push(Group { start, units: count, steps, exit: link.to, out_at: tick + link.transit })
    } else if link.transit == 0 {
      @join_queue(network, link.to, party, arrived: tick)
    } else {
      @arrivals[tick + link.transit].push((link.to, party))
    }
  }
}

// Takes the first party, or just `most` of its units. Those that stay keep their place.
fn take_front(edit queue: Heap<Queued>, most: Int) -> Party {
  var first = queue.pop(goes_before) else panic("the queue has a party")
  if first.party.units <= most { return first.party }
  leaving = Party { ..first.party, units: most }
  first.party.units -= most
  queue.push(first, goes_before)
  leaving
}
