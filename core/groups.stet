// Follows the units through a schedule, first come first served, to find who goes which way.

import ./network { Network }

// Setting out along an edge.
pub data Step { edge: Size, tick: Size }

// Steps are compared by edge, and then by tick.
Step is Ordered

// Units that start at the same node and make the whole trip together. Between steps, they wait
// where they are.
pub data Group { start: Size, units: Int, steps: List<Step>, exit: Size, out_at: Int }

// Units that have made the same steps so far. Those that part never join up again, so no two have
// the same steps.
type Party { start: Size, units: Int, steps: List<Step> }

// Units that have yet to set out along an edge in this tick.
type Departure { edge: Size, units: Int }

type Crowd {
  // The parties at each node, in the order that they got there.
  queues: List<Deque<Party>>,
  // The departures from each node that are still to be made in this tick.
  due: List<List<Departure>>,
  // Nodes that may be able to make more of those.
  to_serve: List<Size> = [],
  // The parties that are on edges, by the tick at which they arrive, each with the node.
  arrivals: List<List<(Size, Party)>>,
  out: List<Group> = [],
}

// The timetable has to keep every limit, get everything out, and have no loop that takes no time.
pub fn form_groups(network: Network, timetable: [List<Int>]) -> List<Group> {
  var crowd = Crowd.new(network, timetable.size)
  for tick, row in timetable {
    for (node, party) in replace(edit crowd.arrivals[tick], []) { crowd.join_queue(node, party) }

    for edge, units in row {
      if units > 0 {
        crowd.due[network.edges[edge].from].push(Departure { edge, units })
      }
    }

    for node in 0..network.nodes.size { crowd.to_serve.push(node) }
    while crowd.to_serve.pop() is some(node) { crowd.serve(network, tick, node) }
  }

  var groups = take crowd.out
  groups.sort_by(group => (group.start, group.out_at, group.steps[..]))
  groups
}

fn Crowd.new(network: Network, ticks: Size) -> Crowd {
  var queues = List.filled(network.nodes.size, Deque<Party>())
  for start, place in network.nodes {
    if place.supply > 0 {
      queues[start].push_back(Party { start, units: place.supply, steps: [] })
    }
  }

  Crowd { queues, due: List.filled(network.nodes.size, []), arrivals: List.filled(ticks, []) }
}

fn Crowd.join_queue(edit self, node: Size, take party: Party) {
  @queues[node].push_back(party)
  @to_serve.push(node)
}

// Makes a node's departures from the front of its queue. If that runs out, the rest are on their
// way by edges that take no time, and the node is served again when they get there.
fn Crowd.serve(edit self, network: Network, tick: Size, node: Size) {
  while not @queues[node].is_empty() and @due[node].pop() is some(Departure { edge, units }) {
    var party = take_front(edit @queues[node], units)
    if party.units < units {
      @due[node].push(Departure { edge, units: units - party.units })
    }

    party.steps.push(Step { edge, tick })

    link = network.edges[edge]
    if network.nodes[link.to].is_exit {
      Party { start, units: count, steps } = take party
      @out.push(Group { start, units: count, steps, exit: link.to, out_at: tick + link.transit })
    } else if link.transit == 0 {
      @join_queue(link.to, party)
    } else {
      @arrivals[tick + link.transit].push((link.to, party))
    }
  }
}

// Takes the first party, or just `most` of its units. Those that stay keep their place.
fn take_front(edit queue: Deque<Party>, most: Int) -> Party {
  if queue[0].units <= most { return queue.pop_front() else panic("the queue has a party") }
  queue[0].units -= most
  Party { ..queue[0], units: most }
}
