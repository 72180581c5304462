// Follows directions as a steward would, and holds them to the rules in the plainest way.

import quickest { Directions, Group, Network, Route }

// A group's time at one node. A node's own supply got there at tick -1.
type Stay { arrived: Int, left: Int, priority: Int, way_out: (Int, Int) }

pub fn check_groups(network: Network, directions: Directions) {
  var unplaced = network.nodes.map(node => node.supply)
  var departures = directions.schedule.departures.map(row => List.filled(row.size, 0))
  var stays = List.filled(network.nodes.size, List<Stay>())
  shortest = shortest_ways(network)
  for group in directions.groups {
    expect group.units > 0
    unplaced[group.start] -= group.units

    priority = network.nodes[group.start].priority
    var node = group.start, arrived = -1
    for step in group.steps {
      link = network.edges[step.edge]
      expect link.from == node and step.tick >= arrived
      departures[step.tick][step.edge] += group.units
      (transit, edges) = shortest[link.to] else panic("the edge leads to no exit")
      way_out = (link.transit + transit, 1 + edges)
      stays[node].push(Stay { arrived, left: step.tick, priority, way_out })
      node = link.to
      arrived = step.tick + link.transit
    }

    expect network.nodes[node].is_exit and group.exit == node and group.out_at == arrived
  }

  expect unplaced.all(units => units == 0)
  expect departures == directions.schedule.departures
  for queue in stays {
    expect queue.all(
      one => queue.all(other => one.arrived >= other.arrived or one.left <= other.left)
    )
    expect not queue.any(one => queue.any(other => is_passed_over(one, other)))
    expect not queue.any(one => queue.any(other => is_sent_further(one, other)))
  }

  expect Set.of(directions.groups.map(group => group.steps)).size == directions.groups.size
  expect directions.groups.map(group_order).is_sorted()
}

fn is_passed_over(one: Stay, other: Stay) -> Bool {
  one.priority > other.priority and one.arrived <= other.arrived and one.left > other.left
}

fn is_sent_further(one: Stay, other: Stay) -> Bool {
  one.priority > other.priority and one.left == other.left and one.way_out > other.way_out
}

// The transit and the number of edges of the shortest way from each node to an exit.
fn shortest_ways(network: Network) -> List<(Int, Int)?> {
  var shortest: List<(Int, Int)?> =
    network.nodes.map(node => if node.is_exit { (0, 0) } else { none })
  for _ in network.nodes {
    for link in network.edges {
      (transit, edges) = shortest[link.to] else continue
      way = (link.transit + transit, 1 + edges)
      if link.capacity > 0 { shortest[link.from] = min(way, shortest[link.from] else way) }
    }
  }

  shortest
}

fn group_order(group: Group) -> List<Int> {
  var key: List<Int> = [group.start, group.out_at]
  for step in group.steps { key.append([step.edge, step.tick]) }
  key
}

pub fn check_routes(directions: Directions) {
  followers = directions.groups.group_by(group => group.steps.map(step => step.edge))
  expect directions.routes.map(route => route.edges).sorted() == followers.keys().sorted()
  for route in directions.routes {
    groups = followers[route.edges]
    expect groups.all(group => group.start == route.start)
    expect route.units == groups.sum(group => group.units)
    expect route.first_departure == groups.map(group => group.steps[0].tick).min()
    expect route.last_out == groups.map(group => group.out_at).max()
  }

  expect directions.routes.map(route_order).is_sorted()
}

fn route_order(route: Route) -> List<Int> {
  var key: List<Int> = [route.start, -route.units]
  for edge in route.edges { key.push(edge) }
  key
}
