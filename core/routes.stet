// Gathers the groups that follow the same edges, whenever they do so.

import ./groups { Group }

// `units` go along these edges. The first sets out at `first_departure`, and the last is out at
// `last_out`.
pub data Route { start: Size, edges: List<Size>, units: Int, first_departure: Int, last_out: Int }

// There's just one route for each list of edges that a group follows, and it sums up those groups.
pub spec fn are_true_routes(groups: [Group], routes: [Route]) -> Bool {
  (every group in groups {
    any route in routes { route.edges == edges_of(group) }
  })
    and (every at, route in routes {
      every earlier in 0..at { routes[earlier].edges != route.edges }
    })
    and every route in routes { sums_up(groups, route) }
}

spec fn sums_up(groups: [Group], route: Route) -> Bool {
  route.units == units_along(groups, route.edges)
    and (every group in groups {
      if edges_of(group) == route.edges {
        route.first_departure <= departure_of(group) and group.out_at <= route.last_out
      }
    })
    and (any group in groups {
      edges_of(group) == route.edges and group.start == route.start
    })
    and (any group in groups {
      edges_of(group) == route.edges and departure_of(group) == route.first_departure
    })
    and any group in groups {
      edges_of(group) == route.edges and group.out_at == route.last_out
    }
}

spec fn units_along(groups: [Group], edges: [Size]) -> Int {
  groups.sum(group => if edges_of(group) == edges { group.units } else { 0 })
}

spec fn edges_of(group: Group) -> [Size] { group.steps.map(step => step.edge) }

spec fn departure_of(group: Group) -> Int { group.steps.first()?.tick else 0 }

pub fn routes_of(groups: [Group]) -> List<Route> {
  claim are_true_routes(groups, result)

  var by_edges = Map<List<Size>, Route>()
  for at, group in groups {
    invariant every done in groups[..at] { by_edges.has(edges_of(done)) }
    invariant every edges, route in by_edges {
      route.edges == edges and sums_up(groups[..at], route)
    }

    edges = group.steps.map(step => step.edge)
    departure = group.steps[0].tick
    if edit by_edges.get(edges) is some(route) {
      route.units += group.units
      route.first_departure = min(route.first_departure, departure)
      route.last_out = max(route.last_out, group.out_at)
    } else {
      by_edges[edges] = Route {
        start: group.start,
        edges,
        units: group.units,
        first_departure: departure,
        last_out: group.out_at,
      }
    }
  }

  var routes = by_edges.values()
  routes.sort_by(route => (route.start, -route.units, route.edges[..]))
  routes
}
